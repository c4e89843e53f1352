// Saves every training record as a spreadsheet, for an audit.
import browser
import csv
import locale
import messages { translate }
import ../../src/training
import ./words { entry_name }

pub fn download() {
  entries = await Server.training.all_records()

  // Where the decimal mark is a comma, spreadsheets expect semicolons.
  var sheet = csv.Writer.for_people(if locale.decimal_mark() == "," { ';' } else { ',' }, [
    :words, :codes, :words,
  ])
  sheet.write_row([
    translate("Person"), translate("Code"), translate("Station"), translate("Revision"),
    translate("Entry"), translate("Signed by"), translate("When"), translate("Remarks"),
  ])
  for entry in entries {
    sheet.write_row([
      entry.person, entry.station.code, entry.station.name, "{entry.revision}",
      entry_name(entry), entry.signer, "{entry.signed_at}", entry.note,
    ])
  }

  // Without the byte-order mark, Excel garbles accents.
  Files.download(File(["\u{feff}{sheet.take_text()}"], "training-records.csv"))
}
