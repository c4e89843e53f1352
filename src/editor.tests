// What the editor shows an engineer, before anything is published.
import test_tabs { BrowserTab, css }
import unicode
import server/scenarios
import ../share/steps
import ./account { sign_in_by_form }
import ./drafting { write_draft }
import ./fixtures { Factory, small_factory }
import ./main { play }
import ./people { invited }
import ./state { StationDetails }
import ./stations

with scenarios, test_tabs

fn empty_draft(language: Str = "en") -> BrowserTab {
  (edu, _) = invited("edu", :engineer)
  id = edu.send(Server.stations.add(StationDetails { code: "M", name: "Mixer", area: "A" }))
  edu.open_tab("/procedures/{id}/draft?lang={language}")
}

// Leaves the dialog open.
pub fn begin_paste(tab: BrowserTab, lines: [Str]) {
  tab.click("Paste from a document")
  tab.paste("One step on each line", lines.join("\n"))
}

// Expects a step from each line that isn't blank.
pub fn paste(tab: BrowserTab, lines: [Str]) {
  begin_paste(tab, lines)
  tab.click("Use {lines.count(line => not line.is_blank()).with_noun("step", "steps")}")
}

fn listed(tab: BrowserTab) -> List<Text> { tab.texts(css(".pasted .step-text")) }

pub fn struck_out(tab: BrowserTab) -> List<Text> { tab.texts(css(".pasted del")) }

fn flagged(tab: BrowserTab) -> List<Text> { tab.texts(css(".pasted li:has(.warning) .step-text")) }

fn rows_in(tab: BrowserTab) -> List<Text> {
  List.filled_by(
    tab.count(css(".step-field")),
    at => tab.value(css(".step-fields > li:nth-child({at + 1}) textarea")),
  )
}

test "pasting strikes out speeds that it takes for labels" {
  play(() => {
    tab = empty_draft()
    begin_paste(tab, ["500 RPM por 5 min", "800 RPM por 10 min"])
    expect listed(tab) == ["500 RPM por 5 min", "800 RPM por 10 min"]
    expect struck_out(tab) == ["500", "800"] and flagged(tab) == []
    tab.click("Use 2 steps")
    expect rows_in(tab) == ["RPM por 5 min", "RPM por 10 min"]
  })
}

test "pasting flags a table's rows that keep their numbers, and accepts them" {
  play(() => {
    tab = empty_draft()
    begin_paste(tab, ["1\tPese a base", "2\t500 g de cera", "3\tMisture"])
    kept: List<Text> = ["1 Pese a base", "2 500 g de cera", "3 Misture"]
    expect listed(tab) == kept and struck_out(tab) == [] and flagged(tab) == kept
    tab.click("Use 3 steps")
    expect rows_in(tab) == kept
  })
}

test "pasting lists a line that it drops whole, and doesn't count it" {
  play(() => {
    tab = empty_draft()
    begin_paste(tab, ["1. Aqueça até a temperatura de", "75.", "2. Misture"])
    expect listed(tab) == ["1. Aqueça até a temperatura de", "75.", "2. Misture"]
    expect struck_out(tab) == ["1.", "75.", "2."] and flagged(tab) == []
    expect tab.texts(css(".pasted .step-number")) == ["1", "–", "2"]
    tab.click("Use 2 steps")
    expect rows_in(tab) == ["Aqueça até a temperatura de", "Misture"]
  })
}

test "a paste can have 100 steps, and a line that's dropped whole isn't one of them" {
  play(() => {
    (tab, hundred) = (empty_draft(), List<Str>.filled(100, "Pese"))
    too_many = "A procedure can have up to 100 steps."
    begin_paste(tab, hundred + ["Pese"])
    expect tab.is_visible(too_many) and tab.is_disabled("Use 101 steps")
    tab.click("Cancel")
    begin_paste(tab, hundred + ["75."])
    expect not tab.is_visible(too_many) and not tab.is_disabled("Use 100 steps")
  })
}

test "the pasted lines are explained in Portuguese too" {
  play(() => {
    tab = empty_draft(language: "pt")
    tab.click("Colar de um documento")
    tab.type("Um passo por linha", "1. 500 g de cera\n75.")
    expect tab.is_visible("Confira cada linha. O que está riscado é retirado.")
    expect tab.texts(css(".pasted .badge")) == ["Começa com um número", "Não é um passo"]
  })
}

// In these, "#" stands for the line's place in the document.
const openings: List<Str> = [
  "", " ", "#. ", "#\t", "#00 ", "5.# ", "#-", "• ", "• #) ", "Passo #: ", "#º) ", "(#) ", "a. ",
]

const contents: List<Str> = [
  "", "Pese a base", "RPM  por 5 min", "500 g de cera", "75.", "Passo 2: Mexa",
]

type Opening = Int where 0 <= it < openings.size
type Content = Int where 0 <= it < contents.size

// A line opens in the document's `usual` way, unless it has its own.
data Document { usual: Opening, lines: Lines }
type Lines = List<(Opening?, Content)> where it.size <= 6

test "whatever is pasted, the draft gets all that's listed but what's struck out" (
  documents: [Document; 4],
) {
  play(() => {
    tab = empty_draft()
    for Document { usual, lines } in documents {
      pasted = List.filled_by(lines.size, at => {
        (opening, content) = lines[at]
        openings[opening else usual].replace("#", "{at + 1}") + contents[content]
      })

      begin_paste(tab, pasted.map(line => line[..]))
      visible = pasted.map(line => unicode.words(line).join(" ")).filter(line => line != "")
      expect listed(tab) == visible

      var kept = List<Text>(), doubtful = List<Text>()
      for at, line in visible {
        struck = tab.texts(css(".pasted li:nth-child({at + 1}) del")).join("")
        rest = (line.strip_prefix(struck) else panic("it's the start that's struck out")).trim()
        if rest != "" { kept.push(rest) }
        if rest.bytes is ['0'..='9', ..] { doubtful.push(line) }
      }

      expect flagged(tab) == doubtful
      if kept.is_empty() {
        expect tab.is_disabled("Use 0 steps")
        tab.click("Cancel")
        continue
      }

      tab.click("Use {kept.size.with_noun("step", "steps")}")
      expect rows_in(tab) == kept

      // Publishing would drop nothing more.
      expect kept.map(text => steps.tidy(text)) == kept
    }
  })
}

fn numbers_in(tab: BrowserTab) -> List<Text> { tab.texts(css(".step-field .step-number")) }

// Opens a saved draft that has these rows.
fn draft_with(factory: Factory, rows: [Str]) -> BrowserTab {
  write_draft(factory.edu, factory.mixer, rows)
  factory.open_editor()
}

test "a blank row has no number until it's typed in, and keeps the cursor" {
  play(() => {
    tab = draft_with(small_factory(), ["Pese a glicerina", "", "Misture por 10 min"])
    expect numbers_in(tab) == ["1", "", "2"] and tab.value("Step 2") == "Misture por 10 min"

    row = css(".step-fields > li:nth-child(2) textarea")
    tab.click(row)
    for c in "Vista a touca".chars {
      tab.press(if c == ' ' { "space" } else { "{c}" })
      expect tab.is_focused(row) and numbers_in(tab) == ["1", "2", "3"]
    }

    expect tab.value("Step 2") == "Vista a touca"
    tab.type("Step 2", "")
    expect tab.is_focused(row) and numbers_in(tab) == ["1", "", "2"]
  })
}

// In these, "#" stands for the row's place. Publishing drops all but the first two.
const row_texts: List<Str> = ["Pese # kg", "9. Mexa # min", "", " \t", "\u{a0}\u{200b}", "#.", "•"]
type RowText = Int where 0 <= it < row_texts.size
type RowTexts = List<RowText> where it.size <= 8

test "the editor gives each row the number that it's published with, or none" (drawn: RowTexts) {
  play(() => {
    factory = small_factory()
    rows = List.filled_by(drawn.size, at => row_texts[drawn[at]].replace("#", "{at}")) + ["Envase"]
    tab = draft_with(factory, rows.map(row => row[..]))
    shown = numbers_in(tab)
    named = List.filled_by(shown.count(it => it != ""), at => tab.value("Step {at + 1}"))

    tab.click("Save and review")
    tab.click("Publish revision 2")
    published = drafting.published_texts(factory.edu, factory.mixer)
    expect named.map(text => steps.tidy(text)) == published
    expect shown == rows.map(row => { "{(published.find(steps.tidy(row)) else return "") + 1}" })
  })
}

test "typing that isn't saved outlasts a reload, but not signing out" {
  play(() => {
    factory = small_factory()
    tab = factory.open_editor()
    tab.type("Step 3", "Misture por 15 min")
    scenarios.wait(5s)
    tab.reload()
    expect tab.value("Step 3") == "Misture por 15 min"
    tab.click("Sign out")
    sign_in_by_form(tab, "edu", "a-password")
    tab.visit("/procedures/{factory.mixer}/draft")
    expect tab.value("Step 3") == "Misture por 10 min"
  })
}
