// What the editor shows an engineer, before anything is published.
import test_tabs { BrowserTab, css }
import server/scenarios
import ./main { play }
import ./people { invited }
import ./state { StationDetails }
import ./stations

with scenarios, test_tabs

fn empty_draft(language: Str = "en") -> BrowserTab {
  (edu, _) = invited("edu", :engineer)
  id = edu.send(Server.stations.add(StationDetails { code: "M", name: "Mixer", area: "A" }))
  edu.open_tab("/procedures/{id}/draft?lang={language}")
}

// Leaves the dialog open.
fn begin_paste(tab: BrowserTab, text: Str) {
  tab.click("Paste from a document")
  tab.type("One step on each line", text)
}

fn listed(tab: BrowserTab) -> List<Text> { tab.texts(css(".pasted .step-text")) }

fn struck_out(tab: BrowserTab) -> List<Text> { tab.texts(css(".pasted del")) }

fn flagged(tab: BrowserTab) -> List<Text> { tab.texts(css(".pasted li:has(.warning) .step-text")) }

fn rows_in(tab: BrowserTab) -> List<Text> {
  List.filled_by(
    tab.count(css(".step-field")),
    at => tab.value(css(".step-fields > li:nth-child({at + 1}) textarea")),
  )
}

test "pasting strikes out speeds that it takes for labels" {
  play(() => {
    tab = empty_draft()
    begin_paste(tab, "500 RPM por 5 min\n800 RPM por 10 min")
    expect listed(tab) == ["500 RPM por 5 min", "800 RPM por 10 min"]
    expect struck_out(tab) == ["500", "800"] and flagged(tab) == []
    tab.click("Use 2 steps")
    expect rows_in(tab) == ["RPM por 5 min", "RPM por 10 min"]
  })
}

test "pasting flags a table's rows that keep their numbers, and accepts them" {
  play(() => {
    tab = empty_draft()
    begin_paste(tab, "1\tPese a base\n2\t500 g de cera\n3\tMisture")
    kept: List<Text> = ["1 Pese a base", "2 500 g de cera", "3 Misture"]
    expect listed(tab) == kept and struck_out(tab) == [] and flagged(tab) == kept
    tab.click("Use 3 steps")
    expect rows_in(tab) == kept
  })
}

test "pasting lists a line that it drops whole, and doesn't count it" {
  play(() => {
    tab = empty_draft()
    begin_paste(tab, "1. Aqueça até a temperatura de\n75.\n2. Misture")
    expect listed(tab) == ["1. Aqueça até a temperatura de", "75.", "2. Misture"]
    expect struck_out(tab) == ["1.", "75.", "2."] and flagged(tab) == []
    expect tab.texts(css(".pasted .step-number")) == ["1", "–", "2"]
    tab.click("Use 2 steps")
    expect rows_in(tab) == ["Aqueça até a temperatura de", "Misture"]
  })
}
