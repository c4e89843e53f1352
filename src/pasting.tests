// Which steps are critical after a paste, what the review says of that, and what publishing the
// draft then asks of Ana.
import test_tabs { BrowserTab, css }
import server/scenarios
import ../share/standing { Standing }
import ./crews
import ./drafting
import ./editor { begin_paste, paste, struck_out }
import ./fixtures { having_learned, small_factory }
import ./main { play }
import ./review { changes_in, warnings_in }
import ./state
import ./stations

with scenarios, test_tabs

// The numbers of the steps that the editor has as critical.
fn critical_in(tab: BrowserTab) -> List<Int> {
  List
    .filled_by(tab.count(css(".step-field")), at => at + 1)
    .filter(number => tab.is_checked("Step {number} is critical"))
}

const rinse: Str = "Enxágue com água"

const warm_rinse: List<Str> = [
  "Esvazie o tanque",
  "Enxágue com água morna",
  rinse,
  "Seque o tanque",
]

test "rewording one of two copies by a paste leaves the other critical" {
  play(() => {
    factory = having_learned(["Esvazie o tanque", rinse, "!{rinse}", "Seque o tanque"])
    tab = factory.open_editor()
    paste(tab, warm_rinse)
    expect critical_in(tab) == [3]
    tab.click("Save and review")
    expect changes_in(tab) == ["2", "Reworded"] and warnings_in(tab) == []
    tab.click("Publish revision 3")
    expect factory.progress() == (:to_read, 2)

    factory.read(factory.ana, 3)
    tab.click("Write a revision")
    tab.type("Step 3", "Enxágue com álcool")
    tab.click("Save and review")
    tab.click("Publish revision 4")
    expect factory.progress() == (:suspended, 3)
  })
}

test "the copy that a paste rewords stays critical" {
  play(() => {
    factory = having_learned(["Esvazie o tanque", "!{rinse}", rinse, "Seque o tanque"])
    tab = factory.open_editor()
    paste(tab, warm_rinse)
    expect critical_in(tab) == [2]
    tab.click("Save and review")
    tab.click("Publish revision 3")
    expect factory.progress() == (:suspended, 2)
  })
}

test "steps that differ only in a reference keep their own marks in a paste" {
  play(() => {
    factory = having_learned([
      "Pese a base",
      "Meça o pH",
      "!Confira o valor do passo 1",
      "Confira o valor do passo 2",
    ])
    tab = factory.open_editor()
    paste(tab, [
      "Vista a touca",
      "Pese a base",
      "Meça o pH",
      "Confira o valor do passo 2",
      "Confira o valor do passo 3 duas vezes",
    ])
    expect critical_in(tab) == [4]
    tab.click("Save and review")
    expect changes_in(tab) == ["1", "Added", "5", "Reworded"] and warnings_in(tab) == []
    tab.click("Publish revision 3")
    expect factory.progress() == (:to_read, 2)
  })
}

const cooling: List<Str> = ["Resfrie a 45 °C", "Misture por 5 min"]
const wrong_document: List<Str> = ["Agite por 10 min", "Aqueça a 40 °C"]

test "pasting a document that's only like the procedure, and then the procedure, changes nothing" {
  play(() => {
    tab = having_learned(["!Resfrie a 45 °C", "Misture por 5 min"]).open_editor()
    paste(tab, wrong_document)
    paste(tab, cooling)
    expect critical_in(tab) == [1]
    tab.click("Save and review")
    expect changes_in(tab) == [] and warnings_in(tab) == []
  })
}

test "a critical step that the right document rewords is critical, after the wrong one was saved" {
  play(() => {
    tab = having_learned(["!Resfrie a 45 °C", "Misture por 5 min"]).open_editor()
    paste(tab, wrong_document)
    tab.click("Save and review")
    tab.click("Edit the draft")
    paste(tab, ["Resfrie a 50 °C", "Misture por 5 min"])
    expect critical_in(tab) == [1]
  })
}

test "a mark that an engineer took off stays off when the procedure is pasted" {
  play(() => {
    factory = having_learned(["!Resfrie a 45 °C", "Misture por 5 min"])
    tab = factory.open_editor()
    tab.click("Step 1 is critical")
    paste(tab, cooling)
    expect critical_in(tab) == []
    tab.click("Save and review")
    expect changes_in(tab) == ["1", "No longer critical"]
    expect warnings_in(tab) == ["Step 1 is no longer critical."]
    tab.click("Publish revision 3")
    expect factory.progress() == (:to_read, 2)
  })
}

const heating: List<Str> = ["Pese a base", "!Aqueça a 70 °C", "Misture por 5 min"]
const rewritten: List<Str> = ["Pese a base", "Mantenha o tanque em 75 °C", "Misture por 5 min"]

fn new_and_ordinary(number: Int, critical: Str) -> Text {
  "Step {number} is new and ordinary. This critical step is removed or reworded: “{critical}”."
}

test "a review warns when a critical step is rewritten as an ordinary one, and still publishes it" {
  play(() => {
    factory = having_learned(heating)
    tab = factory.open_editor()
    paste(tab, rewritten)
    tab.click("Save and review")
    expect warnings_in(tab) == [new_and_ordinary(2, "Aqueça a 70 °C")]
    expect tab.texts(css(".warnings ~ * button.primary")) == ["Publish revision 3"]
    tab.click("Publish revision 3")
    expect drafting.published_texts(factory.edu, factory.mixer).join("/") == rewritten.join("/")
    expect factory.progress() == (:suspended, 2)
  })
}

test "marking the rewritten step ends the warning" {
  play(() => {
    tab = having_learned(heating).open_editor()
    paste(tab, rewritten)
    tab.click("Step 2 is critical")
    tab.click("Save and review")
    expect tab.is_visible("Publish revision 3") and tab.count(css(".warnings")) == 0
  })
}

test "there's no warning for only rewording a critical step, or only adding an ordinary one" {
  lines: List<Str> = each(
    ["Pese a base", "Aqueça a 78 °C", "Misture por 5 min"],
    ["Vista a touca", "Pese a base", "Aqueça a 70 °C", "Misture por 5 min"],
  )
  play(() => {
    tab = having_learned(heating).open_editor()
    paste(tab, lines)
    tab.click("Save and review")
    expect tab.is_visible("Publish revision 3") and tab.count(css(".warnings")) == 0
  })
}

test "a draft that's typed with both of those changes has a warning" {
  play(() => {
    factory = having_learned(heating)
    tab = factory.open_review([
      "Vista a touca", "Pese a base", "!Aqueça a 78 °C", "Misture por 5 min",
    ])
    expect warnings_in(tab) == [new_and_ordinary(1, "Aqueça a 70 °C")]
  })
}

test "if a new step may have taken a reworded one's mark, the review warns of the other" {
  play(() => {
    factory = having_learned(["Pese a base", "!Adicione 20 g de conservante", "Misture por 5 min"])
    tab = factory.open_editor()
    paste(tab, [
      "Pese a base",
      "Adicione 25 g de conservante",
      "Adicione 20 g de corante",
      "Misture por 5 min",
    ])
    critical = critical_in(tab)
    expect critical is [2 | 3]
    tab.click("Save and review")
    ordinary = if critical.has(2) { 3 } else { 2 }
    expect warnings_in(tab) == [new_and_ordinary(ordinary, "Adicione 20 g de conservante")]
    tab.click("Publish revision 3")
    expect factory.progress() == (:suspended, 2)
  })
}

// In the `label`, "#" stands for the line's number.
fn paste_labeled(tab: BrowserTab, label: Str) -> List<Text> {
  sentences = ["Pese a glicerina", "Aqueça a 70 °C", "Misture por 10 min"]
  lines = List.filled_by(3, at => label.replace("#", "{at + 1}") + sentences[at])
  begin_paste(tab, ["Preparo da base"] + lines.map(line => line[..]))
  labels = struck_out(tab)
  tab.click("Use 4 steps")
  labels
}

test "a document's hyphens can be respaced and its labels renumbered, at no cost" {
  play(() => {
    var factory = small_factory()
    factory.tina.send(Server.crews.unassign(factory.mixer, factory.ana.id))
    details = state.StationDetails { code: "N", name: "New mixer", area: "A" }
    factory.mixer = factory.edu.send(Server.stations.add(details))

    tab = factory.open_editor()
    expect paste_labeled(tab, "#-") == ["1-", "2-", "3-"]
    tab.click("Step 3 is critical")
    tab.click("Save and review")
    tab.click("Publish revision 1")
    factory.tina.send(Server.crews.assign(factory.mixer, [factory.ana.id]))
    factory.watch(factory.ana, 1)

    for at, label in ["# - ", "#- ", "1#-"] {
      tab.click("Write a revision")
      _ = paste_labeled(tab, label)
      expect critical_in(tab) == [3]
      tab.click("Save and review")
      tab.click("Publish revision {at + 2}")
      expect factory.progress() == (:qualified, 1)
    }
  })
}

test "a typed number and hyphen are a label before a sentence, and otherwise go by their spacing" {
  (was, now, standing): (Str, Str, Standing) = each(
    ("!2-Aqueça a 70 °C", "2 - Aqueça a 70 °C", :qualified),
    ("!2 - Aqueça a 70 °C", "2-Aqueça a 70 °C", :qualified),
    ("!3 - aqueça a 70 °C", "4 - aqueça a 70 °C", :qualified),
    ("!3-minute soak", "5-minute soak", :suspended),
    ("!20-L drum goes first", "25-L drum goes first", :suspended),
    ("!10-15 min de mistura", "12-15 min de mistura", :suspended),
  )
  play(() => {
    factory = having_learned([was])
    tab = factory.open_editor()
    tab.type("Step 1", now)
    tab.click("Save and review")
    tab.click("Publish revision 3")
    expect factory.progress() == (standing, 2)
  })
}
