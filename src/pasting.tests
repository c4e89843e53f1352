// Pasting a procedure over its draft: which steps are then critical, what the review says of that,
// and what publishing asks of Ana. share/pasting.tests has the rule's own cases, with no screen.
import test_tabs { BrowserTab, css }
import server/scenarios
import ./crews
import ./drafting { published_texts }
import ./editor { begin_paste, paste, struck_out }
import ./fixtures { having_learned, small_factory, trained_factory }
import ./main { play }
import ./review { changes_in, new_and_ordinary, warnings_in }
import ./state
import ./stations

with scenarios, test_tabs

// The numbers of the steps that the editor has as critical.
fn critical_in(tab: BrowserTab) -> List<Int> {
  List
    .filled_by(tab.count(css(".step-field")), at => at + 1)
    .filter(number => tab.is_checked("Step {number} is critical"))
}

// ## Marks

const rinse: Str = "Enxágue com água"

const warm_rinse: List<Str> = [
  "Esvazie o tanque",
  "Enxágue com água morna",
  rinse,
  "Seque o tanque",
]

test "rewording one of two copies by a paste leaves the other critical" {
  play(() => {
    factory = having_learned(["Esvazie o tanque", rinse, "!{rinse}", "Seque o tanque"])
    tab = factory.open_editor()
    paste(tab, warm_rinse)
    expect critical_in(tab) == [3]
    tab.click("Save and review")
    expect changes_in(tab) == ["2", "Reworded"] and warnings_in(tab) == []
    tab.click("Publish revision 3")
    expect factory.progress() == (:to_read, 2)

    factory.read(factory.ana, 3)
    tab.click("Write a revision")
    tab.type("Step 3", "Enxágue com álcool")
    tab.click("Save and review")
    tab.click("Publish revision 4")
    expect factory.progress() == (:suspended, 3)
  })
}

test "the copy that a paste rewords stays critical" {
  play(() => {
    factory = having_learned(["Esvazie o tanque", "!{rinse}", rinse, "Seque o tanque"])
    tab = factory.open_editor()
    paste(tab, warm_rinse)
    expect critical_in(tab) == [2]
    tab.click("Save and review")
    tab.click("Publish revision 3")
    expect factory.progress() == (:suspended, 2)
  })
}

test "steps that differ only in a reference keep their own marks in a paste" {
  play(() => {
    factory = having_learned([
      "Pese a base",
      "Meça o pH",
      "!Confira o valor do passo 1",
      "Confira o valor do passo 2",
    ])
    tab = factory.open_editor()
    paste(tab, [
      "Vista a touca",
      "Pese a base",
      "Meça o pH",
      "Confira o valor do passo 2",
      "Confira o valor do passo 3 duas vezes",
    ])
    expect critical_in(tab) == [4]
    tab.click("Save and review")
    expect changes_in(tab) == ["1", "Added", "5", "Reworded"] and warnings_in(tab) == []
    tab.click("Publish revision 3")
    expect factory.progress() == (:to_read, 2)
  })
}

test "pasting the wrong document and then the right one keeps the critical marks" {
  play(() => {
    factory = trained_factory()
    tab = factory.open_editor()
    paste(tab, ["Load the labels", "Start the belt"])
    paste(tab, ["Pese a glicerina", "Aqueça a 70 °C", "Misture por 15 min"])
    tab.click("Save and review")
    tab.click("Publish revision 2")
    expect published_texts(factory.edu, factory.mixer)
      == ["Pese a glicerina", "!Aqueça a 70 °C", "Misture por 15 min"]
  })
}

const cooling: List<Str> = ["Resfrie a 45 °C", "Misture por 5 min"]
const wrong_document: List<Str> = ["Agite por 10 min", "Aqueça a 40 °C"]

test "pasting a document that's only like the procedure, and then the procedure, changes nothing" {
  play(() => {
    tab = having_learned(["!Resfrie a 45 °C", "Misture por 5 min"]).open_editor()
    paste(tab, wrong_document)
    paste(tab, cooling)
    expect critical_in(tab) == [1]
    tab.click("Save and review")
    expect changes_in(tab) == [] and warnings_in(tab) == []
  })
}

test "a critical step that the right document rewords is critical, after the wrong one was saved" {
  play(() => {
    tab = having_learned(["!Resfrie a 45 °C", "Misture por 5 min"]).open_editor()
    paste(tab, wrong_document)
    tab.click("Save and review")
    tab.click("Edit the draft")
    paste(tab, ["Resfrie a 50 °C", "Misture por 5 min"])
    expect critical_in(tab) == [1]
  })
}

test "a mark that an engineer took off stays off when the procedure is pasted" {
  play(() => {
    factory = having_learned(["!Resfrie a 45 °C", "Misture por 5 min"])
    tab = factory.open_editor()
    tab.click("Step 1 is critical")
    paste(tab, cooling)
    expect critical_in(tab) == []
    tab.click("Save and review")
    expect changes_in(tab) == ["1", "No longer critical"]
    expect warnings_in(tab) == ["Step 1 is no longer critical."]
    tab.click("Publish revision 3")
    expect factory.progress() == (:to_read, 2)
  })
}

test "a mark that's only in the draft outlasts a paste of its step, but not one that drops it" {
  lines: List<Str> = ["Pese a base", "Misture por 5 min"]
  play(() => {
    tab = having_learned(lines).open_editor()
    tab.click("Step 2 is critical")
    paste(tab, lines)
    expect critical_in(tab) == [2]
    paste(tab, ["Varra o piso"])
    paste(tab, lines)
    expect critical_in(tab) == []
    tab.click("Save and review")
    expect tab.is_visible("Publish revision 3") and changes_in(tab) == [] and warnings_in(tab) == []
  })
}

// ## Warnings about marks

const heating: List<Str> = ["Pese a base", "!Aqueça a 70 °C", "Misture por 5 min"]
const rewritten: List<Str> = ["Pese a base", "Mantenha o tanque em 75 °C", "Misture por 5 min"]

test "a review warns when a critical step is rewritten as an ordinary one, and still publishes it" {
  play(() => {
    factory = having_learned(heating)
    tab = factory.open_editor()
    paste(tab, rewritten)
    tab.click("Save and review")
    expect warnings_in(tab) == [new_and_ordinary(2, "Aqueça a 70 °C")]
    expect tab.texts(css(".warnings ~ * button.primary")) == ["Publish revision 3"]
    tab.click("Publish revision 3")
    expect drafting.published_texts(factory.edu, factory.mixer).join("/") == rewritten.join("/")
    expect factory.progress() == (:suspended, 2)
  })
}

test "marking the rewritten step ends the warning" {
  play(() => {
    tab = having_learned(heating).open_editor()
    paste(tab, rewritten)
    tab.click("Step 2 is critical")
    tab.click("Save and review")
    expect tab.is_visible("Publish revision 3") and tab.count(css(".warnings")) == 0
  })
}

test "there's no warning for only rewording a critical step, or only adding an ordinary one" {
  lines: List<Str> = each(
    ["Pese a base", "Aqueça a 78 °C", "Misture por 5 min"],
    ["Vista a touca", "Pese a base", "Aqueça a 70 °C", "Misture por 5 min"],
  )
  play(() => {
    tab = having_learned(heating).open_editor()
    paste(tab, lines)
    tab.click("Save and review")
    expect tab.is_visible("Publish revision 3") and tab.count(css(".warnings")) == 0
  })
}

test "if a new step may have taken a reworded one's mark, the review warns of the other" {
  play(() => {
    factory = having_learned(["Pese a base", "!Adicione 20 g de conservante", "Misture por 5 min"])
    tab = factory.open_editor()
    paste(tab, [
      "Pese a base",
      "Adicione 25 g de conservante",
      "Adicione 20 g de corante",
      "Misture por 5 min",
    ])
    critical = critical_in(tab)
    expect critical is [2 | 3]
    tab.click("Save and review")
    ordinary = if critical.has(2) { 3 } else { 2 }
    expect warnings_in(tab) == [new_and_ordinary(ordinary, "Adicione 20 g de conservante")]
    tab.click("Publish revision 3")
    expect factory.progress() == (:suspended, 2)
  })
}

// ## New numbers and spacing

test "pasting the procedure with new numbers and spacing keeps its marks, and costs nobody anything" {
  play(() => {
    factory = trained_factory()
    tab = factory.open_editor()
    paste(tab, ["4.1\tPese  a glicerina", "", "4.2\tAqueça a 70°C", "4.3\tMisture por 10min", ""])
    tab.click("Save and review")
    expect tab.is_visible("Nobody loses their qualification.") and tab.count(css(".changed")) == 0
    tab.click("Publish revision 2")
    expect published_texts(factory.edu, factory.mixer)
      == ["Pese a glicerina", "!Aqueça a 70°C", "Misture por 10min"]
    expect factory.progress() == (:qualified, 1)
  })
}

// A document in which the procedure is section 5, and the same one renumbered.
const section_5: List<Str> = ["5.1 Pese a glicerina", "Nota: use a balança 2", "5.2 Aqueça a 75 °C"]
const section_6: List<Str> = ["6.1 Pese a glicerina", "Nota: use a balança 2", "6.2 Aqueça a 75 °C"]

test "a pasted document with a note in it can be renumbered at no cost" {
  play(() => {
    factory = small_factory()
    first = factory.open_editor()
    paste(first, section_5)
    expect [1, 2, 3].map(number => first.value("Step {number}"))
      == ["Pese a glicerina", "Nota: use a balança 2", "Aqueça a 75 °C"]
    expect first.is_checked("Step 3 is critical")
    first.click("Save and review")
    first.click("Publish revision 2")
    factory.watch(factory.ana, 2)

    second = factory.open_editor()
    paste(second, section_6)
    second.click("Save and review")
    expect second.is_visible("Nobody loses their qualification.")
    second.click("Publish revision 3")
    expect published_texts(factory.edu, factory.mixer)
      == ["Pese a glicerina", "Nota: use a balança 2", "!Aqueça a 75 °C"]
    expect factory.progress() == (:qualified, 2)
  })
}

test "a revision that was published with its numbers left in can be pasted again at no cost" {
  play(() => {
    factory =
      having_learned(["5.1 Pese a glicerina", "Nota: use a balança 2", "!5.2 Aqueça a 75 °C"])
    tab = factory.open_editor()
    paste(tab, each(section_5, section_6))
    tab.click("Save and review")
    expect tab.is_visible("Nobody loses their qualification.") and tab.count(css(".changed")) == 0
    tab.click("Publish revision 3")
    expect factory.progress() == (:qualified, 2)
  })
}

test "pasting a step again with the number that it was published with suspends nobody" {
  play(() => {
    factory = having_learned(["5.1 Pese", "Nota: use luvas", "!5.3 Aqueça"])
    tab = factory.open_editor()
    paste(tab, ["5.1 Pese", "Nota: use luvas", "5.2 Misture", "5.3 Aqueça"])
    tab.click("Save and review")
    expect tab.texts(css(".changed .step-text")) == ["Misture"]
    tab.click("Publish revision 3")
    expect factory.progress() == (:to_read, 2)
  })
}

test "a pasted document can be renumbered at no cost, though a section has just one sub-step" {
  play(() => {
    factory = small_factory()
    first = factory.open_editor()
    paste(first, ["1. Pese", "2. Aqueça", "2.1 Confira os 75 °C", "3. Envase"])
    first.click("Step 3 is critical")
    first.click("Save and review")
    first.click("Publish revision 2")
    factory.watch(factory.ana, 2)

    second = factory.open_editor()
    paste(second, ["4. Pese", "5. Aqueça", "5.1 Confira os 75 °C", "6. Envase"])
    second.click("Save and review")
    second.click("Publish revision 3")
    expect factory.progress() == (:qualified, 2)
  })
}

// In the `label`, "#" stands for the line's number.
fn paste_labeled(tab: BrowserTab, label: Str) -> List<Text> {
  sentences = ["Pese a glicerina", "Aqueça a 70 °C", "Misture por 10 min"]
  lines = List.filled_by(3, at => label.replace("#", "{at + 1}") + sentences[at])
  begin_paste(tab, ["Preparo da base"] + lines.map(line => line[..]))
  labels = struck_out(tab)
  tab.click("Use 4 steps")
  labels
}

test "a document's hyphens can be respaced and its labels renumbered, at no cost" {
  play(() => {
    var factory = small_factory()
    factory.tina.send(Server.crews.unassign(factory.mixer, factory.ana.id))
    details = state.StationDetails { code: "N", name: "New mixer", area: "A" }
    factory.mixer = factory.edu.send(Server.stations.add(details))

    tab = factory.open_editor()
    expect paste_labeled(tab, "#-") == ["1-", "2-", "3-"]
    tab.click("Step 3 is critical")
    tab.click("Save and review")
    tab.click("Publish revision 1")
    factory.tina.send(Server.crews.assign(factory.mixer, [factory.ana.id]))
    factory.watch(factory.ana, 1)

    for at, label in ["# - ", "#- ", "1#-"] {
      tab.click("Write a revision")
      _ = paste_labeled(tab, label)
      expect critical_in(tab) == [3]
      tab.click("Save and review")
      tab.click("Publish revision {at + 2}")
      expect factory.progress() == (:qualified, 1)
    }
  })
}
