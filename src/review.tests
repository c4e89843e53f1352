// What a review says about references and marks, and what publishing the draft then asks of Ana.
import test_tabs { BrowserTab, css }
import server/scenarios
import ../share/reference_warnings { Expected, Rework }
import ./drafting { revise, write_draft }
import ./fixtures { Factory, having_learned, small_factory }
import ./main { play }
import ./state
import ./stations

with scenarios, test_tabs

const weigh: Str = "Pese a glicerina"
const mix: Str = "Misture por 10 min"
const test_ph: Str = "Verifique o pH"
const cap: Str = "Vista a touca"

// Ana has learned revision 2, which ends with this step.
fn ending_with(last: Str) -> Factory { having_learned([weigh, mix, test_ph, last]) }

pub fn warnings_in(tab: BrowserTab) -> List<Text> { tab.texts(css(".warnings li")) }

// Each change in a review or a lesson, after its step's number.
pub fn changes_in(tab: BrowserTab) -> List<Text> {
  tab.texts(css(".changed .step-number, .changed [class*=change-]"))
}

fn changes_for_ana(factory: Factory) -> List<Text> {
  tab = factory.ana.client.open_tab("/")
  tab.click("See what changed")
  changes_in(tab)
}

const left_behind: Str = """
  Step 5 refers to step 2. That named “Misture por 10 min”, which is now step 3. It now names “Pese a glicerina”.
  """

test "a review warns of a reference that's left behind, and publishes it as it was written" {
  play(() => {
    factory = ending_with("!Repita o passo 2")
    draft: List<Str> = [cap, weigh, mix, test_ph, "!Repita o passo 2"]
    tab = factory.open_review(draft)
    expect warnings_in(tab) == [left_behind]

    // The warning is read before the steps and the button.
    expect tab.count(css(".warnings ~ * .steps")) == 1
    expect tab.texts(css(".warnings ~ * button.primary")) == ["Publish revision 3"]

    tab.click("Publish revision 3")
    expect drafting.published_texts(factory.edu, factory.mixer).join("/") == draft.join("/")
    expect factory.progress() == (:to_read, 2) and changes_for_ana(factory) == ["1", "Added"]
  })
}

test "a reference is left behind in a step that's reworded too" {
  play(() => {
    factory = ending_with("!Repita o passo 2")
    tab = factory.open_review([cap, weigh, mix, test_ph, "!Repita o passo 2 por 5 min"])
    expect warnings_in(tab) == [
      "Step 1 is new and ordinary. This critical step is removed or reworded: “Repita o passo 2”.",
      left_behind,
    ]
    tab.click("Publish revision 3")
    expect factory.progress() == (:suspended, 2)
  })
}

test "a review warns of a reference to a step that's removed" {
  play(() => {
    factory = ending_with("!Repita o passo 2")
    tab = factory.open_review([weigh, test_ph, "!Repita o passo 2"])
    expect warnings_in(tab) == [
      "Step 3 refers to step 2. That named “{mix}”, which is removed. It now names “{test_ph}”.",
    ]
    tab.click("Publish revision 3")
    expect factory.progress() == (:to_read, 2) and changes_for_ana(factory) == ["–", "Removed"]
  })
}

test "there's no warning for a reference that names the same step, or for a quantity" {
  (was, draft, added): (Str, List<Str>, Str) = each(
    ("!Repita os passos 1 e 2", [cap, weigh, mix, test_ph, "!Repita os passos 2 e 3"], "1"),
    ("!Repita o passo 2", [weigh, mix, test_ph, "!Repita o passo 2", cap], "5"),
    ("!Use nesta etapa 2 gotas", [cap, weigh, mix, test_ph, "!Use nesta etapa 2 gotas"], "1"),
  )
  play(() => {
    factory = ending_with(was)
    tab = factory.open_review(draft)
    expect tab.count(css(".warnings")) == 0
    tab.click("Publish revision 3")
    expect factory.progress() == (:to_read, 2) and changes_for_ana(factory) == [added, "Added"]
  })
}

test "a review warns of a range whose end is left behind" {
  play(() => {
    factory = ending_with("!Repita os passos 1-3")
    tab = factory.open_review([weigh, test_ph, mix, "!Repita os passos 1-3"])
    expect warnings_in(tab) == [
      "Step 4 refers to step 3. That named “{test_ph}”, which is now step 2. It now names “{mix}”.",
    ]
    tab.click("Publish revision 3")
    expect factory.progress() == (:to_read, 2) and changes_for_ana(factory) == ["3", "Moved"]
  })
}

test "a range that's shortened past a step is reworded, though its ends have followed theirs" {
  play(() => {
    factory = ending_with("!Repita os passos 1-3")
    tab = factory.open_review([weigh, test_ph, mix, "!Repita os passos 1-2"])
    expect tab.is_visible("1 person loses their qualification.") and warnings_in(tab) == []
    tab.click("Publish revision 3")
    expect factory.progress() == (:suspended, 2)
    expect changes_for_ana(factory) == ["3", "Moved", "4", "Reworded"]
  })
}

test "a step that's added or removed inside a range leaves it unchanged" {
  (draft, changes): (List<Str>, List<Text>) = each(
    ([weigh, cap, mix, test_ph, "!Repita os passos 1-4"], ["2", "Added"]),
    ([weigh, test_ph, "!Repita os passos 1-2"], ["–", "Removed"]),
  )
  play(() => {
    factory = ending_with("!Repita os passos 1-3")
    tab = factory.open_review(draft)
    expect tab.count(css(".warnings")) == 0
    tab.click("Publish revision 3")
    expect factory.progress() == (:to_read, 2) and changes_for_ana(factory) == changes
  })
}

test "a first revision's review warns of a number that no step has" {
  play(() => {
    edu = small_factory().edu
    id = edu.send(Server.stations.add(state.StationDetails { code: "N", name: "New", area: "A" }))
    write_draft(edu, id, [weigh, "Repita o passo 9"])
    tab = edu.open_tab("/procedures/{id}/review")
    expect warnings_in(tab) == ["Step 2 refers to step 9. There is no step 9."]
    tab.click("Publish revision 1")
    expect drafting.published_texts(edu, id) == [weigh, "Repita o passo 9"]
  })
}

test "the warnings are in Portuguese too" {
  play(() => {
    factory = ending_with("!Repita os passos 1, 2 e 9")
    tab = factory.open_review([cap, weigh, test_ph, "!Repita os passos 1, 2 e 9"])
    tab.visit("/procedures/{factory.mixer}/review?lang=pt")
    expect tab.is_visible("Confira estas referências antes de publicar")
    expect warnings_in(tab) == [
      "O passo 4 cita o passo 1. Isso indicava “{weigh}”, que agora é o passo 2. Agora indica “{cap}”.",
      "O passo 4 cita o passo 2. Isso indicava “{mix}”, que foi removido. Agora indica “{weigh}”.",
      "O passo 4 cita o passo 9. Não existe passo 9.",
    ]
  })
}

fn in_words(number: Int, warning: Expected) -> Text {
  was: Text = match warning.was {
    some((text, some(new_number))) => "That named “{text}”, which is now step {new_number}. "
    some((text, none)) => "That named “{text}”, which is removed. "
    none => ""
  }

  now: Text = match warning.now {
    some(text) => "It now names “{text}”."
    none => "There is no step {warning.named}."
  }

  "Step {number} refers to step {warning.named}. {was}{now}"
}

test "a review warns of just the references that are left behind, or name no step" (
  reworks: [Rework; 4],
) {
  play(() => {
    factory = small_factory()
    for rework in reworks {
      revise(factory.edu, factory.mixer, rework.published().map(text => text[..]))
      draft = rework.draft()
      tab = factory.open_review(draft.map(text => text[..]))
      expect warnings_in(tab) == rework.expected().map(warning => in_words(draft.size, warning))
      tab.close()
    }
  })
}

pub fn new_and_ordinary(number: Int, critical: Str) -> Text {
  "Step {number} is new and ordinary. This critical step is removed or reworded: “{critical}”."
}

test "a draft that rewords a critical step and adds an ordinary one has a warning" {
  play(() => {
    factory = having_learned(["Pese a base", "!Aqueça a 70 °C", "Misture por 5 min"])
    tab = factory.open_review([cap, "Pese a base", "!Aqueça a 78 °C", "Misture por 5 min"])
    expect warnings_in(tab) == [new_and_ordinary(1, "Aqueça a 70 °C")]
  })
}

// What a draft does to a published step, and whether it has a new one in front of it.
type Fate = kept | reworded | removed
data Edit { was_critical: Bool, fate: Fate, is_critical: Bool, is_new_one_critical: Bool? }

// A revision, a draft of the next, and what the review should say of their marks.
data MarkedDraft { published: List<Text>, draft: List<Text>, warnings: List<Text> }

fn marked(text: Str, is_critical: Bool) -> Text {
  if is_critical { "!{text}" } else { text }
}

// No two of these steps share a word, so it's known which became which.
fn marked_draft(edits: [Edit]) -> MarkedDraft {
  var published: List<Text> = [weigh], draft: List<Text> = [weigh]
  var warnings = List<Text>(), added = List<Text>(), quoted = List<Text>()
  for at, Edit { was_critical, fate, is_critical, is_new_one_critical } in edits {
    if is_new_one_critical is some(mark) {
      draft.push(marked("Extra{at}", mark))
      if not mark { added.push("Step {draft.size} is new and ordinary.") }
    }

    published.push(marked("Task{at}", was_critical))
    if was_critical and fate is not :kept { quoted.push("“Task{at}”") }
    if fate is :removed { continue }
    draft.push(marked(if fate is :kept { "Task{at}" } else { "Task{at} slow{at}" }, is_critical))
    if was_critical and not is_critical {
      warnings.push("Step {draft.size} is no longer critical.")
    }
  }

  if not added.is_empty() and not quoted.is_empty() {
    subject = if quoted.size == 1 { "This critical step is" } else { "These critical steps are" }
    warnings.push("{added.join(" ")} {subject} removed or reworded: {quoted.join(", ")}.")
  }

  MarkedDraft { published, draft, warnings }
}

test "a review warns of just the ordinary steps that were critical, or may stand for one that was" (
  drafts: [[Edit; 4]; 4],
) {
  play(() => {
    factory = small_factory()
    for edits in drafts {
      MarkedDraft { published, draft, warnings } = marked_draft(edits)
      revise(factory.edu, factory.mixer, published.map(text => text[..]))
      tab = factory.open_review(draft.map(text => text[..]))
      expect warnings_in(tab) == warnings
      tab.close()
    }
  })
}

test "warnings of marks come with those of references, in Portuguese too" {
  play(() => {
    factory = small_factory()
    revise(factory.edu, factory.mixer, ["!{weigh}", "!{mix}", "!{test_ph}"])
    tab = factory.open_review([cap, weigh, "!Misture por 15 min", "Repita o passo 9"])
    tab.visit("/procedures/{factory.mixer}/review?lang=pt")
    expect tab.count(css(".warnings")) == 1
    expect tab.is_visible("Confira estas marcas de crítico antes de publicar")
    expect warnings_in(tab) == [
      "O passo 2 deixou de ser crítico.",
      "O passo 1 é novo e não é crítico. O passo 4 é novo e não é crítico. Estes passos críticos foram removidos ou reescritos: “{mix}”, “{test_ph}”.",
      "O passo 4 cita o passo 9. Não existe passo 9.",
    ]
  })
}

test "a critical step that's only moved, or whose reference is kept right, casts no doubt" {
  draft: List<Str> = each(
    [cap, weigh, mix, test_ph, "!Repita o passo 3"],
    [weigh, mix, "!Repita o passo 2", test_ph, cap],
  )
  play(() => {
    tab = ending_with("!Repita o passo 2").open_review(draft)
    expect tab.is_visible("Publish revision 3") and tab.count(css(".warnings")) == 0
  })
}
