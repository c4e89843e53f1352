import ./pairing { Phrase, generated, procedure }
import ./steps { Advance, Aside, Ending, document }

fn demand_of(before: [Str], after: [Str]) -> Demand {
  compare(procedure(before), procedure(after)).demand
}

// Writes each line as "old number>new number changes", with a "!" if it needs a demonstration.
pub fn outline(before: [Str], after: [Str]) -> List<Text> {
  compare(procedure(before), procedure(after)).lines.map(line => {
    changes = line.changes.map(change => " {change.name}").join("")
    mark = if line.needs_demonstration { "!" } else { "" }
    "{line.old_number else 0}>{line.number else 0}{changes}{mark}"
  })
}

test "each step says whether it was added, removed, reworded or moved" {
  before: List<Str> = [
    "Sign the log", "Wear gloves", "Tare the scale", "!Weigh 5 kg of wax", "Mix for 10 min",
    "Label", "Seal", "Stack",
  ]
  after: List<Str> = [
    "Wear gloves", "Check the lot", "Tare the scale", "!Weigh 6 kg of wax", "Mix for 15 min",
    "Seal", "Stack", "Label",
  ]
  expect outline(before, after) == [
    "1>0 removed", "2>1", "0>2 added", "3>3", "4>4 reworded!", "5>5 reworded", "7>6", "8>7",
    "6>8 moved",
  ]
}

test "renumbering and respacing ask for nothing" {
  before: List<Str> = ["1. Wear gloves", "!2. Add 10mL of dye"]
  after: List<Str> = ["10)  Wear   gloves ", "!Passo 20: Add 10 mL\nof dye"]
  expect demand_of(before, after) is :nothing and outline(before, after) == ["1>1", "2>2"]
}

// These keep a document within the 100 steps that can be pasted.
type Advances = List<Advance> where it.size <= 24
type Asides = List<Aside> where it.size <= 3

test "a published revision loses the numbers that pasting drops at no cost, and keeps its marks" (
  section: u8,
  advances: Advances,
  asides: List<Asides>,
) {
  (text, _) = document(section, advances.map(advance => (advance, Ending.space)), asides)
  published = text.lines().map(line => Step { text: line, is_critical: true })
  pasted = pasted_over(published, published, steps.from_pasted(text, published)
    .map(line => Step { text: line }))
  expect pasted.map(step => step.text) == steps.from_pasted(text)
  found = compare(published, pasted)
  expect found.demand is :nothing and found.changed_lines().is_empty()
}

test "a revision that was published with labels such as “2-” can be pasted again at no cost" (
  first: u8,
) {
  published = procedure(["Preparo", "1-Pese", "!2-Aqueça", "!2.1 Confira os 70 °C", "3-Misture"])
  for dash in ["-", " - ", "- ", " -", "–"] {
    (one, two, three) = (Int(first) + 1, Int(first) + 2, Int(first) + 3)
    text =
      "Preparo\n{one}{dash}Pese\n{two}{dash}Aqueça\n{two}.1 Confira os 70 °C\n{three}{dash}Misture"
    draft = paste_texts(published, published, steps.from_pasted(text, published))
    found = compare(published, draft)
    expect found.demand is :nothing and found.changed_lines().is_empty()
  }
}

test "a dotted number that's typed is wording, unless it's one of a run and is only dropped" {
  typed: List<Str> = ["5.1 Pese", "!5.2 Aqueça a 75"]
  expect outline(typed, typed) == ["1>1", "2>2"]
  expect outline(typed, ["!5 .2Aqueça a 75"]) == ["1>0 removed", "2>1"]
  expect outline(["5.1 Pese", "!5.2 Ver passo 1"], ["Varra", "5.1 Pese", "!5.2 Ver passo 2"])
    == ["0>1 added", "1>2", "2>3"]
  expect outline(typed, ["6.1 Pese", "!6.2 Aqueça a 75"]) == ["1>1 reworded", "2>2 reworded!"]
  expect outline(typed, ["Pese", "!Aqueça a 80"]) == ["1>1", "2>2 reworded!"]
  expect outline(["!2.5 Partes de cera"], ["!Partes de cera"]) == ["1>1 reworded!"]
}

test "a run loses its numbers at no cost, though another step has one of them by mistake" {
  expect outline(["!2.1 Pese", "2.2 Misture", "2.1 Envase"], ["!Pese", "Misture", "2.1 Envase"])
    == ["1>1", "2>2", "3>3"]
}

test "a range of steps at the start of a step isn't dropped as a label" {
  expect outline(["!Etapa 2-4: use máscara"], ["!Etapa 2-6: use máscara"]) == ["1>1 reworded!"]
}

// The demand when a step is put in front, and the critical last step changes from `was` to `now`.
fn after_shift(was: Str, now: Str) -> Demand {
  demand_of(["Weigh", "Mix", "!{was}"], ["Sweep", "Weigh", "Mix", "!{now}"])
}

test "a reference that follows its step to a new number isn't a rewording" {
  expect after_shift("If it's lumpy, repeat step 2.", "If it's lumpy, repeat step 3.") is :reading
  expect after_shift("Repita os passos 1 a 2 se preciso", "Repita os passos 2 a 3 se preciso")
    is :reading
  expect after_shift("Note the weight (step 1).", "Note the weight (step 2).") is :reading
}

test "a reference to a different step is a rewording, and so is a quantity that looks like one" {
  expect after_shift("If it's lumpy, repeat step 2.", "If it's lumpy, repeat step 1.")
    is :demonstration
  expect after_shift("In this step 2 kg go in", "In this step 3 kg go in") is :demonstration
  expect after_shift("Now repeat step 1, 2 times", "Now repeat step 2, 3 times") is :demonstration
}

test "ordinary changes around a critical step only need reading" {
  before: List<Str> = ["Wear gloves", "Sign the log", "!Lock out", "Open the guard"]
  expect demand_of(before, ["Sweep", "Wear gloves", "Sign the log", "!Lock out", "Open the guard"])
    is :reading
  expect demand_of(before, ["!Lock out"]) is :reading
  expect demand_of(before, ["Wear new gloves", "Sign the log", "!Lock out", "Open the guard"])
    is :reading
  expect demand_of(before, ["Sign the log", "Wear gloves", "!Lock out", "Open the guard"])
    is :reading
  expect outline(["!Lock out"], ["Lock out"]) == ["1>1 made_ordinary"]
}

test "each kind of critical change needs a demonstration" {
  expect outline(["Mix"], ["Mix", "!Test the pH"]) == ["1>1", "0>2 added!"]
  expect outline(["Mix", "!Test the pH"], ["Mix"]) == ["1>1", "2>0 removed!"]
  expect outline(["Mix"], ["!Mix"]) == ["1>1 made_critical!"]
  expect outline(["!Heat to 70"], ["Heat to 80"]) == ["1>1 reworded made_ordinary!"]
  expect outline(["!Lock out", "Open the guard"], ["Open the guard", "!Lock out"])
    == ["2>1 moved!", "1>2"]
  expect demand_of(["!Lock out", "Open the guard"], ["Open the guard", "Lock out"])
    is :demonstration
  expect demand_of(["!Rinse", "!Rinse"], ["!Rinse"]) is :demonstration
}

test "dropping one copy of a repeated step isn't taken for moving it past a critical one" {
  expect demand_of(["Wash", "!Fill", "Cap", "Wash"], ["!Fill", "Wash", "Cap"]) is :reading
}

test "a reworded step isn't taken for a look-alike that has gone from beyond a critical step" {
  before: List<Str> = ["Misture por 10 min", "!Aqueça", "Misture por 20 min", "Tampe"]
  expect outline(before, ["!Aqueça", "Tampe", "Misture por 25 min"])
    == ["1>0 removed", "2>1", "4>2", "3>3 reworded moved"]

  // Here the mixing is also half like the rinsing, which is in its place.
  expect demand_of(
    ["Misture por 1 min", "Pese", "Enxágue por 2 min", "!Aqueça"],
    ["Pese", "Misture por 3 min", "!Aqueça", "Misture por 4 min"],
  ) is :reading
}

test "a reworded step that has only a look-alike beyond a critical step has passed it" {
  before: List<Str> = ["Misture por 10 min", "Misture por 20 min", "!Aqueça"]
  expect demand_of(before, ["Misture por 15 min", "!Aqueça", "Misture por 25 min"])
    is :demonstration
}

test "the lines have every step of both revisions, and agree with the demand" (
  earlier: List<(Phrase, Bool)>,
  later: List<(Phrase, Bool)>,
) {
  (before, after) = (generated(earlier), generated(later))
  found = compare(before, after)
  expect found.lines.filter(line => line.number is not none).map(line => line.step) == after

  old_lines = found.lines
    .filter(line => line.old_number is not none)
    .sorted_by(line => line.old_number else 0)
  expect old_lines.map(line => if line.number is none { line.step.text } else { line.old_text })
    == before.map(step => step.text)

  changed = found.changed_lines()
  expect changed.is_empty() == (found.demand is :nothing)
  expect changed.any(line => line.needs_demonstration) == (found.demand is :demonstration)
  expect compare(before, before).changed_lines().is_empty()
}

// These share no words, so that none is a rewording of another.
type Chore = wash | sweep | label

test "ordinary steps need a demonstration only if one has gone from one side of a critical step to the other" (
  old_start: List<Chore>,
  old_end: List<Chore>,
  start: List<Chore>,
  end: List<Chore>,
) {
  has_crossed = Chore.all.any(chore => {
    gain_at_start = start.count(it => it == chore) - old_start.count(it => it == chore)
    gain_at_end = end.count(it => it == chore) - old_end.count(it => it == chore)
    gain_at_start * gain_at_end < 0
  })

  found = compare(around_critical(old_start, old_end), around_critical(start, end))
  expect (found.demand is :demonstration) == has_crossed
}

fn around_critical(start: [Chore], end: [Chore]) -> List<Step> {
  start.map(chore => Step { text: chore.name })
    + procedure(["!Lock out"])
    + end.map(chore => Step { text: chore.name })
}

test "taking a mark off doesn't turn dropping one copy of a repeated step into a critical move" {
  before: List<Str> = ["!Lock out", "Wash", "!Fill", "Wash", "Cap"]
  expect outline(before, ["Lock out", "!Fill", "Cap", "Wash"])
    == ["1>1 made_ordinary", "2>0 removed", "3>2", "5>3", "4>4 moved"]
  expect demand_of(["Wash", "Cap", "!Fill", "Cap", "Wash"], ["Fill", "Wash", "Cap"]) is :reading
}

test "a critical step that goes isn't taken for an ordinary copy of it that stays" {
  expect outline(["!Rinse", "Rinse"], ["Rinse"]) == ["1>0 removed!", "2>1"]
  expect outline(["!Rinse", "Rinse"], ["Rinse", "Rinse"]) == ["1>1 made_ordinary", "2>2"]
}

// A critical step, and the ordinary ones that follow it in each revision.
data Stretch { loses_mark: Bool, was: FewChores, now: FewChores }
type FewChores = List<Chore> where it.size <= 4
type Stretches = List<Stretch> where it.size <= 4

test "with any marks taken off, only a step that goes to another stretch needs a demonstration" (
  stretches: Stretches,
  shuffles: List<u8>,
) {
  // Drawn stretches mostly cross, so this also tries some that only lose steps and reorder them.
  var thinned: List<Stretch> = copy stretches
  for at, edit stretch in thinned {
    order = stretch.was.sorted_by(chore => shuffles.get(at * 3 + Int(chore)) else 0)
    stretch.now = order[order.size - min(order.size, stretch.now.size)..]
  }

  for tried in [stretches[..], thinned[..]] {
    var before = List<Step>(), after = List<Step>()
    for at, stretch in tried {
      text = if stretch.loses_mark { "Valve{at}" } else { "Lock out" }
      before += [Step { text, is_critical: true }] + stretch.was.map(it => Step { text: it.name })
      after += [Step { text, is_critical: not stretch.loses_mark }]
        + stretch.now.map(it => Step { text: it.name })
    }

    has_crossed = Chore.all.any(chore => {
      gains = tried.map(it => it.now.count(c => c == chore) - it.was.count(c => c == chore))
      gains.any(gain => gain > 0) and gains.any(gain => gain < 0)
    })

    expect (compare(before, after).demand is :demonstration) == has_crossed
  }
}

// One of eight steps that share no words. The first six are published, and each may be critical.
type Task = Int where 0 <= it < 8
type Tasks = List<Task> where it.size <= 12

fn paste_tasks(published: [Step], draft: [Step], tasks: [Int], round: Int) -> List<Step> {
  pasted = List.filled_by(tasks.size, at => Step { id: 100 * round + at, text: "Task{tasks[at]}" })
  pasted_over(published, draft, pasted)
}

test "whatever was pasted first, pasting the procedure brings its marks back" (
  marks: [Bool; 6],
  mistakes: List<Tasks>,
) {
  published = List.filled_by(6, id => Step { id, text: "Task{id}", is_critical: marks[id] })
  var draft = copy published
  for at, tasks in mistakes {
    draft = paste_tasks(published, draft, Set.of(tasks).keys().map(it => Int(it)), at + 2)
  }

  restored = paste_tasks(published, draft, [0, 1, 2, 3, 4, 5], 1)
  expect restored.map(step => step.is_critical) == marks
  expect Set.of(restored.map(step => step.id)).size == 6
}

test "a mark that was put on or taken off in the draft stays so when it's pasted over" (
  marks: [Bool; 6],
  edited: [Bool; 6],
) {
  published = List.filled_by(6, id => Step { id, text: "Task{id}", is_critical: marks[id] })
  draft = published.map(step => Step { ..step, is_critical: edited[step.id] })
  expect paste_tasks(published, draft, [0, 1, 2, 3, 4, 5], 1) == draft
}

fn marks_of(revision: [Step]) -> List<Bool> { revision.map(step => step.is_critical) }

fn paste_texts(published: [Step], draft: [Step], texts: [Text], round: Int = 1) -> List<Step> {
  pasted = List.filled_by(texts.size, at => Step { id: 100 * round + at, text: texts[at] })
  pasted_over(published, draft, pasted)
}

// Steps of different kinds share no words. A check names the row at that place.
type Place = Int where 0 <= it < 6
type Kind = rinse | dry | check(Place)

// The step goes on to share all of its words, over 70% of them, or about half.
table Touch | ending: Str {
  unchanged | ""
  slight    | " devagar"
  heavy     | " bem devagar, sem pressa alguma, usando luvas"
}

// A published step, and what the document that's pasted does to it.
data Row { kind: Kind, is_critical: Bool, touch: Touch, follows_new_step: Bool }
type Rows = List<Row> where it.size <= 8

// `numbers` has the number by which each row is named.
fn Row.text(self, numbers: [Int]) -> Text {
  match @kind {
    :rinse => "Enxágue com água"
    :dry => "Seque cada tanque"
    :check(place) => "Confira o valor do passo {numbers[place % numbers.size]}"
  }
}

fn published_rows(rows: [Row]) -> List<Step> {
  numbers = List.filled_by(rows.size, at => at + 1)
  List.filled_by(rows.size, id => {
    Step { id, text: rows[id].text(numbers), is_critical: rows[id].is_critical }
  })
}

test "a paste that rewords and adds steps leaves each mark where typing would" (
  rows: Rows,
  are_references_corrected: Bool,
) {
  numbers = List.filled_by(rows.size, at => {
    at + 1 + rows[..=at].count(row => are_references_corrected and row.follows_new_step)
  })

  var typed = List<Step>()
  for at, row in rows {
    if row.follows_new_step { typed.push(Step { text: "Task{at}" }) }
    typed.push(Step { text: row.text(numbers) + row.touch.ending, is_critical: row.is_critical })
  }

  published = published_rows(rows)
  pasted = paste_texts(published, published, typed.map(step => step.text))
  expect pasted.map(step => (step.text, step.is_critical))
    == typed.map(step => (step.text, step.is_critical))
}

test "however a paste reorders the steps, the copies of one have their marks in the same order" (
  rows: Rows,
  order: [u8; 8],
) {
  published = published_rows(rows.filter(row => row.kind is not :check(_)))
  texts = published.sorted_by(step => order[step.id]).map(step => step.text)
  pasted = paste_texts(published, published, texts)
  for text in texts {
    expect marks_of(pasted.filter(step => step.text == text))
      == marks_of(published.filter(step => step.text == text))
  }
}

// The numbers of the steps that are critical, once these lines are pasted over the published ones.
fn critical_after(published: [Str], lines: [Text]) -> List<Int> {
  marks = marks_of(paste_texts(procedure(published), procedure(published), lines))
  List.filled_by(marks.size, at => at + 1).filter(number => marks[number - 1])
}

test "a copy that's added, removed or replaced is known by its neighbors, or by a reference" {
  expect critical_after(["Lave", "Encha", "!Lave"], ["Encha", "Lave"]) == [2]
  expect critical_after(["Lave", "Encha", "!Lave", "Encha"], ["Encha", "Lave", "Encha"]) == [2]
  expect critical_after(["!Lave", "Encha", "Lave"], ["Lave", "Encha", "Lave", "Lave"]) == [1]
  expect critical_after(["Lave", "!Lave"], ["Varra", "Lave"]) == [2]
  expect critical_after(["Lave", "!Lave"], ["Lave", "Varra"]) == []
  expect critical_after(
    ["Pese", "Meça", "!Ver passo 1", "Ver passo 2"],
    ["Varra", "Pese", "Meça", "Ver passo 2"],
  ) == [4]
}

test "if one of two neighboring copies goes, it's taken for the critical one, which suspends" {
  published: List<Str> = each(["!Lave", "Lave"], ["Lave", "!Lave"])
  expect critical_after(published, ["Lave"]) == []
  expect demand_of(published, ["Lave"]) is :demonstration
}

test "steps that differ only in a reference take their marks with them when they're swapped" {
  expect critical_after(
    ["Pese", "Meça", "!Ver passo 1", "Ver passo 2"],
    ["Pese", "Meça", "Ver passo 2", "Ver passo 1"],
  ) == [4]
}

// Documents of these lines repeat them, and have many that could pass for rewordings of others.
const similar_lines: List<Text> = [
  "Resfrie a 45 °C", "Aqueça a 40 °C", "Aqueça a 45 °C", "Misture por 5 min", "Agite por 10 min",
  "Agite por 5 min a 40 °C", "Confira o passo 1", "Confira o passo 2", "Varra",
]

type SimilarLine = Int where 0 <= it < similar_lines.size
type Document = List<SimilarLine> where it.size <= 5
type Documents = List<Document> where it.size <= 4
type MarkedDocument = List<(SimilarLine, Bool)> where it.size <= 5

fn similar_steps(lines: [(SimilarLine, Bool)]) -> List<Step> {
  List.filled_by(lines.size, id => {
    Step { id, text: similar_lines[lines[id].0], is_critical: lines[id].1 }
  })
}

fn after_pasting(published: [Step], documents: [Document]) -> List<Step> {
  var draft: List<Step> = copy published
  for at, lines in documents {
    draft = paste_texts(published, draft, lines.map(line => similar_lines[line]), round: at + 2)
    expect Set.of(draft.map(step => step.id)).size == draft.size
  }

  draft
}

test "pasting the procedure undoes a wrong paste, and brings back every mark after several" (
  lines: MarkedDocument,
  mistakes: Documents,
) {
  published = similar_steps(lines)
  draft = after_pasting(published, mistakes + [lines.map(line => line.0)])
  if mistakes.size <= 1 { expect marks_of(draft) == marks_of(published) }
  for at, step in published { expect draft[at].is_critical or not step.is_critical }
}

test "a critical step that isn't repeated is critical in any paste that has it, after any others" (
  lines: MarkedDocument,
  documents: Documents,
) {
  published = similar_steps(lines)
  draft = after_pasting(published, documents)
  for step in published.filter(it => it.is_critical) {
    // Steps that differ only in a reference are copies.
    stem = step.text.trim_suffix("1").trim_suffix("2")
    if published.count(it => it.text.starts_with(stem)) > 1 { continue }
    if draft.filter(it => it.text.starts_with(stem)) is [only] and only.text == step.text {
      expect only.is_critical
    }
  }
}

test "the marks that an engineer has set stay when the draft is pasted again, after any pastes" (
  lines: MarkedDocument,
  documents: Documents,
  marks: [Bool; 5],
) {
  published = similar_steps(lines)
  var draft = after_pasting(published, documents)
  for at, edit step in draft { step.is_critical = marks[at] }
  expect paste_texts(published, draft, draft.map(step => step.text)) == draft
}

test "a mark that was changed by hand outlasts a paste that undoes the step's rewording" {
  published = procedure(["!Resfrie a 45 °C", "Misture por 5 min"])
  draft = procedure(["Resfrie a 50 °C", "!Misture por 8 min"])
  expect marks_of(paste_texts(published, draft, published.map(step => step.text))) == [false, true]
}

test "a copy that was added and marked by hand stays critical when a paste rewords the other" {
  (published, draft) = (procedure(["Lave"]), procedure(["Lave", "!Lave"]))
  expect marks_of(paste_texts(published, draft, ["Lave bem", "Lave"])) == [false, true]
}

// These give runs, gaps, repeats, numbers with no dot, and lines with none.
const numberings: List<Text> = ["", "1 ", "2 ", "2.1 ", "2.2 ", "2.2.1 ", "2.4 ", "3.1-", "10 "]
type Numbering = Int where 0 <= it < numberings.size
type Numbered = List<(Numbering, Bool)> where it.size <= 8

test "a published step that's pasted again as it is shows no change, whatever is pasted beside it" (
  drawn: Numbered,
) {
  for lines in [drawn[..], drawn.sorted()[..]] {
    var published = List<Step>(), pasted = List<Text>()
    for id, (numbering, is_new) in lines {
      text = "{numberings[numbering]}Task{id}"
      pasted.push(text)
      if not is_new { published.push(Step { id, text, is_critical: true }) }
    }

    texts = steps.from_pasted(pasted.join("\n"), published)
    draft = pasted_over(published, published, texts.map(text => Step { text }))
    found = compare(published, steps.tidy_all(draft))
    expect found.lines.flat_map(line => line.changes)
      == List.filled(pasted.size - published.size, Change.added)
    expect found.demand is not :demonstration
  }
}

// What happens to an ordinary step. `order` shuffles those between two critical steps.
type Fate = kept | retimed | dropped
data Edit { chore: Chore, fate: Fate, order: u8 }
type Edits = List<Edit> where it.size <= 5
type EditedStretches = List<Edits> where it.size <= 4

test "look-alike steps can be retimed, dropped and reordered between critical ones" (
  stretches: EditedStretches,
) {
  var before = List<Step>(), after = List<Step>()
  for at, edits in stretches {
    var later = List<(u8, Step)>()
    for Edit { chore, fate, order } in edits {
      minutes = before.size
      before.push(Step { text: "{chore.name} for {minutes} min" })
      if fate is :dropped { continue }
      retimed = if fate is :retimed { minutes + 100 } else { minutes }
      later.push((order, Step { text: "{chore.name} for {retimed} min" }))
    }

    valve = Step { text: "Valve{at}", is_critical: true }
    before.push(valve)
    after += later.sorted_by(it => it.0).map(it => it.1) + [valve]
  }

  expect compare(before, after).demand is not :demonstration
  expect compare(after, before).demand is not :demonstration
}
