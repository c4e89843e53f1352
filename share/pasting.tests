// Which marks a paste gives its steps. src/pasting.tests has the scenes that paste in the editor.
import ./comparison { Change, compare, demand_of }
import ./pairing { procedure }
import ./pasted_text { Advance, Aside, Ending, document }

fn marks_of(revision: [Step]) -> List<Bool> { revision.map(step => step.is_critical) }

fn paste_texts(published: [Step], draft: [Step], texts: [Text], round: Int = 1) -> List<Step> {
  pasted = List.filled_by(texts.size, at => Step { id: 100 * round + at, text: texts[at] })
  pasted_over(published, draft, pasted)
}

// One of eight steps that share no words. The first six are published, and each may be critical.
type Task = Int where 0 <= it < 8
type Tasks = List<Task> where it.size <= 12

fn paste_tasks(published: [Step], draft: [Step], tasks: [Int], round: Int) -> List<Step> {
  pasted = List.filled_by(tasks.size, at => Step { id: 100 * round + at, text: "Task{tasks[at]}" })
  pasted_over(published, draft, pasted)
}

test "whatever was pasted first, pasting the procedure brings its marks back" (
  marks: [Bool; 6],
  mistakes: List<Tasks>,
) {
  published = List.filled_by(6, id => Step { id, text: "Task{id}", is_critical: marks[id] })
  var draft = copy published
  for at, tasks in mistakes {
    draft = paste_tasks(published, draft, Set.of(tasks).keys().map(it => Int(it)), at + 2)
  }

  restored = paste_tasks(published, draft, [0, 1, 2, 3, 4, 5], 1)
  expect restored.map(step => step.is_critical) == marks
  expect Set.of(restored.map(step => step.id)).size == 6
}

test "a mark that was put on or taken off in the draft stays so when it's pasted over" (
  marks: [Bool; 6],
  edited: [Bool; 6],
) {
  published = List.filled_by(6, id => Step { id, text: "Task{id}", is_critical: marks[id] })
  draft = published.map(step => Step { ..step, is_critical: edited[step.id] })
  expect paste_tasks(published, draft, [0, 1, 2, 3, 4, 5], 1) == draft
}

// Steps of different kinds share no words. A check names the row at that place.
type Place = Int where 0 <= it < 6
type Kind = rinse | dry | check(Place)

// The step goes on to share all of its words, over 70% of them, or about half.
table Touch | ending: Str {
  unchanged | ""
  slight    | " devagar"
  heavy     | " bem devagar, sem pressa alguma, usando luvas"
}

// A published step, and what the document that's pasted does to it.
data Row { kind: Kind, is_critical: Bool, touch: Touch, follows_new_step: Bool }
type Rows = List<Row> where it.size <= 8

// `numbers` has the number by which each row is named.
fn Row.text(self, numbers: [Int]) -> Text {
  match @kind {
    :rinse => "Enxágue com água"
    :dry => "Seque cada tanque"
    :check(place) => "Confira o valor do passo {numbers[place % numbers.size]}"
  }
}

fn published_rows(rows: [Row]) -> List<Step> {
  numbers = List.filled_by(rows.size, at => at + 1)
  List.filled_by(rows.size, id => {
    Step { id, text: rows[id].text(numbers), is_critical: rows[id].is_critical }
  })
}

test "a paste that rewords and adds steps leaves each mark where typing would" (
  rows: Rows,
  are_references_corrected: Bool,
) {
  numbers = List.filled_by(rows.size, at => {
    at + 1 + rows[..=at].count(row => are_references_corrected and row.follows_new_step)
  })

  var typed = List<Step>()
  for at, row in rows {
    if row.follows_new_step { typed.push(Step { text: "Task{at}" }) }
    typed.push(Step { text: row.text(numbers) + row.touch.ending, is_critical: row.is_critical })
  }

  published = published_rows(rows)
  pasted = paste_texts(published, published, typed.map(step => step.text))
  expect pasted.map(step => (step.text, step.is_critical))
    == typed.map(step => (step.text, step.is_critical))
}

test "however a paste reorders the steps, the copies of one have their marks in the same order" (
  rows: Rows,
  order: [u8; 8],
) {
  published = published_rows(rows.filter(row => row.kind is not :check(_)))
  texts = published.sorted_by(step => order[step.id]).map(step => step.text)
  pasted = paste_texts(published, published, texts)
  for text in texts {
    expect marks_of(pasted.filter(step => step.text == text))
      == marks_of(published.filter(step => step.text == text))
  }
}

// The numbers of the steps that are critical, once these lines are pasted over the published ones.
fn critical_after(published: [Str], lines: [Text]) -> List<Int> {
  marks = marks_of(paste_texts(procedure(published), procedure(published), lines))
  List.filled_by(marks.size, at => at + 1).filter(number => marks[number - 1])
}

test "a copy that's added, removed or replaced is known by its neighbors, or by a reference" {
  expect critical_after(["Lave", "Encha", "!Lave"], ["Encha", "Lave"]) == [2]
  expect critical_after(["Lave", "Encha", "!Lave", "Encha"], ["Encha", "Lave", "Encha"]) == [2]
  expect critical_after(["!Lave", "Encha", "Lave"], ["Lave", "Encha", "Lave", "Lave"]) == [1]
  expect critical_after(["Lave", "!Lave"], ["Varra", "Lave"]) == [2]
  expect critical_after(["Lave", "!Lave"], ["Lave", "Varra"]) == []
  expect critical_after(
    ["Pese", "Meça", "!Ver passo 1", "Ver passo 2"],
    ["Varra", "Pese", "Meça", "Ver passo 2"],
  ) == [4]
}

test "if one of two neighboring copies goes, it's taken for the critical one, which suspends" {
  published: List<Str> = each(["!Lave", "Lave"], ["Lave", "!Lave"])
  expect critical_after(published, ["Lave"]) == []
  expect demand_of(published, ["Lave"]) is :demonstration
}

test "steps that differ only in a reference take their marks with them when they're swapped" {
  expect critical_after(
    ["Pese", "Meça", "!Ver passo 1", "Ver passo 2"],
    ["Pese", "Meça", "Ver passo 2", "Ver passo 1"],
  ) == [4]
}

// Documents of these lines repeat them, and have many that could pass for rewordings of others.
const similar_lines: List<Text> = [
  "Resfrie a 45 °C", "Aqueça a 40 °C", "Aqueça a 45 °C", "Misture por 5 min", "Agite por 10 min",
  "Agite por 5 min a 40 °C", "Confira o passo 1", "Confira o passo 2", "Varra",
]

type SimilarLine = Int where 0 <= it < similar_lines.size
type Document = List<SimilarLine> where it.size <= 5
type Documents = List<Document> where it.size <= 4
type MarkedDocument = List<(SimilarLine, Bool)> where it.size <= 5

fn similar_steps(lines: [(SimilarLine, Bool)]) -> List<Step> {
  List.filled_by(lines.size, id => {
    Step { id, text: similar_lines[lines[id].0], is_critical: lines[id].1 }
  })
}

fn after_pasting(published: [Step], documents: [Document]) -> List<Step> {
  var draft: List<Step> = copy published
  for at, lines in documents {
    draft = paste_texts(published, draft, lines.map(line => similar_lines[line]), round: at + 2)
    expect Set.of(draft.map(step => step.id)).size == draft.size
  }

  draft
}

test "pasting the procedure undoes a wrong paste, and brings back every mark after several" (
  lines: MarkedDocument,
  mistakes: Documents,
) {
  published = similar_steps(lines)
  draft = after_pasting(published, mistakes + [lines.map(line => line.0)])
  if mistakes.size <= 1 { expect marks_of(draft) == marks_of(published) }
  for at, step in published { expect draft[at].is_critical or not step.is_critical }
}

test "a critical step that isn't repeated is critical in any paste that has it, after any others" (
  lines: MarkedDocument,
  documents: Documents,
) {
  published = similar_steps(lines)
  draft = after_pasting(published, documents)
  for step in published.filter(it => it.is_critical) {
    // Steps that differ only in a reference are copies.
    stem = step.text.trim_suffix("1").trim_suffix("2")
    if published.count(it => it.text.starts_with(stem)) > 1 { continue }
    if draft.filter(it => it.text.starts_with(stem)) is [only] and only.text == step.text {
      expect only.is_critical
    }
  }
}

test "the marks that an engineer has set stay when the draft is pasted again, after any pastes" (
  lines: MarkedDocument,
  documents: Documents,
  marks: [Bool; 5],
) {
  published = similar_steps(lines)
  var draft = after_pasting(published, documents)
  for at, edit step in draft { step.is_critical = marks[at] }
  expect paste_texts(published, draft, draft.map(step => step.text)) == draft
}

test "a mark that was changed by hand outlasts a paste that undoes the step's rewording" {
  published = procedure(["!Resfrie a 45 °C", "Misture por 5 min"])
  draft = procedure(["Resfrie a 50 °C", "!Misture por 8 min"])
  expect marks_of(paste_texts(published, draft, published.map(step => step.text))) == [false, true]
}

test "a copy that was added and marked by hand stays critical when a paste rewords the other" {
  (published, draft) = (procedure(["Lave"]), procedure(["Lave", "!Lave"]))
  expect marks_of(paste_texts(published, draft, ["Lave bem", "Lave"])) == [false, true]
}

// ## Pasting a revision that was published with its numbers in it

// These keep a document within the 100 steps that can be pasted.
type Advances = List<Advance> where it.size <= 24
type Asides = List<Aside> where it.size <= 3

test "a published revision loses the numbers that pasting drops at no cost, and keeps its marks" (
  section: u8,
  advances: Advances,
  asides: List<Asides>,
) {
  (text, _) = document(section, advances.map(advance => (advance, Ending.space)), asides)
  published = text.lines().map(line => Step { text: line, is_critical: true })
  pasted = pasted_over(
    published,
    published,
    pasted_text.from_pasted(text, published).map(line => Step { text: line }),
  )
  expect pasted.map(step => step.text) == pasted_text.from_pasted(text)
  found = compare(published, pasted)
  expect found.demand is :nothing and found.changed_lines().is_empty()
}

test "a revision that was published with labels such as “2-” can be pasted again at no cost" (
  first: u8,
) {
  published = procedure(["Preparo", "1-Pese", "!2-Aqueça", "!2.1 Confira os 70 °C", "3-Misture"])
  for dash in ["-", " - ", "- ", " -", "–"] {
    (one, two, three) = (Int(first) + 1, Int(first) + 2, Int(first) + 3)
    text =
      "Preparo\n{one}{dash}Pese\n{two}{dash}Aqueça\n{two}.1 Confira os 70 °C\n{three}{dash}Misture"
    draft = paste_texts(published, published, pasted_text.from_pasted(text, published))
    found = compare(published, draft)
    expect found.demand is :nothing and found.changed_lines().is_empty()
  }
}

// These give runs, gaps, repeats, numbers with no dot, and lines with none.
const numberings: List<Text> = ["", "1 ", "2 ", "2.1 ", "2.2 ", "2.2.1 ", "2.4 ", "3.1-", "10 "]
type Numbering = Int where 0 <= it < numberings.size
type Numbered = List<(Numbering, Bool)> where it.size <= 8

test "a published step that's pasted again as it is shows no change, whatever is pasted beside it" (
  drawn: Numbered,
) {
  for lines in [drawn[..], drawn.sorted()[..]] {
    var published = List<Step>(), pasted = List<Text>()
    for id, (numbering, is_new) in lines {
      text = "{numberings[numbering]}Task{id}"
      pasted.push(text)
      if not is_new { published.push(Step { id, text, is_critical: true }) }
    }

    texts = pasted_text.from_pasted(pasted.join("\n"), published)
    draft = pasted_over(published, published, texts.map(text => Step { text }))
    found = compare(published, steps.tidy_all(draft))
    expect found.lines.flat_map(line => line.changes)
      == List.filled(pasted.size - published.size, Change.added)
    expect found.demand is not :demonstration
  }
}
