import unicode
import ./comparison { Change, compare, outline }
import ./demand { Demand }
import ./steps { Gap, Step }

const learned: List<Str> = ["Pese a glicerina", "Misture por 10 min", "Verifique o pH"]

// What Ana is shown when a step is put in front, and the critical one goes from `was` to `now`.
fn shown(was: Str, now: Str) -> List<Text> {
  (old_step, new_step) = ("!{was}", "!{now}")
  outline(learned + [old_step[..]], ["Vista a touca"] + learned + [new_step[..]])
}

const only_the_new_step: List<Text> = ["0>1 added", "1>2", "2>3", "3>4", "4>5"]
const a_critical_rewording: List<Text> = ["0>1 added", "1>2", "2>3", "3>4", "4>5 reworded!"]

test "a dose that changes as the steps' numbers do is still a change" {
  (was, now) = each(
    ("Use nesta etapa 1 a 5 gotas", "Use nesta etapa 2 a 5 gotas"),
    ("In this step 2 to 5 drops go in", "In this step 3 to 5 drops go in"),
    ("Junte na última etapa 2 kg de cera", "Junte na última etapa 3 kg de cera"),
    ("Repita os passos 1-3, 2 vezes", "Repita os passos 2-4, 3 vezes"),
    ("Adicione na 2a etapa 3 gotas", "Adicione na 2a etapa 4 gotas"),
  )
  expect shown(was, now) == a_critical_rewording
}

test "a reference that's kept right gives nobody anything to learn" {
  (was, now) = each(
    ("Anote o peso do passo 1 na ficha", "Anote o peso do passo 2 na ficha"),
    ("Repita o passo 2 por mais 5 min", "Repita o passo 3 por mais 5 min"),
    ("Repeat step 2 twice", "Repeat step 3 twice"),
    ("Repita os passos 1-3.", "Repita os passos 2-4."),
    ("Repita os passos 1-3.", "Repita os passos 2 - 4."),
    ("Repita os passos 1, 2 e 3.", "Repita os passos 2, 3 e 4."),
    ("Repita os passos 1-3, 2 vezes", "Repita os passos 2-4, 2 vezes"),
    ("Repita os passos 1-3, 2 vezes", "Repita os passos 2-4,2 vezes"),
  )
  expect shown(was, now) == only_the_new_step
}

test "a reference that's turned to another step is a rewording" {
  expect shown("Anote o peso do passo 1 na ficha", "Anote o peso do passo 3 na ficha")
    == a_critical_rewording
}

// This is WRITING.md's list, which engineers go by.
const listed_words = """
  o, os, a, as, do, dos, da, das, no, nos, na, nas, ao, aos, à, às, após, conforme, ver, veja,
  repita, repetir, repeat, see, from, to, in, of, at, before, after
  """

// After any of these, the number is a quantity.
const other_words = """
  esta, nesta, desta, neste, deste, nessa, dessa, naquela, cada, por, em, de, como, mesma, última,
  próxima, this, that, each, every, per, same, last, next
  """

test "a number is a reference after just the words that WRITING.md lists" {
  for (words, expected) in [
    (listed_words, only_the_new_step),
    (other_words, a_critical_rewording),
  ] {
    for word in words.replace(",", "").words() {
      for noun in ["passo", "etapa", "step"] {
        lead = "Junte {word.utf8_lossy()} {noun}"
        expect (lead, shown("{lead} 1 kg", "{lead} 2 kg")) == (lead, expected)
      }
    }
  }
}

test "a number after an ordinal's step is a quantity, however the ordinal is typed" (rank: u8) {
  for ending in ["º", "ª", "°", "o", "a", "os", "as"] {
    for form in ["#_", "#._", "#_.", "#._."] {
      ordinal = form.replace("#", "{rank}").replace("_", ending)
      for noun in ["passo", "Etapa", "etapas"] {
        for lead in ["Junte na {ordinal} {noun}", unicode.upper("Junte na {ordinal} {noun}")] {
          expect (lead, shown("{lead} 1 kg", "{lead} 2 kg")) == (lead, a_critical_rewording)
        }
      }
    }
  }
}

test "a word that only ends like a listed one, or is abbreviated, leads to no reference" {
  listed = listed_words.replace(",", "").words().list().map(word => word.utf8_lossy())
  endings = listed.flat_map(word => ["check{word}", "check-{word}", "B12{word}"])
  for word in endings + ["próx.", "últ.", "2."] {
    lead = "Junte na {word} etapa"
    expect (lead, shown("{lead} 1 kg", "{lead} 2 kg")) == (lead, a_critical_rewording)
  }
}

// In these, "#" stands for a reference, "%" for any other number, and "_" for any spacing.
const clauses: List<Str> = [
  "Use nesta etapa % a % gotas", "Junte na última etapa % kg", "Pingue em cada etapa %",
  "In this step % to % drops go in", "Drops per step %", "Use nestas etapas %_-_% gotas",
  "Use como etapa %", "Marque o compasso %", "Misture por % min", "Repita o passo_#",
  "Anote o peso do passo_# na ficha", "Repita o passo # por mais % min", "Repeat step_# twice",
  "Junte no passo # % gotas", "Junte no passo # %00 g", "Use na etapa # a % gotas",
  "Junte na etapa %,5 kg", "Junte na etapa %/2 colher", "Encha na etapa % 000 frascos",
  "Junte nas etapas %,5 e %,5 kg", "Ver passo %.%", "Repita o passo #, % e % vezes",
  "Step_# is repeated hourly", "Anote o peso_(_passo_#_)", "Anote o peso [etapa #]",
  "VOLTE À ETAPA #", "Repita os passos_#_-_#", "Repeat steps #_–_#", "Conforme etapas #_a_#",
  "See steps # to # and % drops", "Repita os passos #_,_# e #", "Repeat steps #, #, #, and #",
  "Repita os passos #-#, % vezes", "Repita os passos # e #, % e % vezes",
  "Repita os passos #, % vezes", "Repita os passos #,_#,_#", "Repita os passos #, #, % a % vezes",
  "Repita os passos # até #", "Repita do passo # ao passo #", "Repita o passo 0#",
]

type Clause = Int where 0 <= it < clauses.size
type Shift = Int where 1 <= it <= 3

// Each of these is also the number of a step, so that any of them could pass for a reference.
type Figure = Int where 1 <= it <= 10

// Fills in a template. `rise` is given each number's mark and its place among the numbers.
fn filled(template: Str, figures: [Figure], gap: Gap, rise: fn(Char, Int) -> Int) -> Text {
  var text = "", place = 0
  for c in template.replace("_", gap.text).chars {
    if c is '#' | '%' {
      text.add("{(figures.get(place) else 1) + rise(c, place)}")
      place += 1
    } else {
      text.push_char(c)
    }
  }

  text
}

// The changes to a critical step that follows ten others, when `shift` more are put in front.
fn changes_after(shift: Shift, was: Str, now: Str) -> (Demand, List<Change>) {
  chores = List.filled_by(10, at => Step { text: "Chore {at}" })
  before = chores + [Step { text: was, is_critical: true }]
  after =
    List.filled(shift, Step { text: "Sweep" }) + chores + [Step { text: now, is_critical: true }]
  found = compare(before, after)
  (found.demand, found.lines[shift + chores.size..].flat_map(line => line.changes))
}

test "any number that changes is a critical change, unless it's a reference that follows its step" (
  other: Clause,
  figures: List<Figure>,
  gap: Gap,
  shift: Shift,
) {
  for clause in clauses {
    template = "{clause}. {clauses[other]}"
    was = filled(template, figures, gap, (_, _) => 0)
    for changed in 0..clause.count("#") + clause.count("%") {
      now = filled(template, figures, gap, (mark, place) => {
        (if mark == '#' { shift } else { 0 }) + (if place == changed { shift } else { 0 })
      })

      (demand, changes) = changes_after(shift, was, now)
      expect (was, now, demand, changes.is_empty()) == (was, now, :demonstration, false)
    }
  }
}

test "references that follow their steps are no change, however they're spaced" (
  other: Clause,
  figures: List<Figure>,
  old_gap: Gap,
  gap: Gap,
  shift: Shift,
) {
  for clause in clauses {
    template = "{clause}. {clauses[other]}"
    was = filled(template, figures, old_gap, (_, _) => 0)
    now = filled(template, figures, gap, (mark, _) => if mark == '#' { shift } else { 0 })
    expect (was, now, changes_after(shift, was, now)) == (was, now, (:reading, []))
  }
}

test "steps that differ only in their references aren't taken for one another" {
  before: List<Str> = ["Pese", "Misture", "!Repita o passo 1", "!Repita o passo 2"]
  after: List<Str> = ["Vista a touca", "Pese", "Misture", "!Repita o passo 2", "!Repita o passo 3"]
  expect outline(before, after) == only_the_new_step
}

test "a step that's little but references is still recognized" {
  expect changes_after(3, "Passos 1-3", "Passos 4-6") == (:reading, [])
}

test "a reference says which copy of a repeated step is the new one" {
  after: List<Str> = ["Vista a touca", "Calce as luvas", "Enxágue", "Escove", "Enxágue", "Seque"]
  expect outline(["Enxágue", "Seque", "!Passos 1-2"], after + ["!Passos 3-6"])
    == ["0>1 added", "0>2 added", "1>3", "0>4 added", "0>5 added", "2>6", "3>7"]
  expect outline(
    ["Enxágue", "!Passos 1-2", "!Passos 2-3"],
    after[..5] + ["!Passos 3-6", "!Passos 6-7"],
  ) == ["0>1 added", "0>2 added", "1>3", "0>4 added", "0>5 added", "2>6", "3>7"]
}

test "a new step isn't taken for the one whose old reference it has" {
  expect outline(
    ["Pese", "Ver passo 1", "!Encha"],
    ["Varra", "Pese", "Ver passo 2", "!Encha", "Ver passo 1"],
  ) == ["0>1 added", "1>2", "2>3", "3>4", "0>5 added"]
  expect outline(
    ["Pese", "Ver passo 1", "!Repita o passo 2"],
    ["Varra", "Pese", "Ver passo 2", "Ver passo 1", "!Repita o passo 3"],
  ) == ["0>1 added", "1>2", "2>3", "0>4 added", "3>5"]
}

test "a number that names no step can't follow one" {
  (was, now) = each(
    ("0", "1"),
    ("7", "8"),
    ("1", "93372036854775807"),
    ("99999999999999999998", "99999999999999999999"),
  )
  expect shown("Repita o passo {was}", "Repita o passo {now}") == a_critical_rewording
}

test "turning a reference to another copy of a step, or swapping two, is still a change" {
  twice: List<Str> = ["Pese", "Encha", "Pese"]
  expect outline(twice + ["!Ver passo 1"], twice + ["!Ver passo 3"])[3..] == ["4>4 reworded!"]
  expect outline(
    twice + ["!Ver passo 1", "!Ver passo 2"],
    twice + ["!Ver passo 2", "!Ver passo 1"],
  )[3..] == ["5>4", "4>5 moved!"]
}

test "references that are left as they were aren't a change" {
  left: List<Str> = ["!Ver passo 1", "!Ver passo 2", "!Ver passo 3"]
  expect outline(learned + left, ["Vista a touca"] + learned + left)
    == only_the_new_step + ["5>6", "6>7"]
}

type Place = Int where 0 <= it < 12
type Content = wash | rinse | weigh | repeat(Place) | range(Place, Place)

// A step that both revisions have, and the ordinary ones that only the longer has in front of it.
data Row { extras: Extras, content: Content, is_critical: Bool }
type Extra = wash | rinse | sweep

// These keep a procedure within its 100 steps.
type Extras = List<Extra> where it.size <= 4
type Rows = List<Row> where it.size <= 20

fn written_out(rows: [Row]) -> List<Step> {
  numbers = List.filled_by(rows.size, at => rows[..=at].sum(row => row.extras.size + 1))
  rows.flat_map(row => {
    text: Text = match row.content {
      :wash => "wash"
      :rinse => "rinse"
      :weigh => "weigh"
      :repeat(at) => "Repeat step {numbers[at % rows.size]}"
      :range(first, last) => "Steps {numbers[first % rows.size]}-{numbers[last % rows.size]}"
    }

    row.extras.map(extra => Step { text: extra.name })
      + [Step { text, is_critical: row.is_critical }]
  })
}

test "if references are kept right, only the steps that came or went are shown" (rows: Rows) {
  (shorter, longer) = (written_out(rows.map(row => Row { ..row, extras: [] })), written_out(rows))
  extras = rows.sum(row => row.extras.size)
  for (found, change) in [
    (compare(shorter, longer), Change.added),
    (compare(longer, shorter), Change.removed),
  ] {
    expect found.lines.flat_map(line => line.changes) == List.filled(extras, change)
    expect found.demand == if extras == 0 { :nothing } else { :reading }
  }
}

// WRITING.md gives each of these ways to write a range.
const ranges: List<Str> = [
  "Repita os passos #-#",
  "Repeat steps # – #",
  "Conforme etapas # a #",
  "Repita os passos # ao #",
  "Repita os passos # até #",
  "Repeat steps # to #",
  "Repita do passo # ao passo #",
  "Repita da etapa # à etapa #",
  "REPITA DO PASSO # ATÉ O PASSO #",
  "Repita da etapa # até a etapa #",
  "Repeat from step # to step #",
]

// One of eight steps that share no words. The first six are published.
type Task = Int where 0 <= it < 8
type Tasks = List<Task> where it.size <= 12
type End = Int where 1 <= it <= 6

// The changes to the last step, when the others are put in this `order` and its numbers change.
fn changes_to_last(
  order: [Int],
  template: Str,
  was: [Int],
  now: [Int],
  is_critical: Bool,
) -> (List<Change>, Bool) {
  (old_text, text) = (
    filled(template, [], :space, (_, place) => was[place] - 1),
    filled(template, [], :space, (_, place) => now[place] - 1),
  )
  found = compare(
    List.filled_by(6, task => Step { text: "Task{task}" }) + [Step { text: old_text, is_critical }],
    order.map(task => Step { text: "Task{task}" }) + [Step { text, is_critical }],
  )
  (
    found.lines.filter(line => line.old_number == 7).flat_map(line => line.changes),
    found.demand is :demonstration,
  )
}

// The tasks that are in both revisions, and between these ends in this one.
fn tasks_between(ends: [Int], revision: [Int], other: [Int]) -> List<Int> {
  revision[min(ends[0], ends[1]) - 1..max(ends[0], ends[1])]
    .filter(task => other.has(task))
    .sorted()
}

test "a changed range is free only if its ends have followed, and no step has entered or left it" (
  drawn: Tasks,
  first: End,
  last: End,
  is_critical: Bool,
) {
  published: List<Int> = [0, 1, 2, 3, 4, 5]
  order = Set.of(drawn).keys().map(task => Int(task))

  // An end whose step is removed is left as it was.
  was: List<Int> = [first, last]
  now = was.map(end => (order.find(end - 1) else return end) + 1)
  is_free = was == now
    or (was.all(end => order.has(end - 1))
      and tasks_between(was, published, order) == tasks_between(now, order, published))

  expected: (List<Change>, Bool) = if is_free { ([], false) } else { ([:reworded], is_critical) }
  for range in ranges {
    expect (range, changes_to_last(order, range, was, now, is_critical)) == (range, expected)
  }

  // Two steps that are named one by one have nothing between them.
  for list in [
    "Repita os passos # e #",
    "Repita o passo # e o passo #",
    "Do passo # vá ao passo #",
  ] {
    expect (list, changes_to_last(order, list, was, now, is_critical)) == (list, ([], false))
  }
}

test "a range that's left as it was isn't changed by another reference following its step" {
  expect outline(
    ["Pese", "Misture", "Meça", "Tampe", "!Repita os passos 1-3 e o passo 4"],
    ["Pese", "Tampe", "Meça", "Misture", "!Repita os passos 1-3 e o passo 2"],
  ).last() == "5>5"
}

test "each of a step's ranges has to keep its steps" {
  expect outline(
    ["Pese", "Misture", "Meça", "Tampe", "Rotule", "!Repita os passos 1-2 e os passos 3-5"],
    ["Pese", "Misture", "Meça", "Rotule", "Tampe", "!Repita os passos 1-2 e os passos 3-4"],
  ).last() == "6>6 reworded!"
}
