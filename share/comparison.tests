import ./pairing { Phrase, generated, procedure }

pub fn demand_of(before: [Str], after: [Str]) -> Demand {
  compare(procedure(before), procedure(after)).demand
}

// Writes each line as "old number>new number changes", with a "!" if it needs a demonstration.
pub fn outline(before: [Str], after: [Str]) -> List<Text> {
  compare(procedure(before), procedure(after)).lines.map(line => {
    changes = line.changes.map(change => " {change.name}").join("")
    mark = if line.needs_demonstration { "!" } else { "" }
    "{line.old_number else 0}>{line.number else 0}{changes}{mark}"
  })
}

test "each step says whether it was added, removed, reworded or moved" {
  before: List<Str> = [
    "Sign the log", "Wear gloves", "Tare the scale", "!Weigh 5 kg of wax", "Mix for 10 min",
    "Label", "Seal", "Stack",
  ]
  after: List<Str> = [
    "Wear gloves", "Check the lot", "Tare the scale", "!Weigh 6 kg of wax", "Mix for 15 min",
    "Seal", "Stack", "Label",
  ]
  expect outline(before, after) == [
    "1>0 removed", "2>1", "0>2 added", "3>3", "4>4 reworded!", "5>5 reworded", "7>6", "8>7",
    "6>8 moved",
  ]
}

test "renumbering and respacing ask for nothing" {
  before: List<Str> = ["1. Wear gloves", "!2. Add 10mL of dye"]
  after: List<Str> = ["10)  Wear   gloves ", "!Passo 20: Add 10 mL\nof dye"]
  expect demand_of(before, after) is :nothing and outline(before, after) == ["1>1", "2>2"]
}

test "a dotted number that's typed is wording, unless it's one of a run and is only dropped" {
  typed: List<Str> = ["5.1 Pese", "!5.2 Aqueça a 75"]
  expect outline(typed, typed) == ["1>1", "2>2"]
  expect outline(typed, ["!5 .2Aqueça a 75"]) == ["1>0 removed", "2>1"]
  expect outline(["5.1 Pese", "!5.2 Ver passo 1"], ["Varra", "5.1 Pese", "!5.2 Ver passo 2"])
    == ["0>1 added", "1>2", "2>3"]
  expect outline(typed, ["6.1 Pese", "!6.2 Aqueça a 75"]) == ["1>1 reworded", "2>2 reworded!"]
  expect outline(typed, ["Pese", "!Aqueça a 80"]) == ["1>1", "2>2 reworded!"]
  expect outline(["!2.5 Partes de cera"], ["!Partes de cera"]) == ["1>1 reworded!"]
}

test "a run loses its numbers at no cost, though another step has one of them by mistake" {
  expect outline(["!2.1 Pese", "2.2 Misture", "2.1 Envase"], ["!Pese", "Misture", "2.1 Envase"])
    == ["1>1", "2>2", "3>3"]
}

test "a range of steps at the start of a step isn't dropped as a label" {
  expect outline(["!Etapa 2-4: use máscara"], ["!Etapa 2-6: use máscara"]) == ["1>1 reworded!"]
}

// The demand when a step is put in front, and the critical last step changes from `was` to `now`.
fn after_shift(was: Str, now: Str) -> Demand {
  demand_of(["Weigh", "Mix", "!{was}"], ["Sweep", "Weigh", "Mix", "!{now}"])
}

test "a reference that follows its step to a new number isn't a rewording" {
  expect after_shift("If it's lumpy, repeat step 2.", "If it's lumpy, repeat step 3.") is :reading
  expect after_shift("Repita os passos 1 a 2 se preciso", "Repita os passos 2 a 3 se preciso")
    is :reading
  expect after_shift("Note the weight (step 1).", "Note the weight (step 2).") is :reading
}

test "a reference to a different step is a rewording, and so is a quantity that looks like one" {
  expect after_shift("If it's lumpy, repeat step 2.", "If it's lumpy, repeat step 1.")
    is :demonstration
  expect after_shift("In this step 2 kg go in", "In this step 3 kg go in") is :demonstration
  expect after_shift("Now repeat step 1, 2 times", "Now repeat step 2, 3 times") is :demonstration
}

test "ordinary changes around a critical step only need reading" {
  before: List<Str> = ["Wear gloves", "Sign the log", "!Lock out", "Open the guard"]
  expect demand_of(before, ["Sweep", "Wear gloves", "Sign the log", "!Lock out", "Open the guard"])
    is :reading
  expect demand_of(before, ["!Lock out"]) is :reading
  expect demand_of(before, ["Wear new gloves", "Sign the log", "!Lock out", "Open the guard"])
    is :reading
  expect demand_of(before, ["Sign the log", "Wear gloves", "!Lock out", "Open the guard"])
    is :reading
  expect outline(["!Lock out"], ["Lock out"]) == ["1>1 made_ordinary"]
}

test "each kind of critical change needs a demonstration" {
  expect outline(["Mix"], ["Mix", "!Test the pH"]) == ["1>1", "0>2 added!"]
  expect outline(["Mix", "!Test the pH"], ["Mix"]) == ["1>1", "2>0 removed!"]
  expect outline(["Mix"], ["!Mix"]) == ["1>1 made_critical!"]
  expect outline(["!Heat to 70"], ["Heat to 80"]) == ["1>1 reworded made_ordinary!"]
  expect outline(["!Lock out", "Open the guard"], ["Open the guard", "!Lock out"])
    == ["2>1 moved!", "1>2"]
  expect demand_of(["!Lock out", "Open the guard"], ["Open the guard", "Lock out"])
    is :demonstration
  expect demand_of(["!Rinse", "!Rinse"], ["!Rinse"]) is :demonstration
}

test "dropping one copy of a repeated step isn't taken for moving it past a critical one" {
  expect demand_of(["Wash", "!Fill", "Cap", "Wash"], ["!Fill", "Wash", "Cap"]) is :reading
}

test "a reworded step isn't taken for a look-alike that has gone from beyond a critical step" {
  before: List<Str> = ["Misture por 10 min", "!Aqueça", "Misture por 20 min", "Tampe"]
  expect outline(before, ["!Aqueça", "Tampe", "Misture por 25 min"])
    == ["1>0 removed", "2>1", "4>2", "3>3 reworded moved"]

  // Here the mixing is also half like the rinsing, which is in its place.
  expect demand_of(
    ["Misture por 1 min", "Pese", "Enxágue por 2 min", "!Aqueça"],
    ["Pese", "Misture por 3 min", "!Aqueça", "Misture por 4 min"],
  ) is :reading
}

test "a reworded step that has only a look-alike beyond a critical step has passed it" {
  before: List<Str> = ["Misture por 10 min", "Misture por 20 min", "!Aqueça"]
  expect demand_of(before, ["Misture por 15 min", "!Aqueça", "Misture por 25 min"])
    is :demonstration
}

test "the lines have every step of both revisions, and agree with the demand" (
  earlier: List<(Phrase, Bool)>,
  later: List<(Phrase, Bool)>,
) {
  (before, after) = (generated(earlier), generated(later))
  found = compare(before, after)
  expect found.lines.filter(line => line.number is not none).map(line => line.step) == after

  old_lines = found.lines
    .filter(line => line.old_number is not none)
    .sorted_by(line => line.old_number else 0)
  expect old_lines.map(line => if line.number is none { line.step.text } else { line.old_text })
    == before.map(step => step.text)

  changed = found.changed_lines()
  expect changed.is_empty() == (found.demand is :nothing)
  expect changed.any(line => line.needs_demonstration) == (found.demand is :demonstration)
  expect compare(before, before).changed_lines().is_empty()
}

// These share no words, so that none is a rewording of another.
type Chore = wash | sweep | label

test "ordinary steps need a demonstration only if one has gone from one side of a critical step to the other" (
  old_start: List<Chore>,
  old_end: List<Chore>,
  start: List<Chore>,
  end: List<Chore>,
) {
  has_crossed = Chore.all.any(chore => {
    gain_at_start = start.count(it => it == chore) - old_start.count(it => it == chore)
    gain_at_end = end.count(it => it == chore) - old_end.count(it => it == chore)
    gain_at_start * gain_at_end < 0
  })

  found = compare(around_critical(old_start, old_end), around_critical(start, end))
  expect (found.demand is :demonstration) == has_crossed
}

fn around_critical(start: [Chore], end: [Chore]) -> List<Step> {
  start.map(chore => Step { text: chore.name })
    + procedure(["!Lock out"])
    + end.map(chore => Step { text: chore.name })
}

test "taking a mark off doesn't turn dropping one copy of a repeated step into a critical move" {
  before: List<Str> = ["!Lock out", "Wash", "!Fill", "Wash", "Cap"]
  expect outline(before, ["Lock out", "!Fill", "Cap", "Wash"])
    == ["1>1 made_ordinary", "2>0 removed", "3>2", "5>3", "4>4 moved"]
  expect demand_of(["Wash", "Cap", "!Fill", "Cap", "Wash"], ["Fill", "Wash", "Cap"]) is :reading
}

test "a critical step that goes isn't taken for an ordinary copy of it that stays" {
  expect outline(["!Rinse", "Rinse"], ["Rinse"]) == ["1>0 removed!", "2>1"]
  expect outline(["!Rinse", "Rinse"], ["Rinse", "Rinse"]) == ["1>1 made_ordinary", "2>2"]
}

// A critical step, and the ordinary ones that follow it in each revision.
data Stretch { loses_mark: Bool, was: FewChores, now: FewChores }
type FewChores = List<Chore> where it.size <= 4
type Stretches = List<Stretch> where it.size <= 4

test "with any marks taken off, only a step that goes to another stretch needs a demonstration" (
  stretches: Stretches,
  shuffles: List<u8>,
) {
  // Drawn stretches mostly cross, so this also tries some that only lose steps and reorder them.
  var thinned: List<Stretch> = copy stretches
  for at, edit stretch in thinned {
    order = stretch.was.sorted_by(chore => shuffles.get(at * 3 + Int(chore)) else 0)
    stretch.now = order[order.size - min(order.size, stretch.now.size)..]
  }

  for tried in [stretches[..], thinned[..]] {
    var before = List<Step>(), after = List<Step>()
    for at, stretch in tried {
      text = if stretch.loses_mark { "Valve{at}" } else { "Lock out" }
      before += [Step { text, is_critical: true }] + stretch.was.map(it => Step { text: it.name })
      after += [Step { text, is_critical: not stretch.loses_mark }]
        + stretch.now.map(it => Step { text: it.name })
    }

    has_crossed = Chore.all.any(chore => {
      gains = tried.map(it => it.now.count(c => c == chore) - it.was.count(c => c == chore))
      gains.any(gain => gain > 0) and gains.any(gain => gain < 0)
    })

    expect (compare(before, after).demand is :demonstration) == has_crossed
  }
}

// What happens to an ordinary step. `order` shuffles those between two critical steps.
type Fate = kept | retimed | dropped
data Edit { chore: Chore, fate: Fate, order: u8 }
type Edits = List<Edit> where it.size <= 5
type EditedStretches = List<Edits> where it.size <= 4

test "look-alike steps can be retimed, dropped and reordered between critical ones" (
  stretches: EditedStretches,
) {
  var before = List<Step>(), after = List<Step>()
  for at, edits in stretches {
    var later = List<(u8, Step)>()
    for Edit { chore, fate, order } in edits {
      minutes = before.size
      before.push(Step { text: "{chore.name} for {minutes} min" })
      if fate is :dropped { continue }
      retimed = if fate is :retimed { minutes + 100 } else { minutes }
      later.push((order, Step { text: "{chore.name} for {retimed} min" }))
    }

    valve = Step { text: "Valve{at}", is_critical: true }
    before.push(valve)
    after += later.sorted_by(it => it.0).map(it => it.1) + [valve]
  }

  expect compare(before, after).demand is not :demonstration
  expect compare(after, before).demand is not :demonstration
}
