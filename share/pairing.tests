import ./steps { Step }

// Makes steps from texts, where a "!" in front marks one as critical.
pub fn procedure(texts: [Str]) -> List<Step> {
  List.filled_by(texts.size, id => {
    text = texts[id]
    Step { id, text: text.strip_prefix("!") else text, is_critical: text.starts_with("!") }
  })
}

// For each later step, the number that it had before, or 0 if it's new.
fn origins(before: [Str], after: [Str]) -> List<Int> {
  var found = List.filled(after.size, 0)
  for pair in pair_up(procedure(before), procedure(after)).pairs { found[pair.to] = pair.from + 1 }
  found
}

test "a new step doesn't hide the rewording of the one below it" {
  before: List<Str> = ["Open the valve", "Mix for 10 minutes", "Close the lid"]
  after: List<Str> = ["Open the valve", "Wear goggles", "Mix for 15 minutes", "Close the lid"]
  expect origins(before, after) == [1, 0, 2, 3]
}

test "steps that look alike and change places are moved, and not reworded" {
  expect origins(["Add phase A", "Stir", "Add phase B"], ["Add phase B", "Stir", "Add phase A"])
    == [3, 2, 1]
}

test "a step that's both moved and reworded is recognized, but one that's only similar isn't" {
  before: List<Str> = ["Wipe the bench with a dry cloth", "Weigh", "Mix"]
  expect origins(before, ["Weigh", "Mix", "Wipe the bench with a damp cloth"]) == [2, 3, 1]
  expect origins(before, ["Weigh", "Mix", "Wipe the floor with a mop"]) == [2, 3, 0]
}

// A step of ten words, of which the first `kept` are those of the original.
fn ten_words(kept: Int) -> Text {
  List.filled_by(10, at => if at < kept { "old{at}" } else { "new{at}" }).join(" ")
}

test "a rewording keeps 40% of its words, or 70% if it has also moved" {
  kept = each(0..=10)
  (was, now) = (ten_words(10), ten_words(kept))
  expect origins([was, "Mix"], [now, "Mix"]) == [if kept >= 4 { 1 } else { 0 }, 2]
  expect origins([was, "Mix"], ["Mix", now]) == [2, if kept >= 7 { 1 } else { 0 }]
}

test "one step that jumps over several is the only one that moved" {
  found = pair_up(procedure(["a", "b", "c", "!d"]), procedure(["!d", "a", "b", "c"]))
  expect found.moved == [Pair { from: 3, to: 0 }]
}

// There are few of these, so that generated procedures repeat them and share their words.
pub table Phrase | text: Str {
  wash           | "Wash hands"
  rinse          | "Rinse the tank with water"
  rinse_hot      | "Rinse the tank with hot water"
  dry            | "Dry the tank"
  weigh          | "Weigh"
}

pub fn generated(phrases: [(Phrase, Bool)]) -> List<Step> {
  phrases.map(((phrase, is_critical)) => Step { text: phrase.text, is_critical })
}

test "no step is paired twice, and a step has moved only if it's out of order" (
  before: List<(Phrase, Bool)>,
  after: List<(Phrase, Bool)>,
) {
  Pairing { pairs, moved } = pair_up(generated(before), generated(after))
  expect Set.of(pairs.map(it => it.from)).size == pairs.size
  expect Set.of(pairs.map(it => it.to)).size == pairs.size

  stayed = pairs.filter(pair => not moved.has(pair))
  for pair in pairs {
    expect moved.has(pair) == stayed.any(other => pair.crosses(other))
  }
}
