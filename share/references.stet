// A step may name another, as in "Repeat step 4". If that one is renumbered, changing the 4 to
// match is renumbering too, and not a rewording.
import unicode
import ./pairing { Pair }
import ./steps { Step }

// Returns `before`, with the later text for each step whose only change is such a number.
pub fn renumbered(before: [Step], after: [Step], pairs: [Pair]) -> List<Step> {
  var updated: List<Step> = copy before
  for pair in pairs {
    expected = with_new_numbers(before[pair.from].text, pairs)
    if steps.wording(expected) == steps.wording(after[pair.to].text) {
      updated[pair.from].text = after[pair.to].text
    }
  }

  updated
}

const one_step: List<Text> = ["step", "passo", "etapa"]
const several_steps: List<Text> = ["steps", "passos", "etapas"]

// A number that's followed by any other word may be a quantity, as in "In this step 4 kg go in".
const linking_words: List<Text> = [
  "to", "and", "or", "if", "until", "again", "for", "with", "before", "after", "is",
  "a", "ao", "e", "ou", "se", "até", "novamente", "para", "com", "antes", "após", "é",
]

fn with_new_numbers(text: Str, pairs: [Pair]) -> Text {
  var words = unicode.words(text).map(word => Text(word))
  lower = words.map(word => unicode.lower(word.strip_prefix("(") else word))
  for at, edit word in words {
    (digits, tail) = unicode.split_prefix_where(word, c => c.is_digit())
    number = digits.parse_digits(10) else continue
    pair = pairs.first_where(it => it.from == number - 1) else continue
    if leads_to_reference(lower[..at]) and ends_reference(tail, lower[at + 1..]) {
      word = "{pair.to + 1}{tail}"
    }
  }

  words.join(" ")
}

// Whether these words end as "step" or "steps 2 to" does.
fn leads_to_reference(words: [Text]) -> Bool {
  last = words.last() else return false
  if one_step.has(last) or several_steps.has(last) { return true }
  words.size >= 3 and several_steps.has(words[words.size - 3]) and linking_words.has(last)
}

fn ends_reference(tail: Str, following: [Text]) -> Bool {
  if not tail.is_empty() { return tail is "." | "," | ";" | ":" | ")" | ")." | ")," }
  linking_words.has(following.first() else return true)
}
