// A procedure's steps, and how numbering and spacing are kept out of what they say.
import unicode

// A step's number comes from its place in the list. Its `id` only tells rows apart in the editor,
// and no comparison looks at it.
pub data Step { key id: Int = 0, text: Text, is_critical: Bool = false }

pub const max_step_length = 500
pub const max_steps = 100

// Returns a step as it's published: with single spaces, and no number or bullet in front.
pub fn tidy(typed: Str) -> Text {
  var text = words_of(typed).join(" ")
  loop { text = Text((after_label(text) else return text).trim()) }
}

// Returns the steps as they'd be published, which leaves out blank ones.
pub fn tidy_all(typed: [Step]) -> List<Step> {
  typed.map(step => Step { ..step, text: tidy(step.text) }).filter(step => not step.text.is_empty())
}

// Two steps say the same thing if their wordings are equal. A wording has no spaces, so "10 mL" is
// "10mL", except where a space is all that keeps two numbers apart.
pub fn wording(text: Str) -> Text {
  var joined = ""
  for word in words_of(tidy(text)) {
    follows_digit = joined.bytes.last()?.is_digit() else false
    is_new_number = word.skip(0, digits) is not 0 | 3  // Three digits may be thousands.
    if follows_digit and is_new_number { joined.add(" ") }
    joined.add(word)
  }

  joined
}

// Returns the steps in text that was copied from a document, which has one on each line.
pub fn from_pasted(pasted: Str) -> List<Text> {
  lines = pasted.lines().map(line => tidy(line)).filter(line => not line.is_empty())
  numbers = lines.filter_map(line => bare_number(line))
  counts_upward = lines.size > 1
    and numbers.size == lines.size
    and numbers == numbers.sorted()
    and Set.of(numbers).size == numbers.size

  if counts_upward { lines.map(line => tidy(line.cut(' ').1 else "")) } else { lines }
}

const digits = ascii_set("0123456789")
const step_words: List<Text> = ["step", "passo", "etapa"]

// Word processors leave characters that can't be seen, and have two ways to spell an accent.
fn words_of(text: Str) -> List<Text> {
  var visible = ""
  for c in text.chars {
    if not unicode.is_default_ignorable(c) { visible.push_char(c) }
  }

  unicode.words(visible).map(word => unicode.nfc(word))
}

// Reads the "3" or "3.1" that a line begins with.
fn bare_number(line: Str) -> List<Int>? {
  var parts = List<Int>()
  for part in line.cut(' ').0.split('.') { parts.push(try part.parse_digits(10)) }
  parts
}

// Returns what follows a label such as "3.", "(3)", "b)", "3.1 -", "Passo 3:" or a bullet.
fn after_label(text: Str) -> Str? {
  if text.strip_prefix("•") is some(rest) { return rest }
  if after_bracket(text) is some(rest) { return rest }

  word = step_words.first_where(it => text.lower_ascii().starts_with(it))
  rest = try after_number(text[(word?.size else 0)..].trim())
  if rest.strip_prefix(".") is some(words) and after_number(words) is none { return words }
  for mark in [":", "-", "–", "—"] {
    words = (rest.strip_prefix(mark) else continue).trim()

    // "10 - 15 minutes" and "1:10" are quantities.
    if word is not none or after_number(words) is none { return words }
  }

  none
}

fn after_bracket(text: Str) -> Str? {
  (inside, rest) = (text.strip_prefix("(") else text).cut(')')
  label = inside.trim()
  is_letter = label.size == 1 and label[0] is 'a'..='z' | 'A'..='Z'
  if is_letter or after_number(label) == "" { rest } else { none }
}

// Returns what follows a number such as "3" or "3.1".
fn after_number(text: Str) -> Str? {
  var end = text.skip(0, digits)
  if end == 0 { return none }
  while text[end..].starts_with(".") and text.skip(end + 1, digits) > end + 1 {
    end = text.skip(end + 1, digits)
  }

  text[end..].trim()
}
