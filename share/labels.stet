// The grammar of the number or bullet at the start of a line, whose spacing has been tidied.
// - A certain label, such as "3.", is one wherever it's found, so `steps.tidy` always drops it.
// - A possible label, such as the "3.1" in "3.1 Mix", could be a quantity. The lines around it
//   decide, in outlines.stet and pasted_text.stet.
import unicode

pub const digits = ascii_set("0123456789")
pub const step_words: List<Text> = ["step", "passo", "etapa"]
const bullet = "•"
const label_marks: List<Text> = [":", "-", "–", "—"]

// ## Certain labels

// Returns what follows a label such as "3.", "(3)", "b)", "3.1 -", "Passo 3:", "3º)" or a bullet.
pub fn after_certain_label(text: Str) -> Str? {
  if text.strip_prefix(bullet) is some(rest) { return rest }
  if after_bracket(text) is some(rest) { return rest }
  if after_ordinal(text) is some(rest) { return end_of_ordinal_label(rest) }

  word = step_words.first_where(it => text.lower_ascii().starts_with(it))
  rest = try after_number(text[(word?.size else 0)..].trim())
  if rest.strip_prefix(".") is some(words) and after_number(words) is none { return words }
  for mark in label_marks {
    words = (rest.strip_prefix(mark) else continue).trim()

    label = text[..text.size - words.size]
    is_before_number = after_number(words) is not none

    // "Etapa 2-4" is a range, and "10 - 15 minutes", "1:10" and "10-minute soak" are quantities.
    is_wording = if word is not none {
      is_before_number and mark != ":" and label.trim_suffix(mark).bytes is [.., '0'..='9']
    } else {
      is_before_number or (mark == "-" and not label.has(' ') and not begins_sentence(words))
    }

    if not is_wording { return words }
  }

  none
}

// Returns what follows "3º", "3ª" or "3.º". The degree sign is often typed for "º".
fn after_ordinal(text: Str) -> Str? {
  var rest = (try after_number(text)).trim_prefix(".")
  if rest.next_char() is some('º' | 'ª' | '°') { rest.trim() } else { none }
}

// Returns what follows the ")" or "passo:" that makes an ordinal a label, unlike "1º enxágue:".
fn end_of_ordinal_label(text: Str) -> Str? {
  word = step_words.first_where(it => text.lower_ascii().starts_with(it))
    else return text.strip_prefix(")")
  rest = text[word.size..].trim()
  mark = try label_marks.first_where(it => rest.starts_with(it))
  rest[mark.size..]
}

fn after_bracket(text: Str) -> Str? {
  (inside, rest) = (text.strip_prefix("(") else text).cut(')')
  label = inside.trim()

  // A capital may name a phase of the formula.
  is_letter = label.size == 1 and label[0] is 'a'..='z'
  if is_letter or after_number(label) == "" { rest } else { none }
}

// ## Possible labels

pub data PossibleLabel { number: List<Int>, sentence: Text }

// Splits a line such as "3.1 Mix" or "3-Mix" into its number and its sentence.
pub fn possible_label(line: Str) -> PossibleLabel? {
  sentence = (try after_number(line)).trim_prefix("-").trim()
  if not begins_sentence(sentence) { return none }
  PossibleLabel { number: try leading_number(line), sentence }
}

// A number after a bullet may still be a label, though one after any other label is wording.
pub fn without_bullet(line: Str) -> Str { line.trim_prefix(bullet).trim_start() }

// ## Numbers and sentences

// Reads the "3" or "3.1" that a line begins with.
pub fn leading_number(line: Str) -> List<Int>? {
  number = line[..line.size - (try after_number(line)).size].trim()
  var parts = List<Int>()
  for part in number.split('.') { parts.push(try part.parse_digits(10)) }
  parts
}

// Returns what follows a number such as "3" or "3.1".
fn after_number(text: Str) -> Str? {
  var end = text.skip(0, digits)
  if end == 0 { return none }
  while text[end..].starts_with(".") and text.skip(end + 1, digits) > end + 1 {
    end = text.skip(end + 1, digits)
  }

  text[end..].trim()
}

const units: List<Text> = [
  "l", "ml", "kg", "g", "mg", "bar", "litro", "litros", "quilo", "quilos", "grama", "gramas",
  "liters", "litres", "kilos", "grams",
]

// A sentence begins with a capital, and not with a unit.
fn begins_sentence(text: Str) -> Bool {
  (capitals, _) = unicode.split_prefix_where(text, unicode.is_upper)
  (first_word, _) = text.cut_in(ascii_set(" .,;:/"))
  not capitals.is_empty() and not units.has(first_word.lower_ascii())
}
