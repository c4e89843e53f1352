// A procedure's steps, and how numbering and spacing are kept out of what they say.
import unicode

// A step's number comes from its place in the list. Its `id` only tells rows apart in the editor
// and in a paste, and no comparison looks at it.
pub data Step { key id: Int = 0, text: Text, is_critical: Bool = false }

pub const max_step_length = 500
pub const max_steps = 100

// Returns a step as it's published: with single spaces, and no number or bullet in front.
pub fn tidy(typed: Str) -> Text {
  var text = words_of(typed).join(" ")
  loop { text = Text((after_label(text) else return text).trim()) }
}

// Returns the steps as they'd be published, which leaves out blank ones.
pub fn tidy_all(typed: [Step]) -> List<Step> {
  typed.map(step => Step { ..step, text: tidy(step.text) }).filter(step => not step.text.is_empty())
}

// Returns the number that each row would be published with. A blank one has none.
pub fn numbers_of(typed: [Step]) -> List<Int?> {
  claim result.size == typed.size
  claim every at, step in typed {
    above = typed[..at].count(it => not tidy(it.text).is_empty())
    if tidy(step.text).is_empty() { result[at] is none } else { result[at] == above + 1 }
  }

  var numbers = List<Int?>(), count = 0
  for at, step in typed {
    invariant count == typed[..at].count(it => not tidy(it.text).is_empty())

    if tidy(step.text).is_empty() {
      numbers.push(none)
    } else {
      count += 1
      numbers.push(count)
    }
  }

  numbers
}

// Two steps say the same thing if their wordings are equal. A wording has no spaces, so "10 mL" is
// "10mL", except where a space is all that keeps two numbers apart.
pub fn wording(text: Str) -> Text {
  var joined = ""
  for word in words_of(tidy(text)) {
    follows_digit = joined.bytes.last()?.is_digit() else false
    is_new_number = word.skip(0, digits) is not 0 | 3  // Three digits may be thousands.
    if follows_digit and is_new_number { joined.add(" ") }
    joined.add(word)
  }

  joined
}

// A pasted line is what's `dropped` and then its step's `text`. With no text, it isn't a step.
pub data PastedLine { dropped: Text, text: Text }

// Such a number may be a label that was kept, and could be read as part of a quantity.
pub fn PastedLine.begins_with_digit(self) -> Bool {
  @text.chars.next() is some(first) and unicode.is_digit(first)
}

// Returns the lines of text that was copied from a document, which has a step on each.
pub fn pasted_lines(pasted: Str, published: [Step]) -> List<PastedLine> {
  // Every line that isn't blank is there, with all that can be seen of it.
  claim result.map(line => line.dropped + line.text) == visible_lines(pasted)

  visible = visible_lines(pasted)
  texts = step_texts(visible.filter(line => tidy(line) != ""), published)
  var lines = List<PastedLine>(), used = 0
  for line in visible {
    var text = ""
    if tidy(line) != "" {
      text = texts[used]
      used += 1
    }

    dropped = line.strip_suffix(text) else panic("a label is at the start of its line")
    lines.push(PastedLine { dropped, text })
  }

  lines
}

pub fn texts_of(lines: [PastedLine]) -> List<Text> {
  lines.map(line => line.text).filter(text => text != "")
}

fn visible_lines(pasted: Str) -> List<Text> {
  pasted.lines().map(line => words_of(line).join(" ")).filter(line => line != "")
}

// Returns each line without its label. A step that's `published` with its number keeps that, if
// dropping it would count as a rewording.
fn step_texts(spaced: [Text], published: [Step]) -> List<Text> {
  texts = published.map(step => step.text)
  in_runs = outline_of(texts).map(line => texts[line.at])
  kept = texts.filter(text => not in_runs.has(text)).map(text => wording(text))

  var lines = without_numbering(spaced)
  for at, line in spaced {
    if kept.has(wording(line)) { lines[at] = tidy(line) }
  }

  lines
}

fn without_numbering(pasted: [Text]) -> List<Text> {
  // This reads the lines as they were pasted, since a number that follows a label is wording.
  numbered = pasted.filter_map(line => split_bare_number(line.trim_prefix("•").trim()))
  counts_upward = pasted.size > 1
    and numbered.size == pasted.size
    and numbered == numbered.sorted()
    and Set.of(numbered.map(it => it.0)).size == pasted.size

  if counts_upward { return numbered.map(it => tidy(it.1)) }
  var lines = pasted.map(line => tidy(line))
  for line in outline_of(pasted) { lines[line.at] = line.sentence }
  lines
}

// A revision may have been published with a run such as "5.1", "5.2" still in its steps. Returns it
// without those that `after` has dropped, so that pasting the document again is only renumbering.
pub fn without_dropped_labels(before: [Step], after: [Step]) -> List<Step> {
  claim result.size == before.size
  claim every at, step in before {
    result[at].is_critical == step.is_critical
      and (result[at].text == step.text or lacks_only_a_number(step.text, result[at].text))
  }

  // A step that's still there with its number keeps it.
  claim every at, step in before {
    if after.any(it => wording(it.text) == wording(step.text)) { result[at] == step }
  }

  var updated: List<Step> = copy before
  outline = outline_of(before.map(step => step.text))
  if outline.is_empty() { return updated }

  numbers = after.filter_map(step => split_bare_number(step.text)).map(it => it.0)
  wordings = after.map(step => wording(step.text))
  for line in outline {
    text = before[line.at].text

    // If the step is there without its number, any that has the number is another step.
    is_kept = wordings.has(wording(text))
      or (numbers.has(line.number) and not wordings.has(wording(line.sentence)))
    if not is_kept { updated[line.at].text = without_bare_number(text) }
  }

  updated
}

// Any other label is left to `wording`, which drops it.
fn without_bare_number(text: Str) -> Str {
  claim result == text or lacks_only_a_number(text, result)

  line = text.trim_prefix("•")
  if split_bare_number(line.trim()) is none { return text }
  number_end = line.skip(line.skip(0, spaces), number_bytes)
  line[line.skip(number_end, separators)..]
}

const spaces = ascii_set(" \t\r\n")
const number_bytes = ascii_set("0123456789.")
const separators = ascii_set(" \t\r\n-")

// Whether `now` is all of `was` but for one number at its start, with any bullet, hyphen or spaces.
pub spec fn lacks_only_a_number(was: Str, now: Str) -> Bool {
  line = was.trim_prefix("•")
  if now.size > line.size or line.bytes[line.size - now.size..] != now.bytes { return false }
  dropped = line.bytes[..line.size - now.size]
  (every byte in dropped { byte is '0'..='9' | '.' | '-' or byte.is_space() })
    and every at in 1..dropped.size {
      // Only the first number goes.
      if dropped[at] is '0'..='9' and dropped[at - 1] is not '0'..='9' | '.' {
        every byte in dropped[..at] { byte.is_space() }
      }
    }
}

pub const digits = ascii_set("0123456789")
pub const step_words: List<Text> = ["step", "passo", "etapa"]
const label_marks: List<Text> = [":", "-", "–", "—"]

// Word processors leave characters that can't be seen, and have two ways to spell an accent.
fn words_of(text: Str) -> List<Text> {
  var visible = ""
  for c in text.chars {
    if not unicode.is_default_ignorable(c) { visible.push_char(c) }
  }

  unicode.words(visible).map(word => unicode.nfc(word))
}

data DottedLine { at: Size, number: List<Int>, sentence: Text }

// Returns the lines whose dotted numbers are labels, because they run on without a gap from one
// another or from a heading.
fn outline_of(lines: [Text]) -> List<DottedLine> {
  var runs = List<List<DottedLine>>()
  for at, text in lines {
    line = dotted_line(at, text.trim_prefix("•").trim()) else continue

    // "6.1" could follow a quantity such as "5.5" too, so it goes to the longest run that it fits.
    runs.sort_by(run => -run.size)
    match runs.find_where(run => runs_on(run[run.size - 1].number, line.number)) {
      some(found) => runs[found].push(line)
      none => if not is_under_one(line.number) { runs.push([line]) }
    }
  }

  runs
    .filter(run => run.size > 1 or follows_heading(lines[..run[0].at], run[0].number))
    .flat_map(run => run)
}

// A document may begin at "0.1", but "0.75" is a quantity even if "1.1" comes next.
fn is_under_one(number: [Int]) -> Bool { number is [0, part] and part != 1 }

// Whether this is the "2.1" that comes first under the label "2.".
fn follows_heading(earlier: [Text], number: [Int]) -> Bool {
  labeled = earlier.filter(text => after_label(text) is not none)
  heading = labeled.filter_map(text => leading_number(text)).last() else return false
  number == heading + [1]
}

// A number that's plainly a label, such as "5.1)", is part of its run too.
fn dotted_line(at: Size, text: Str) -> DottedLine? {
  number = try leading_number(text)
  if number.size < 2 { return none }
  DottedLine { at, number, sentence: tidy(after_label(text) else (try split_bare_number(text)).1) }
}

// After 5.2 comes 5.2.1, 5.3 or 6.1.
fn runs_on(last: [Int], next: [Int]) -> Bool {
  for level, part in next {
    if last.get(level) != part {
      return part - 1 == (last.get(level) else 0) and next[level + 1..].all(it => it == 1)
    }
  }

  false
}

const units: List<Text> = [
  "l", "ml", "kg", "g", "mg", "bar", "litro", "litros", "quilo", "quilos", "grama", "gramas",
  "liters", "litres", "kilos", "grams",
]

// A sentence begins with a capital, and not with a unit.
fn begins_sentence(text: Str) -> Bool {
  (capitals, _) = unicode.split_prefix_where(text, unicode.is_upper)
  (first_word, _) = text.cut_in(ascii_set(" .,;:/"))
  not capitals.is_empty() and not units.has(first_word.lower_ascii())
}

// Splits a line such as "3.1 Mix" or "3-Mix" into its number and its sentence.
fn split_bare_number(line: Str) -> (List<Int>, Text)? {
  sentence = (try after_number(line)).trim_prefix("-").trim()
  if not begins_sentence(sentence) { return none }
  (try leading_number(line), Text(sentence))
}

// Reads the "3" or "3.1" that a line begins with.
fn leading_number(line: Str) -> List<Int>? {
  number = line[..line.size - (try after_number(line)).size].trim()
  var parts = List<Int>()
  for part in number.split('.') { parts.push(try part.parse_digits(10)) }
  parts
}

// Returns what follows a label such as "3.", "(3)", "b)", "3.1 -", "Passo 3:", "3º)" or a bullet.
fn after_label(text: Str) -> Str? {
  if text.strip_prefix("•") is some(rest) { return rest }
  if after_bracket(text) is some(rest) { return rest }
  if after_ordinal(text) is some(rest) { return end_of_ordinal_label(rest) }

  word = step_words.first_where(it => text.lower_ascii().starts_with(it))
  rest = try after_number(text[(word?.size else 0)..].trim())
  if rest.strip_prefix(".") is some(words) and after_number(words) is none { return words }
  for mark in label_marks {
    words = (rest.strip_prefix(mark) else continue).trim()

    label = text[..text.size - words.size]
    is_before_number = after_number(words) is not none

    // "Etapa 2-4" is a range, and "10 - 15 minutes", "1:10" and "10-minute soak" are quantities.
    is_wording = if word is not none {
      is_before_number and mark != ":" and label.trim_suffix(mark).bytes is [.., '0'..='9']
    } else {
      is_before_number or (mark == "-" and not label.has(' ') and not begins_sentence(words))
    }

    if not is_wording { return words }
  }

  none
}

// Returns what follows "3º", "3ª" or "3.º". The degree sign is often typed for "º".
fn after_ordinal(text: Str) -> Str? {
  var rest = (try after_number(text)).trim_prefix(".")
  if rest.next_char() is some('º' | 'ª' | '°') { rest.trim() } else { none }
}

// Returns what follows the ")" or "passo:" that makes an ordinal a label, unlike "1º enxágue:".
fn end_of_ordinal_label(text: Str) -> Str? {
  word = step_words.first_where(it => text.lower_ascii().starts_with(it))
    else return text.strip_prefix(")")
  rest = text[word.size..].trim()
  mark = try label_marks.first_where(it => rest.starts_with(it))
  rest[mark.size..]
}

fn after_bracket(text: Str) -> Str? {
  (inside, rest) = (text.strip_prefix("(") else text).cut(')')
  label = inside.trim()

  // A capital may name a phase of the formula.
  is_letter = label.size == 1 and label[0] is 'a'..='z'
  if is_letter or after_number(label) == "" { rest } else { none }
}

// Returns what follows a number such as "3" or "3.1".
fn after_number(text: Str) -> Str? {
  var end = text.skip(0, digits)
  if end == 0 { return none }
  while text[end..].starts_with(".") and text.skip(end + 1, digits) > end + 1 {
    end = text.skip(end + 1, digits)
  }

  text[end..].trim()
}
