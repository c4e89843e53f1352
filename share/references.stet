// A step may name another, as in "Repeat step 4". If that one is renumbered, changing the 4 to
// match is renumbering too, and not a rewording. This finds such numbers in a step that's tidied.
import unicode
import ./steps

// Returns the numbers of the steps that this one names.
pub fn named_in(text: Str) -> List<Int> { references_in(text).map(it => it.0) }

// Returns the wording that a step would have, if each of its references were put through `change`.
pub fn wording_with(text: Str, change: fn(Int) -> Int) -> Text {
  var rewritten = "", done = 0
  for (named, number) in references_in(text) {
    rewritten.add("{number.before[done..]}{change(named)}")
    done = text.size - number.rest.size
  }

  steps.wording(rewritten + text[done..])
}

fn references_in(text: Str) -> List<(Int, Number)> {
  numbers = numbers_in(text)
  var found = List<(Int, Number)>()
  for at in 0..numbers.size {
    for number in numbers[at..at + count_references(numbers[at..])] {
      if number.digits.parse_digits(10) is some(named) { found.push((named, number)) }
    }
  }

  found
}

// A run of digits, and the text on each side. `gap` is the part of `before` since the previous run.
data Number { before: Str, gap: Str, digits: Str, rest: Str }

fn numbers_in(text: Str) -> List<Number> {
  var numbers = List<Number>(), rest = text
  while rest.find_in(steps.digits) is some(start) {
    end = rest.skip(start, steps.digits)
    numbers.push(Number {
      before: text[..text.size - rest.size + start],
      gap: rest[..start],
      digits: rest[start..end],
      rest: rest[end..],
    })

    rest = rest[end..]
  }

  numbers
}

// The 1 in "1,5", "1.2", "1/2" or "1 000" is only part of a number.
fn Number.is_whole(self) -> Bool {
  @rest.bytes is not [',' | '.' | '/', '0'..='9', ..] | [' ', '0', '0'..='9', '0'..='9', ..]
}

fn Number.follows(self, joiners: [Text]) -> Bool {
  joiners.has(unicode.lower(@gap.replace(" ", "")))
}

const range_joiners: List<Text> = ["-", "–", "—", "a", "ao", "até", "to"]
const list_closers: List<Text> = ["e", "ou", "and", ",and", "or"]

// How many of these numbers make up a reference that begins at the first: one step, or one range
// or list of them. It's 0 if the first is wording.
fn count_references(numbers: [Number]) -> Int {
  (lead, noun) = split_last_word(numbers[0].before)
  if not steps.step_words.has(noun.trim_suffix("s")) or not leads_to_reference(lead) { return 0 }

  var count = 1
  if noun.ends_with("s") {
    while count < numbers.size and numbers[count].gap.trim() == "," { count += 1 }
    if numbers.get(count) is some(last) and last.is_whole() {
      if last.follows(list_closers) or (count == 1 and last.follows(range_joiners)) {
        return count + 1
      }
    }

    // With no word to close a list, its last number may be a count, as in "steps 1, 2, 3 times".
    next = numbers[count - 1].rest.trim()
    if count > 1 and next.bytes is not [] | ['.' | '!' | '?' | ')' | ']', ..] { count -= 1 }
  }

  if numbers[count - 1].is_whole() { count } else { count - 1 }
}

// After a word such as "nesta", "cada" or "this", the step is already known and a number is a
// quantity, so none of those belongs here. README.md gives engineers this list.
const leading_words: List<Text> = [
  "o", "os", "a", "as", "do", "dos", "da", "das", "no", "nos", "na", "nas", "ao", "aos", "à", "às",
  "após", "conforme", "ver", "veja", "repita", "repetir",
  "repeat", "see", "from", "to", "in", "of", "at", "before", "after",
]

fn leads_to_reference(lead: Str) -> Bool {
  last = lead.trim().bytes.last() else return true
  last is '.' | '!' | '?' | '(' | '[' or leading_words.has(split_last_word(lead).1)
}

// The word is in lower case, and is empty if the text doesn't end in one.
fn split_last_word(text: Str) -> (Str, Text) {
  (lead, word) = unicode.split_suffix_where(text.trim(), unicode.is_letter)
  (lead, unicode.lower(word))
}
