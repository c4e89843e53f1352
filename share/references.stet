// A step may name another, as in "Repeat step 4". If that one is renumbered, changing the 4 to
// match is renumbering too, and not a rewording. This finds such numbers in a step that's tidied.
import unicode
import ./labels
import ./steps

// Returns the numbers of the steps that this one names.
pub fn named_in(text: Str) -> List<Int> { references_in(text).map(it => it.named) }

// Two references that also name every step between them. They may be written in either order.
pub data Range { first: Int, last: Int }

pub fn Range.has(self, number: Int) -> Bool { min(@first, @last) <= number <= max(@first, @last) }

pub fn ranges_in(text: Str) -> List<Range> {
  found = references_in(text)
  var ranges = List<Range>()
  for at in 1..found.size {
    (first, last) = (found[at - 1], found[at])
    if joins_range(text[first.end..last.start]) {
      ranges.push(Range { first: first.named, last: last.named })
    }
  }

  ranges
}

// Whether this is the "-" in "passos 1-3", or the "ao passo" in "do passo 1 ao passo 3".
fn joins_range(gap: Str) -> Bool {
  joiner = unicode.lower(gap.replace(" ", ""))
  range_joiners.has(joiner)
    or labels.step_words.any(noun => joiners_before_noun.has(joiner.strip_suffix(noun) else ""))
}

// Returns the wording that a step would have, if each of its references were put through `change`.
pub fn wording_with(text: Str, change: fn(Int) -> Int) -> Text {
  steps.wording(rewritten(text, change))
}

// Returns the text with each of its references put through `change`.
pub fn rewritten(text: Str, change: fn(Int) -> Int) -> Text {
  claim result
    == spliced(text, references_in(text), references_in(text).map(it => change(it.named)))

  found = references_in(text)
  with_numbers(text, found, found.map(it => change(it.named)))
}

// The number of a step, and where its digits are.
data Reference { named: Int, start: Size, end: Size }

fn with_numbers(text: Str, found: [Reference], numbers: [Int]) -> Text {
  proved require are_numbers_in(text, found) and numbers.size == found.size
  claim result == spliced(text, found, numbers)

  // No word, unit or punctuation mark changes.
  claim if every number in numbers { number >= 0 } {
    without_digits(result) == without_digits(text)
  }

  var written = "", done: Size = 0
  for at, reference in found {
    invariant done == (if at == 0 { 0 } else { found[at - 1].end })
    invariant written == spliced(text[..done], found[..at], numbers[..at])
    invariant if every number in numbers { number >= 0 } {
      without_digits(written) == without_digits(text.bytes[..done])
    }

    prove without_digits(text.bytes[reference.start..reference.end]) == []
    prove if numbers[at] >= 0 { without_digits(signed_decimal(numbers[at])) == [] }
    prove text.bytes[..reference.end]
      == text.bytes[..done]
        + text.bytes[done..reference.start]
        + text.bytes[reference.start..reference.end]
    written.add("{text[done..reference.start]}{numbers[at]}")
    done = reference.end
  }

  written + text[done..]
}

fn references_in(text: Str) -> List<Reference> {
  claim are_numbers_in(text, result)

  numbers = numbers_in(text)
  var found = List<Reference>(), left = 0
  for at, number in numbers {
    left = max(left, count_references(numbers[at..]))
    if left == 0 { continue }
    left -= 1
    named = number.digits.parse_digits(10) else continue
    found.push(Reference {
      named,
      start: number.before.size,
      end: number.before.size + number.digits.size,
    })
  }

  found
}

// A run of digits, and the text on each side. `gap` is the part of `before` since the previous run.
data Number { before: Str, gap: Str, digits: Str, rest: Str }

fn numbers_in(text: Str) -> List<Number> {
  claim every number in result {
    is_run(text, number.before.size, number.before.size + number.digits.size)
      and number.digits.bytes
        == text.bytes[number.before.size..number.before.size + number.digits.size]
  }

  claim every j in 0..result.size {
    every i in 0..j {
      result[i].before.size + result[i].digits.size <= result[j].before.size
    }
  }

  var numbers = List<Number>(), done: Size = 0
  while text[done..].find_in(labels.digits) is some(gap) {
    invariant done <= text.size and (done == 0 or done == text.size or not text[done].is_digit())
    invariant every number in numbers { number.before.size + number.digits.size <= done }

    start = done + gap
    end = text.skip(start, labels.digits)
    numbers.push(Number {
      before: text[..start],
      gap: text[done..start],
      digits: text[start..end],
      rest: text[end..],
    })

    done = end
  }

  numbers
}

// The 1 in "1,5", "1.2", "1/2" or "1 000" is only part of a number.
fn Number.is_whole(self) -> Bool {
  @rest.bytes is not [',' | '.' | '/', '0'..='9', ..] | [' ', '0', '0'..='9', '0'..='9', ..]
}

fn Number.follows(self, joiners: [Text]) -> Bool {
  joiners.has(unicode.lower(@gap.replace(" ", "")))
}

// These are compared without their spaces.
const range_joiners: List<Text> = ["-", "–", "—", "a", "ao", "até", "to"]
const joiners_before_noun: List<Text> = ["a", "ao", "à", "atéo", "atéa", "atéao", "atéà", "to"]
const list_closers: List<Text> = ["e", "ou", "and", ",and", "or"]

// How many of these numbers make up a reference that begins at the first: one step, or one range
// or list of them. It's 0 if the first is wording.
fn count_references(numbers: [Number]) -> Int {
  (lead, word) = unicode.split_suffix_where(numbers[0].before.trim(), unicode.is_letter)
  noun = unicode.lower(word)
  if not labels.step_words.has(noun.trim_suffix("s")) { return 0 }
  if not leads_to_reference(lead.trim(), word) { return 0 }

  var count = 1
  if noun.ends_with("s") {
    while count < numbers.size and numbers[count].gap.trim() == "," { count += 1 }
    if numbers.get(count) is some(last) and last.is_whole() {
      if last.follows(list_closers) or (count == 1 and last.follows(range_joiners)) {
        return count + 1
      }
    }

    // With no word to close a list, its last number may be a count, as in "steps 1, 2, 3 times".
    next = numbers[count - 1].rest.trim()
    if count > 1 and next.bytes is not [] | ['.' | '!' | '?' | ')' | ']', ..] { count -= 1 }
  }

  if numbers[count - 1].is_whole() { count } else { count - 1 }
}

// After a word such as "nesta", "cada" or "this", the step is already known and a number is a
// quantity, so none of those belongs here. WRITING.md gives engineers this list.
const leading_words: List<Text> = [
  "o", "os", "a", "as", "do", "dos", "da", "das", "no", "nos", "na", "nas", "ao", "aos", "à", "às",
  "após", "conforme", "ver", "veja", "repita", "repetir",
  "repeat", "see", "from", "to", "in", "of", "at", "before", "after",
]

fn leads_to_reference(lead: Str, noun: Str) -> Bool {
  if ends_in_ordinal(lead) { return false }
  match lead.bytes.last() else return true {
    '!' | '?' | '(' | '[' => true
    '.' => noun[0] is 'A'..='Z'  // Otherwise it ends an abbreviation, as in "próx. etapa".
    else => leading_words.has(last_word(lead))
  }
}

// The "a" in "2a etapa" or "2.a etapa" isn't a word, and the dot in "2ª. etapa" ends no sentence.
fn ends_in_ordinal(text: Str) -> Bool {
  lower = unicode.lower(text.trim_suffix(".")).trim_suffix("s")
  ordinal_endings.any(ending => {
    number = lower.strip_suffix(ending) else return false
    number.trim_suffix(".").bytes is [.., '0'..='9']
  })
}

const ordinal_endings: List<Text> = ["º", "ª", "°", "o", "a"]

// This is all of a word such as "check-in", in lower case. It's empty if the text doesn't end in
// one.
fn last_word(text: Str) -> Text {
  (_, word) = unicode.split_suffix_where(text, c => unicode.is_word_char(c) or c == '-')
  unicode.lower(word.trim_prefix("-"))
}

// ## What the claims mean

// Each reference is a whole run of digits that spells the step's number, and they're in order.
spec fn are_numbers_in(text: [u8], found: [Reference]) -> Bool {
  (every it in found {
    is_run(text, it.start, it.end) and text[it.start..it.end].parse_digits(10) == it.named
  })
    and every j in 0..found.size {
      every i in 0..j { found[i].end <= found[j].start }
    }
}

spec fn is_run(text: [u8], start: Int, end: Int) -> Bool {
  0 <= start < end <= text.size
    and (every at in start..end { text[at].is_digit() })
    and (start == 0 or not text[start - 1].is_digit())
    and (end == text.size or not text[end].is_digit())
}

// The text with each reference's digits replaced, and every other byte as it was.
spec fn spliced(text: [u8], found: [Reference], numbers: [Int]) -> [u8] {
  last = found.last() else return text
  number = numbers.last() else return text
  if not (last.start <= last.end <= text.size) { return text }
  spliced(text[..last.start], found[..found.size - 1], numbers[..numbers.size - 1])
    + signed_decimal(number)
    + text[last.end..]
}

spec fn without_digits(text: [u8]) -> [u8] { text.filter(byte => not byte.is_digit()) }
