// A procedure's steps, and how numbering and spacing are kept out of what they say.
import unicode
import ./labels

// A step's number comes from its place in the list. Its `id` only tells rows apart in the editor
// and in a paste, and no comparison looks at it.
pub data Step { key id: Int = 0, text: Text, is_critical: Bool = false }

pub const max_step_length = 500
pub const max_steps = 100

// Returns a step as it's published: with single spaces, and no number or bullet in front.
pub fn tidy(typed: Str) -> Text {
  var text = single_spaced(typed)
  loop {
    text = Text((labels.after_certain_label(text) else return text).trim())
  }
}

// Returns the steps as they'd be published, which leaves out blank ones.
pub fn tidy_all(typed: [Step]) -> List<Step> {
  typed.map(step => Step { ..step, text: tidy(step.text) }).filter(step => not step.text.is_empty())
}

// Returns the number that each row would be published with. A blank one has none.
pub fn numbers_of(typed: [Step]) -> List<Int?> {
  claim result.size == typed.size
  claim every at, step in typed {
    above = typed[..at].count(it => not tidy(it.text).is_empty())
    if tidy(step.text).is_empty() { result[at] is none } else { result[at] == above + 1 }
  }

  var numbers = List<Int?>(), count = 0
  for at, step in typed {
    invariant count == typed[..at].count(it => not tidy(it.text).is_empty())

    if tidy(step.text).is_empty() {
      numbers.push(none)
    } else {
      count += 1
      numbers.push(count)
    }
  }

  numbers
}

// Two steps say the same thing if their wordings are equal. A wording has no spaces, so "10 mL" is
// "10mL", except where a space is all that keeps two numbers apart.
pub fn wording(text: Str) -> Text {
  var joined = ""
  for word in words_of(tidy(text)) {
    follows_digit = joined.bytes.last()?.is_digit() else false
    is_new_number = word.skip(0, labels.digits) is not 0 | 3  // Three digits may be thousands.
    if follows_digit and is_new_number { joined.add(" ") }
    joined.add(word)
  }

  joined
}

pub fn single_spaced(text: Str) -> Text { words_of(text).join(" ") }

// Word processors leave characters that can't be seen, and have two ways to spell an accent.
fn words_of(text: Str) -> List<Text> {
  var visible = ""
  for c in text.chars {
    if not unicode.is_default_ignorable(c) { visible.push_char(c) }
  }

  unicode.words(visible).map(word => unicode.nfc(word))
}
