// A revision may have been published with a run such as "5.1", "5.2" still in its steps. Pasting
// its document again drops those, which has to count as renumbering.
import ./labels
import ./outlines
import ./steps { Step, wording }

// Returns `before` without the numbers of its runs that `after` has dropped.
pub fn without_dropped_labels(before: [Step], after: [Step]) -> List<Step> {
  claim result.size == before.size
  claim every at, step in before {
    result[at].is_critical == step.is_critical
      and (result[at].text == step.text or lacks_only_a_number(step.text, result[at].text))
  }

  // A step that's still there with its number keeps it.
  claim every at, step in before {
    if after.any(it => wording(it.text) == wording(step.text)) { result[at] == step }
  }

  var updated: List<Step> = copy before
  outline = outlines.find(before.map(step => step.text))
  if outline.is_empty() { return updated }

  numbers = after.filter_map(step => labels.possible_label(step.text)).map(it => it.number)
  wordings = after.map(step => wording(step.text))
  for line in outline {
    text = before[line.at].text

    // If the step is there without its number, any that has the number is another step.
    is_kept = wordings.has(wording(text))
      or (numbers.has(line.number) and not wordings.has(wording(line.sentence)))
    if not is_kept { updated[line.at].text = without_run_number(text) }
  }

  updated
}

// A certain label is left to `wording`, which drops it.
fn without_run_number(text: Str) -> Str {
  claim result == text or lacks_only_a_number(text, result)

  line = labels.without_bullet(text)
  if labels.possible_label(line) is none { return text }
  line[line.skip(line.skip(0, number_bytes), separators)..]
}

const number_bytes = ascii_set("0123456789.")
const separators = ascii_set(" \t\r\n-")

// Whether `now` is all of `was` but for one number at its start, with any bullet, hyphen or spaces.
pub spec fn lacks_only_a_number(was: Str, now: Str) -> Bool {
  line = was.trim_prefix("•")
  if now.size > line.size or line.bytes[line.size - now.size..] != now.bytes { return false }
  dropped = line.bytes[..line.size - now.size]
  (every byte in dropped { byte is '0'..='9' | '.' | '-' or byte.is_space() })
    and every at in 1..dropped.size {
      // Only the first number goes.
      if dropped[at] is '0'..='9' and dropped[at - 1] is not '0'..='9' | '.' {
        every byte in dropped[..at] { byte.is_space() }
      }
    }
}
