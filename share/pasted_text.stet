// Splits the text that's pasted from a document into steps, and says what it drops from each line.
import unicode
import ./labels
import ./outlines
import ./steps { Step, tidy, wording }

// A pasted line is what's `dropped` and then its step's `text`. With no text, it isn't a step.
pub data PastedLine { dropped: Text, text: Text }

// Such a number may be a label that was kept, and could be read as part of a quantity.
pub fn PastedLine.begins_with_digit(self) -> Bool {
  @text.chars.next() is some(first) and unicode.is_digit(first)
}

// Returns the lines of text that was copied from a document, which has a step on each.
pub fn pasted_lines(pasted: Str, published: [Step]) -> List<PastedLine> {
  // Every line that isn't blank is there, with all that can be seen of it.
  claim result.map(line => line.dropped + line.text) == visible_lines(pasted)

  visible = visible_lines(pasted)
  texts = step_texts(visible.filter(line => tidy(line) != ""), published)
  var lines = List<PastedLine>(), used = 0
  for line in visible {
    var text = ""
    if tidy(line) != "" {
      text = texts[used]
      used += 1
    }

    dropped = line.strip_suffix(text) else panic("a label is at the start of its line")
    lines.push(PastedLine { dropped, text })
  }

  lines
}

pub fn texts_of(lines: [PastedLine]) -> List<Text> {
  lines.map(line => line.text).filter(text => text != "")
}

fn visible_lines(pasted: Str) -> List<Text> {
  pasted.lines().map(line => steps.single_spaced(line)).filter(line => line != "")
}

// Returns each line without its label. A step that's `published` with its number keeps that, if
// dropping it would count as a rewording.
fn step_texts(spaced: [Text], published: [Step]) -> List<Text> {
  texts = published.map(step => step.text)
  in_runs = outlines.find(texts).map(line => texts[line.at])
  kept = texts.filter(text => not in_runs.has(text)).map(text => wording(text))

  var lines = without_numbering(spaced)
  for at, line in spaced {
    if kept.has(wording(line)) { lines[at] = tidy(line) }
  }

  lines
}

fn without_numbering(pasted: [Text]) -> List<Text> {
  // This reads the lines as they were pasted, since a number that follows a label is wording.
  numbered = pasted.filter_map(line => labels.possible_label(labels.without_bullet(line)))
  numbers = numbered.map(it => it.number)
  counts_upward = pasted.size > 1
    and numbers.size == pasted.size
    and numbers == numbers.sorted()
    and Set.of(numbers).size == pasted.size

  if counts_upward { return numbered.map(it => tidy(it.sentence)) }
  var lines = pasted.map(line => tidy(line))
  for line in outlines.find(pasted) { lines[line.at] = line.sentence }
  lines
}
