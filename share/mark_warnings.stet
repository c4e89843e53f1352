// The ordinary steps in a draft that perhaps should be critical. Text can't settle which step
// should have a mark, so an engineer is asked to check these. No mark or standing depends on that.
import ./comparison { Line }
import ./steps { Step }

// `unmarked` and `added` have the numbers of the draft's steps. Any that's `added` may stand for
// one of the critical steps that the draft has `replaced`, which are as they were published.
pub data MarkWarnings { unmarked: List<Int>, added: List<Int>, replaced: List<Text> }

pub fn MarkWarnings.is_empty(self) -> Bool { @unmarked.is_empty() and @added.is_empty() }

// `lines` compare the current revision with the draft.
pub fn find(lines: [Line]) -> MarkWarnings {
  claim every number: Int {
    result.added.has(number)
      == (lines.any(is_replaced) and any line in lines {
        line.number == number and line.changes.has(:added) and not line.step.is_critical
      })
  }

  claim every line in lines {
    if is_replaced(line) { result.replaced.has(published_text(line)) }
  }

  is_in_doubt = lines.any(is_replaced)
  MarkWarnings {
    unmarked: numbers_of(lines, line => line.changes.has(:made_ordinary)),
    added: numbers_of(
      lines,
      line => is_in_doubt and line.changes.has(:added) and not line.step.is_critical,
    ),
    replaced: lines.filter(is_replaced).map(published_text),
  }
}

fn published_text(line: Line) -> Text {
  if line.number is none { line.step.text } else { line.old_text }
}

// Whether this step was critical, and is removed or reworded.
fn is_replaced(line: Line) -> Bool {
  was_critical = line.changes.has(:made_ordinary)
    or (line.step.is_critical and not line.changes.has(:made_critical))
  was_critical and (line.changes.has(:removed) or line.changes.has(:reworded))
}

fn numbers_of(lines: [Line], is_wanted: fn(Line) -> Bool) -> List<Int> {
  claim every number: Int {
    result.has(number) == any line in lines { line.number == number and is_wanted(line) }
  }

  lines.filter_map(line => if is_wanted(line) { line.number } else { none })
}

// ## What's proved, in terms of the two revisions' own marks

pub proof fn warns_of_each_doubt(published: [Step], draft: [Step]) {
  spec lines = comparison.compare(published, draft).lines
  spec found = find(lines)

  require comparison.compare(published, draft) returns _

  claim every to, step in draft {
    found.unmarked.has(to + 1)
      == (not step.is_critical
        and any line in lines { line.number == to + 1 and was_critical(line, published) })
  }

  claim every to, step in draft {
    found.added.has(to + 1)
      == (not step.is_critical
        and (any line in lines { line.number == to + 1 and line.old_number is none })
        and any line in lines { was_critical(line, published) and has_gone(line) })
  }

  claim every line in lines {
    if was_critical(line, published) and has_gone(line) and line.old_number is some(number) {
      found.replaced.has(published[number - 1].text)
    }
  }

  // With no warning, either every critical step is still there as one, or else no step is ordinary
  // that wasn't before.
  claim if found.is_empty() {
    (every line in lines {
      if was_critical(line, published) { not has_gone(line) and line.step.is_critical }
    })
      or every line in lines {
        if line.number is not none and not line.step.is_critical {
          line.old_number is not none and not was_critical(line, published)
        }
      }
  }

  prove every line in lines {
    is_replaced(line) == (was_critical(line, published) and has_gone(line))
  }

  prove every line in lines { line.changes.has(:added) == (line.old_number is none) }
  prove every line in lines {
    if line.number is some(number) { draft.get(number - 1) == line.step }
  }
}

spec fn was_critical(line: Line, published: [Step]) -> Bool {
  line.old_number is some(number) and published.get(number - 1)?.is_critical == true
}

spec fn has_gone(line: Line) -> Bool { line.number is none or line.changes.has(:reworded) }
