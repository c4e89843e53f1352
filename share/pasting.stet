// Which critical marks a pasted document gets. A mark that went missing here would only be an
// ordinary change, so it would stop nobody.
import ./pairing
import ./steps { Step }

// Returns the steps that a draft has once others are `pasted` over it. Each takes over the row that
// it replaces, with its id and its mark. But that row may be left from a wrong paste, so a step can
// instead get back the mark that it was published with, and then it keeps its new id.
pub fn pasted_over(published: [Step], draft: [Step], pasted: [Step]) -> List<Step> {
  spec known = steps.without_dropped_labels(published, pasted)
  spec drafted = steps.without_dropped_labels(draft, pasted)

  claim result.size == pasted.size and every to, step in pasted { result[to].text == step.text }

  // A step that's pasted as the draft has it keeps the draft's mark.
  claim every from, row in drafted {
    every to in 0..pasted.size {
      if pairing.is_unmistakable(drafted, pasted, from, to) {
        result[to].is_critical == row.is_critical
      }
    }
  }

  // Whatever else the draft has, a critical step that's pasted unchanged stays critical.
  claim every from, step in known {
    every to in 0..pasted.size {
      if step.is_critical and pairing.is_unmistakable(known, pasted, from, to) {
        result[to].is_critical or is_unmarked_in(drafted, step)
      }
    }
  }

  rows = steps.without_dropped_labels(draft, pasted)
  originals = origins(steps.without_dropped_labels(published, pasted), pasted)
  replaced = origins(rows, pasted)
  has_same_copies = pairing.have_same_copies(rows, pasted)
  wordings = rows.map(row => steps.wording(row.text))

  List.filled_by(pasted.size, at => {
    step = pasted[at]
    recalled = Step { ..step, is_critical: originals[at]?.is_critical == true }
    row = replaced[at] else return recalled
    kept = Step { ..row, text: step.text }
    original = originals[at] else return kept
    if row.id == original.id { return kept }

    (wording, was) = (steps.wording(step.text), steps.wording(original.text))
    is_row_right = if steps.wording(row.text) == wording {
      // Once a copy has come or gone, the row may be the wrong one. It's still believed if it's a
      // new step that has been marked.
      was != wording
        or has_same_copies[at]
        or (row.is_critical and published.all(it => it.id != row.id))
    } else {
      // The row is only like the step, so it yields to a published one that says the same, or to a
      // critical one that the draft has lost.
      is_lost = not wordings.has(was) and rows.all(it => it.id != original.id)
      was != wording and not (original.is_critical and is_lost)
    }

    if is_row_right { kept } else { recalled }
  })
}

// Returns the step that each pasted one is recognized as.
fn origins(before: [Step], pasted: [Step]) -> List<Step?> {
  claim result.size == pasted.size
  claim every from, step in before {
    every to in 0..pasted.size {
      if pairing.is_unmistakable(before, pasted, from, to) { result[to] == step }
    }
  }

  pairs = pairing.pair_pasted(before, pasted)
  List.filled_by(pasted.size, to => pairs.first_where(it => it.to == to).map(it => before[it.from]))
}

// Whether the draft has this step as an ordinary one: in its own row, or as its only copy.
spec fn is_unmarked_in(draft: [Step], step: Step) -> Bool {
  any at, row in draft {
    not row.is_critical and (row.id == step.id or pairing.is_only_copy(draft, at, step))
  }
}
