// Which critical marks a pasted document gets. A mark that went missing here would only be an
// ordinary change, so it would stop nobody.
import ./pairing
import ./published_numbers
import ./steps { Step }

// How a pasted step is found among the draft's rows, or among the current revision's steps.
type Match = missing | reworded | unchanged

type MarkSource = draft | revision

// Whose mark a pasted step gets. The draft's has the engineer's latest word, but its row may be
// left from a wrong paste. The first line that fits decides, and a step that's in neither is
// ordinary.
table mark_source(
  in_draft: Match,
  in_revision: Match,
  is_own_row: Bool,     // The row that's found is the one that the revision's step has become.
  is_right_copy: Bool,  // The row can't be another copy of the step, or is new and marked.
  is_mark_lost: Bool,   // The revision's step is critical, and the draft no longer has it.
) -> MarkSource {
  :missing   | _          | _    | _     | _    => :revision
  _          | :missing   | _    | _     | _    => :draft
  _          | _          | true | _     | _    => :draft

  // The two have found different steps, so one that's unchanged beats one that's only like it.
  :unchanged | :reworded  | _    | _     | _    => :draft
  :reworded  | :unchanged | _    | _     | _    => :revision

  // Between equals the draft stands, unless there's a reason to doubt it.
  :unchanged | :unchanged | _    | false | _    => :revision
  :reworded  | :reworded  | _    | _     | true => :revision
  _          | _          | _    | _     | _    => :draft
}

// Returns the steps that a draft has once others are `pasted` over it. One that gets the draft's
// mark takes over that row's id too, and any other keeps its new id.
pub fn pasted_over(published: [Step], draft: [Step], pasted: [Step]) -> List<Step> {
  spec known = published_numbers.without_dropped_labels(published, pasted)
  spec drafted = published_numbers.without_dropped_labels(draft, pasted)

  claim result.size == pasted.size and every to, step in pasted { result[to].text == step.text }

  // A step that's pasted as the draft has it keeps the draft's mark.
  claim every from, row in drafted {
    every to in 0..pasted.size {
      if pairing.is_unmistakable(drafted, pasted, from, to) {
        result[to].is_critical == row.is_critical
      }
    }
  }

  // Whatever else the draft has, a critical step that's pasted unchanged stays critical.
  claim every from, step in known {
    every to in 0..pasted.size {
      if step.is_critical and pairing.is_unmistakable(known, pasted, from, to) {
        result[to].is_critical or is_unmarked_in(drafted, step)
      }
    }
  }

  rows = published_numbers.without_dropped_labels(draft, pasted)
  in_draft = origins(rows, pasted)
  in_revision = origins(published_numbers.without_dropped_labels(published, pasted), pasted)
  has_same_copies = pairing.have_same_copies(rows, pasted)
  drafted_wordings = rows.map(row => steps.wording(row.text))

  List.filled_by(pasted.size, at => {
    (step, row, original) = (pasted[at], in_draft[at], in_revision[at])
    wording = steps.wording(step.text)
    source = mark_source(
      in_draft: match_of(wording, row),
      in_revision: match_of(wording, original),
      is_own_row: row?.id == original?.id,
      is_right_copy: has_same_copies[at] or is_new_and_marked(row, published),
      is_mark_lost: is_critical_and_lost(original, rows, drafted_wordings),
    )

    if source is :draft and row is some(kept) {
      Step { ..kept, text: step.text }
    } else {
      Step { ..step, is_critical: original?.is_critical == true }
    }
  })
}

fn match_of(wording: Str, origin: Step?) -> Match {
  found = origin else return :missing
  if steps.wording(found.text) == wording { :unchanged } else { :reworded }
}

fn is_new_and_marked(row: Step?, published: [Step]) -> Bool {
  row is some(step) and step.is_critical and published.all(it => it.id != step.id)
}

// The draft has lost a step if it has neither its row nor its wording.
fn is_critical_and_lost(original: Step?, rows: [Step], wordings: [Text]) -> Bool {
  original is some(step)
    and step.is_critical
    and rows.all(row => row.id != step.id)
    and not wordings.has(steps.wording(step.text))
}

// Returns the step that each pasted one is recognized as.
fn origins(before: [Step], pasted: [Step]) -> List<Step?> {
  claim result.size == pasted.size
  claim every from, step in before {
    every to in 0..pasted.size {
      if pairing.is_unmistakable(before, pasted, from, to) { result[to] == step }
    }
  }

  pairs = pairing.pair_pasted(before, pasted)
  List.filled_by(pasted.size, to => pairs.first_where(it => it.to == to).map(it => before[it.from]))
}

// Whether the draft has this step as an ordinary one: in its own row, or as its only copy.
spec fn is_unmarked_in(draft: [Step], step: Step) -> Bool {
  any at, row in draft {
    not row.is_critical and (row.id == step.id or pairing.is_only_copy(draft, at, step))
  }
}
