// Compares two revisions of a procedure, step by step.
import ./demand { Demand, Gist }
import ./pairing { Pair, Pairing }
import ./references
import ./steps { Step }

pub type Change = added | removed | reworded | moved | made_critical | made_ordinary

// One step of either revision. A step that was removed has no `number`, and a new one has no
// `old_number`. A step that was only renumbered or respaced has no `changes`.
pub data Line {
  number: Int?,
  old_number: Int?,
  step: Step,
  old_text: Text = "",
  changes: List<Change>,
  needs_demonstration: Bool,
}

// The lines are in the later revision's order, with each removed step where it used to be.
pub data Comparison { demand: Demand, lines: List<Line> }

pub fn compare(before: [Step], after: [Step]) -> Comparison {
  known = steps.without_dropped_labels(before, after)
  found = pairing.pair_up(known, after)
  was = demand.gists(renumbered(known, after, found))
  now = demand.gists(after)

  var lines = List.filled_by(after.size, to => added_line(to, after[to]))
  for pair in found.pairs {
    is_moved = found.moved.has(pair)
    lines[pair.to] = Line {
      ..lines[pair.to],
      old_number: pair.from + 1,
      old_text: before[pair.from].text,
      changes: changes_to(was[pair.from], now[pair.to], is_moved),
      needs_demonstration: demand.is_critical_edit(was[pair.from], now[pair.to])
        or (is_moved and demand.is_critical_move(was, now, found.pairs, pair)),
    }
  }

  insert_removed(edit lines, before)
  Comparison { demand: demand.judge(was, now, found.pairs), lines }
}

pub fn Comparison.changed_lines(self) -> List<Line> {
  @lines.filter(line => not line.changes.is_empty())
}

// Returns the `pasted` steps, each with the id and the critical mark of the one that it replaces.
pub fn inheriting(replaced: [Step], take pasted: List<Step>) -> List<Step> {
  for pair in pairing.pair_up(steps.without_dropped_labels(replaced, pasted), pasted).pairs {
    pasted[pair.to] = Step { ..replaced[pair.from], text: pasted[pair.to].text }
  }

  pasted
}

// Returns `before`, with the later text for each step whose only change is that its references have
// followed their steps.
fn renumbered(before: [Step], after: [Step], found: Pairing) -> List<Step> {
  var updated: List<Step> = copy before
  for pair in found.pairs {
    (was, now) = (steps.tidy(before[pair.from].text), steps.tidy(after[pair.to].text))
    if references.named_in(was).is_empty() { continue }

    // Both are rewritten, so that "step 09" can become "step 10" and back.
    expected = references.wording_with(was, number => found.new_number(number))
    if expected == references.wording_with(now, number => number) { updated[pair.from].text = now }
  }

  updated
}

fn added_line(to: Size, step: Step) -> Line {
  Line {
    number: to + 1,
    old_number: none,
    step,
    changes: [:added],
    needs_demonstration: step.is_critical,
  }
}

fn changes_to(was: Gist, now: Gist, is_moved: Bool) -> List<Change> {
  var changes = List<Change>()
  if was.wording != now.wording { changes.push(:reworded) }
  if is_moved { changes.push(:moved) }
  if now.is_critical and not was.is_critical { changes.push(:made_critical) }
  if was.is_critical and not now.is_critical { changes.push(:made_ordinary) }
  changes
}

// Each goes after the nearest earlier step that's still in its place.
fn insert_removed(edit lines: List<Line>, before: [Step]) {
  var place = 0
  for from, step in before {
    if lines.find_where(line => line.old_number == from + 1) is some(at) {
      if not lines[at].changes.has(:moved) { place = at + 1 }
      continue
    }

    lines.insert(place, Line {
      number: none,
      old_number: from + 1,
      step,
      changes: [:removed],
      needs_demonstration: step.is_critical,
    })

    place += 1
  }
}
