// Compares two revisions of a procedure, step by step.
import ./demand { Demand, Gist }
import ./pairing { Pair, Pairing }
import ./references
import ./steps { Step }

pub type Change = added | removed | reworded | moved | made_critical | made_ordinary

// One step of either revision. A step that was removed has no `number`, and a new one has no
// `old_number`. A step that was only renumbered or respaced has no `changes`.
pub data Line {
  number: Int?,
  old_number: Int?,
  step: Step,
  old_text: Text = "",
  changes: List<Change>,
  needs_demonstration: Bool,
}

// The lines are in the later revision's order, with each removed step where it used to be.
pub data Comparison { demand: Demand, lines: List<Line> }

pub fn compare(before: [Step], after: [Step]) -> Comparison {
  known = steps.without_dropped_labels(before, after)
  found = pairing.pair_up(known, after)
  was = demand.gists(renumbered(known, after, found))
  now = demand.gists(after)

  var lines = List.filled_by(after.size, to => added_line(to, after[to]))
  for pair in found.pairs {
    is_moved = found.moved.has(pair)
    lines[pair.to] = Line {
      ..lines[pair.to],
      old_number: pair.from + 1,
      old_text: before[pair.from].text,
      changes: changes_to(was[pair.from], now[pair.to], is_moved),
      needs_demonstration: demand.is_critical_edit(was[pair.from], now[pair.to])
        or (is_moved and demand.is_critical_move(was, now, found.pairs, pair)),
    }
  }

  insert_removed(edit lines, before)
  Comparison { demand: demand.judge(was, now, found.pairs), lines }
}

pub fn Comparison.changed_lines(self) -> List<Line> {
  @lines.filter(line => not line.changes.is_empty())
}

// Returns the `pasted` steps, each with the id and the critical mark of the one that it replaces.
pub fn inheriting(replaced: [Step], take pasted: List<Step>) -> List<Step> {
  for pair in pairing.pair_up(steps.without_dropped_labels(replaced, pasted), pasted).pairs {
    pasted[pair.to] = Step { ..replaced[pair.from], text: pasted[pair.to].text }
  }

  pasted
}

// Returns `before`, with the later text for each step whose only change is that its references have
// followed their steps.
fn renumbered(before: [Step], after: [Step], found: Pairing) -> List<Step> {
  proved require found.is_sound(before.size, after.size)
  claim result.size == before.size
  claim every from, step in before {
    result[from].is_critical == step.is_critical
      and (result[from].text == step.text or any pair in found.pairs { pair.from == from })
  }

  claim every pair in found.pairs {
    (was, now) = (before[pair.from], after[pair.to])
    result[pair.from].text
      == if only_references_followed(was, now, found) { now.text } else { was.text }
  }

  var updated: List<Step> = copy before
  for at, pair in found.pairs {
    invariant updated.size == before.size
    invariant every from, step in before {
      updated[from].is_critical == step.is_critical
        and (updated[from].text == step.text or any done in found.pairs[..at] { done.from == from })
    }

    invariant every done in found.pairs[..at] {
      (was, now) = (before[done.from], after[done.to])
      updated[done.from].text
        == if only_references_followed(was, now, found) { now.text } else { was.text }
    }

    if has_followed(before[pair.from], after[pair.to], found) {
      updated[pair.from].text = after[pair.to].text
    }
  }

  updated
}

fn has_followed(old_step: Step, new_step: Step, found: Pairing) -> Bool {
  claim result == only_references_followed(old_step, new_step, found)

  was = steps.tidy(old_step.text)
  if references.named_in(was).is_empty() { return false }

  // Both are rewritten, so that "step 09" can become "step 10" and back.
  references.wording_with(was, number => found.new_number(number))
    == references.wording_with(steps.tidy(new_step.text), number => number)
}

fn added_line(to: Size, step: Step) -> Line {
  Line {
    number: to + 1,
    old_number: none,
    step,
    changes: [:added],
    needs_demonstration: step.is_critical,
  }
}

fn changes_to(was: Gist, now: Gist, is_moved: Bool) -> List<Change> {
  var changes = List<Change>()
  if was.wording != now.wording { changes.push(:reworded) }
  if is_moved { changes.push(:moved) }
  if now.is_critical and not was.is_critical { changes.push(:made_critical) }
  if was.is_critical and not now.is_critical { changes.push(:made_ordinary) }
  changes
}

// Each goes after the nearest earlier step that's still in its place.
fn insert_removed(edit lines: List<Line>, before: [Step]) {
  var place = 0
  for from, step in before {
    if lines.find_where(line => line.old_number == from + 1) is some(at) {
      if not lines[at].changes.has(:moved) { place = at + 1 }
      continue
    }

    lines.insert(place, Line {
      number: none,
      old_number: from + 1,
      step,
      changes: [:removed],
      needs_demonstration: step.is_critical,
    })

    place += 1
  }
}

// ## What the claims mean

// Whether `now` is what `was` would say, if each reference had gone with the step that it names.
spec fn only_references_followed(was: Step, now: Step, found: Pairing) -> Bool {
  pairing.has_reference(was)
    and steps.wording(
      references.rewritten(steps.tidy(was.text), number => found.new_number(number))
    ) == steps.wording(references.rewritten(steps.tidy(now.text), number => number))
}
