// Compares two revisions of a procedure, step by step.
part comparison_proofs
part critical_steps
part changed_ranges

import ./demand { Demand, Gist }
import ./pairing { Pair, Pairing }
import ./published_numbers
import ./references { Range }
import ./steps { Step }

pub type Change = added | removed | reworded | moved | made_critical | made_ordinary

// One step of either revision. A step that was removed has no `number`, and a new one has no
// `old_number`. A step that was only renumbered or respaced has no `changes`.
pub data Line {
  number: Int?,
  old_number: Int?,
  step: Step,
  old_text: Text = "",
  changes: List<Change>,
  needs_demonstration: Bool,
}

// The lines are in the later revision's order, with each removed step where it used to be.
pub data Comparison { demand: Demand, lines: List<Line> }

pub fn compare(before: [Step], after: [Step]) -> Comparison {
  spec basis = basis_of(before, after)

  // Every step of either revision has a line, and the later revision's are in order.
  claim result.lines.filter(line => line.number is not none).map(line => line.step) == after
  claim every to in 0..after.size {
    any line in result.lines { line.number == to + 1 }
  }

  claim every from in 0..before.size {
    any line in result.lines { line.old_number == from + 1 }
  }

  // Each line says what happened to its step, so no change is left out.
  claim every line in result.lines { line.is_true_of(before, after, basis) }
  claim every line in result.lines {
    every other in result.lines {
      if have_swapped(line, other) { line.changes.has(:moved) or other.changes.has(:moved) }
    }
  }

  // Changing only labels and spacing costs nothing, and leaves nothing to read.
  claim if pairing.are_the_same(before, after) {
    result.demand is :nothing and every line in result.lines { line.changes.is_empty() }
  }

  // Nothing else is free, unless references have followed their steps.
  claim if result.demand is :nothing {
    before.size == after.size and every at, step in before {
      step.is_critical == after[at].is_critical and any now in after {
        steps.wording(now.text) == steps.wording(after[at].text)
          and says_the_same(basis.known[at], now, basis.found)
      }
    }
  }

  // Otherwise it takes a demonstration if the lines show a critical change, and only then.
  claim if result.demand is not :nothing {
    (result.demand is :demonstration) == shows_critical_change(result.lines)
  }

  // Whoever has something to catch up on is shown it, and the trainer is told what to watch.
  claim if result.demand is not :nothing {
    any line in result.lines { not line.changes.is_empty() }
  }

  claim if result.demand is not :nothing {
    (result.demand is :demonstration) == any line in result.lines { line.needs_demonstration }
  }

  known = published_numbers.without_dropped_labels(before, after)
  found = pairing.pair_up(known, after)
  was = demand.gists(renumbered(known, after, found))
  now = demand.gists(after)

  prove every from, step in before { was[from].is_critical == step.is_critical }

  prove if pairing.are_the_same(before, after) {
    was.size == now.size and every at in 0..was.size { was[at] == now[at] }
  }

  var lines = later_lines(before, after, was, now, found)
  insert_removed(edit lines, before)
  prove every line in lines { line.fits(was, now, found) }
  proof critical_change_is_shown(lines, was, now, found)
  proof any_change_is_shown(lines, was, now, found)
  proof no_change_is_made_up(lines, was, now, found)
  Comparison { demand: demand.judge(was, now, found.pairs), lines }
}

// Returns a line for each of the later steps.
fn later_lines(
  before: [Step],
  after: [Step],
  was: [Gist],
  now: [Gist],
  found: Pairing,
) -> List<Line> {
  proved require found.is_sound(before.size, after.size)
    and was.size == before.size
    and now.size == after.size
  claim result.size == after.size
  claim every to, line in result { line.number == to + 1 and line.step == after[to] }
  claim every to, line in result {
    line == added_line(to, after[to]) or any pair in found.pairs { pair.to == to }
  }

  claim every pair in found.pairs {
    result[pair.to] == paired_line(before, after, was, now, found, pair)
  }

  var lines = List.filled_by(after.size, to => added_line(to, after[to]))
  for pair in found.pairs {
    lines[pair.to] = paired_line(before, after, was, now, found, pair)
  }

  lines
}

fn paired_line(
  before: [Step],
  after: [Step],
  was: [Gist],
  now: [Gist],
  found: Pairing,
  pair: Pair,
) -> Line {
  is_moved = found.moved.has(pair)
  Line {
    number: pair.to + 1,
    old_number: pair.from + 1,
    step: after[pair.to],
    old_text: before[pair.from].text,
    changes: changes_to(was[pair.from], now[pair.to], is_moved),
    needs_demonstration: demand.is_critical_edit(was[pair.from], now[pair.to])
      or (is_moved and demand.is_critical_move(was, now, found.pairs, pair)),
  }
}

pub fn Comparison.changed_lines(self) -> List<Line> {
  @lines.filter(line => not line.changes.is_empty())
}

// Returns `before`, with the later text for each step whose only change is that its references have
// followed their steps.
fn renumbered(before: [Step], after: [Step], found: Pairing) -> List<Step> {
  proved require found.is_sound(before.size, after.size)
  claim result.size == before.size
  claim every from, step in before {
    result[from].is_critical == step.is_critical
      and (result[from].text == step.text or any pair in found.pairs { pair.from == from })
  }

  claim every pair in found.pairs {
    (was, now) = (before[pair.from], after[pair.to])
    result[pair.from].text == if has_followed(was, now, found) { now.text } else { was.text }
  }

  var updated: List<Step> = copy before
  for at, pair in found.pairs {
    invariant every from, step in before {
      updated[from].is_critical == step.is_critical
        and (updated[from].text == step.text or any done in found.pairs[..at] { done.from == from })
    }

    invariant every done in found.pairs[..at] {
      (was, now) = (before[done.from], after[done.to])
      updated[done.from].text == if has_followed(was, now, found) { now.text } else { was.text }
    }

    if has_followed(before[pair.from], after[pair.to], found) {
      updated[pair.from].text = after[pair.to].text
    }
  }

  updated
}

// Whether the new step is what the old would say, if each reference had gone with the step it
// names, and no range has changed its steps on the way.
fn has_followed(old_step: Step, new_step: Step, found: Pairing) -> Bool {
  claim result
    == (pairing.has_reference(old_step)
      and steps.wording(
        references.rewritten(steps.tidy(old_step.text), number => found.new_number(number))
      ) == steps.wording(references.rewritten(steps.tidy(new_step.text), number => number))
      and every range in references.ranges_in(steps.tidy(old_step.text)) {
        can_follow(range, found)
      })

  was = steps.tidy(old_step.text)
  if references.named_in(was).is_empty() { return false }

  // Both are rewritten, so that "step 09" can become "step 10" and back.
  references.wording_with(was, number => found.new_number(number))
      == references.wording_with(steps.tidy(new_step.text), number => number)
    and references.ranges_in(was).all(range => can_follow(range, found))
}

// Whether it's only renumbering to give a range's ends their steps' new numbers. A step that's
// added or removed inside it has a line of its own, so only those in both revisions count.
fn can_follow(range: Range, found: Pairing) -> Bool {
  followed = Range { first: found.new_number(range.first), last: found.new_number(range.last) }
  followed == range
    or (found.place_of(range.first) is not none
      and found.place_of(range.last) is not none
      and found.pairs.all(pair => range.has(pair.from + 1) == followed.has(pair.to + 1)))
}

fn added_line(to: Size, step: Step) -> Line {
  Line {
    number: to + 1,
    old_number: none,
    step,
    changes: [:added],
    needs_demonstration: step.is_critical,
  }
}

fn changes_to(was: Gist, now: Gist, is_moved: Bool) -> List<Change> {
  claim result.is_empty() == (was == now and not is_moved)
  claim every change: Change {
    result.has(change) == match change {
      :reworded => was.wording != now.wording
      :moved => is_moved
      :made_critical => now.is_critical and not was.is_critical
      :made_ordinary => was.is_critical and not now.is_critical
      :added | :removed => false
    }
  }

  var changes = List<Change>()
  if was.wording != now.wording { changes.push(:reworded) }
  if is_moved { changes.push(:moved) }
  if now.is_critical and not was.is_critical { changes.push(:made_critical) }
  if was.is_critical and not now.is_critical { changes.push(:made_ordinary) }
  changes
}

// Each goes after the nearest earlier step that's still in its place.
fn insert_removed(edit lines: List<Line>, before: [Step]) {
  claim lines.filter(line => line.number is not none)
    == (old lines).filter(line => line.number is not none)
  claim every line in old lines { lines.has(line) }
  claim every line in lines { (old lines).has(line) or is_removal(line, before, old lines) }
  claim every from in 0..before.size {
    any line in lines { line.old_number == from + 1 }
  }

  var place = 0
  for from, step in before {
    if lines.find_where(line => line.old_number == from + 1) is some(at) {
      if not lines[at].changes.has(:moved) { place = at + 1 }
      continue
    }

    lines.insert(place, Line {
      number: none,
      old_number: from + 1,
      step,
      changes: [:removed],
      needs_demonstration: step.is_critical,
    })

    place += 1
  }
}

// ## What the claims mean

// What a comparison goes by: the earlier steps without any numbering that has since been dropped,
// and which of them became which.
spec data Basis { known: List<Step>, found: Pairing }

spec fn basis_of(before: [Step], after: [Step]) -> Basis {
  known = published_numbers.without_dropped_labels(before, after)
  Basis { known, found: pairing.pair_up(known, after) }
}

spec fn says_the_same(was: Step, now: Step, found: Pairing) -> Bool {
  has_followed(was, now, found) or steps.wording(was.text) == steps.wording(now.text)
}

spec fn Line.is_true_of(self, before: [Step], after: [Step], basis: Basis) -> Bool {
  match (@old_number, @number) {
    (none, none) => false
    (none, some(number)) => after.get(number - 1) == @step
      and @changes == [:added]
      and every pair in basis.found.pairs { pair.to + 1 != number }
    (some(number), none) => before.get(number - 1) == @step
      and @changes == [:removed]
      and every pair in basis.found.pairs { pair.from + 1 != number }
    (some(old_number), some(number)) => {
      was = before.get(old_number - 1) else return false
      known = basis.known.get(old_number - 1) else return false
      after.get(number - 1) == @step
        and @old_text == was.text
        and (any pair in basis.found.pairs {
          pair.from + 1 == old_number and pair.to + 1 == number
        })
        and @changes.has(:reworded) == not says_the_same(known, @step, basis.found)
        and @changes.has(:made_critical) == (@step.is_critical and not was.is_critical)
        and @changes.has(:made_ordinary) == (was.is_critical and not @step.is_critical)
        and not @changes.has(:added)
        and not @changes.has(:removed)
    }
  }
}

spec fn have_swapped(line: Line, other: Line) -> Bool {
  (some(was), some(now), some(other_was), some(other_now)) =
    (line.old_number, line.number, other.old_number, other.number) else return false
  (was < other_was) != (now < other_now)
}

spec fn is_removal(line: Line, before: [Step], later: [Line]) -> Bool {
  number = line.old_number else return false
  line.number is none
    and before.get(number - 1) == line.step
    and line.changes == [:removed]
    and line.needs_demonstration == line.step.is_critical
    and every other in later { other.old_number != number }
}

// A critical step was added, removed, reworded or marked, or has changed places with another.
spec fn shows_critical_change(lines: [Line]) -> Bool {
  any line in lines {
    (line.step.is_critical or line.changes.has(:made_ordinary))
      and (line.changes.has(:added)
        or line.changes.has(:removed)
        or line.changes.has(:reworded)
        or line.changes.has(:made_critical)
        or any other in lines { have_swapped(line, other) or have_swapped(other, line) })
  }
}
