// What the difference between two revisions asks of someone who knows the earlier one.
import ./pairing { Pair }
import ./steps { Step }

pub type Demand = nothing | reading | demonstration

// All that's judged about a step, which leaves out its number and its spacing.
pub data Gist { wording: Text, is_critical: Bool }

pub fn gists(revision: [Step]) -> List<Gist> {
  claim result.size == revision.size
  claim every at, step in revision {
    result[at].wording == steps.wording(step.text) and result[at].is_critical == step.is_critical
  }

  revision.map(step => Gist { wording: steps.wording(step.text), is_critical: step.is_critical })
}

// Which steps are `pairs` is a guess, so these claims hold for any guess at all.
pub fn judge(before: [Gist], after: [Gist], pairs: [Pair]) -> Demand {
  require pairs.all(pair => pair.from < before.size and pair.to < after.size)

  claim (result is :nothing) == (before == after)

  // A critical change suspends, and no other change does.
  claim (result is :demonstration)
    == (before != after and has_critical_change(before, after, pairs))

  // Nobody is suspended over a procedure that has no critical steps.
  claim if result is :demonstration {
    before.any(step => step.is_critical) or after.any(step => step.is_critical)
  }

  // Without a demonstration, nobody meets a critical step that they didn't learn as one.
  claim if result is not :demonstration {
    every step in after {
      if step.is_critical { before.has(step) }
    }
  }

  // Nor do they go on doing a critical step that has gone.
  claim if result is not :demonstration {
    every step in before {
      if step.is_critical { after.any(it => it.wording == step.wording) }
    }
  }

  // Nor do they meet two critical steps in an order that they didn't learn.
  claim if result is not :demonstration {
    every second in 0..after.size {
      every first in 0..second { knows_order(before, after[first], after[second]) }
    }
  }

  if before == after { return :nothing }
  for from, step in before {
    if step.is_critical and not pairs.any(pair => pair.from == from) { return :demonstration }
  }

  for to, step in after {
    if step.is_critical and not pairs.any(pair => pair.to == to) { return :demonstration }
  }

  for pair in pairs {
    if is_critical_edit(before[pair.from], after[pair.to]) { return :demonstration }
    if is_critical_move(before, after, pairs, pair) { return :demonstration }
  }

  prove every second in 0..after.size {
    every first in 0..second { knows_order(before, after[first], after[second]) }
  } by {
    order_is_kept(before, after, pairs, first, second)
  }

  :reading
}

pub fn is_critical_edit(was: Gist, now: Gist) -> Bool {
  if was.wording == now.wording {
    now.is_critical and not was.is_critical
  } else {
    now.is_critical or was.is_critical
  }
}

// Whether this step has changed places with another, where either of the two is critical.
pub fn is_critical_move(before: [Gist], after: [Gist], pairs: [Pair], pair: Pair) -> Bool {
  require pair.from < before.size and pair.to < after.size
  require pairs.all(other => other.from < before.size and other.to < after.size)
  claim never panics

  is_critical = before[pair.from].is_critical or after[pair.to].is_critical
  pairs.any(other => {
    pair.crosses(other)
      and (is_critical or before[other.from].is_critical or after[other.to].is_critical)
  })
}

// The critical changes that NOTES.md lists. Taking the mark off a step isn't among them.
pub spec fn has_critical_change(before: [Gist], after: [Gist], pairs: [Pair]) -> Bool {
  require pairs.all(pair => pair.from < before.size and pair.to < after.size)

  is_removed = any from, step in before {
    step.is_critical and every pair in pairs { pair.from != from }
  }

  is_added = any to, step in after {
    step.is_critical and every pair in pairs { pair.to != to }
  }

  is_marked = any pair in pairs {
    after[pair.to].is_critical and not before[pair.from].is_critical
  }

  is_reworded = any pair in pairs {
    before[pair.from].is_critical and before[pair.from].wording != after[pair.to].wording
  }

  is_passed = any pair in pairs {
    (before[pair.from].is_critical or after[pair.to].is_critical) and any other in pairs {
      (other.from < pair.from) != (other.to < pair.to)
        or (other.from > pair.from) != (other.to > pair.to)
    }
  }

  is_removed or is_added or is_marked or is_reworded or is_passed
}

spec fn knows_order(learned: [Gist], first: Gist, second: Gist) -> Bool {
  not (first.is_critical and second.is_critical) or any j in 0..learned.size {
    any i in 0..j { learned[i] == first and learned[j] == second }
  }
}

proof fn order_is_kept(before: [Gist], after: [Gist], pairs: [Pair], first: Size, second: Size) {
  require first < second < after.size
  require pairs.all(pair => pair.from < before.size and pair.to < after.size)
  require every to in 0..after.size {
    if after[to].is_critical { pairs.any(pair => pair.to == to) }
  }

  require every pair in pairs { not is_critical_edit(before[pair.from], after[pair.to]) }
  require every pair in pairs { not is_critical_move(before, after, pairs, pair) }
  claim knows_order(before, after[first], after[second])

  if not (after[first].is_critical and after[second].is_critical) { return }
  a = pairs.first_where(pair => pair.to == first) else return
  b = pairs.first_where(pair => pair.to == second) else return

  // Each of the two came from a learned step, and their pairs don't cross.
  prove a.from < b.from
}
