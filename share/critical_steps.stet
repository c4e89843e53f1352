// Which changes beside a critical step suspend people. `compare`'s own claims go by how it paired
// the steps, but these go only by what the two revisions say, so a poor pairing would break them.
// They leave out steps that are repeated or that name another, which comparison.tests tries.
part of comparison

// Moving any step past a critical one needs a demonstration, whatever else has changed.
pub proof fn passing_a_critical_step_suspends(
  before: [Step],
  after: [Step],
  step: Pair,
  critical: Pair,
) {
  require step.from < before.size and step.to < after.size
  require critical.from < before.size and critical.to < after.size
  require published_numbers.without_dropped_labels(before, after) == before
  require compare(before, after) returns _ and pairing.pair_up(before, after) returns _
  require pairing.is_unmistakable(before, after, step.from, step.to)
  require pairing.is_unmistakable(before, after, critical.from, critical.to)
  require before[critical.from].is_critical or after[critical.to].is_critical
  require (step.from < critical.from) != (step.to < critical.to)
  claim compare(before, after).demand is :demonstration

  compared = compare(before, after)
  found = pairing.pair_up(before, after)
  prove basis_of(before, after).found == found
  prove found.pairs.has(step) and found.pairs.has(critical)
  prove compared.demand is not :nothing
  prove any line in compared.lines {
    line.number == step.to + 1 and line.old_number == step.from + 1
  }

  prove any line in compared.lines {
    line.number == critical.to + 1 and line.old_number == critical.from + 1
  }

  prove shows_critical_change(compared.lines)
}

// Ordinary steps can be added, removed, reworded and reordered, and marks can be taken off. So long
// as no step passes a critical one, that suspends nobody.
pub proof fn ordinary_changes_suspend_nobody(before: [Step], after: [Step]) {
  require is_plain(before) and is_plain(after)
  require published_numbers.without_dropped_labels(before, after) == before
  require compare(before, after) returns _ and pairing.pair_up(before, after) returns _
  require every step in before {
    if step.is_critical { says(after, step) }
  }

  require every step in after {
    if step.is_critical {
      any was in before { was.is_critical and have_one_wording(was, step) }
    }
  }

  require every from, was in before {
    every to, now in after {
      if was.is_critical and have_one_wording(was, now) {
        is_not_passed(before, after, Pair { from, to })
      }
    }
  }

  claim compare(before, after).demand is not :demonstration

  found = pairing.pair_up(before, after)
  prove basis_of(before, after).found == found

  prove every from, was in before {
    every to, now in after {
      if have_one_wording(was, now) { found.pairs.has(Pair { from, to }) }
    }
  }

  prove every pair in found.pairs {
    could_become(before, after, before[pair.from], after[pair.to])
  }

  prove every pair in found.pairs {
    if before[pair.from].is_critical or after[pair.to].is_critical {
      before[pair.from].is_critical and have_one_wording(before[pair.from], after[pair.to])
    }
  }

  prove every from, was in before {
    if was.is_critical {
      any pair in found.pairs { pair.from == from }
    }
  }

  prove every pair in found.pairs {
    if before[pair.from].is_critical { is_not_passed(before, after, pair) }
  }

  prove every pair in found.pairs {
    every other in found.pairs {
      if before[pair.from].is_critical { not other.crosses(pair) }
    }
  }

  prove every to, now in after {
    if now.is_critical {
      any pair in found.pairs { pair.to == to }
    }
  }
}

// No step is repeated, and none names another.
spec fn is_plain(revision: [Step]) -> Bool {
  every at, step in revision {
    not pairing.has_reference(step)
      and every other in 0..at { not have_one_wording(revision[other], step) }
  }
}

spec fn is_not_passed(before: [Step], after: [Step], critical: Pair) -> Bool {
  every from, was in before {
    every to, now in after {
      if could_become(before, after, was, now) { (from < critical.from) == (to < critical.to) }
    }
  }
}

// A step that has gone could have been reworded as a new one, if they share 40% of their words.
spec fn could_become(before: [Step], after: [Step], was: Step, now: Step) -> Bool {
  have_one_wording(was, now)
    or (not says(after, was) and not says(before, now) and pairing.are_alike(was, now))
}

spec fn says(revision: [Step], step: Step) -> Bool {
  any other in revision { have_one_wording(other, step) }
}

spec fn have_one_wording(a: Step, b: Step) -> Bool {
  steps.wording(a.text) == steps.wording(b.text)
}
