// Lemmas for `compare`, which show that its lines and its demand agree.
part of comparison

// Whether each step has its line, going by the gists alone.
spec fn are_lines_for(lines: [Line], was: [Gist], now: [Gist], found: Pairing) -> Bool {
  found.is_sound(was.size, now.size)
    and (every line in lines { line.fits(was, now, found) })
    and (every to in 0..now.size {
      any line in lines { line.number == to + 1 }
    })
    and every from in 0..was.size {
      any line in lines { line.old_number == from + 1 }
    }
}

spec fn Line.fits(self, was: [Gist], now: [Gist], found: Pairing) -> Bool {
  require found.is_sound(was.size, now.size)

  match (@old_number, @number) {
    (none, none) => false
    (none, some(number)) => now.get(number - 1)?.is_critical == @step.is_critical
      and @changes == [:added]
      and @needs_demonstration == @step.is_critical
      and every pair in found.pairs { pair.to + 1 != number }
    (some(number), none) => was.get(number - 1)?.is_critical == @step.is_critical
      and @changes == [:removed]
      and @needs_demonstration == @step.is_critical
      and every pair in found.pairs { pair.from + 1 != number }
    (some(_), some(_)) => any pair in found.pairs { @is_for(pair, was, now, found) }
  }
}

spec fn Line.is_for(self, pair: Pair, was: [Gist], now: [Gist], found: Pairing) -> Bool {
  require found.is_sound(was.size, now.size) and pair.from < was.size and pair.to < now.size

  (a, b, is_moved) = (was[pair.from], now[pair.to], found.moved.has(pair))
  @old_number == pair.from + 1
    and @number == pair.to + 1
    and @step.is_critical == b.is_critical
    and @changes.is_empty() == (a == b and not is_moved)
    and @changes.has(:reworded) == (a.wording != b.wording)
    and @changes.has(:made_critical) == (b.is_critical and not a.is_critical)
    and @changes.has(:made_ordinary) == (a.is_critical and not b.is_critical)
    and not @changes.has(:added)
    and not @changes.has(:removed)
    and @needs_demonstration
      == (demand.is_critical_edit(a, b)
        or (is_moved and demand.is_critical_move(was, now, found.pairs, pair)))
}

proof fn each_pair_has_a_line(lines: [Line], was: [Gist], now: [Gist], found: Pairing) {
  require are_lines_for(lines, was, now, found)
  claim every pair in found.pairs {
    any line in lines { line.is_for(pair, was, now, found) }
  }

  prove every pair in found.pairs {
    any line in lines { line.is_for(pair, was, now, found) }
  } by {
    prove any line in lines { line.number == pair.to + 1 }
  }
}

proof fn critical_change_is_shown(lines: [Line], was: [Gist], now: [Gist], found: Pairing) {
  require are_lines_for(lines, was, now, found)
  claim if demand.has_critical_change(was, now, found.pairs) { shows_critical_change(lines) }
  claim if shows_critical_change(lines) { demand.has_critical_change(was, now, found.pairs) }
  claim if demand.has_critical_change(was, now, found.pairs) {
    any line in lines { line.needs_demonstration }
  }

  claim if any line in lines { line.needs_demonstration } {
    demand.has_critical_change(was, now, found.pairs)
  }

  each_pair_has_a_line(lines, was, now, found)
}

proof fn any_change_is_shown(lines: [Line], was: [Gist], now: [Gist], found: Pairing) {
  require are_lines_for(lines, was, now, found)
  claim if every line in lines { line.changes.is_empty() } { was == now }

  if any line in lines { not line.changes.is_empty() } { return }
  each_pair_has_a_line(lines, was, now, found)

  // No step was added, removed or moved, so each is paired with the one in its own place.
  prove every pair in found.pairs { was[pair.from] == now[pair.to] and not found.moved.has(pair) }
  stay_in_place(found.pairs, was.size, now.size, was.size)
}

// If every step is paired and none has changed its order, the first `count` are where they were.
proof fn stay_in_place(pairs: [Pair], old_size: Size, new_size: Size, count: Size) {
  require pairing.is_one_to_one(pairs, old_size, new_size) and count <= old_size
  require every from in 0..old_size {
    any pair in pairs { pair.from == from }
  }

  require every to in 0..new_size {
    any pair in pairs { pair.to == to }
  }

  require every pair in pairs {
    every other in pairs { not pair.crosses(other) }
  }

  claim every pair in pairs {
    if pair.from < count { pair.to == pair.from }
  }

  if count == 0 { return }
  stay_in_place(pairs, old_size, new_size, count - 1)
}

proof fn no_change_is_made_up(lines: [Line], was: [Gist], now: [Gist], found: Pairing) {
  require are_lines_for(lines, was, now, found)
  claim if was == now and found.is_in_place(was.size) {
    every line in lines { line.changes.is_empty() }
  }

  if not (was == now and found.is_in_place(was.size)) { return }

  prove every line in lines { line.changes.is_empty() } by {
    prove if line.number is some(number) {
      found.pairs.has(Pair { from: number - 1, to: number - 1 })
    }

    prove if line.old_number is some(number) {
      found.pairs.has(Pair { from: number - 1, to: number - 1 })
    }
  }
}
