// The references in a draft that an engineer should look at before publishing it. A warning is only
// shown, so no comparison or standing depends on this file.
import ./pairing { Pair, Pairing }
import ./published_numbers
import ./references
import ./steps { Step }

// The draft's step `number` refers to step `named`, whose text is `now`, if there is such a step.
// If the reference was left behind, `was` is the published step that it named.
pub data ReferenceWarning { number: Int, named: Int, was: FormerStep?, now: Text? }

// A step that's removed has no `new_number`.
pub data FormerStep { text: Text, new_number: Int? }

// `draft` is as it would be published. Before a first revision, `published` is empty.
pub fn find(published: [Step], draft: [Step]) -> List<ReferenceWarning> {
  spec known = published_numbers.without_dropped_labels(published, draft)
  spec pairs = pairing.pair_up(known, draft).pairs

  claim every warning in result { warning.is_true_of(published, draft, pairs) }
  claim every to, step in draft { covers_missing(result, to, numbers_in(step), draft) }
  claim every pair in pairs {
    (was, now) = (numbers_in(known[pair.from]), numbers_in(draft[pair.to]))
    covers_left_behind(result, pair.to, was, now, published, pairs)
      and spares_the_right(result, pair.to, was, now, pairs)
  }

  before = published_numbers.without_dropped_labels(published, draft)
  found = pairing.pair_up(before, draft)
  earlier = before.map(step => numbers_in(step))

  var warnings = List<ReferenceWarning>()
  for to, step in draft {
    invariant every it in warnings { it.number <= to and it.is_true_of(published, draft, pairs) }
    invariant every done in 0..to {
      covers_missing(warnings, done, numbers_in(draft[done]), draft)
    }

    invariant every pair in pairs {
      (was, now) = (numbers_in(known[pair.from]), numbers_in(draft[pair.to]))
      if pair.to < to {
        covers_left_behind(warnings, pair.to, was, now, published, pairs)
          and spares_the_right(warnings, pair.to, was, now, pairs)
      }
    }

    numbers = numbers_in(step)
    former = earlier_numbers(earlier, found, to, numbers)
    warnings.append(for_step(published, draft, found, to, former, numbers))
  }

  warnings
}

fn numbers_in(step: Step) -> List<Int> { references.named_in(steps.tidy(step.text)) }

// Returns what the draft's step at `to` named when it was published. One that's reworded too much
// to be paired is known by its `numbers`, if a step that's removed had the same.
fn earlier_numbers(earlier: [List<Int>], found: Pairing, to: Size, numbers: [Int]) -> List<Int> {
  if found.pairs.first_where(pair => pair.to == to) is some(pair) { return earlier[pair.from] }
  for from, named in earlier {
    if named == numbers and found.place_of(from + 1) is none { return named }
  }

  []
}

// The draft's step at `to` names the numbers in `now`, and was published with those in `was`.
fn for_step(
  published: [Step],
  draft: [Step],
  found: Pairing,
  to: Size,
  was: [Int],
  now: [Int],
) -> List<ReferenceWarning> {
  proved require found.is_sound(published.size, draft.size) and to < draft.size
  proved require now == numbers_in(draft[to])
  claim every it in result {
    it.number == to + 1 and it.is_true_of(published, draft, found.pairs)
  }

  claim covers_missing(result, to, now, draft)
  claim covers_left_behind(result, to, was, now, published, found.pairs)
  claim spares_the_right(result, to, was, now, found.pairs)

  all = Set.of(now).keys().map(named => ReferenceWarning {
    number: to + 1,
    named,
    was: if is_left(named, was, now, found) { displaced(published, found, named) } else { none },
    now: copy draft.get(named - 1)?.text,
  })

  prove every named in now {
    any it in all { it.named == named }
  }

  prove every it in all {
    now.has(it.named)
      and (it.was is not none)
        == (is_left(it.named, was, now, found) and is_displaced(published, found.pairs, it.named))
  }

  prove every at, named in now {
    if was.size == now.size and has_become(found.pairs, was[at], named) {
      (1 <= named <= draft.size
          and not (is_left(named, was, now, found) and is_displaced(published, found.pairs, named)))
        or any other, number in now {
          number == named and not has_become(found.pairs, was[other], named)
        }
    }
  }

  all.filter(warning => warning.was is not none or warning.now is none)
}

// Whether a step's reference to `number` is one that it already had. The 2 isn't when "steps 1 and
// 2" becomes "steps 2 and 3", if that's where step 1 has gone.
fn is_left(number: Int, was: [Int], now: [Int], found: Pairing) -> Bool {
  claim result
    == ((was.size == now.size and any at, named in now { named == number and was[at] == number })
      or (was.has(number) and every named in was { found.place_of(named) != number }))

  for at, named in now {
    if was.size == now.size and named == number and was[at] == number { return true }
  }

  was.has(number) and not was.any(named => found.place_of(named) == number)
}

// Returns the published step that had this number, unless it still has it.
fn displaced(published: [Step], found: Pairing, number: Int) -> FormerStep? {
  step = try published.get(number - 1)
  new_number = found.place_of(number)
  if new_number == number { none } else { FormerStep { text: step.text, new_number } }
}

// ## What the claims mean

// Whether the published step `number` is the draft's step `new_number`.
spec fn has_become(pairs: [Pair], number: Int, new_number: Int) -> Bool {
  any pair in pairs { pair.from + 1 == number and pair.to + 1 == new_number }
}

// Whether a published step had this number, and now has another or is removed.
spec fn is_displaced(published: [Step], pairs: [Pair], number: Int) -> Bool {
  1 <= number <= published.size and not has_become(pairs, number, number)
}

spec fn ReferenceWarning.is_true_of(self, published: [Step], draft: [Step], pairs: [Pair]) -> Bool {
  step = draft.get(@number - 1) else return false
  if not numbers_in(step).has(@named) or @now != draft.get(@named - 1)?.text { return false }
  was = @was else return @now is none
  is_displaced(published, pairs, @named)
    and was.text == published[@named - 1].text
    and match was.new_number {
      some(number) => has_become(pairs, @named, number)
      none => every pair in pairs { pair.from + 1 != @named }
    }
}

// Each of the numbers that the step at `to` names has a warning, if no step has it.
spec fn covers_missing(
  warnings: [ReferenceWarning],
  to: Int,
  numbers: [Int],
  draft: [Step],
) -> Bool {
  every named in numbers {
    if not (1 <= named <= draft.size) {
      any it in warnings { it.number == to + 1 and it.named == named }
    }
  }
}

// A reference that's left as it was has a warning, unless its step has kept its number.
spec fn covers_left_behind(
  warnings: [ReferenceWarning],
  to: Int,
  was: [Int],
  now: [Int],
  published: [Step],
  pairs: [Pair],
) -> Bool {
  every at, named in now {
    if was.size == now.size and was[at] == named and is_displaced(published, pairs, named) {
      any it in warnings {
        it.number == to + 1 and it.named == named and it.was is not none
      }
    }
  }
}

// No warning is for a reference that names the same step, whether it followed that step or stayed.
spec fn spares_the_right(
  warnings: [ReferenceWarning],
  to: Int,
  was: [Int],
  now: [Int],
  pairs: [Pair],
) -> Bool {
  every it in warnings {
    if it.number == to + 1 and was.size == now.size {
      any at, named in now { named == it.named and not has_become(pairs, was[at], named) }
    }
  }
}
