// Pairs up pasted steps, which have no marks yet. `pair_up` tells look-alike steps apart by their
// marks, so here they go by their order instead. This uses its passes, and differs on purpose in
// these ways:
// - Its pairs stand for every step that has no look-alike, and break ties among the rest.
// - Rewordings are lined up along with the unchanged steps, and not after them, since a reworded
//   copy shows where the others are.
// - No pass asks which side of a critical step a copy is on, or what references to it hint.
// - Two copies are never left crossed, and nothing is reported as moved.
part of pairing

pub fn pair_pasted(before: [Step], pasted: [Step]) -> List<Pair> {
  claim every pair in result { pair.from < before.size and pair.to < pasted.size }
  claim every from in 0..before.size {
    every to in 0..pasted.size {
      if is_unmistakable(before, pasted, from, to) {
        result.first_where(pair => pair.to == to) == Pair { from, to }
      }
    }
  }

  guess = pair_up(before, pasted).pairs
  earlier = candidates(before)
  if not guess.any(pair => has_look_alike(earlier, pair.from)) { return guess }
  later = candidates(pasted)

  // The first pass shows where each reference should now point, and the second goes by that.
  settled = guess.filter(pair => not has_look_alike(earlier, pair.from))
  prove every from in 0..before.size {
    every to in 0..pasted.size {
      if is_unmistakable(before, pasted, from, to) { settled.has(Pair { from, to }) }
    }
  }

  rough = pair_the_rest(earlier, later, settled, guess, (_, a, b) => same_but_for_references(a, b))
  expected = expected_references(earlier, Pairing { pairs: settled + rough, moved: [] })
  settled + pair_the_rest(earlier, later, settled, guess, (pair, a, b) => {
    has_followed = try same_by_references(a, expected[pair.from], b)
    if has_followed { max_tie_break } else { 0 }
  })
}

// For each pasted step, whether it and its look-alikes are in the draft just as they're pasted.
pub fn have_same_copies(draft: [Step], pasted: [Step]) -> List<Bool> {
  claim result.size == pasted.size
  claim every to, step in pasted {
    if not has_reference(step) and is_only_copy(pasted, to, step) {
      result[to] == any from in 0..draft.size { is_only_copy(draft, from, step) }
    }
  }

  (earlier, later) = (candidates(draft), candidates(pasted))
  later.map(step => copies_of(step, earlier) == copies_of(step, later))
}

fn copies_of(step: Candidate, revision: [Candidate]) -> List<Text> {
  claim if step.pattern is none {
    (result == [step.wording]) == any at in 0..revision.size {
      every other, it in revision { (it.wording == step.wording) == (other == at) }
    }
  }

  revision.filter(other => other.may_be(step)).map(other => other.wording)
}

fn has_look_alike(revision: [Candidate], at: Size) -> Bool {
  require at < revision.size
  claim result == any other, step in revision { other != at and step.may_be(revision[at]) }

  for other, step in revision {
    if other != at and step.may_be(revision[at]) { return true }
  }

  false
}

// Returns pairs for the steps that aren't `settled`. `same` is as for `match_up`, and where the
// order tells nothing, as when one of two neighboring copies is removed, the `guess` stands.
fn pair_the_rest(
  earlier: [Candidate],
  later: [Candidate],
  settled: [Pair],
  guess: [Pair],
  same: fn(Pair, Candidate, Candidate) -> Size?,
) -> List<Pair> {
  proved require is_one_to_one(settled, earlier.size, later.size)
  claim every pair in result { pair.from < earlier.size and pair.to < later.size }

  in_order = align(earlier, later, (pair, a, b) => {
    if not is_free(settled, pair) and not settled.has(pair) { return 0 }
    tie_broken(weight_in_order(a, b, same(pair, a, b)), if guess.has(pair) { 1 } else { 0 })
  })

  var pairs: List<Pair> = copy settled
  add_same(edit pairs, earlier, later, same, (pair, _, _) => {
    rank_by_order(in_order.has(pair), guess.has(pair))
  })

  add_best(edit pairs, earlier, later, (pair, a, b) => {
    if in_order.has(pair) { likeness(a, b, alike_in_place) } else { 0 }
  })

  add_moved_rewordings(edit pairs, earlier, later)
  uncrossed(pairs.filter(pair => not settled.has(pair)), earlier, later, same)
}

// A step that says the same outweighs all the rewordings together, so those only choose among its
// copies, and a critical one that has no copy outweighs all the other steps. Even an unrelated step
// counts a little, for taking a copy's place.
fn weight_in_order(a: Candidate, b: Candidate, sameness: Size?) -> Int {
  if sameness is none { return 1 + likeness(a, b, alike_in_place) }
  is_landmark = a.is_critical and not a.is_repeated
  tie_broken(if is_landmark { unchanged_weight } else { full_likeness }, sameness)
}

table rank_by_order(is_in_order: Bool, is_guessed: Bool) -> Rank {
  true  | _     => 3
  false | true  => 2
  false | false => 1
}

// A copy may have passed other steps, but isn't taken to have passed another copy.
fn uncrossed(
  pairs: [Pair],
  earlier: [Candidate],
  later: [Candidate],
  same: fn(Pair, Candidate, Candidate) -> Size?,
) -> List<Pair> {
  var sorted = pairs.sorted_by(pair => pair.from)
  for first in 0..sorted.size {
    for second in first + 1..sorted.size {
      (a, b) = (sorted[first], sorted[second])
      (one, other) = (Pair { from: a.from, to: b.to }, Pair { from: b.from, to: a.to })
      fits_as_well = earlier[a.from].wording == earlier[b.from].wording
        or [one, other].all(it => same(it, earlier[it.from], later[it.to]) is not none)
      if a.crosses(b) and fits_as_well { (sorted[first], sorted[second]) = (one, other) }
    }
  }

  sorted
}

// Whether the revision has this step's wording at that place, and nowhere else.
pub spec fn is_only_copy(revision: [Step], at: Int, step: Step) -> Bool {
  every other, it in revision {
    (steps.wording(it.text) == steps.wording(step.text)) == (other == at)
  }
}
