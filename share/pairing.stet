// Works out which step of one revision became which step of another. It goes by what the steps say,
// so it makes no difference whether an engineer edited a step, retyped it or pasted it.
part look_alikes

import unicode
import ./references
import ./steps { Step }

// A step's position in the earlier revision, and in the later one.
pub data Pair { from: Size, to: Size }

// Whether two steps have changed their order.
pub fn Pair.crosses(self, other: Pair) -> Bool { (@from < other.from) != (@to < other.to) }

// `moved` has the fewest of the `pairs` that account for the new order.
pub data Pairing { pairs: List<Pair>, moved: List<Pair> }

// A number that names no step, or one that has gone, stays as it is.
pub fn Pairing.new_number(self, number: Int) -> Int {
  claim if any pair in @pairs { pair.from + 1 == number } {
    any pair in @pairs { pair.from + 1 == number and pair.to + 1 == result }
  } else {
    result == number
  }

  @place_of(number) else number
}

// Returns the new number of the step that had this one, if it's in both revisions.
pub fn Pairing.place_of(self, number: Int) -> Int? {
  claim match result {
    some(place) => any pair in @pairs { pair.from + 1 == number and pair.to + 1 == place }
    none => every pair in @pairs { pair.from + 1 != number }
  }

  pair = try @pairs.first_where(it => it.from + 1 == number)
  pair.to + 1
}

// The percentage of their words that two steps share, if one is a rewording of the other. A step
// that has also moved has only its words to be known by, so it needs more.
const alike_in_place = 40
const alike_anywhere = 70
const full_likeness = 100

pub fn pair_up(before: [Step], after: [Step]) -> Pairing {
  claim result.is_sound(before.size, after.size)
  claim if are_the_same(before, after) { result.is_in_place(before.size) }

  // Wherever it has gone, a step that can't be mistaken for another is paired with itself.
  claim every from in 0..before.size {
    every to in 0..after.size {
      if is_unmistakable(before, after, from, to) { result.pairs.has(Pair { from, to }) }
    }
  }

  claim every pair in result.pairs {
    (was, now) = (before[pair.from], after[pair.to])
    steps.wording(was.text) == steps.wording(now.text) or are_alike(was, now) or has_reference(was)
  }

  (earlier, later) = (candidates(before), candidates(after))
  if is_unchanged(earlier, later) {
    return Pairing {
      pairs: List.filled_by(earlier.size, at => Pair { from: at, to: at }),
      moved: [],
    }
  }

  // Whether a reference has followed its step depends on the pairs, so the first pass ignores them.
  rough = match_up(earlier, later, (_, a, b) => same_but_for_references(a, b))
  if earlier.all(step => step.named.is_empty()) { return rough }

  // If a step is repeated, the references to it tell which copy is which.
  hinted = hinted_pairs(earlier, later, rough.pairs)
  guess = match_up(earlier, later, (pair, a, b) => {
    if not a.may_be(b) { none } else if hinted.has(pair) { 1 } else { 0 }
  })

  // Steps that differ only in their references can now be told apart, by the steps that they name.
  expected = expected_references(earlier, guess)
  match_up(earlier, later, (pair, a, b) => {
    has_followed = try same_by_references(a, expected[pair.from], b)
    [has_followed, hinted.has(pair)].count(it => it)
  })
}

// Look-alike steps all count as the same here, with no tie-break.
fn same_but_for_references(a: Candidate, b: Candidate) -> Size? {
  if a.may_be(b) { 0 } else { none }
}

// Returns the numbers that each step would name, if its references had followed their steps.
fn expected_references(earlier: [Candidate], guess: Pairing) -> List<List<Int>> {
  earlier.map(step => step.named.map(number => guess.new_number(number)))
}

// Returns true if `b` is `a` with the `expected` references, false if it's `a` with its references
// left behind, and none if it's another step.
fn same_by_references(a: Candidate, expected: [Int], b: Candidate) -> Bool? {
  if a.may_be(b) and expected == b.named { return true }
  if a.wording == b.wording { false } else { none }
}

fn is_unchanged(earlier: [Candidate], later: [Candidate]) -> Bool {
  if earlier.size != later.size { return false }
  for at, a in earlier {
    if a.wording != later[at].wording or a.is_critical != later[at].is_critical { return false }
  }

  true
}

// Returns what the references in these pairs would imply, if each had followed its step.
fn hinted_pairs(earlier: [Candidate], later: [Candidate], pairs: [Pair]) -> Set<Pair> {
  var hinted = Set<Pair>()
  for pair in pairs {
    (a, b) = (earlier[pair.from], later[pair.to])
    if not a.may_be(b) or a.named.size != b.named.size { continue }
    for at, was in a.named {
      now = b.named[at]
      if 1 <= was <= earlier.size and 1 <= now <= later.size {
        hinted.add(Pair { from: was - 1, to: now - 1 })
      }
    }
  }

  hinted
}

// `same` gives none if two steps say different things, and otherwise a number to break ties, from 0
// to `max_tie_break`.
fn match_up(
  earlier: [Candidate],
  later: [Candidate],
  same: fn(Pair, Candidate, Candidate) -> Size?,
) -> Pairing {
  claim result.is_sound(earlier.size, later.size)
  claim every pair in result.pairs {
    (a, b) = (earlier[pair.from], later[pair.to])
    same(pair, a, b) is not none or share_words(a.words, b.words)
  }

  // Of two steps that say the same, at least one is paired with a step that says the same.
  claim every from, a in earlier {
    every to, b in later {
      if same(Pair { from, to }, a, b) is not none {
        any pair in result.pairs {
          (pair.from == from or pair.to == to)
            and same(pair, earlier[pair.from], later[pair.to]) is not none
        }
      }
    }
  }

  // Steps that say the same come first, so that a step that moved isn't taken for a rewording of
  // the one that's now in its place.
  var pairs = align(earlier, later, (pair, a, b) => tie_broken(importance(a, b), same(pair, a, b)))

  fences = pairs.filter(pair => earlier[pair.from].is_critical)
  add_same(edit pairs, earlier, later, same, (pair, a, b) => {
    rank_by_side(fences.any(fence => fence.crosses(pair)), a.stretch == b.stretch)
  })

  // Close rewordings come next, so that a step is only taken to have passed a critical one if it
  // has none on its own side.
  unchanged = copy pairs
  prove every from, a in earlier {
    every to, b in later {
      if same(Pair { from, to }, a, b) is not none {
        any pair in unchanged {
          (pair.from == from or pair.to == to)
            and same(pair, earlier[pair.from], later[pair.to]) is not none
        }
      }
    }
  }

  _ = add_in_place(edit pairs, unchanged, earlier, later, alike_anywhere)
  add_best(edit pairs, earlier, later, (pair, a, b) => {
    if fences.any(fence => fence.crosses(pair)) { 0 } else { likeness(a, b, alike_anywhere) }
  })

  in_order = add_in_place(edit pairs, unchanged, earlier, later, alike_in_place)
  add_moved_rewordings(edit pairs, earlier, later)
  prove every pair in unchanged { pairs.has(pair) }

  Pairing { moved: pairs.filter(pair => not in_order.has(pair)), pairs }
}

// Only the order of ranks matters. A score of 0 would be no match, so they start at 1.
type Rank = Int where it >= 1

// A step that has moved is taken for the copy that's on its own side of the critical steps. Taking
// a mark off shifts the count of stretches, so that only decides what passing one doesn't.
table rank_by_side(passes_critical_step: Bool, is_in_same_stretch: Bool) -> Rank {
  false | true  => 4
  false | false => 3
  true  | true  => 2
  true  | false => 1
}

// Pairs up all the free steps that say the `same`, those of the highest `rank` first.
fn add_same(
  edit pairs: List<Pair>,
  earlier: [Candidate],
  later: [Candidate],
  same: fn(Pair, Candidate, Candidate) -> Size?,
  rank: fn(Pair, Candidate, Candidate) -> Rank,
) {
  proved require is_one_to_one(pairs, earlier.size, later.size)

  add_best(edit pairs, earlier, later, (pair, a, b) => {
    tie_break = same(pair, a, b) else return 0
    tie_broken(rank(pair, a, b), tie_break)
  })
}

// Pairs up the free steps that are alike enough to be known wherever they are.
fn add_moved_rewordings(edit pairs: List<Pair>, earlier: [Candidate], later: [Candidate]) {
  proved require is_one_to_one(pairs, earlier.size, later.size)

  add_best(edit pairs, earlier, later, (_, a, b) => likeness(a, b, alike_anywhere))
}

// An unchanged step outweighs all the rewordings together, so that none makes it look moved.
const unchanged_weight = full_likeness * steps.max_steps

// Pairs up free steps that are at `least` this alike, and line up with the `unchanged` ones.
// Returns all the pairs that line up.
fn add_in_place(
  edit pairs: List<Pair>,
  unchanged: [Pair],
  earlier: [Candidate],
  later: [Candidate],
  least: Int,
) -> List<Pair> {
  proved require is_one_to_one(pairs, earlier.size, later.size) and least >= 40
  claim is_one_to_one(pairs, earlier.size, later.size)
  claim every pair in old pairs { pairs.has(pair) }
  claim every pair in pairs {
    (old pairs).has(pair) or share_words(earlier[pair.from].words, later[pair.to].words)
  }

  claim every pair in result {
    every other in result { not pair.crosses(other) }
  }

  in_order = align(earlier, later, (pair, a, b) => {
    if is_free(pairs, pair) { return likeness(a, b, least) }
    if not pairs.has(pair) { return 0 }

    // A rewording that's already paired weighs as much as any new one could.
    if not unchanged.has(pair) { return full_likeness }

    // If either of two steps could be shown as the one that moved, it's the ordinary one.
    if b.is_critical { unchanged_weight + 1 } else { unchanged_weight }
  })

  pairs.append(in_order.filter(pair => not pairs.has(pair)))
  in_order
}

// `stretch` counts the critical steps before this one. It tells apart the copies of a step that's
// repeated, such as washing hands.
data Candidate {
  wording: Text,
  named: List<Int>,
  pattern: Text?,  // the wording with 0 for each step that's `named`, if there are any
  words: Set<Text>,
  is_critical: Bool,
  stretch: Int,
  is_repeated: Bool = false,  // only worked out for a critical step
}

// Whether two steps say the same, if their references are left aside.
fn Candidate.may_be(self, other: Candidate) -> Bool {
  @wording == other.wording or (@pattern is not none and @pattern == other.pattern)
}

fn candidates(revision: [Step]) -> List<Candidate> {
  claim result.size == revision.size
  claim every at, step in revision {
    result[at].wording == steps.wording(step.text)
      and result[at].is_critical == step.is_critical
      and (result[at].pattern is not none) == has_reference(step)
      and identical(result[at].words, words_in(steps.tidy(step.text)))
  }

  var found = List.filled_by(revision.size, at => {
    step = revision[at]
    text = steps.tidy(step.text)
    named = references.named_in(text)
    Candidate {
      wording: steps.wording(step.text),
      named,
      pattern: if named.is_empty() { none } else { references.wording_with(text, _ => 0) },
      words: words_in(text),
      is_critical: step.is_critical,
      stretch: revision[..at].count(it => it.is_critical),
    }
  })

  repeats = found.map(step => step.is_critical and found.count(other => other.may_be(step)) > 1)
  for at, edit step in found { step.is_repeated = repeats[at] }
  found
}

fn words_in(text: Str) -> Set<Text> {
  lower = unicode.lower(text)
  words = unicode.split_where(lower, c => not unicode.is_word_char(c))
  Set.of(words.filter(word => not word.is_empty()).map(word => Text(word)))
}

// A critical step outweighs all the ordinary ones together, so that the rest line up around it. So
// does one that has lost its mark, by less, unless it may have gone and left an ordinary copy.
fn importance(a: Candidate, b: Candidate) -> Int {
  match (a.is_critical, b.is_critical) {
    (true, true) => 6 * steps.max_steps
    (true, false) if not a.is_repeated => 3 * steps.max_steps
    (false, false) => 2
    else => 1
  }
}

const max_tie_break = 2

// The least difference in weight outweighs the tie-breaks of all the steps together.
fn tie_broken(weight: Int, tie_break: Size?) -> Int {
  weight * (max_tie_break + 1) * steps.max_steps + (tie_break else return 0)
}

// The percentage of their words that two steps share, or 0 if that's under `least`.
fn likeness(a: Candidate, b: Candidate, least: Int) -> Int {
  claim if result > 0 and least >= 40 { share_words(a.words, b.words) }

  var shared = 0
  for word in a.words {
    if b.words.has(word) { shared += 1 }
  }

  percent = 200 * shared / max(1, a.words.size + b.words.size)
  if percent >= least { percent } else { 0 }
}

fn is_free(pairs: [Pair], pair: Pair) -> Bool {
  pairs.all(taken => taken.from != pair.from and taken.to != pair.to)
}

// Pairs up the steps that are still free, the highest score first. A score of 0 is no match.
fn add_best(
  edit pairs: List<Pair>,
  earlier: [Candidate],
  later: [Candidate],
  score: fn(Pair, Candidate, Candidate) -> Int,
) {
  proved require is_one_to_one(pairs, earlier.size, later.size)
  claim is_one_to_one(pairs, earlier.size, later.size)
  claim every pair in old pairs { pairs.has(pair) }
  claim every pair in pairs {
    (old pairs).has(pair) or score(pair, earlier[pair.from], later[pair.to]) > 0
  }

  claim every from, a in earlier {
    every to, b in later {
      if score(Pair { from, to }, a, b) > 0 { not is_free(pairs, Pair { from, to }) }
    }
  }

  var offers = List<(Int, Pair)>()
  for from, a in earlier {
    invariant every (points, pair) in offers {
      pair.from < earlier.size
        and pair.to < later.size
        and points == score(pair, earlier[pair.from], later[pair.to])
    }

    invariant every i in 0..from {
      every j in 0..later.size { is_offered(offers, pairs, Pair { from: i, to: j }) }
    }

    for to, b in later {
      invariant every (points, pair) in offers {
        pair.from < earlier.size
          and pair.to < later.size
          and points == score(pair, earlier[pair.from], later[pair.to])
      }

      invariant every i in 0..from {
        every j in 0..later.size { is_offered(offers, pairs, Pair { from: i, to: j }) }
      }

      invariant every j in 0..to { is_offered(offers, pairs, Pair { from, to: j }) }

      pair = Pair { from, to }
      if is_free(pairs, pair) { offers.push((score(pair, a, b), pair)) }
    }
  }

  offers.retain(offer => offer.0 > 0)
  offers.sort_by(offer => -offer.0)
  prove every from, a in earlier {
    every to, b in later {
      if score(Pair { from, to }, a, b) > 0 { is_offered(offers, pairs, Pair { from, to }) }
    }
  }

  prove every (_, pair) in offers {
    pair.from < earlier.size
      and pair.to < later.size
      and score(pair, earlier[pair.from], later[pair.to]) > 0
  }

  for at, offer in offers {
    invariant is_one_to_one(pairs, earlier.size, later.size)
    invariant every pair in old pairs { pairs.has(pair) }
    invariant every pair in pairs {
      (old pairs).has(pair) or score(pair, earlier[pair.from], later[pair.to]) > 0
    }

    invariant every done in offers[..at] { not is_free(pairs, done.1) }

    if is_free(pairs, offer.1) { pairs.push(offer.1) }
  }
}

// Returns the pairs with the greatest total weight, of which no two cross. A weight of 0 is no
// match.
fn align(
  earlier: [Candidate],
  later: [Candidate],
  weight: fn(Pair, Candidate, Candidate) -> Int,
) -> List<Pair> {
  claim every pair in result { pair.from < earlier.size and pair.to < later.size }
  claim every j in 0..result.size {
    every i in 0..j {
      result[i].from < result[j].from and result[i].to < result[j].to
    }
  }

  claim every pair in result { weight(pair, earlier[pair.from], later[pair.to]) > 0 }

  // Each cell has the best total for the steps from those two positions on.
  var best = List.filled(earlier.size + 1, List.filled(later.size + 1, 0))
  for from, a in reverse earlier {
    invariant best.size == earlier.size + 1 and every row in best { row.size == later.size + 1 }
    invariant every j in 0..later.size { best[from][j] >= best[from][j + 1] }
    invariant every i in from..earlier.size {
      every j in 0..later.size {
        best[i][j] == best[i + 1][j]
          or best[i][j] == best[i][j + 1]
          or weight(Pair { from: i, to: j }, earlier[i], later[j]) > 0
      }
    }

    for to, b in reverse later {
      invariant best.size == earlier.size + 1 and every row in best { row.size == later.size + 1 }
      invariant every j in 0..later.size { best[from + 1][j] >= best[from + 1][j + 1] }
      invariant every j in to..later.size { best[from][j] >= best[from][j + 1] }
      invariant every i in from..earlier.size {
        every j in 0..later.size {
          (i == from and j < to)
            or best[i][j] == best[i + 1][j]
            or best[i][j] == best[i][j + 1]
            or weight(Pair { from: i, to: j }, earlier[i], later[j]) > 0
        }
      }

      if_paired = weight(Pair { from, to }, a, b) + best[from + 1][to + 1]
      best[from][to] = max(if_paired, max(best[from + 1][to], best[from][to + 1]))
    }
  }

  var pairs = List<Pair>(), at = Pair { from: 0, to: 0 }
  while at.from < earlier.size and at.to < later.size {
    invariant every pair in pairs {
      pair.from < earlier.size
        and pair.to < later.size
        and weight(pair, earlier[pair.from], later[pair.to]) > 0
    }

    total = best[at.from][at.to]
    if total == best[at.from + 1][at.to] {
      at.from += 1
    } else if total == best[at.from][at.to + 1] {
      at.to += 1
    } else {
      pairs.push(at)
      at = Pair { from: at.from + 1, to: at.to + 1 }
    }
  }

  pairs
}

// ## What the claims mean

// No step is paired twice, and two steps only change their order if one of them has `moved`.
pub spec fn Pairing.is_sound(self, old_size: Int, new_size: Int) -> Bool {
  is_one_to_one(@pairs, old_size, new_size) and every pair in @pairs {
    every other in @pairs {
      if pair.crosses(other) { @moved.has(pair) or @moved.has(other) }
    }
  }
}

pub spec fn is_one_to_one(pairs: [Pair], old_size: Int, new_size: Int) -> Bool {
  (every pair in pairs { pair.from < old_size and pair.to < new_size }) and every pair in pairs {
    every other in pairs { (pair.from == other.from) == (pair.to == other.to) }
  }
}

pub spec fn Pairing.is_in_place(self, size: Size) -> Bool {
  @moved.is_empty() and every at in 0..size { @pairs.has(Pair { from: at, to: at }) }
}

// Whether two revisions differ in nothing but their labels and spacing.
pub spec fn are_the_same(before: [Step], after: [Step]) -> Bool {
  before.size == after.size and every at, step in before {
    steps.wording(step.text) == steps.wording(after[at].text)
      and step.is_critical == after[at].is_critical
  }
}

// Whether these two steps have a wording that no other has, and name no step.
pub spec fn is_unmistakable(before: [Step], after: [Step], from: Size, to: Size) -> Bool {
  require from < before.size and to < after.size

  wording = steps.wording(before[from].text)
  (every at, step in before { (steps.wording(step.text) == wording) == (at == from) })
    and (every at, step in after { (steps.wording(step.text) == wording) == (at == to) })
    and not has_reference(before[from])
    and not has_reference(after[to])
}

pub spec fn has_reference(step: Step) -> Bool {
  not references.named_in(steps.tidy(step.text)).is_empty()
}

// Whether two steps share 40% of their words.
pub spec fn are_alike(was: Step, now: Step) -> Bool {
  share_words(words_in(steps.tidy(was.text)), words_in(steps.tidy(now.text)))
}

spec fn share_words(a: Set<Text>, b: Set<Text>) -> Bool {
  100 * 2 * a.count(word => b.has(word)) >= 40 * (a.size + b.size)
}

spec fn is_offered(offers: [(Int, Pair)], pairs: [Pair], pair: Pair) -> Bool {
  not is_free(pairs, pair) or any offer in offers { offer.1 == pair }
}
