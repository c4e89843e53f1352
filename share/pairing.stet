// Works out which step of one revision became which step of another. It goes by what the steps say,
// so it makes no difference whether an engineer edited a step, retyped it or pasted it.
import unicode
import ./steps { Step }

// A step's position in the earlier revision, and in the later one.
pub data Pair { from: Size, to: Size }

// Whether two steps have changed their order.
pub fn Pair.crosses(self, other: Pair) -> Bool { (@from < other.from) != (@to < other.to) }

// `moved` has the fewest of the `pairs` that account for the new order.
pub data Pairing { pairs: List<Pair>, moved: List<Pair> }

// The percentage of their words that two steps share, if one is a rewording of the other. A step
// that has also moved has only its words to be known by, so it needs more.
const alike_in_place = 40
const alike_anywhere = 70

pub fn pair_up(before: [Step], after: [Step]) -> Pairing {
  (earlier, later) = (candidates(before), candidates(after))

  // Steps that say the same come first, so that a step that moved isn't taken for a rewording of
  // the one that's now in its place.
  var pairs = align(earlier, later, (_, a, b) => sameness(a, b))
  add_best(edit pairs, earlier, later, (a, b) => {
    if a.wording != b.wording { 0 } else if a.stretch == b.stretch { 2 } else { 1 }
  })

  in_order = align(earlier, later, (pair, a, b) => {
    if pairs.has(pair) {
      return if b.is_critical { 10_001 } else { 10_000 }
    }

    if is_free(pairs, pair) { likeness(a, b, alike_in_place) } else { 0 }
  })

  pairs.append(in_order.filter(pair => not pairs.has(pair)))
  add_best(edit pairs, earlier, later, (a, b) => likeness(a, b, alike_anywhere))

  Pairing { moved: pairs.filter(pair => not in_order.has(pair)), pairs }
}

// `stretch` counts the critical steps before this one. It tells apart the copies of a step that's
// repeated, such as washing hands.
data Candidate { wording: Text, words: Set<Text>, is_critical: Bool, stretch: Int }

fn candidates(revision: [Step]) -> List<Candidate> {
  List.filled_by(revision.size, at => {
    step = revision[at]
    lower = unicode.lower(step.text)
    words = unicode.split_where(lower, c => not unicode.is_word_char(c))
    Candidate {
      wording: steps.wording(step.text),
      words: Set.of(words.filter(word => not word.is_empty()).map(word => Text(word))),
      is_critical: step.is_critical,
      stretch: revision[..at].count(it => it.is_critical),
    }
  })
}

// A critical step outweighs all the ordinary ones together, so that the rest line up around it.
fn sameness(a: Candidate, b: Candidate) -> Int {
  if a.wording != b.wording { return 0 }
  match (a.is_critical, b.is_critical) {
    (true, true) => 3 * steps.max_steps
    (false, false) => 2
    else => 1
  }
}

// The percentage of their words that two steps share, or 0 if that's under `least`.
fn likeness(a: Candidate, b: Candidate, least: Int) -> Int {
  var shared = 0
  for word in a.words {
    if b.words.has(word) { shared += 1 }
  }

  percent = 200 * shared / max(1, a.words.size + b.words.size)
  if percent >= least { percent } else { 0 }
}

fn is_free(pairs: [Pair], pair: Pair) -> Bool {
  pairs.all(taken => taken.from != pair.from and taken.to != pair.to)
}

// Pairs up the steps that are still free, the highest score first. A score of 0 is no match.
fn add_best(
  edit pairs: List<Pair>,
  earlier: [Candidate],
  later: [Candidate],
  score: fn(Candidate, Candidate) -> Int,
) {
  var offers = List<(Int, Pair)>()
  for from, a in earlier {
    for to, b in later {
      if is_free(pairs, Pair { from, to }) { offers.push((score(a, b), Pair { from, to })) }
    }
  }

  offers.retain(offer => offer.0 > 0)
  offers.sort_by(offer => -offer.0)
  for offer in offers {
    if is_free(pairs, offer.1) { pairs.push(offer.1) }
  }
}

// Returns the pairs with the greatest total weight, of which no two cross. A weight of 0 is no
// match.
fn align(
  earlier: [Candidate],
  later: [Candidate],
  weight: fn(Pair, Candidate, Candidate) -> Int,
) -> List<Pair> {
  // Each cell has the best total for the steps from those two positions on.
  var best = List.filled(earlier.size + 1, List.filled(later.size + 1, 0))
  for from, a in reverse earlier {
    for to, b in reverse later {
      if_paired = weight(Pair { from, to }, a, b) + best[from + 1][to + 1]
      best[from][to] = max(if_paired, max(best[from + 1][to], best[from][to + 1]))
    }
  }

  var pairs = List<Pair>(), at = Pair { from: 0, to: 0 }
  while at.from < earlier.size and at.to < later.size {
    total = best[at.from][at.to]
    if total == best[at.from + 1][at.to] {
      at.from += 1
    } else if total == best[at.from][at.to + 1] {
      at.to += 1
    } else {
      pairs.push(at)
      at = Pair { from: at.from + 1, to: at.to + 1 }
    }
  }

  pairs
}
