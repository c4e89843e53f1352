// What a comparison makes of a range such as "steps 1-3", when a step enters or leaves it.
part of comparison

// The step `naming` has a `range`, which has gone with its ends to other numbers, and the step
// `other` is now on its other side. That shows as a rewording, and in a critical step needs a
// demonstration.
pub proof fn changing_a_range_is_a_rewording(
  before: [Step],
  after: [Step],
  naming: Pair,
  range: Range,
  other: Pair,
) {
  spec basis = basis_of(before, after)
  spec followed = Range {
    first: basis.found.new_number(range.first),
    last: basis.found.new_number(range.last),
  }

  require compare(before, after) returns _ and pairing.pair_up(basis.known, after) returns _
  require basis.found.pairs.has(naming) and basis.found.pairs.has(other)
  require references.ranges_in(steps.tidy(basis.known[naming.from].text)).has(range)
  require followed != range and not says(after, basis.known[naming.from])
  require range.has(other.from + 1) != followed.has(other.to + 1)

  claim any line in compare(before, after).lines {
    line.number == naming.to + 1 and line.changes.has(:reworded)
  }

  claim if before[naming.from].is_critical or after[naming.to].is_critical {
    compare(before, after).demand is :demonstration
  }
}
