// Where someone stands at a station, and which sign-off moves them on. Nothing here is saved. It
// all follows from the revision that they last learned, so the revisions in between can't matter.
import ./comparison
import ./demand { Demand }
import ./steps { Step }

// The most urgent comes first.
pub type Standing = suspended | untrained | to_read | qualified

pub fn Standing.is_cleared(self) -> Bool { self is :qualified | :to_read }

// Whether a revision that takes someone from the one standing to the other would stop them.
pub fn is_stopped(now: Standing, afterward: Standing) -> Bool {
  now.is_cleared() and not afterward.is_cleared()
}

// One comparison, of what was learned with the current revision, decides where someone stands.
pub spec fn is_standing(standing: Standing, learned: List<Step>?, current: [Step]) -> Bool {
  known = learned else return standing is :untrained
  match comparison.compare(known, current).demand {
    :nothing => standing is :qualified
    :reading => standing is :to_read
    :demonstration => standing is :suspended
  }
}

pub fn standing_of(learned: List<Step>?, current: [Step]) -> Standing {
  claim is_standing(result, learned, current)
  claim (result is :untrained) == (learned is none)
  claim result.is_cleared()
    == (learned is some(known) and demand_between(known, current) is not :demonstration)

  standing_under(demand_between(learned else return :untrained, current))
}

pub table standing_under(demand: Demand) -> Standing {
  :nothing       => :qualified
  :reading       => :to_read
  :demonstration => :suspended
}

// With `:current_revision`, they have to go to that one, as the one that's shown can't be signed.
pub type Due = nothing | reading | demonstration | current_revision

// Returns what it takes to sign off the revision that's `shown`, which may no longer be `current`.
pub fn due_for(learned: List<Step>?, shown: [Step], current: [Step]) -> Due {
  claim if learned is none { result is :demonstration }
  claim (result is :demonstration) == not standing_of(learned, shown).is_cleared()
  claim (result is :nothing) == (standing_of(learned, shown) is :qualified)
  claim if result is :reading { standing_of(learned, shown) is :to_read }

  // Reading never clears someone who wasn't cleared already.
  claim if result is :reading and demand_between(shown, current) is not :demonstration {
    standing_of(learned, current).is_cleared()
  }

  // Someone who is cleared can always confirm the ordinary changes that they were shown.
  claim if standing_of(learned, shown) is :to_read and standing_of(learned, current).is_cleared() {
    result is :reading
  }

  match standing_of(learned, shown) {
    :qualified => :nothing
    :untrained | :suspended => :demonstration
    :to_read => {
      skips_demonstration = standing_of(learned, current) is :suspended
        and demand_between(shown, current) is not :demonstration
      if skips_demonstration { :current_revision } else { :reading }
    }
  }
}

fn demand_between(before: [Step], after: [Step]) -> Demand {
  comparison.compare(before, after).demand
}
