// What it means for a change to leave standings alone or to give those that were foretold, and the
// lemmas that show which changes do.
import ../share/standing { Standing }
import ./state {
  RevisionKey, Schedules, State, counts, entry_at, has_taken_effect, highest, last_in_effect,
}

// Whether everyone stands as they did, at every station.
pub spec fn keeps_standings(before: State, after: State) -> Bool {
  every station_id: Text {
    after.current(station_id) == before.current(station_id)
      and stand_alike(before, after, station_id, before.current(station_id))
  }
}

// Whether this revision is now current, and everyone stands as they were shown that they would.
pub spec fn is_as_foretold(before: State, after: State, key: RevisionKey) -> Bool {
  after.current(key.0) == key.1 and stand_alike(before, after, key.0, key.1)
}

spec fn stand_alike(before: State, after: State, station_id: Str, by: Int) -> Bool {
  every person_id: Text {
    every found: Standing {
      after.stands(found, person_id, station_id, by)
        == before.stands(found, person_id, station_id, by)
    }
  }
}

// A withdrawn revision isn't current, and no standing rests on it, today or ahead.
pub proof fn withdrawn_clears_nobody(db: State, person_id: Str, station_id: Str, number: Int) {
  require number > 0 and db.schedules.row((station_id, number))?.stage is some(:withdrawn)
  claim db.current(station_id) != number and db.learned_today(person_id, station_id) != number
  claim if db.coming(station_id) is some(coming) {
    coming.number != number and db.learned(person_id, station_id, coming.number) != number
  }
}

// ## Lemmas

// For publishing this revision for later, moving it or withdrawing it.
pub proof fn after_planning(before: State, after: State, key: RevisionKey) {
  spec last = before.last(key.0)

  require identical(after.entries, before.entries)
  require after.schedules.differs_only_at(before.schedules, key)
  require not has_taken_effect(after.schedules, key.0, key.1)
  require if identical(after.revisions, before.revisions) {
    not has_taken_effect(before.schedules, key.0, key.1)
  } else {
    key.1 == last + 1
      and after.revisions.differs_only_at(before.revisions, key)
      and after.revisions.row(key) is not none
      and before.revisions.row(key) is none
  }

  claim keeps_standings(before, after)

  prove every station_id: Text {
    after.current(station_id) == before.current(station_id)
      and stand_alike(before, after, station_id, before.current(station_id))
  } by {
    same_last_in_effect(before.schedules, after.schedules, station_id, before.last(station_id))
    prove after.current(station_id) == before.current(station_id)
    same_records(before, after, station_id, before.current(station_id))
  }
}

pub proof fn after_taking_effect(before: State, after: State, key: RevisionKey) {
  require identical(after.entries, before.entries) and identical(after.revisions, before.revisions)
  require after.schedules.differs_only_at(before.schedules, key)
  require has_taken_effect(after.schedules, key.0, key.1)
  claim if key.1 == before.last(key.0) { is_as_foretold(before, after, key) }

  same_records(before, after, key.0, key.1)
}

// For a sign-off that has added one entry to this record.
pub proof fn after_signing(before: State, after: State, signer_id: Str, signed_station: Str) {
  spec size = after.record_size(signer_id, signed_station)

  require identical(after.schedules, before.schedules)
    and identical(after.revisions, before.revisions)
  require size == before.record_size(signer_id, signed_station) + 1
  require after.entries.differs_only_at(before.entries, (signer_id, signed_station, size))

  spec is_ahead = after.last_entry(signer_id, signed_station) is some(entry)
    and entry.kind is not :revocation
    and entry.revision > 0
    and not has_taken_effect(before.schedules, signed_station, entry.revision)
  claim if is_ahead { keeps_standings(before, after) }

  if not is_ahead { return }
  prove every station_id: Text {
    every person_id: Text {
      after.learned_today(person_id, station_id) == before.learned_today(person_id, station_id)
    }
  } by {
    same_highest(
      before,
      after,
      person_id,
      station_id,
      before.record_size(person_id, station_id),
      before.current(station_id),
    )
  }
}

proof fn same_records(before: State, after: State, station_id: Str, by: Int) {
  require identical(after.entries, before.entries)
  require Int.min_value() <= by <= Int.max_value()
  require every number: Int {
    if Int.min_value() <= number <= by {
      identical(
        after.revisions.row((station_id, number)),
        before.revisions.row((station_id, number)),
      )
    }
  }

  require every revision: Int {
    counts(after.schedules, station_id, revision, by)
      == counts(before.schedules, station_id, revision, by)
  }

  claim stand_alike(before, after, station_id, by)

  prove every person_id: Text {
    after.learned(person_id, station_id, by) == before.learned(person_id, station_id, by)
  } by {
    same_highest(
      before,
      after,
      person_id,
      station_id,
      before.record_size(person_id, station_id),
      by,
    )
  }
}

proof fn same_last_in_effect(before: Schedules, after: Schedules, station_id: Str, last: Int) {
  require every number in 1..=last {
    has_taken_effect(after, station_id, number) == has_taken_effect(before, station_id, number)
  }

  claim last_in_effect(after, station_id, last) == last_in_effect(before, station_id, last)

  if last > 0 { same_last_in_effect(before, after, station_id, last - 1) }
}

// Whether the entries that a record had `before` still add up to the same, whoever judges them.
pub spec fn keeps_earlier_entries(
  before: State,
  after: State,
  person_id: Str,
  station_id: Str,
) -> Bool {
  size = before.record_size(person_id, station_id)
  every by: Int {
    highest(after.entries, after.schedules, person_id, station_id, size, by)
      == before.learned(person_id, station_id, by)
  }
}

pub proof fn after_entry(before: State, after: State, person_id: Str, station_id: Str) {
  spec size = before.record_size(person_id, station_id)

  require identical(after.schedules, before.schedules)
  require every number in 1..=size {
    identical(
      entry_at(after.entries, person_id, station_id, number),
      entry_at(before.entries, person_id, station_id, number),
    )
  }

  claim keeps_earlier_entries(before, after, person_id, station_id)

  prove every by: Int {
    highest(after.entries, after.schedules, person_id, station_id, size, by)
      == before.learned(person_id, station_id, by)
  } by {
    same_highest(before, after, person_id, station_id, size, by)
  }
}

proof fn same_highest(
  before: State,
  after: State,
  person_id: Str,
  station_id: Str,
  size: Int,
  by: Int,
) {
  require every number in 1..=size {
    identical(
      entry_at(after.entries, person_id, station_id, number),
      entry_at(before.entries, person_id, station_id, number),
    )
  }

  require every revision: Int {
    counts(after.schedules, station_id, revision, by)
      == counts(before.schedules, station_id, revision, by)
  }

  claim highest(after.entries, after.schedules, person_id, station_id, size, by)
    == highest(before.entries, before.schedules, person_id, station_id, size, by)

  if size > 0 {
    same_highest(before, after, person_id, station_id, size - 1, by)
  }
}
