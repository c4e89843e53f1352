// One person's training: their stations, what they have to catch up on, and their record.
import fields
import extra/text_order
import server/backend { User }
import server/private_rows { Private }
import ../share/comparison { Line }
import ../share/standing { Due, Standing }
import ./access
import ./posts { Post }
import ./sign_offs
import ./state { Coming, Entry, EntryKey, State, StationDetails }

pub type EntryKind = state.EntryKind

// `is_withdrawn` marks a sign-off of a withdrawn revision. A revocation counts whatever it names.
pub data ShownEntry {
  key id: Text,
  person: Text,
  station: StationDetails,
  kind: EntryKind,
  revision: Int,
  is_withdrawn: Bool,
  signer: Text,
  signed_at: Moment,
  note: Text,
}

pub ShownEntry is fields.Fields

pub data Training { name: Text, posts: List<Post>, record: List<ShownEntry> }

// Whether it has each of this person's stations, with where they stand, and nobody else's.
spec fn Training.lists_stations_of(self, db: State, person_id: Str) -> Bool {
  (every post in @posts { post.person_id == person_id and post.is_true_of(db) })
    and every station_id: Text {
      if db.is_assigned(person_id, station_id) { posts.has_post(@posts, person_id, station_id) }
    }
}

export query of_person(user: User, db: State, person_id: Text) -> Training {
  claim if succeeds { result.lists_stations_of(db, person_id) }

  training_of(db, user, person_id)
}

export query mine(user: User, db: State) -> Training {
  claim if succeeds { result.lists_stations_of(db, user.id) }

  training_of(db, user, user.id)
}

// This includes people who have left, and stations that are retired.
export query all_records(user: User, db: State) -> List<ShownEntry> {
  access.permit(user, :oversee)
  newest_first(db, user, db.entries.all().to_list())
}

// What a sign-off is for. The page sends this back, so the sign-off counts for the `revision` that
// was shown. `entry_count` changes with the person's record, and so with what they'd be shown.
pub data Sheet { person_id: Text, station_id: Text, revision: Int, entry_count: Int }

// An engineer's note on one revision.
pub data Reason { key revision: Int, note: Text }

// The `lines` compare the revision that the person `learned` with the sheet's. Their `standing` is
// today's, by the `current` one, which may be later or earlier. On the coming revision's lesson,
// `standing_ahead` is the one that they'd have if that took effect now.
pub data Lesson {
  sheet: Sheet,
  person_name: Text,
  station: StationDetails,
  learned: Int?,
  current: Int,
  coming: Coming?,
  standing: Standing,
  standing_ahead: Standing?,
  due: Due,
  lines: List<Line>,
  reasons: List<Reason>,
  is_withdrawn: Bool,
  is_assigned: Bool,
  is_revocable: Bool,
  asked_at: Moment?,
}

export query lesson(
  user: User,
  db: State,
  person_id: Text,
  station_id: Text,
  revision: Int,
) -> Lesson {
  spec known = db.learned(person_id, station_id, db.judged_by(station_id, revision))

  // The sheet that a sign-off sends back is for the revision whose steps are shown. Anyone who has
  // learned an earlier one is shown a single comparison with that.
  claim if succeeds {
    result.sheet == Sheet {
      person_id,
      station_id,
      revision,
      entry_count: db.record_size(person_id, station_id),
    }
  }

  claim if succeeds {
    from = if known is some(number) and number < revision { number } else { revision }
    result.lines
      == comparison.compare(db.saved(station_id, from), db.saved(station_id, revision)).lines
  }

  claim if succeeds {
    result.learned == known
      and db.is_standing(
        result.standing,
        station_id,
        db.learned_today(person_id, station_id),
        db.current(station_id),
      )
      and result.due == db.due(station_id, known, revision)
  }

  sheet = sheet_for(db, user, person_id, station_id, revision)
  current = db.current_revision(station_id)
  learned = learned_for(db, user, sheet)
  since = min(learned else revision, revision)
  Lesson {
    sheet,
    person_name: db.name_of(person_id),
    station: access.station(db, station_id).details,
    learned,
    current,
    coming: db.coming(station_id),
    standing: db.standing(
      station_id,
      access.learned(db, user, person_id, station_id, current),
      current,
    ),
    standing_ahead: if db.stage(station_id, revision) is :coming {
      db.standing(station_id, learned, revision)
    } else {
      none
    },
    due: db.due(station_id, learned, revision),
    lines: comparison.compare(
      db.steps_of(station_id, since),
      db.steps_of(station_id, revision),
    ).lines,
    reasons: reasons_between(db, station_id, since, revision),
    is_withdrawn: db.stage(station_id, revision) is :withdrawn,
    is_assigned: db.is_assigned(person_id, station_id),
    is_revocable: revocable(db, user, person_id, station_id) is not none,
    asked_at: db.asked_at(person_id, station_id, db.judged_by(station_id, revision)),
  }
}

// People have the same lesson if they're compared from the same `learned` revision, or from none.
pub data SharedLesson { station_id: Text, revision: Int, learned: Int? }

// Someone as a trainer was shown them. `entry_count` is their sheet's.
pub data Trainee { id: Text, name: Text, entry_count: Int }

pub fn SharedLesson.sheet_of(self, trainee: Trainee) -> Sheet {
  claim result.person_id == trainee.id and result.entry_count == trainee.entry_count
  claim result.station_id == @station_id and result.revision == @revision

  Sheet {
    person_id: trainee.id,
    station_id: @station_id,
    revision: @revision,
    entry_count: trainee.entry_count,
  }
}

pub data Classmate { trainee: Trainee, has_asked: Bool }

// Everyone on the crew whose demonstration of this lesson the user could record, in order of name.
export query classmates(user: User, db: State, shared: SharedLesson) -> List<Classmate> {
  claim if succeeds {
    every classmate in result { sign_offs.may_record(db, user, shared, classmate.trainee) }
  }

  claim if succeeds {
    every trainee: Trainee {
      if sign_offs.may_record(db, user, shared, trainee) { lists(result, trainee.id) }
    }
  }

  access.permit(user, :train)
  SharedLesson { station_id, revision, learned } = shared
  if db.due(station_id, learned, revision) is not :demonstration { return [] }

  var found = List<Classmate>()
  assignments = db.assignments.all().keys()
  prove every id: Text {
    if db.assignments.has((id, station_id)) { assignments.has((id, station_id)) }
  }

  for at, key in assignments {
    invariant every classmate in found { sign_offs.may_record(db, user, shared, classmate.trainee) }
    invariant every done in assignments[..at] {
      every trainee: Trainee {
        if done == (trainee.id, station_id) and sign_offs.may_record(db, user, shared, trainee) {
          lists(found, trainee.id)
        }
      }
    }

    id = key.0
    if key.1 != station_id or id == user.id or not has_lesson(db, user, id, shared) { continue }
    entry_count = db.entries.count_under((id, station_id))
    found.push(Classmate {
      trainee: Trainee { id, name: db.name_of(id), entry_count },
      has_asked: db.asked_at(id, station_id, revision) is not none,
    })
  }

  prove every trainee: Trainee {
    if sign_offs.may_record(db, user, shared, trainee) { lists(found, trainee.id) }
  }

  text_order.sort_by(edit found, classmate => classmate.trainee.name)
  found
}

spec fn lists(classmates: [Classmate], person_id: Str) -> Bool {
  any classmate in classmates { classmate.trainee.id == person_id }
}

pub fn has_lesson(db: State, user: User, person_id: Str, shared: SharedLesson) -> Bool {
  SharedLesson { station_id, revision, learned } = shared
  db.is_assigned(person_id, station_id)
    and access.learned(db, user, person_id, station_id, db.judged_by(station_id, revision))
      == learned
}

pub fn sheet_for(db: State, user: User, person_id: Str, station_id: Str, revision: Int) -> Sheet {
  _ = access.trainee(db, user, person_id)
  _ = access.revision(db, station_id, revision)
  Sheet {
    person_id,
    station_id,
    revision,
    entry_count: db.entries.count_under((person_id, station_id)),
  }
}

// The revision that a sheet's is compared with. A sign-off ahead only counts on a sheet ahead.
pub fn learned_for(db: State, user: User, sheet: Sheet) -> Int? {
  Sheet { person_id, station_id, revision, .. } = sheet
  access.learned(db, user, person_id, station_id, db.judged_by(station_id, revision))
}

// The revision that a revocation would name. That's today's, unless they've only signed ahead.
pub fn revocable(db: State, user: User, person_id: Str, station_id: Str) -> Int? {
  today = access.learned(db, user, person_id, station_id, db.current_revision(station_id))
  if today is not none { return today }
  access.learned(db, user, person_id, station_id, (try db.coming(station_id)).number)
}

fn reasons_between(db: State, station_id: Str, since: Int, until: Int) -> List<Reason> {
  missed = db.revisions.all().after((station_id, since)).through((station_id, until))
  reasons = missed.map(row => Reason { revision: row.key().1, note: row.value().note })
  reasons.filter(reason => {
    not reason.note.is_blank() and db.stage(station_id, reason.revision) is not :withdrawn
  })
}

fn training_of(db: State, user: User, person_id: Str) -> Training {
  claim if succeeds { result.lists_stations_of(db, person_id) }

  assignments = db.assignments.all().under(person_id).keys()
  prove every station_id: Text {
    if db.assignments.has((person_id, station_id)) { assignments.has((person_id, station_id)) }
  }

  Training {
    name: access.trainee(db, user, person_id).name,
    posts: posts.gather(db, user, assignments),
    record: newest_first(db, user, db.entries.all().under(person_id).to_list()),
  }
}

fn newest_first(db: State, user: User, rows: [(EntryKey, Private<Entry>)]) -> List<ShownEntry> {
  shown = rows.map(((key, stored)) => shown_entry(db, key, access.entry(user, stored)))
  shown.sorted_by(entry => entry.signed_at).reversed()
}

fn shown_entry(db: State, key: EntryKey, entry: Entry) -> ShownEntry {
  (person_id, station_id, number) = key
  ShownEntry {
    id: "{person_id}/{station_id}/{number}",
    person: db.name_of(person_id),
    station: access.station(db, station_id).details,
    kind: entry.kind,
    revision: entry.revision,
    is_withdrawn: entry.kind is not :revocation
      and db.stage(station_id, entry.revision) is :withdrawn,
    signer: db.name_of(entry.signer_id),
    signed_at: entry.signed_at,
    note: entry.note,
  }
}
