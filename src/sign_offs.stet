// Everything that adds to someone's training record.
import calls { Seen }
import server/backend { Tx, User }
import server/private_rows { Private }
import ../share/standing { Due }
import ./access
import ./roles
import ./standing_proofs { keeps_standings }
import ./state { Assignment, Entry, EntryKey, EntryKind, Request, State }
import ./training { SharedLesson, Sheet, Trainee }

pub type Note = state.Note

export mutation confirm_reading(user: User, edit db: State, edit tx: Tx, seen: Seen<Sheet>) {
  claim if succeeds { is_recorded(old db, db, seen.value, :reading) }
  claim if succeeds and is_ahead(old db, seen.value) { keeps_standings(old db, db) }
  claim succeeds == (user.id == seen.value.person_id and is_due(old db, user, seen.value, :reading))

  spec before = db
  access.permit_self(user, seen.value.person_id)
  check_due(db, user, seen, :reading)
  add_entry(edit db, tx, seen.value, :reading, "")
  end_met_requests(edit db, seen.value)
  proof standing_proofs.after_signing(before, db, seen.value.person_id, seen.value.station_id)
}

export mutation record_demonstration(
  user: User,
  edit db: State,
  edit tx: Tx,
  seen: Seen<Sheet>,
  note: Note,
) {
  spec is_witness =
    roles.with_rank(user.role) is :trainer | :admin and user.id != seen.value.person_id
  claim if succeeds { is_recorded(old db, db, seen.value, :demonstration) }
  claim if succeeds { is_witnessed(old db, db, seen.value, tx, note) }
  claim if succeeds and is_ahead(old db, seen.value) { keeps_standings(old db, db) }
  claim succeeds == (is_witness and is_due(old db, user, seen.value, :demonstration))

  access.permit_witness(user, seen.value.person_id)
  check_due(db, user, seen, :demonstration)
  witness(edit db, tx, seen.value, note)
}

// Records everyone who was `watched`, or else nobody.
export mutation record_demonstrations(
  user: User,
  edit db: State,
  edit tx: Tx,
  shared: SharedLesson,
  watched: List<Trainee>,
  note: Note,
) {
  claim succeeds == are_due(old db, user, shared, watched)
  claim if fails { identical(db, old db) }

  // Each gets the entry that they'd have got alone, and nothing else that a standing rests on
  // changes.
  claim if succeeds {
    every trainee in watched { is_witnessed(old db, db, shared.sheet_of(trainee), tx, note) }
  }

  claim if succeeds { adds_only_to(old db, db, shared.station_id, watched) }
  claim if succeeds
      and shared.revision > 0
      and old db.stage(shared.station_id, shared.revision) is :coming {
    keeps_standings(old db, db)
  }

  // The store's rules need this, to see that each entry moves its person forward.
  claim if succeeds {
    every trainee in watched {
      standing_proofs.keeps_earlier_entries(old db, db, trainee.id, shared.station_id)
    }
  }

  spec start = db
  check_all_due(db, user, shared, watched)
  for at, trainee in watched {
    invariant adds_only_to(start, db, shared.station_id, watched[..at])
    invariant every done in watched[..at] {
      is_witnessed(start, db, shared.sheet_of(done), tx, note)
    }

    invariant every next in watched[at..] {
      db.record_size(next.id, shared.station_id) == next.entry_count
    }

    invariant if shared.revision > 0
        and start.stage(shared.station_id, shared.revision) is :coming {
      keeps_standings(start, db)
    }

    prove every done in watched[..at] { done.id != trainee.id }
    witness(edit db, tx, shared.sheet_of(trainee), note)
  }

  prove every trainee in watched {
    standing_proofs.keeps_earlier_entries(start, db, trainee.id, shared.station_id)
  } by {
    standing_proofs.after_entry(start, db, trainee.id, shared.station_id)
  }
}

// This is all that a demonstration saves, whether it's recorded alone or with others.
fn witness(edit db: State, tx: Tx, sheet: Sheet, note: Note) {
  proved require sheet.entry_count == db.record_size(sheet.person_id, sheet.station_id)
  claim is_recorded(old db, db, sheet, :demonstration) and is_witnessed(old db, db, sheet, tx, note)
  claim if is_ahead(old db, sheet) { keeps_standings(old db, db) }

  spec before = db
  add_entry(edit db, tx, sheet, :demonstration, note)
  end_met_requests(edit db, sheet)
  proof standing_proofs.after_signing(before, db, sheet.person_id, sheet.station_id)
}

// They share a lesson, so one comparison does for them all.
fn check_all_due(db: State, user: User, shared: SharedLesson, watched: [Trainee]) {
  claim succeeds == are_due(db, user, shared, watched)

  SharedLesson { station_id, revision, learned } = shared
  access.permit(user, :train)
  check_not_withdrawn(db, station_id, revision)
  is_needed = db.due(station_id, learned, revision) is :demonstration
  var ids = Set<Text>(), lapsed = List<Text>()
  for at, trainee in watched {
    invariant every id: Text {
      ids.has(id) == (any done in watched[..at] { done.id == id })
    }

    invariant are_different(watched[..at])
    invariant lapsed.is_empty()
      == (every done in watched[..at] { may_record(db, user, shared, done) })

    access.permit_witness(user, trainee.id)
    if ids.has(trainee.id) { fail calls.invalid("Each person can only be chosen once.") }
    ids.add(trainee.id)

    is_unchanged = trainee.entry_count == db.entries.count_under((trainee.id, station_id))
    if not (is_needed and is_unchanged and training.has_lesson(db, user, trainee.id, shared)) {
      // Someone whose invitation was withdrawn has only the name that was shown.
      lapsed.push(db.people.get(trainee.id)?.name else trainee.name)
    }
  }

  if not lapsed.is_empty() {
    fail calls.invalid(
      `Nothing was saved, because {names} can no longer be recorded. Untick them and try again.`
    ).with_value("names", lapsed.join(", "))
  }
}

// After signing off one revision, they may still be waiting to show another.
fn end_met_requests(edit db: State, signed: Sheet) {
  Sheet { person_id, station_id, revision, .. } = signed
  unmet = db.requests(person_id, station_id).filter(request => {
    request.revision < revision
      or not db.standing(station_id, revision, request.revision).is_cleared()
  })

  save_requests(edit db, signed, unmet)
}

fn save_requests(edit db: State, sheet: Sheet, requests: [Request]) {
  db.assignments.put((sheet.person_id, sheet.station_id), Assignment {
    request: requests.get(0),
    other_request: requests.get(1),
  })
}

// This puts the person at the top of the trainers' list.
export mutation ask_for_trainer(user: User, edit db: State, edit tx: Tx, seen: Seen<Sheet>) {
  Sheet { person_id, station_id, revision, .. } = seen.value
  access.permit_self(user, person_id)
  check_due(db, user, seen, :demonstration)
  if revision < db.current_revision(station_id) { fail refusal(:current_revision) }
  if db.asked_at(person_id, station_id, revision) is none {
    requests = db.requests(person_id, station_id) + [Request { revision, at: tx.now }]
    save_requests(edit db, seen.value, requests)
  }
}

// A record is never edited, so this is also how a mistaken sign-off is put right.
export mutation revoke(user: User, edit db: State, edit tx: Tx, seen: Seen<Sheet>, reason: Note) {
  spec person_id = seen.value.person_id
  spec station_id = seen.value.station_id
  spec ahead = if old db.coming(station_id) is some(coming) {
    (old db).learned(person_id, station_id, coming.number)
  } else {
    none
  }

  spec today = (old db).learned_today(person_id, station_id)
  claim if succeeds {
    (if today is none { ahead } else { today }) is some(revision)
      and is_recorded(old db, db, Sheet { ..seen.value, revision }, :revocation)
  }

  // It cancels a sign-off ahead too.
  claim if succeeds {
    every by: Int { db.learned(person_id, station_id, by) is none }
  }

  sheet = seen.value
  access.permit(user, :train)
  check_unchanged(db, user, seen)
  if reason.is_blank() {
    fail calls.invalid("Say why it's being revoked.", field: "reason")
  }

  revision = training.revocable(db, user, sheet.person_id, sheet.station_id)
    else fail calls.invalid("There's no qualification to revoke.")
  add_entry(edit db, tx, Sheet { ..sheet, revision }, :revocation, reason)
}

// Whether the records have gained just one entry, which is for the sheet's person and the sheet's
// revision, even if a newer one has been published.
spec fn is_recorded(before: State, after: State, sheet: Sheet, kind: EntryKind) -> Bool {
  Sheet { person_id, station_id, revision, .. } = sheet
  number = after.record_size(person_id, station_id)
  number == before.record_size(person_id, station_id) + 1
    and after.entries.differs_only_at(before.entries, (person_id, station_id, number))
    and after.last_entry(person_id, station_id) is some(entry)
    and entry.kind == kind
    and entry.revision == revision
}

// Whether the record has one more entry than on the sheet, which is this trainer's demonstration.
spec fn is_witnessed(before: State, after: State, sheet: Sheet, tx: Tx, note: Note) -> Bool {
  Sheet { person_id, station_id, revision, entry_count } = sheet
  number = after.record_size(person_id, station_id)
  number == entry_count + 1
    and before.entries.row((person_id, station_id, number)) is none
    and after.entries.row((person_id, station_id, number))?.owner == person_id
    and after.last_entry(person_id, station_id)
      == Entry { kind: :demonstration, revision, signer_id: tx.user_id, signed_at: tx.now, note }
}

// Whether every entry and revision is as it was, but for the next entry of each of these people.
spec fn adds_only_to(before: State, after: State, station_id: Str, watched: [Trainee]) -> Bool {
  identical(after.revisions, before.revisions)
    and identical(after.schedules, before.schedules)
    and every key: EntryKey {
      identical(after.entries.row(key), before.entries.row(key)) or any trainee in watched {
        key.0 == trainee.id and key.1 == station_id and key.2 == trainee.entry_count + 1
      }
    }
}

spec fn are_due(db: State, user: User, shared: SharedLesson, watched: [Trainee]) -> Bool {
  roles.with_rank(user.role) is :trainer | :admin
    and db.stage(shared.station_id, shared.revision) is not :withdrawn
    and are_different(watched)
    and every trainee in watched { may_record(db, user, shared, trainee) }
}

spec fn are_different(trainees: [Trainee]) -> Bool {
  every later in 0..trainees.size {
    every earlier in 0..later { trainees[earlier].id != trainees[later].id }
  }
}

// Whether this person has the lesson, and a trainer could record their demonstration by itself.
pub spec fn may_record(db: State, user: User, shared: SharedLesson, trainee: Trainee) -> Bool {
  SharedLesson { station_id, revision, learned } = shared
  sheet = Sheet { person_id: trainee.id, station_id, revision, entry_count: trainee.entry_count }
  trainee.id != user.id
    and is_due(db, user, sheet, :demonstration)
    and db.learned(trainee.id, station_id, db.judged_by(station_id, revision)) == learned
}

spec fn is_ahead(db: State, sheet: Sheet) -> Bool {
  sheet.revision > 0 and db.stage(sheet.station_id, sheet.revision) is :coming
}

// Whether the record is as it was when the sheet was shown, and this sign-off is what it needs.
spec fn is_due(db: State, user: User, sheet: Sheet, wanted: Due) -> Bool {
  Sheet { person_id, station_id, revision, entry_count } = sheet
  learned = db.learned(person_id, station_id, db.judged_by(station_id, revision))
  db.is_assigned(person_id, station_id)
    and entry_count == db.record_size(person_id, station_id)
    and db.due(station_id, learned, revision) == wanted
    and access.may_see_record(db, user, person_id, station_id)
}

pub fn add_entry(edit db: State, tx: Tx, sheet: Sheet, kind: EntryKind, note: Note) {
  claim is_recorded(old db, db, sheet, kind)
  claim db.last_entry(sheet.person_id, sheet.station_id)
    == Entry { kind, revision: sheet.revision, signer_id: tx.user_id, signed_at: tx.now, note }
  claim standing_proofs.keeps_earlier_entries(old db, db, sheet.person_id, sheet.station_id)
  claim identical(db.schedules, old db.schedules) and identical(db.revisions, old db.revisions)

  spec before = db
  Sheet { person_id, station_id, revision, .. } = sheet
  number = db.entries.count_under((person_id, station_id)) + 1
  entry = Entry { kind, revision, signer_id: tx.user_id, signed_at: tx.now, note }
  db.entries.insert((person_id, station_id, number), Private(person_id, entry))
  proof standing_proofs.after_entry(before, db, person_id, station_id)
}

fn check_due(db: State, user: User, seen: Seen<Sheet>, wanted: Due) {
  require wanted is :reading | :demonstration
  claim succeeds
    == (access.may_see(user, seen.value.person_id) and is_due(db, user, seen.value, wanted))

  Sheet { person_id, station_id, revision, .. } = seen.value
  check_unchanged(db, user, seen)
  if not db.is_assigned(person_id, station_id) {
    fail calls.invalid("This person isn't assigned to this station.")
  }

  check_not_withdrawn(db, station_id, revision)
  due = db.due(station_id, training.learned_for(db, user, seen.value), revision)
  if due != wanted { fail refusal(due) }
}

fn check_not_withdrawn(db: State, station_id: Str, revision: Int) {
  if db.stage(station_id, revision) is :withdrawn {
    fail calls.invalid("This revision has been withdrawn.")
  }
}

fn check_unchanged(db: State, user: User, seen: Seen<Sheet>) {
  Sheet { person_id, station_id, revision, .. } = seen.value
  seen.check_unchanged(training.sheet_for(db, user, person_id, station_id, revision))
}

// Tells someone what's due, when they've tried something else.
fn refusal(due: Due) -> calls.CallError {
  match due {
    :nothing => calls.invalid("There's nothing to sign off in this revision.")
    :reading => calls.invalid("These changes only need to be read, by the operator.")
    :demonstration =>
      calls.invalid("Reading isn't enough here. A trainer has to watch a demonstration.")
    :current_revision =>
      calls.invalid("A newer revision has been published. Open that one instead.")
  }
}
