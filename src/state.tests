// These tests break each rule in `State.rules` on purpose. The mutations never do, so nothing else
// would notice if a rule were weakened or removed.
import ../share/pairing { procedure }

fn station(code: Code) -> Station {
  Station { details: StationDetails { code, name: "Filler", area: "Filling" } }
}

fn revision(author_id: Str, texts: [Str]) -> Revision {
  Revision { steps: procedure(texts), note: "", author_id, published_at: Moment.epoch() }
}

// Ana has learned revision 1. Revision 2 is an ordinary change, and 3 is a critical one.
fn factory() -> State {
  var db = State {}
  db.stations.insert("filler", station("F-1"))
  db.revisions.insert(("filler", 1), revision("edu", ["!Fill 50 mL"]))
  db.revisions.insert(("filler", 2), revision("edu", ["!Fill 50 mL", "Cap"]))
  db.revisions.insert(("filler", 3), revision("edu", ["!Fill 60 mL", "Cap"]))
  db.assignments.insert(("ana", "filler"), Assignment {})
  sign(edit db, "ana", :demonstration, 1, "tina")
  db
}

fn sign(edit db: State, person_id: Str, kind: EntryKind, number: Int, signer_id: Str) {
  entry = Entry { kind, revision: number, signer_id, signed_at: Moment.epoch(), note: "" }
  next = db.entries.count_under((person_id, "filler")) + 1
  db.entries.put((person_id, "filler", next), Private(person_id, entry))
}

// Returns whether the rules let this person make this edit to the factory above.
fn is_allowed(user_id: Str, role: Role, make_edit: fn(edit State)) -> Bool {
  passes_rules(factory(), user_id, role, make_edit)
}

fn passes_rules(before: State, user_id: Str, role: Role, make_edit: fn(edit State)) -> Bool {
  var after = copy before, tx = saved_state.fake_tx(user_id, Moment.epoch(), role.rank())
  make_edit(edit after)
  saved_state.run_rules(before, after, edit tx)
  tx.broken_rule is none
}

test "only an admin changes someone else's profile" {
  role = each(Role.all)
  expect is_allowed("ana", role, db => db.people.put("ana", Profile { name: "Ana" }))
  expect is_allowed("bia", role, db => db.people.put("ana", Profile { name: "Ana" }))
    == (role is :admin)
}

test "only engineers change stations, and none is erased" {
  role = each(Role.all)
  expect is_allowed("edu", role, db => db.stations.put(each("filler", "new"), station("F-2")))
    == (role is :engineer | :admin)
  expect not is_allowed("edu", role, db => db.stations.remove("filler"))
}

test "only engineers change drafts" {
  role = each(Role.all)
  draft = SavedDraft { content: ProcedureDraft { steps: [] }, saved_at: Moment.epoch() }
  expect is_allowed("edu", role, db => db.drafts.put("filler", draft))
    == (role is :engineer | :admin)
}

test "only engineers publish, in their own names and with the next number" {
  (role, next) = (each(Role.all), factory().current_revision("filler") + 1)
  edus = revision("edu", ["Cap"])
  expect is_allowed("edu", role, db => db.revisions.put(("filler", next), edus))
    == (role is :engineer | :admin)
  expect not is_allowed("eva", role, db => db.revisions.put(("filler", next), edus))
  expect not is_allowed("edu", role, db => db.revisions.put(("filler", each(0, next + 1)), edus))
}

test "a revision is never changed or erased" {
  expect not is_allowed("edu", :admin, db => db.revisions.put(("filler", 1), revision("edu", [
    "Cap",
  ])))
  expect not is_allowed("edu", :admin, db => db.revisions.remove(("filler", 1)))
}

test "only a trainer witnesses, in their own name, and never for themselves" {
  role = each(Role.all)
  kind = each(EntryKind.demonstration, EntryKind.revocation)
  expect is_allowed("tina", role, db => sign(edit db, "ana", kind, 3, "tina"))
    == (role is :trainer | :admin)
  expect not is_allowed("ana", role, db => sign(edit db, "ana", :demonstration, 3, "ana"))
  expect not is_allowed("tom", role, db => sign(edit db, "ana", kind, 3, "tina"))
}

test "nobody confirms reading for someone else" {
  expect is_allowed("ana", :operator, db => sign(edit db, "ana", :reading, 2, "ana"))
  expect not is_allowed(
    "tina",
    :admin,
    db => sign(edit db, "ana", :reading, 2, each("ana", "tina")),
  )
}

test "reading covers neither a critical change nor a first qualification" {
  expect not is_allowed("ana", :admin, db => sign(edit db, "ana", :reading, 3, "ana"))
  expect not is_allowed("bia", :admin, db => sign(edit db, "bia", :reading, each(1..=3), "bia"))
}

test "a sign-off is for a later revision that exists" {
  number = each(0, 1, 4)
  expect not is_allowed("ana", :operator, db => sign(edit db, "ana", :reading, number, "ana"))
  expect not is_allowed(
    "tina",
    :trainer,
    db => sign(edit db, "ana", :demonstration, number, "tina"),
  )
}

test "nothing in a training record is changed or erased" {
  expect not is_allowed("tina", :admin, db => db.entries.remove(("ana", "filler", 1)))
  expect not is_allowed("tina", :admin, db => {
    db.entries.remove(("ana", "filler", 1))
    sign(edit db, "ana", :demonstration, 3, "tina")
  })
}

test "an entry goes at the end of its own person's record" {
  entry = Entry {
    kind: :revocation,
    revision: 1,
    signer_id: "tina",
    signed_at: Moment.epoch(),
    note: "",
  }

  (number, owner) = (each(0..=3), each("ana", "bia"))
  expect is_allowed(
    "tina",
    :trainer,
    db => db.entries.put(("ana", "filler", number), Private(owner, entry)),
  ) == (number == 2 and owner == "ana")
}

test "reading doesn't bring back a qualification that was revoked" {
  expect is_allowed("ana", :trainer, db => sign(edit db, "ana", :revocation, 1, "ana"))
  expect not is_allowed("ana", :trainer, db => {
    sign(edit db, "ana", :revocation, 1, "ana")
    sign(edit db, "ana", :reading, 2, "ana")
  })
}

test "only trainers assign people, though anyone can ask for a trainer for themselves" {
  role = each(Role.all)
  (is_trainer, asking) =
    (role is :trainer | :admin, Assignment { request: Request { revision: 3, at: Moment.epoch() } })
  expect is_allowed("bia", role, db => db.assignments.put(("bia", "filler"), Assignment {}))
    == is_trainer
  expect is_allowed("ana", role, db => db.assignments.remove(("ana", "filler"))) == is_trainer
  expect is_allowed("bia", role, db => db.assignments.put(("ana", "filler"), asking)) == is_trainer
  expect is_allowed("ana", role, db => db.assignments.put(("ana", "filler"), asking))
}

// ## Revisions that are published for later

fn timing(setter_id: Str, from_now: Duration) -> Timing {
  Timing { takes_effect_at: Moment.epoch() + from_now, setter_id, set_at: Moment.epoch() }
}

fn plan(edit db: State, key: RevisionKey, schedule: Schedule) {
  db.revisions.put(key, revision("edu", ["!Fill 70 mL", "Cap"]))
  db.schedules.put(key, schedule)
}

const fourth: RevisionKey = ("filler", 4)

// The same test, of a factory whose revision 4 has this schedule.
fn is_allowed_with(
  schedule: Schedule,
  user_id: Str,
  role: Role,
  make_edit: fn(edit State),
) -> Bool {
  var before = factory()
  plan(edit before, fourth, schedule)
  passes_rules(before, user_id, role, make_edit)
}

test "only a new revision that isn't the first is planned, for the future, in one's own name" {
  (role, later) = (each(Role.all), Schedule { timing: timing("edu", 1h) })
  expect is_allowed("edu", role, db => plan(edit db, fourth, later)) == (role is :engineer | :admin)
  expect not is_allowed("edu", role, db => db.schedules.put(("filler", each(3, 4)), later))
  expect not is_allowed("edu", role, db => plan(edit db, ("capper", 1), later))
  expect not is_allowed(
    "edu",
    role,
    db => plan(
      edit db,
      fourth,
      each(
        Schedule { timing: timing("eva", 1h) },
        Schedule { timing: timing("edu", 0s) },
        Schedule { ..later, stage: :in_effect },
      ),
    ),
  )
}

test "a revision takes effect by itself only once its time has come, and for good" {
  from_now = each(-1h, 0s, 1ms)
  coming = Schedule { timing: timing("edu", from_now) }
  in_effect = Schedule { ..coming, stage: :in_effect }
  expect is_allowed_with(coming, "", :operator, db => db.schedules.put(fourth, in_effect))
    == (from_now <= 0s)
  expect not is_allowed_with(in_effect, "edu", :admin, db => db.schedules.put(fourth, coming))
  expect not is_allowed_with(
    each(coming, in_effect),
    "edu",
    :admin,
    db => db.schedules.remove(fourth),
  )
}

test "nothing is drafted or published while a revision is coming" {
  schedule = Schedule { timing: timing("edu", 1h), stage: each(:coming, :in_effect) }
  draft = SavedDraft { content: ProcedureDraft { steps: [] }, saved_at: Moment.epoch() }
  expect is_allowed_with(schedule, "edu", :admin, db => db.drafts.put("filler", draft))
    == (schedule.stage is :in_effect)
  expect is_allowed_with(
    schedule,
    "edu",
    :admin,
    db => db.revisions.put(("filler", 5), revision("edu", ["Cap"])),
  ) == (schedule.stage is :in_effect)
}

test "someone who has signed ahead can catch up on the current revision, but sign neither twice" {
  coming = Schedule { timing: timing("edu", 1h), stage: each(:coming, :in_effect) }
  numbers = each([4, 3], [3, 4], [4, 4], [3, 3])
  is_kept = is_allowed_with(coming, "tina", :trainer, db => {
    for number in numbers { sign(edit db, "ana", :demonstration, number, "tina") }
  })

  expect is_kept == (numbers == [3, 4] or (numbers == [4, 3] and coming.stage is :coming))
}

test "only an engineer gives a coming revision a new time, before its own, and the old is kept" {
  (role, was_in, now_in) = (each(Role.all), each(0s, 1h), each(-1h, 0s, 2h))
  coming = Schedule { timing: timing("eva", was_in) }
  stage: Stage = if now_in == 0s { :in_effect } else { :coming }
  moved = Schedule { ..coming.retimed(timing("edu", now_in)), stage }
  expect is_allowed_with(coming, "edu", role, db => db.schedules.put(fourth, moved))
    == (role is :engineer | :admin and was_in > 0s and now_in >= 0s)
  expect not is_allowed_with(coming, "eva", role, db => db.schedules.put(fourth, moved))
  expect not is_allowed_with(coming, "edu", role, db => db.schedules.put(fourth, Schedule {
    ..moved,
    earlier: [],
  }))
}

test "only an engineer withdraws a revision, with a reason, before its time and for good" {
  (role, due_in) = (each(Role.all), each(0s, 1h))
  coming = Schedule { timing: timing("eva", due_in) }
  withdrawal = Withdrawal {
    reason: each("Late", " "),
    author_id: each("edu", "eva"),
    at: Moment.epoch(),
  }

  withdrawn = Schedule { ..coming, stage: :withdrawn, withdrawal }
  expect is_allowed_with(coming, "edu", role, db => db.schedules.put(fourth, withdrawn))
    == (role is :engineer | :admin
      and due_in > 0s
      and (withdrawal.reason, withdrawal.author_id) == ("Late", "edu"))
  expect not is_allowed_with(coming, "edu", role, db => db.schedules.put(fourth, Schedule {
    ..coming,
    stage: :withdrawn,
  }))

  revived = Schedule { ..coming, stage: each(:coming, :in_effect) }
  expect not is_allowed_with(withdrawn, "edu", role, db => db.schedules.put(fourth, revived))
}

test "a withdrawn revision takes no sign-offs" {
  withdrawn = Schedule { timing: timing("edu", 1h), stage: :withdrawn }
  expect not is_allowed_with(
    withdrawn,
    "tina",
    :trainer,
    db => sign(edit db, "ana", :demonstration, 4, "tina"),
  )
}
