// What becomes of a revision that's published for later.
import calls { Seen }
import server/backend { Tx, User }
import server/jobs
import server/rules
import ../share/standing
import ./access
import ./drafting { Effect }
import ./roles
import ./standing_proofs { is_as_foretold, keeps_standings }
import ./state {
  Coming, database, ProcedureDraft, RevisionKey, SavedDraft, Schedule, State, Timing, Withdrawal,
}

pub type Note = state.Note

// A coming revision, with the time that was shown for it.
pub data Plan { station_id: Text, coming: Coming }

// Putting it into effect now, which would suspend the people with these ids.
pub data Start { plan: Plan, suspended: List<Text> }

// Withdrawing it, which this many people have signed off.
pub data Recall { plan: Plan, signed_count: Int }

// What an engineer sees before changing the plan.
pub data Outlook { start: Start, recall: Recall, effects: List<Effect> }

export query outlook(user: User, db: State, station_id: Text) -> Outlook? {
  claim if succeeds and result is some(shown) {
    db.coming(station_id) is some(coming)
      and drafting.covers_crew(shown.effects, db, station_id)
      and every effect in shown.effects {
        effect.is_true_of(db, station_id, coming.number, db.saved(station_id, coming.number))
      }
  }

  access.permit(user, :write_procedures)
  plan = Plan { station_id, coming: try db.coming(station_id) }
  effects = effects_of(db, user, plan)
  Outlook { start: start_of(plan, effects), recall: recall_of(db, user, plan), effects }
}

export mutation move(
  user: User,
  edit db: State,
  edit tx: Tx,
  seen: Seen<Plan>,
  takes_effect_at: Moment,
) {
  claim if succeeds { keeps_standings(old db, db) }
  claim if succeeds {
    db.schedules.row(seen.value.key())?.timing.takes_effect_at == takes_effect_at
  }

  claim succeeds
    == (roles.with_rank(user.role) is :engineer | :admin
      and (old db).coming(seen.value.station_id) == seen.value.coming
      and min(seen.value.coming.takes_effect_at, takes_effect_at) > (old tx).now)

  spec before = db
  (plan, schedule) = open_plan(db, user, tx, seen.value)
  seen.check_unchanged(plan)
  db.schedules.put(plan.key(), schedule.retimed(future_timing(tx, takes_effect_at)))
  proof standing_proofs.after_planning(before, db, plan.key())
}

export mutation start_now(user: User, edit db: State, edit tx: Tx, seen: Seen<Start>) {
  claim if succeeds { is_as_foretold(old db, db, seen.value.plan.key()) }

  spec before = db
  (plan, schedule) = open_plan(db, user, tx, seen.value.plan)
  seen.check_unchanged(start_of(plan, effects_of(db, user, plan)))
  now = Timing { takes_effect_at: tx.now, setter_id: tx.user_id, set_at: tx.now }
  db.schedules.put(plan.key(), Schedule { ..schedule.retimed(now), stage: :in_effect })
  proof standing_proofs.after_taking_effect(before, db, plan.key())
}

export mutation withdraw(
  user: User,
  edit db: State,
  edit tx: Tx,
  seen: Seen<Recall>,
  reason: Note,
) {
  spec key = seen.value.plan.key()
  claim if succeeds { keeps_standings(old db, db) }
  claim if succeeds {
    db.schedules.row(key)?.stage is some(:withdrawn)
      and db.revisions.row(key) is some(withdrawn)
      and db.drafts.row(key.0)?.content
        == ProcedureDraft { steps: withdrawn.steps, note: withdrawn.note }
  }

  spec before = db
  (plan, schedule) = open_plan(db, user, tx, seen.value.plan)
  seen.check_unchanged(recall_of(db, user, plan))
  if reason.is_blank() {
    fail calls.invalid("Say why it's being withdrawn.", field: "reason")
  }

  withdrawal = Withdrawal { reason, author_id: tx.user_id, at: tx.now }
  db.schedules.put(plan.key(), Schedule { ..schedule, stage: :withdrawn, withdrawal })
  revision = access.revision(db, plan.station_id, plan.coming.number)
  db.drafts.put(plan.station_id, SavedDraft {
    content: ProcedureDraft { steps: revision.steps, note: revision.note },
    saved_at: tx.now,
  })

  proof standing_proofs.after_planning(before, db, key)
}

fn Plan.key(self) -> RevisionKey { (@station_id, @coming.number) }

// Returns the plan as it is now, if it can still be changed. That goes by the clock too, since
// taking effect is saved a moment after its time.
fn open_plan(db: State, user: User, tx: Tx, shown: Plan) -> (Plan, Schedule) {
  access.permit(user, :write_procedures)
  schedule = db.schedules.get(shown.key()) else fail calls.not_found("There's no such revision.")
  if db.coming(shown.station_id) is some(coming)
      and coming.number == shown.coming.number
      and coming.takes_effect_at > tx.now {
    return (Plan { ..shown, coming }, schedule)
  }

  if schedule.stage is :withdrawn { fail calls.invalid("This revision has been withdrawn.") }
  fail calls.invalid("This revision has already taken effect.")
}

fn effects_of(db: State, user: User, plan: Plan) -> List<Effect> {
  (station_id, number) = plan.key()
  drafting.effects_of(db, user, station_id, number, db.steps_of(station_id, number))
}

fn start_of(plan: Plan, effects: [Effect]) -> Start {
  stopped = effects.filter(it => standing.is_stopped(it.now, it.afterward))
  Start { plan, suspended: stopped.map(it => it.person_id).sorted() }
}

// This counts those who have since left the crew too, but not a sign-off that was revoked.
fn recall_of(db: State, user: User, plan: Plan) -> Recall {
  (station_id, number) = plan.key()
  people = db.people.all().keys()
  Recall {
    plan,
    signed_count: people.count(id => access.learned(db, user, id, station_id, number) == number),
  }
}

pub fn future_timing(tx: Tx, takes_effect_at: Moment) -> Timing {
  if takes_effect_at <= tx.now {
    fail calls.invalid("That time has passed. Choose a later one.", field: "takes_effect_at")
  }

  Timing { takes_effect_at, setter_id: tx.user_id, set_at: tx.now }
}

// ## Taking effect

// Puts each revision into effect at its time. It runs until the server stops.
pub fn keep_time() {
  jobs.when_due(database, db => db.schedules.times(it => it.takes_effect), take_effect_if_due)
}

// This runs before the server answers anyone, for those whose time came while it was off.
pub fn catch_up() {
  database.change(rules.no_caller(), (db, tx) => {
    for key in db.schedules.all().keys() { take_effect_if_due(edit db, edit tx, key) }
  }) catch error {
    Log.line("a revision that's due can't take effect yet: {error}")  // `keep_time` tries again.
  }
}

fn take_effect_if_due(edit db: State, edit tx: Tx, key: RevisionKey) {
  claim if old db.coming(key.0) is some(coming) and coming.number == key.1 {
    if coming.takes_effect_at <= (old tx).now {
      is_as_foretold(old db, db, key)
    } else {
      identical(db, old db)
    }
  }

  spec before = db
  schedule = db.schedules.get(key) else return
  if schedule.stage is :coming and schedule.timing.takes_effect_at <= tx.now {
    tx.allow_when_full()  // since it may stop people from running a station
    db.schedules.put(key, Schedule { ..schedule, stage: :in_effect })
    proof standing_proofs.after_taking_effect(before, db, key)
  }
}
