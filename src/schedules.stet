// What becomes of a revision that's published for later.
import calls
import server/backend { Tx }
import server/jobs
import server/rules
import ./state { database, RevisionKey, Schedule, State, Timing }

pub fn future_timing(tx: Tx, takes_effect_at: Moment) -> Timing {
  if takes_effect_at <= tx.now {
    fail calls.invalid("That time has passed. Choose a later one.", field: "takes_effect_at")
  }

  Timing { takes_effect_at, setter_id: tx.user_id, set_at: tx.now }
}

// ## Taking effect

// Puts each revision into effect at its time. It runs until the server stops.
pub fn keep_time() {
  jobs.when_due(database, db => db.schedules.times(it => it.takes_effect), take_effect_if_due)
}

// This runs before the server answers anyone, for those whose time came while it was off.
pub fn catch_up() {
  database.change(rules.no_caller(), (db, tx) => {
    for key in db.schedules.all().keys() { take_effect_if_due(edit db, edit tx, key) }
  })
}

fn take_effect_if_due(edit db: State, edit tx: Tx, key: RevisionKey) {
  schedule = db.schedules.get(key) else return
  if schedule.stage is :coming and schedule.timing.takes_effect_at <= tx.now {
    tx.allow_when_full()  // since it may stop people from running a station
    db.schedules.put(key, Schedule { ..schedule, stage: :in_effect })
  }
}
