// Who may see and do what. Queries and mutations ask here, and don't test the user themselves.
import calls
import server/backend { User }
import server/private_rows { Private }
import ./roles { Role }
import ./state { Entry, Profile, Revision, SavedDraft, State, Station }

// To oversee is to see everyone's training. To train is to assign people and sign them off.
pub type Duty = oversee | train | write_procedures | manage_people

table has_duty(role: Role, duty: Duty) -> Bool {
  :admin    | _                             => true
  :trainer  | :oversee or :train            => true
  :engineer | :oversee or :write_procedures => true
  _         | _                             => false
}

claim every duty: Duty { not has_duty(:operator, duty) }

pub fn may(user: User, duty: Duty) -> Bool { has_duty(roles.with_rank(user.role), duty) }

pub fn permit(user: User, duty: Duty) {
  if may(user, duty) { return }
  fail match duty {
    :oversee => calls.forbidden("Only trainers and engineers can see other people's training.")
    :train => calls.forbidden("Only a trainer can do that.")
    :write_procedures => calls.forbidden("Only an engineer can work on stations and procedures.")
    :manage_people => calls.forbidden("Only an admin can do that.")
  }
}

// Everyone who works here may read every station's published procedure.
pub fn station(db: State, id: Str) -> Station {
  db.stations.get(id) else fail calls.not_found("There's no such station.")
}

pub fn revision(db: State, station_id: Str, number: Int) -> Revision {
  db.revisions.get((station_id, number)) else fail calls.not_found("There's no such revision.")
}

// Only engineers can tell that there's a draft.
pub fn draft(db: State, user: User, station_id: Str) -> SavedDraft? {
  if may(user, :write_procedures) { db.drafts.get(station_id) } else { none }
}

// ## Training records

pub spec fn may_see(user: User, person_id: Str) -> Bool {
  person_id == user.id or roles.with_rank(user.role) is not :operator
}

// The rules make each entry its own person's, but a proof starts from any rows.
pub spec fn may_see_record(db: State, user: User, person_id: Str, station_id: Str) -> Bool {
  may_see(user, person_id) and every number in 1..=db.record_size(person_id, station_id) {
    may_see(user, db.entries.row((person_id, station_id, number))?.owner else person_id)
  }
}

fn permit_training_of(user: User, person_id: Str) {
  if user.id != person_id { permit(user, :oversee) }
}

pub fn permit_self(user: User, person_id: Str) {
  if user.id != person_id {
    fail calls.forbidden("Only the person who is being trained can do that.")
  }
}

pub fn permit_witness(user: User, person_id: Str) {
  permit(user, :train)
  if user.id == person_id {
    fail calls.forbidden("You can't witness your own demonstration. Ask another trainer.")
  }
}

// Returns someone whose training `user` may see.
pub fn trainee(db: State, user: User, person_id: Str) -> Profile {
  permit_training_of(user, person_id)
  db.people.get(person_id) else fail calls.not_found("There's no such person.")
}

// This is the only way into a training record, apart from the rules' own.
pub fn entry(user: User, stored: Private<Entry>) -> Entry {
  claim succeeds == may_see(user, stored.owner)

  permit_training_of(user, stored.owner)
  stored.read(private_rows.read_as(stored.owner)) else panic("the reader is the owner's")
}

// The highest revision that someone has learned, of those that count when they're judged `by` this.
pub fn learned(db: State, user: User, person_id: Str, station_id: Str, by: Int) -> Int? {
  claim if succeeds { result == db.learned(person_id, station_id, by) }
  claim succeeds == may_see_record(db, user, person_id, station_id)

  permit_training_of(user, person_id)
  var highest: Int? = none
  for number in 1..=db.entries.count_under((person_id, station_id)) {
    invariant highest
      == state.highest(db.entries, db.schedules, person_id, station_id, number - 1, by)
    invariant every done in 1..number {
      may_see(user, db.entries.row((person_id, station_id, done))?.owner else person_id)
    }

    stored = db.entries.get((person_id, station_id, number)) else continue
    highest = db.learn(station_id, by, highest, entry(user, stored))
  }

  highest
}
