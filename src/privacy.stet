// Proves that a secret makes no difference to a reply or a refusal. Nothing calls this code.
// These cover the queries that they name, and access.tests tries every export.
import server/backend { User }
import ./board
import ./drafting
import ./procedures
import ./roles
import ./state { State }
import ./training

// Only engineers and admins can tell that there's a draft, from the list of procedures.
pub fn list_hides_drafts(edit db: State, other: State, user: User) -> ProofOnly<Bool>
    fails nothing {
  claim result

  if roles.with_rank(user.role) is :engineer | :admin { return proof_only(true) }
  before = outcome(() => procedures.list(user, db))
  db.drafts = copy other.drafts
  after = outcome(() => procedures.list(user, db))
  proof_only(identical(before, after))
}

// Or from one procedure.
pub fn procedure_hides_drafts(edit db: State, other: State, user: User, id: Text) -> ProofOnly<Bool>
    fails nothing {
  claim result

  if roles.with_rank(user.role) is :engineer | :admin { return proof_only(true) }
  before = outcome(() => procedures.one(user, db, id))
  db.drafts = copy other.drafts
  after = outcome(() => procedures.one(user, db, id))
  proof_only(identical(before, after))
}

// Or by trying to open its draft.
pub fn workbench_hides_drafts(edit db: State, other: State, user: User, id: Text) -> ProofOnly<Bool>
    fails nothing {
  claim result

  if roles.with_rank(user.role) is :engineer | :admin { return proof_only(true) }
  before = outcome(() => drafting.open(user, db, id))
  db.drafts = copy other.drafts
  after = outcome(() => drafting.open(user, db, id))
  proof_only(identical(before, after))
}

// An operator learns nothing by asking for the board, the queue or all of the records.
pub fn board_is_hidden(db: State, other: State, user: User) -> ProofOnly<Bool> fails nothing {
  claim result

  if roles.with_rank(user.role) is not :operator { return proof_only(true) }
  overview = (outcome(() => board.overview(user, db)), outcome(() => board.overview(user, other)))
  waiting = (outcome(() => board.waiting(user, db)), outcome(() => board.waiting(user, other)))
  records = (
    outcome(() => training.all_records(user, db)),
    outcome(() => training.all_records(user, other)),
  )
  proof_only(
    identical(overview.0, overview.1)
      and identical(waiting.0, waiting.1)
      and identical(records.0, records.1)
  )
}

// Nor by asking for a colleague's training or lesson, not even whether there's such a person.
pub fn colleague_is_hidden(
  db: State,
  other: State,
  user: User,
  person_id: Text,
  station_id: Text,
  revision: Int,
) -> ProofOnly<Bool> fails nothing {
  claim result

  if roles.with_rank(user.role) is not :operator or person_id == user.id { return proof_only(true) }
  page = (
    outcome(() => training.of_person(user, db, person_id)),
    outcome(() => training.of_person(user, other, person_id)),
  )
  lesson = (
    outcome(() => training.lesson(user, db, person_id, station_id, revision)),
    outcome(() => training.lesson(user, other, person_id, station_id, revision)),
  )
  proof_only(identical(page.0, page.1) and identical(lesson.0, lesson.1))
}

type Outcome<T, E> = replied(T) | refused(E)

fn outcome<T, E>(query: fn() -> T fails E) -> Outcome<T, E> {
  :replied(query() catch refusal { return :refused(refusal) })
}
