// Writing a procedure's next revision, and publishing it. A station has one draft, which always
// follows its current revision, so one engineer can't publish over another's changes.
import calls { Edit, Seen }
import unicode
import extra/text_order
import server/backend { Tx, User }
import ../share/standing { Standing }
import ../share/steps { Step }
import ./access
import ./roles
import ./schedules
import ./standing_proofs
import ./state { Coming, Revision, SavedDraft, Schedule, State, StationDetails }

pub type ProcedureDraft = state.ProcedureDraft

// What an engineer reviews before publishing. `number` is the one that the revision would get.
pub data Proposal { station_id: Text, number: Int, draft: ProcedureDraft }

// What a revision would do to one of the station's crew, if it took effect now.
pub data Effect { key person_id: Text, name: Text, now: Standing, afterward: Standing }

pub spec fn Effect.is_true_of(
  self,
  db: State,
  station_id: Str,
  number: Int,
  proposed: [Step],
) -> Bool {
  known = db.saved_if_learned(station_id, db.learned(@person_id, station_id, number))
  db.is_standing(@now, station_id, db.learned_today(@person_id, station_id), db.current(station_id))
    and standing.is_standing(@afterward, known, proposed)
}

// A retired station's crew counts too, since they're judged by this revision if it comes back.
pub spec fn covers_crew(effects: [Effect], db: State, station_id: Str) -> Bool {
  every person_id: Text {
    if db.assignments.has((person_id, station_id)) and db.is_working(person_id) {
      any effect in effects { effect.person_id == person_id }
    }
  }
}

// `published` has the steps of the `current` revision.
pub data Workbench {
  station: StationDetails,
  current: Int,
  coming: Coming?,
  published: List<Step>,
  proposal: Proposal,
  saved_at: Moment?,
  effects: List<Effect>,
}

export query open(user: User, db: State, station_id: Text) -> Workbench {
  claim if succeeds {
    every effect in result.effects {
      effect.is_true_of(
        db,
        station_id,
        result.proposal.number,
        steps.tidy_all(result.proposal.draft.steps),
      )
    }
  }

  claim if succeeds { covers_crew(result.effects, db, station_id) }

  proposal = proposal_for(db, user, station_id)
  Workbench {
    station: access.station(db, station_id).details,
    current: db.current_revision(station_id),
    coming: db.coming(station_id),
    published: db.current_steps(station_id),
    proposal,
    saved_at: access.draft(db, user, station_id)?.saved_at,
    effects: effects_of(
      db,
      user,
      station_id,
      proposal.number,
      steps.tidy_all(proposal.draft.steps),
    ),
  }
}

export mutation save(
  user: User,
  edit db: State,
  edit tx: Tx,
  station_id: Text,
  change: Edit<ProcedureDraft>,
) -> ProcedureDraft {
  proposal = proposal_for(db, user, station_id)
  check_none_is_coming(db, station_id)
  draft = change.over(proposal.draft)
  check_limits(draft.steps)
  db.drafts.put(station_id, SavedDraft { content: draft, saved_at: tx.now })
  draft
}

export mutation discard(user: User, edit db: State, seen: Seen<Proposal>) {
  seen.check_unchanged(proposal_for(db, user, seen.value.station_id))
  db.drafts.remove(seen.value.station_id)
}

export mutation publish(user: User, edit db: State, edit tx: Tx, seen: Seen<Proposal>) {
  claim if succeeds { is_published(old db, db, seen.value) }
  claim succeeds == may_publish(old db, user, seen.value)

  publish_draft(edit db, user, tx, seen)
}

export mutation publish_for_later(
  user: User,
  edit db: State,
  edit tx: Tx,
  seen: Seen<Proposal>,
  takes_effect_at: Moment,
) {
  spec reviewed = seen.value
  claim if succeeds {
    is_published(old db, db, reviewed)
      and db.schedules.row((reviewed.station_id, reviewed.number)) is some(schedule)
      and schedule.stage is :coming
      and schedule.timing.takes_effect_at == takes_effect_at
  }

  claim if succeeds { standing_proofs.keeps_standings(old db, db) }

  claim succeeds
    == (may_publish(old db, user, reviewed)
      and reviewed.number > 1
      and takes_effect_at > (old tx).now)

  spec before = db
  Proposal { station_id, number, .. } = seen.value
  publish_draft(edit db, user, tx, seen)
  if number == 1 {
    fail calls.invalid("A station's first revision takes effect at once.")
  }

  db.schedules.insert((station_id, number), Schedule {
    timing: schedules.future_timing(tx, takes_effect_at),
  })

  proof standing_proofs.after_planning(before, db, (station_id, number))
}

spec fn is_published(before: State, after: State, reviewed: Proposal) -> Bool {
  key = (reviewed.station_id, reviewed.number)
  after.revisions.differs_only_at(before.revisions, key)
    and after.revisions.row(key) is some(revision)
    and revision.steps == steps.tidy_all(reviewed.draft.steps)
    and revision.note == reviewed.draft.note
}

spec fn may_publish(db: State, user: User, reviewed: Proposal) -> Bool {
  roles.with_rank(user.role) is :engineer | :admin
    and db.stations.has(reviewed.station_id)
    and db.coming(reviewed.station_id) is none
    and db.drafts.row(reviewed.station_id)?.content == reviewed.draft
    and reviewed.number == db.last_revision(reviewed.station_id) + 1
    and not steps.tidy_all(reviewed.draft.steps).is_empty()
}

fn publish_draft(edit db: State, user: User, tx: Tx, seen: Seen<Proposal>) {
  station_id = seen.value.station_id
  proposal = proposal_for(db, user, station_id)
  check_none_is_coming(db, station_id)
  seen.check_unchanged(proposal)
  if not db.drafts.has(station_id) { fail calls.invalid("There's no draft to publish.") }

  add_revision(edit db, tx, station_id, proposal.draft)
  db.drafts.remove(station_id)
}

fn check_none_is_coming(db: State, station_id: Str) {
  if db.coming(station_id) is not none {
    fail calls.invalid(
      "A revision is coming, so this station's draft can't be written or published."
    )
  }
}

pub fn add_revision(edit db: State, tx: Tx, station_id: Str, draft: ProcedureDraft) {
  tidied = steps.tidy_all(draft.steps)
  if tidied.is_empty() { fail calls.invalid("A procedure needs at least one step.") }

  revision = Revision {
    steps: tidied,
    note: draft.note,
    author_id: tx.user_id,
    published_at: tx.now,
  }

  db.revisions.insert((station_id, db.last_revision(station_id) + 1), revision)
}

// Until a draft is saved, it's a copy of the current revision.
fn proposal_for(db: State, user: User, station_id: Str) -> Proposal {
  access.permit(user, :write_procedures)
  _ = access.station(db, station_id)
  draft = access.draft(db, user, station_id)?.content
    else ProcedureDraft { steps: db.current_steps(station_id) }
  Proposal { station_id, number: db.last_revision(station_id) + 1, draft }
}

// Each person is judged from the revision that they learned, which may not be the current one.
pub fn effects_of(
  db: State,
  user: User,
  station_id: Str,
  number: Int,
  proposed: [Step],
) -> List<Effect> {
  claim if succeeds {
    every effect in result { effect.is_true_of(db, station_id, number, proposed) }
  }

  claim if succeeds { covers_crew(result, db, station_id) }

  current = db.current_revision(station_id)
  crew = db.assignments.all().keys().filter(key => key.1 == station_id and db.is_working(key.0))

  // Most of a crew has learned the same revision, so they share its comparisons.
  var compared = Map<(Int?, Int?), (Standing, Standing)>(), effects = List<Effect>()
  for at, (person_id, _) in crew {
    invariant every (today, ahead), (now, afterward) in compared {
      db.is_standing(now, station_id, today, current)
        and standing.is_standing(afterward, db.saved_if_learned(station_id, ahead), proposed)
    }

    invariant every effect in effects { effect.is_true_of(db, station_id, number, proposed) }
    invariant every done in crew[..at] {
      any effect in effects { effect.person_id == done.0 }
    }

    today = access.learned(db, user, person_id, station_id, current)
    ahead = access.learned(db, user, person_id, station_id, number)
    (now, afterward) = compared.get((today, ahead))
      else (
        db.standing(station_id, today, current),
        standing.standing_of(db.learned_steps(station_id, ahead), proposed),
      )
    compared[(today, ahead)] = (now, afterward)
    effects.push(Effect { person_id, name: db.name_of(person_id), now, afterward })
  }

  prove every person_id: Text {
    if db.assignments.has((person_id, station_id)) and db.is_working(person_id) {
      crew.has((person_id, station_id))
    }
  }

  prove covers_crew(effects, db, station_id)
  text_order.sort_by(edit effects, effect => effect.name)
  effects.sorted_by(effect => Int(effect.now))
}

// A comparison's work grows with the square of a procedure's length. Blank rows aren't counted.
fn check_limits(typed: [Step]) {
  if typed.find_where(step => step.text.char_count() > steps.max_step_length) is some(at) {
    if unicode.trim(typed[at].text).is_empty() {
      fail calls.invalid("A blank row is too long. Remove it.")
    }

    fail calls.invalid(`Step {number} is too long. Split it in two.`)
      .with_value("number", "{steps.tidy_all(typed[..at]).size + 1}")
  }

  if steps.tidy_all(typed).size > steps.max_steps {
    fail calls.invalid(`A procedure can have up to {limit} steps.`)
      .with_value("limit", "{steps.max_steps}")
  }

  if Set.of(typed.map(step => step.id)).size < typed.size {
    fail calls.invalid("Each step needs an id of its own.")
  }
}
