// The rules that every change to the saved data follows.
part of state

pub State is saved_state.Stored {
  keeps_members = true
  keeps_jobs = true
  staff_role = Role.admin.rank()  // The lowest rank for an export that takes `Staff`.

  // This runs after every change, whichever mutation, job or sign-up made it. If a rule is broken,
  // nothing is saved. Each `proved require` has `stet prove` show that no mutation breaks one.
  fn rules(before: State, after: State, edit tx: saved_state.Tx) {
    State { people, stations, drafts, revisions, schedules, assignments, entries } = after
    is_admin = tx.role >= Role.admin.rank()
    is_engineer = tx.role == Role.engineer.rank() or is_admin
    is_trainer = tx.role == Role.trainer.rank() or is_admin

    only_own_profile = people.all_changes(before.people, (id, _, _) => id == tx.user_id)
    tx.guard_rule("only an admin changes someone else's profile", only_own_profile or is_admin)

    by_engineers =
      stations.all_changes(before.stations, (_, _, station) => is_engineer and station is not none)
    kept_stations =
      tx.keeps_rule("only engineers change stations, and none is erased", by_engineers)
    proved require kept_stations

    engineers_draft = drafts.all_changes(before.drafts, (_, _, _) => is_engineer)
    kept_drafts = tx.keeps_rule("only engineers change drafts", engineers_draft)
    proved require kept_drafts

    are_fixed = revisions.all_old_rows(before.revisions, _ => false)
    kept_revisions = tx.keeps_rule("a revision is never changed or erased", are_fixed)
    proved require kept_revisions

    by_author = revisions.all_new_values(
      before.revisions,
      revision => revision.author_id,
      id => id == tx.user_id and is_engineer,
    )
    kept_authors = tx.keeps_rule("only engineers publish, and in their own names", by_author)
    proved require kept_authors

    in_sequence = revisions.all_changes(
      before.revisions,
      (key, _, _) => 1 <= key.1 <= revisions.count_under(key.0),
    )
    kept_sequence = tx.keeps_rule("revisions are numbered with no gaps", in_sequence)
    proved require kept_sequence

    as_planned = schedules.all_changes(before.schedules, (key, was, now) => {
      schedule = now else return false
      earlier = was else {
        is_being_published = key.1 > before.revisions.count_under(key.0) and revisions.has(key)
        return is_engineer and is_being_published and key.1 > 1 and is_first_plan(schedule, tx)
      }

      earlier.stage is :coming and follows(earlier, schedule, is_engineer, tx)
    })

    kept_plans = tx.keeps_rule("a revision takes effect as engineers planned, for good", as_planned)
    proved require kept_plans

    one_at_a_time = revisions.all_changes(
      before.revisions,
      (key, _, _) => before.coming(key.0) is none,
    )
      and drafts.all_changes(
        before.drafts,
        (id, _, draft) => draft is none or after.coming(id) is none,
      )
    kept_turns = tx.keeps_rule("nothing is drafted or published while one is coming", one_at_a_time)
    proved require kept_turns

    by_trainers = assignments.all_changes(before.assignments, (key, was, now) => {
      is_trainer or (key.0 == tx.user_id and was is not none and now is not none)
    })

    kept_assignments = tx.keeps_rule("only trainers assign people to stations", by_trainers)
    proved require kept_assignments

    only_grows = entries.all_changes(before.entries, (key, old_entry, entry) => {
      old_entry is none
        and entry?.owner == key.0
        and 1 <= key.2 <= entries.count_under((key.0, key.1))
    })

    kept_records = tx.keeps_rule("a training record is only added to, at its end", only_grows)
    proved require kept_records

    rightly_signed = entries.all_changes(before.entries, (key, _, stored) => {
      entry = opened(stored) else return false
      entry.signer_id == tx.user_id and match entry.kind {
        :reading => tx.user_id == key.0
        :demonstration => is_trainer and tx.user_id != key.0
        :revocation => is_trainer
      }
    })

    kept_signers =
      tx.keeps_rule("people read for themselves, and another trainer witnesses", rightly_signed)
    proved require kept_signers

    are_earned = entries.all_changes(before.entries, (key, _, stored) => {
      entry = opened(stored) else return false
      learned = after.learned_before(key, after.judged_by(key.1, entry.revision))
      match entry.kind {
        :reading => after.due(key.1, learned, entry.revision) is :reading
        :demonstration =>
          after.takes_sign_offs(key.1, entry.revision) and entry.revision > (learned else 0)
        :revocation => true
      }
    })

    kept_earned = tx.keeps_rule(
      "a sign-off moves forward, and reading covers only ordinary changes",
      are_earned,
    )
    proved require kept_earned
  }
}

fn is_first_plan(schedule: Schedule, tx: saved_state.Tx) -> Bool {
  timing = schedule.timing
  schedule == Schedule { timing } and timing.is_set_by(tx) and timing.takes_effect_at > tx.now
}

// Whether a coming revision's schedule may change in this way. Once its time has come it can only
// take effect. Until then an engineer can withdraw it, or give it a new time, which may be now.
fn follows(before: Schedule, after: Schedule, is_engineer: Bool, tx: saved_state.Tx) -> Bool {
  if before.timing.takes_effect_at <= tx.now {
    return after == Schedule { ..before, stage: :in_effect }
  }

  if after.stage is :withdrawn {
    withdrawal = after.withdrawal else return false
    return is_engineer
      and not withdrawal.reason.is_blank()
      and withdrawal.author_id == tx.user_id
      and withdrawal.at == tx.now
      and after == Schedule { ..before, stage: :withdrawn, withdrawal }
  }

  timing = after.timing
  stage: Stage = if timing.takes_effect_at == tx.now { :in_effect } else { :coming }
  is_engineer
    and timing.is_set_by(tx)
    and timing.takes_effect_at >= tx.now
    and after == Schedule { ..before, timing, earlier: before.earlier + [before.timing], stage }
}

fn Timing.is_set_by(self, tx: saved_state.Tx) -> Bool {
  @setter_id == tx.user_id and @set_at == tx.now
}

fn State.learned_before(self, key: EntryKey, by: Int) -> Int? {
  claim result == highest(@entries, @schedules, key.0, key.1, key.2 - 1, by)

  (person_id, station_id, end) = key
  var learned: Int? = none
  for number in 1..end {
    invariant learned == highest(@entries, @schedules, person_id, station_id, number - 1, by)

    entry = opened(@entries.get((person_id, station_id, number))) else continue
    learned = @learn(station_id, by, learned, entry)
  }

  learned
}

// A claim in main.stet keeps any query or mutation from calling this.
fn opened(stored: Private<Entry>?) -> Entry? {
  row = try stored
  row.read(private_rows.read_as(row.owner))
}
