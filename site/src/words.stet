// The page's messages that have values in them, and its names for things. Plain sentences stay
// where they're shown, inside `translate`.
import locale
import messages { translate }
import ../../share/comparison { Change }
import ../../share/standing { Standing }
import ../../src/posts { Progress }
import ../../src/roles { Role }
import ../../src/state { Coming }
import ../../src/training { ShownEntry }

pub table Say                                  | text: Literal? {
  revision(number: Int)                        | `Revision {number}`
  was_step(number: Int)                        | `was step {number}`
  changes_between(from: Int, to: Int)          | `What changed from revision {from} to {to}`
  superseded(current: Int, shown: Int)         | `Revision {current} has been published. This is revision {shown}, and a sign-off here counts only for that.`
  open_revision(number: Int)                   | `Open revision {number}`
  ticked(count: Int, total: Int)               | `{count} of {total} ticked`
  confirm_revision(number: Int)                | `Confirm revision {number}`
  witness(name: Text, number: Int)             | `I watched {name} work this station by revision {number}.`
  record(count: Int)                           | `Record {count, plural, one {# demonstration} other {# demonstrations}}`
  recorded(count: Int)                         | `{count, plural, one {# demonstration is} other {# demonstrations are}} recorded.`
  signed_off(number: Int)                      | `Revision {number} is signed off.`
  cleared_stations(count: Int, total: Int)     | `Cleared to run {count} of {total, plural, one {# station} other {# stations}}`
  changed_since(count: Int, number: Int)       | `{count, plural, one {# step has} other {# steps have}} changed since revision {number}`
  short_revision(number: Int)                  | `rev. {number}`
  cleared_people(count: Int, total: Int)       | `{count} of {total} cleared`
  nobody_cleared(station: Text)                | `Nobody is cleared to run {station}.`
  assign(name: Text, station: Text)            | `Assign {name} to {station}`
  drafting(number: Int)                        | `Draft of revision {number}`
  reviewing(number: Int)                       | `Review revision {number}`
  publish(number: Int)                         | `Publish revision {number}`
  published(number: Int)                       | `Revision {number} is published.`
  coming(number: Int, time: Text)              | `Revision {number} is coming. It takes effect on {time}.`
  coming_briefly(number: Int, time: Text)      | `Rev. {number} from {time}`
  took_effect(time: Text)                      | `Took effect on {time}`
  today_by(number: Int)                        | `Until then, revision {number} applies. Today:`
  ready_people(count: Int, total: Int)         | `{count} of {total} ready`
  nobody_ready(station: Text, number: Int, time: Text) | `Nobody is ready for revision {number} of {station}, which takes effect on {time}.`
  would_be(number: Int, standing: Text)        | `Rev. {number}: {standing}`
  move(number: Int)                            | `Move revision {number} to another time`
  start_now(number: Int)                       | `Put revision {number} into effect now?`
  withdraw(number: Int)                        | `Withdraw revision {number}?`
  signed_by(count: Int)                        | `{count, plural, =0 {Nobody has signed it off.} one {# person has signed it off.} other {# people have signed it off.}}`
  withdrawn(number: Int)                       | `Revision {number} was withdrawn. It never took effect, and its sign-offs count for nothing.`
  of_withdrawn(entry: Text)                    | `{entry} (revision withdrawn)`
  coming_choice(number: Int)                   | `Revision {number} (coming)`
  withdrawn_choice(number: Int)                | `Revision {number} (withdrawn)`
  set_time(name: Text, at: Text, time: Text)   | `On {at}, {name} set it for {time}.`
  put_into_effect(name: Text, at: Text)        | `On {at}, {name} put it into effect.`
  withdrew(name: Text, at: Text, reason: Text) | `On {at}, {name} withdrew it: “{reason}”`
  overdue(station: Text)                       | `The time has come for a revision of {station}, but the server can't save that. Work by that revision, go by the standings foretold for it, and tell an admin.`
  step(number: Int)                            | `Step {number}`
  step_is_critical(number: Int)                | `Step {number} is critical`
  remove_step(number: Int)                     | `Remove step {number}`
  use_steps(count: Int)                        | `Use {count, plural, one {# step} other {# steps}}`
  too_many_steps(limit: Int)                   | `A procedure can have up to {limit} steps.`
  would_suspend(count: Int)                    | `{count, plural, =0 {Nobody loses their qualification.} one {# person loses their qualification.} other {# people lose their qualification.}}`
  refers(number: Int, named: Int)              | `Step {number} refers to step {named}.`
  named_moved(step: Text, number: Int)         | `That named “{step}”, which is now step {number}.`
  named_removed(step: Text)                    | `That named “{step}”, which is removed.`
  names_now(step: Text)                        | `It now names “{step}”.`
  no_such_step(number: Int)                    | `There is no step {number}.`
  no_longer_critical(number: Int)              | `Step {number} is no longer critical.`
  new_and_ordinary(number: Int)                | `Step {number} is new and ordinary.`
  replaced_critical(count: Int, steps: Text)   | `{count, plural, one {This critical step is} other {These critical steps are}} removed or reworded: {steps}.`
  unassign(name: Text)                         | `Take {name} off this station`
  manage(email: Text)                          | `Manage {email}`
}

pub Say is translated

pub fn coming_text(coming: Coming) -> Text {
  say(:coming(coming.number, locale.date_time(coming.takes_effect_at)))
}

pub fn brief_coming_text(coming: Coming) -> Text {
  say(:coming_briefly(coming.number, locale.date_time(coming.takes_effect_at)))
}

// What a coming revision asks of someone, who would have this standing if it took effect now.
pub fn ahead_text(standing: Standing, has_signed: Bool) -> Text {
  if has_signed { return translate("Signed off ahead") }
  match standing {
    :qualified => translate("Nothing to catch up on")
    :to_read => translate("Needs reading")
    :untrained | :suspended => translate("Needs a demonstration")
  }
}

pub fn standing_name(standing: Standing) -> Text {
  match standing {
    :suspended => translate("Suspended")
    :untrained => translate("Not trained")
    :to_read => translate("To read")
    :qualified => translate("Up to date")
  }
}

pub fn change_name(change: Change) -> Text {
  match change {
    :added => translate("Added")
    :removed => translate("Removed")
    :reworded => translate("Reworded")
    :moved => translate("Moved")
    :made_critical => translate("Now critical")
    :made_ordinary => translate("No longer critical")
  }
}

pub fn entry_name(entry: ShownEntry) -> Text {
  name = match entry.kind {
    :reading => translate("Reading")
    :demonstration => translate("Demonstration")
    :revocation => translate("Revoked")
  }

  if entry.is_withdrawn { say(:of_withdrawn(name)) } else { name }
}

pub fn progress_text(progress: Progress) -> Text {
  learned = progress.learned else return translate("Needs a first demonstration")
  if progress.change_count == 0 { return translate("Nothing to catch up on") }
  say(:changed_since(progress.change_count, learned))
}

pub fn role_name(role: Role) -> Text {
  match role {
    :operator => translate("Operator")
    :trainer => translate("Trainer")
    :engineer => translate("Engineer")
    :admin => translate("Admin")
  }
}
