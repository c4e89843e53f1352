// The others whom a trainer watched along with the person whose lesson it is.
import icons { Icon }
import messages { translate }
import extra/text_order
import ../../src/training { Classmate, Trainee }

// Each of the `chosen` is kept as they were when they were ticked, and stays until they're
// unticked. So what's sent is what the trainer chose, however the list has changed since.
pub view AlsoWatched(
  offered: List<Classmate>,
  chosen: List<Trainee>,
  lapsed: List<Trainee>,
  on.choose: List<Trainee>,
  on.untick: Text,
) {
  live unchosen = offered.map(it => it.trainee).filter(it => not has_person(chosen, it.id))

  // Choices that a reload put back could be for another day's shift.
  <fieldset class="also-watched" data-never-store="">
    <legend>{translate("Also watched")}</legend>
    <button type="button" disabled={@unchosen.is_empty()} on.click={on.choose(@unchosen)}>
      {translate("Choose all")}
    </button>
    for trainee in by_name(chosen + @unchosen) key trainee.id {
      <label class="tick">
        <input
          type="checkbox"
          checked={has_person(chosen, trainee.id)}
          on.change={if checked { on.choose([trainee]) } else { on.untick(trainee.id) }}
        />
        <span class="name">{trainee.name}</span>
        if has_person(lapsed, trainee.id) {
          <span class="badge danger">{translate("Can no longer be recorded")}</span>
        } else if offered.any(it => it.trainee.id == trainee.id and it.has_asked) {
          <span class="badge primary">
            <Icon name={icons.hand}/>{translate("Asked for a trainer")}
          </span>
        }
      </label>
    }
  </fieldset>
}

// Whether someone who was chosen still has the lesson, and a record that hasn't changed.
pub fn is_among(classmates: [Classmate], chosen: Trainee) -> Bool {
  classmates.any(it => it.trainee.id == chosen.id and it.trainee.entry_count == chosen.entry_count)
}

fn has_person(trainees: [Trainee], id: Str) -> Bool { trainees.any(it => it.id == id) }

// People who share a name go by their ids, so that they don't change places as they're ticked.
fn by_name(trainees: [Trainee]) -> List<Trainee> {
  trainees.sorted_by(it => (text_order.sort_key(it.name), it.id[..]))
}
