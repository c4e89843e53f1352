// The form that records a demonstration, by one person or by several who have the same lesson.
import calls
import messages { translate }
import widgets/toasts
import ../../src/sign_offs
import ../../src/training { Lesson, SharedLesson, Trainee }
import ./also_watched { AlsoWatched }
import ./sign_off { TickCount }
import ./words { say }

// While `others` are chosen, the lesson is `held` as it was. So if its own person can no longer be
// recorded, the form stays, and they're listed for the trainer to untick like anyone else.
pub view Demonstration(latest: Lesson, edit held: Lesson?, ticked: Int, total: Int) {
  var others: List<Trainee> = []
  var has_own = true
  live lesson = @held else latest
  live sheet = @lesson.sheet
  live decision = calls.deciding_on(@sheet)
  live own = Trainee {
    id: @sheet.person_id,
    name: @lesson.person_name,
    entry_count: @sheet.entry_count,
  }

  live watched = if @has_own { [@own] + @others } else { @others }
  live shared = SharedLesson {
    station_id: @sheet.station_id,
    revision: @sheet.revision,
    learned: @lesson.learned,
  }

  live classmates = Server.training.classmates(@shared)

  // Once a later revision is current nobody is offered, but those who were chosen still count.
  live offered = (@classmates else []).filter(it => {
    latest.current <= @sheet.revision and not (@has_own and it.trainee.id == @own.id)
  })

  live has_list = not @offered.is_empty() or not @others.is_empty()

  // A recording changes its own people's records, which may be heard of before its reply.
  live lapsed = if @classmates is some(classmates) and not record.running {
    @watched.filter(it => not also_watched.is_among(classmates, it))
  } else {
    []
  }

  fn set_others(trainees: List<Trainee>) {
    @held = if trainees.is_empty() { none } else { @lesson }
    @has_own = @has_own or trainees.is_empty()
    @others = trainees
  }

  fn untick(id: Text) {
    if id == @own.id { @has_own = false }
    set_others(@others.filter(it => it.id != id))
  }

  action record(note: sign_offs.Note) {
    skip if running

    if @others.is_empty() {
      await Server.sign_offs.record_demonstration(@decision.seen, note)
      toasts.show(say(:signed_off(@sheet.revision)), kind: :success)
    } else {
      await Server.sign_offs.record_demonstrations(@shared, @watched, note)
      toasts.show(say(:recorded(@watched.size)), kind: :success)
      set_others([])
    }
  }

  <form class="card" on.submit={record(form)}>
    <h3>{translate("Witness a demonstration")}</h3>
    if @has_own { <p>{say(:witness(@own.name, @sheet.revision))}</p> }
    if @has_list {
      <AlsoWatched
        offered={@offered}
        chosen={if @has_own and @lapsed.has(@own) { @watched } else { @others }}
        lapsed={@lapsed}
        on.choose={set_others(@others + value)}
        on.untick={untick(value)}
      />
    }
    if total > 0 { <TickCount ticked={ticked} total={total}/> }
    <label>{translate("Remarks (optional)")}<textarea name="note" rows="2"></textarea></label>
    <button class="primary" disabled={ticked < total}>
      {if @has_list { say(:record(@watched.size)) } else { translate("Record demonstration") }}
    </button>
  </form>
}
