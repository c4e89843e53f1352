// The form that records a demonstration, by one person or by several who have the same lesson.
import calls
import messages { translate }
import widgets/toasts
import ../../src/sign_offs
import ../../src/training { SharedLesson }
import ./also_watched { AlsoWatched }
import ./sign_off { TickCount }
import ./watched_shift { watched_shift }
import ./words { say }

pub view Demonstration(shift: watched_shift, ticked: Int, total: Int) {
  live sheet = shift.lesson.sheet
  live decision = calls.deciding_on(@sheet)
  live shared = SharedLesson {
    station_id: @sheet.station_id,
    revision: @sheet.revision,
    learned: shift.lesson.learned,
  }

  live classmates = Server.training.classmates(@shared)

  // Once a later revision is current nobody is offered, but those who were chosen still count.
  live offered = (@classmates else []).filter(it => {
    not shift.is_replaced and not (shift.has_own and it.trainee.id == shift.own.id)
  })

  live has_list = not @offered.is_empty() or not shift.others.is_empty()

  // A recording changes its own people's records, which may be heard of before its reply.
  live lapsed = if @classmates is some(classmates) and not record.running {
    shift.everyone.filter(it => not also_watched.is_among(classmates, it))
  } else {
    []
  }

  task forget_on_leaving {
    on_exit(() => shift.forget_choices())
    await until false
  }

  action record(note: sign_offs.Note) {
    skip if running

    if shift.others.is_empty() {
      await Server.sign_offs.record_demonstration(@decision.seen, note)
      toasts.show(say(:signed_off(@sheet.revision)), kind: :success)
    } else {
      await Server.sign_offs.record_demonstrations(@shared, shift.everyone, note)
      toasts.show(say(:recorded(shift.everyone.size)), kind: :success)
      shift.start_over()
    }
  }

  <form class="card" on.submit={record(form)}>
    <h3>{translate("Witness a demonstration")}</h3>
    if shift.has_own { <p>{say(:witness(shift.own.name, @sheet.revision))}</p> }
    if @has_list {
      <AlsoWatched
        offered={@offered}
        chosen={
          if shift.has_own and @lapsed.has(shift.own) { shift.everyone } else { shift.others }
        }
        lapsed={@lapsed}
        on.choose={shift.choose(value)}
        on.untick={shift.untick(value)}
      />
    }
    if total > 0 { <TickCount ticked={ticked} total={total}/> }
    <label>{translate("Remarks (optional)")}<textarea name="note" rows="2"></textarea></label>
    <button class="primary" disabled={ticked < total}>
      {
        if @has_list {
          say(:record(shift.everyone.size))
        } else {
          translate("Record demonstration")
        }
      }
    </button>
  </form>
}
