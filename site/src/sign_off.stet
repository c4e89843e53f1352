// What the person looking at a lesson can do about it, apart from recording a demonstration.
import calls
import icons { Icon }
import messages { translate }
import widgets/dialog
import widgets/toasts
import ../../src/account { Me }
import ../../src/sign_offs
import ../../src/training { Lesson, Sheet }
import ./words { say }

pub fn may_sign(lesson: Lesson, me: Me) -> Bool {
  is_own = lesson.sheet.person_id == me.id
  lesson.is_assigned and match lesson.due {
    :reading => is_own
    :demonstration => me.duties.has(:train) and not is_own
    :nothing | :current_revision => false
  }
}

// What someone can do on their own lesson. Signing waits until all `total` boxes are `ticked`.
pub view OwnSignOff(lesson: Lesson, me: Me, ticked: Int, total: Int) {
  if not lesson.is_assigned { return }
  if lesson.due is :reading {
    <Reading sheet={lesson.sheet} ticked={ticked} total={total}/>
  } else if lesson.due is :demonstration {
    <AskForTrainer lesson={lesson} is_trainer={me.duties.has(:train)}/>
  }
}

view Reading(sheet: Sheet, ticked: Int, total: Int) {
  live decision = calls.deciding_on(sheet)

  <form
    class="card"
    on.submit={
      await Server.sign_offs.confirm_reading(@decision.seen)
      toasts.show(say(:signed_off(sheet.revision)), kind: :success)
    }
  >
    <h3>{translate("Confirm your reading")}</h3>
    <p class="muted">{translate("Tick each change once you've read and understood it.")}</p>
    <TickCount ticked={ticked} total={total}/>
    <button class="primary" disabled={ticked < total}>
      {say(:confirm_revision(sheet.revision))}
    </button>
  </form>
}

pub view TickCount(ticked: Int, total: Int) {
  <label>{say(:ticked(ticked, total))}<progress max={total} value={ticked}></progress></label>
}

view AskForTrainer(lesson: Lesson, is_trainer: Bool) {
  live decision = calls.deciding_on(lesson.sheet)

  <form class="card" on.submit={await Server.sign_offs.ask_for_trainer(@decision.seen)}>
    <h3>{translate("Show a trainer")}</h3>
    if is_trainer {
      <p>{translate("You can't witness your own demonstration. Ask another trainer.")}</p>
    }
    if lesson.asked_at is none {
      <p class="muted">{translate("When you've studied the steps, let the trainers know.")}</p>
      <button class="primary">
        <Icon name={icons.hand}/>{translate("Ask for a trainer")}
      </button>
    } else {
      <p class="success" role="status">{translate("You've asked for a trainer.")}</p>
    }
  </form>
}

pub view Revocation(sheet: Sheet) {
  live decision = calls.deciding_on(sheet)
  var is_asking = false

  <button class="ghost" on.click={@is_asking = true}>{translate("Revoke qualification…")}</button>
  if @is_asking {
    <dialog.Dialog
      aria-label={translate("Revoke this qualification?")}
      on.close={@is_asking = false}
    >
      <h2>{translate("Revoke this qualification?")}</h2>
      <form on.submit={await Server.sign_offs.revoke(@decision.seen, form)}>
        <p>
          {translate(
            "They'll need a new demonstration. Their record keeps the earlier sign-offs, and your reason."
          )}
        </p>
        <div>
          <label>{translate("Reason")}<textarea name="reason" required autofocus></textarea></label>
        </div>
        <footer>
          <button type="button" on.click={@is_asking = false}>{translate("Cancel")}</button>
          <button class="danger">{translate("Revoke")}</button>
        </footer>
      </form>
    </dialog.Dialog>
  }
}
