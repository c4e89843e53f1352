// What an engineer can do about a revision until it takes effect.
import calls
import messages { translate }
import widgets/dialog
import ../../src/schedules { Outlook, Plan, Recall }
import ./coming_views { TimeField }
import ./effect_list { Effects }
import ./words { coming_text, say }

type PlanChange = move | start | withdraw

pub view PlanChanges(station_id: Text) {
  live outlook = Server.schedules.outlook(station_id)
  var open: PlanChange? = none

  <div class="row off-paper">
    <button on.click={@open = :move}>{translate("Change the time…")}</button>
    <button on.click={@open = :start}>{translate("Put into effect now…")}</button>
    <button on.click={@open = :withdraw}>{translate("Withdraw…")}</button>
  </div>
  if @open is some(change) and @outlook is some(some(shown)) {
    match change {
      :move => <Move plan={shown.start.plan} on.close={@open = none}/>
      :start => <StartNow shown={shown} on.close={@open = none}/>
      :withdraw => <Withdraw recall={shown.recall} on.close={@open = none}/>
    }
  }
}

view Move(plan: Plan, on.close) {
  live decision = calls.deciding_on(plan)
  live title = say(:move(plan.coming.number))

  <dialog.Dialog aria-label={@title} on.close={on.close()}>
    <h2>{@title}</h2>
    <form
      on.submit={
        await Server.schedules.move(@decision.seen, form)
        on.close()
      }
    >
      <p>{coming_text(plan.coming)}</p>
      <TimeField/>
      <footer>
        <button type="button" on.click={on.close()}>{translate("Cancel")}</button>
        <button class="primary">{translate("Save")}</button>
      </footer>
    </form>
  </dialog.Dialog>
}

view StartNow(shown: Outlook, on.close) {
  live decision = calls.deciding_on(shown.start)
  live title = say(:start_now(shown.start.plan.coming.number))

  <dialog.Dialog aria-label={@title} on.close={on.close()}>
    <h2>{@title}</h2>
    <form on.submit={await Server.schedules.start_now(@decision.seen)}>
      <Effects heading={translate("Once it takes effect")} effects={shown.effects}/>
      <footer>
        <button type="button" on.click={on.close()}>{translate("Cancel")}</button>
        <button class="primary">{translate("Put into effect")}</button>
      </footer>
    </form>
  </dialog.Dialog>
}

view Withdraw(recall: Recall, on.close) {
  live decision = calls.deciding_on(recall)
  live title = say(:withdraw(recall.plan.coming.number))

  <dialog.Dialog aria-label={@title} on.close={on.close()}>
    <h2>{@title}</h2>
    <form on.submit={await Server.schedules.withdraw(@decision.seen, form)}>
      <p class="alert" class.warning={recall.signed_count > 0}>
        {say(:signed_by(recall.signed_count))}
      </p>
      <p>
        {translate(
          "Its sign-offs will count for nothing, and its steps and note will be the draft again."
        )}
      </p>
      <div>
        <label>
          {translate("Reason, which everyone can read")}
          <textarea name="reason" required autofocus></textarea>
        </label>
      </div>
      <footer>
        <button type="button" on.click={on.close()}>{translate("Cancel")}</button>
        <button class="danger">{translate("Withdraw")}</button>
      </footer>
    </form>
  </dialog.Dialog>
}
