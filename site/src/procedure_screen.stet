// One station's procedure, with a tab for its steps and one for its history.
import icons { Icon }
import messages { translate }
import widgets/tabs
import ../../src/account
import ../../src/procedures
import ./history { History }
import ./layout { Shell }
import ./step_line { StepList }
import ./words { say }

type Tab = steps | history

view ProcedureScreen(id: Text, edit tab: Tab = :steps) at "/procedures/{id}" in Shell {
  live me = await Server.account.me()
  live shown = await Server.procedures.one(id)
  live summary = @shown.summary
  live details = @summary.details

  <title>{@details.name}</title>
  <header>
    <hgroup>
      <h1>{@details.name}</h1>
      <p>
        "{@details.code} · {@details.area}"
        if @summary.revision > 0 { " · {say(:revision(@summary.revision))}" }
      </p>
    </hgroup>
    <div class="row off-paper">
      <button class="ghost wide-only" on.click={Window.print()}>
        <Icon name={icons.printer}/>{translate("Print")}
      </button>
      if @me.duties.has(:write_procedures) {
        <a class="button primary" href="/procedures/{id}/draft">
          <Icon name={icons.pencil}/>
          {
            if @summary.has_draft {
              translate("Continue the draft")
            } else {
              translate("Write a revision")
            }
          }
        </a>
      }
    </div>
  </header>
  if @summary.revision == 0 {
    <p class="empty">{translate("This station's procedure hasn't been published yet.")}</p>
    return
  }
  <tabs.Tabs
    id="parts"
    class="off-paper"
    aria-label={@details.name}
    items={Tab.all}
    selected={@tab}
    on.select={@tab = value}
  >
    view label(choice) {
      match choice {
        :steps => "{translate("Steps")}"
        :history => "{translate("History")}"
      }
    }
  </tabs.Tabs>
  <tabs.Panel id="parts" class="stack">
    match @tab {
      :steps => <StepList lines={@shown.lines}/>
      :history => <History station_id={id} publications={@shown.history}/>
    }
  </tabs.Panel>
}
