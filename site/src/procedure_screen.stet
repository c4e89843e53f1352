// One station's procedure, with tabs for its steps, its history and its crew.
import icons { Icon }
import messages { translate }
import widgets/tabs
import ../../src/account
import ../../src/board
import ../../src/procedures
import ./coming_views { ComingNotice }
import ./crew { Crew }
import ./history { History }
import ./layout { Shell }
import ./station_forms { StationMenu }
import ./step_line { StepList }
import ./words { say }

type Tab = steps | history | crew

view ProcedureScreen(id: Text, edit tab: Tab = :steps) at "/procedures/{id}" in Shell {
  live me = await Server.account.me()
  live shown = await Server.procedures.one(id)
  live overview = await Server.board.overview()
  live summary = @shown.summary
  live details = @summary.details
  live offered =
    Tab.all.filter(it => it is not :crew or (@overview is not none and not @summary.is_retired))
  live open = if @offered.has(@tab) { @tab } else { :steps }

  <title>{@details.name}</title>
  <header>
    <hgroup>
      <h1>{@details.name}</h1>
      <p>
        "{@details.code} · {@details.area}"
        if @summary.revision > 0 { " · {say(:revision(@summary.revision))}" }
      </p>
    </hgroup>
    <div class="row off-paper">
      <button class="ghost wide-only" on.click={Window.print()}>
        <Icon name={icons.printer}/>{translate("Print")}
      </button>
      if @me.duties.has(:write_procedures) {
        if @summary.coming is none {
          <a class="button primary" href="/procedures/{id}/draft">
            <Icon name={icons.pencil}/>
            {
              if @summary.has_draft {
                translate("Continue the draft")
              } else {
                translate("Write a revision")
              }
            }
          </a>
        }
        <StationMenu station={@summary}/>
      }
    </div>
  </header>
  if @summary.is_retired {
    <p class="alert">{translate("This station is retired.")}</p>
  }
  if @summary.coming is some(coming) { <ComingNotice station_id={id} coming={coming}/> }
  if @summary.revision == 0 {
    <p class="empty">{translate("This station's procedure hasn't been published yet.")}</p>
    return
  }
  <tabs.Tabs
    id="parts"
    class="off-paper"
    aria-label={@details.name}
    items={@offered}
    selected={@open}
    on.select={@tab = value}
  >
    view label(choice) {
      match choice {
        :steps => "{translate("Steps")}"
        :history => "{translate("History")}"
        :crew => "{translate("Crew")}"
      }
    }
  </tabs.Tabs>
  <tabs.Panel id="parts" class="stack">
    match @open {
      :steps => <StepList lines={@shown.lines}/>
      :history => <History
        station_id={id}
        publications={@shown.history}
        current={@summary.revision}
      />
      :crew => if @overview is some(whole) {
        <Crew station_id={id} whole={whole} may_assign={@me.duties.has(:train)}/>
      }
    }
  </tabs.Panel>
}
