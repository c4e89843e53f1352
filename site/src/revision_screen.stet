// One revision by itself, which is how everyone reads one that isn't current.
import ../../src/account
import ../../src/procedures
import ./coming_views { StageNotice }
import ./layout { Shell }
import ./plan_changes { PlanChanges }
import ./step_line { StepList }
import ./words { say }

view RevisionScreen(id: Text, number: Int) at "/procedures/{id}/revisions/{number}" in Shell {
  live me = await Server.account.me()
  live shown = await Server.procedures.revision(id, number)
  live publication = @shown.publication

  <title>"{@shown.station.name} · {say(:revision(number))}"</title>
  <header>
    <hgroup>
      <h1>{say(:revision(number))}</h1>
      <p><a href="/procedures/{id}">{@shown.station.name}</a>" · {@shown.station.code}"</p>
    </hgroup>
    if @publication.stage is :coming and @me.duties.has(:write_procedures) {
      <PlanChanges station_id={id}/>
    }
  </header>
  <StageNotice publication={@publication}/>
  <div class="stack">
    if @publication.follows > 0 {
      <h2>{say(:changes_between(@publication.follows, number))}</h2>
    }
    if not @publication.note.is_blank() { <blockquote>{@publication.note}</blockquote> }
    <StepList lines={@shown.lines}/>
  </div>
}
