// One revision by itself, which is how everyone reads one that isn't current.
import icons { Icon }
import locale
import messages { translate }
import ../../src/account
import ../../src/procedures { Publication }
import ../../src/state { Coming }
import ./layout { Field, Shell }
import ./plan_changes { PlanChanges }
import ./step_line { StepList }
import ./words { coming_text, say }

view RevisionScreen(id: Text, number: Int) at "/procedures/{id}/revisions/{number}" in Shell {
  live me = await Server.account.me()
  live shown = await Server.procedures.revision(id, number)
  live publication = @shown.publication

  <title>"{@shown.station.name} · {say(:revision(number))}"</title>
  <header>
    <hgroup>
      <h1>{say(:revision(number))}</h1>
      <p><a href="/procedures/{id}">{@shown.station.name}</a>" · {@shown.station.code}"</p>
    </hgroup>
    if @publication.stage is :coming and @me.duties.has(:write_procedures) {
      <PlanChanges station_id={id}/>
    }
  </header>
  <StageNotice publication={@publication}/>
  <div class="stack">
    if @publication.follows > 0 {
      <h2>{say(:changes_between(@publication.follows, number))}</h2>
    }
    if not @publication.note.is_blank() { <blockquote>{@publication.note}</blockquote> }
    <StepList lines={@shown.lines}/>
  </div>
}

pub view StageNotice(publication: Publication) {
  Publication { number, takes_effect_at, .. } = publication

  match publication.stage {
    :coming => <Announcement coming={Coming { number, takes_effect_at }}/>
    :withdrawn => <p class="alert danger">{say(:withdrawn(number))}</p>
    :in_effect => <p class="alert">{say(:took_effect(locale.date_time(takes_effect_at)))}</p>
  }
}

pub view Announcement(coming: Coming, children: view()) {
  <div class="alert primary row coming-notice">
    <Icon name={icons.calendar_clock}/>
    <p>{coming_text(coming)}</p>
    children()
  </div>
}

pub view ComingNotice(station_id: Text, coming: Coming) {
  <Announcement coming={coming}>
    <a class="button off-paper" href="/procedures/{station_id}/revisions/{coming.number}">
      {say(:open_revision(coming.number))}
    </a>
  </Announcement>
}

pub view DraftIsClosed(station_id: Text, coming: Coming) {
  <ComingNotice station_id={station_id} coming={coming}/>
  <p class="empty">
    {translate("A revision is coming, so this station's draft can't be written or published.")}
  </p>
}

// The browser reads what's typed in the device's own zone.
pub view TimeField() {
  <Field
    label={translate("Date and time, in your zone")}
    type="datetime-local"
    name="takes_effect_at"
    required
  />
}
