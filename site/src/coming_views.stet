// How a coming revision looks, on every screen that has one.
import icons { Icon }
import locale
import messages { translate }
import ../../src/posts { Ahead }
import ../../src/procedures { Publication }
import ../../src/state { Coming }
import ./layout { Field }
import ./words { brief_coming_text, coming_text, say }

// The server's replies describe a coming revision in these two other ways.
fn coming_of(publication: Publication) -> Coming {
  Coming { number: publication.number, takes_effect_at: publication.takes_effect_at }
}

pub fn coming_for(ahead: Ahead) -> Coming {
  Coming { number: ahead.progress.current, takes_effect_at: ahead.takes_effect_at }
}

fn took_effect_text(publication: Publication) -> Text {
  say(:took_effect(locale.date_time(publication.takes_effect_at)))
}

pub view StageBadge(publication: Publication) {
  match publication.stage {
    :coming => <span class="badge primary">{brief_coming_text(coming_of(publication))}</span>
    :withdrawn => <span class="badge danger">{translate("Withdrawn")}</span>
    :in_effect => <span class="badge">{took_effect_text(publication)}</span>
  }
}

pub view StageNotice(publication: Publication) {
  match publication.stage {
    :coming => <Announcement coming={coming_of(publication)}/>
    :withdrawn => <p class="alert danger">{say(:withdrawn(publication.number))}</p>
    :in_effect => <p class="alert">{took_effect_text(publication)}</p>
  }
}

pub view Announcement(coming: Coming, children: view()) {
  <div class="alert primary row coming-notice">
    <Icon name={icons.calendar_clock}/>
    <p>{coming_text(coming)}</p>
    children()
  </div>
}

pub view ComingNotice(station_id: Text, coming: Coming) {
  <Announcement coming={coming}>
    <a class="button off-paper" href="/procedures/{station_id}/revisions/{coming.number}">
      {say(:open_revision(coming.number))}
    </a>
  </Announcement>
}

pub view DraftIsClosed(station_id: Text, coming: Coming) {
  <ComingNotice station_id={station_id} coming={coming}/>
  <p class="empty">
    {translate("A revision is coming, so this station's draft can't be written or published.")}
  </p>
}

// The browser reads what's typed in the device's own zone.
pub view TimeField() {
  <Field
    label={translate("Date and time, in your zone")}
    type="datetime-local"
    name="takes_effect_at"
    required
  />
}
