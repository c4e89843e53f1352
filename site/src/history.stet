// A procedure's revisions, and the comparison of any two.
import locale
import messages { translate }
import ../../src/procedures { Publication }
import ./badges { DemandBadge }
import ./coming_views { StageBadge, StageNotice }
import ./step_line { StepList }
import ./words { say }

pub view History(station_id: Text, publications: List<Publication>, current: Int) {
  var from = max(1, publications.first_where(it => it.number == current)?.follows else 0)
  var to: Int = current
  live compared = Server.procedures.compare(station_id, @from, @to)

  <div class="with-aside">
    <div class="stack">
      <div class="row revision-choice">
        <RevisionChoice label={translate("From")} publications={publications} number={edit @from}/>
        <RevisionChoice label={translate("To")} publications={publications} number={edit @to}/>
        if @compared is some(found) {
          <span class="end"><DemandBadge demand={found.demand}/></span>
        }
      </div>
      if publications.first_where(it => it.number == @to) is some(shown)
          and shown.stage is not :in_effect {
        <StageNotice publication={shown}/>
      }
      if @compared is some(found) { <StepList lines={found.lines}/> }
    </div>
    <ol class="timeline">
      for publication in publications {
        <li class.compared={min(@from, @to) <= publication.number <= max(@from, @to)}>
          <button
            class="link"
            on.click={(@from, @to) = (max(1, publication.follows), publication.number)}
          >
            {say(:revision(publication.number))}
          </button>
          <small class="muted">
            "{publication.author} · {locale.date_time(publication.published_at)}"
          </small>
          <span>{publication.note}</span>
          <Events publication={publication}/>
          <StageBadge publication={publication}/>
        </li>
      }
    </ol>
  </div>
}

view Events(publication: Publication) {
  for at, event in publication.events key at {
    when = locale.date_time(event.at)
    <small class="event">
      {say(match event.deed {
        :set_time(time) => :set_time(event.author, when, locale.date_time(time))
        :put_into_effect => :put_into_effect(event.author, when)
        :withdrew(reason) => :withdrew(event.author, when, reason)
      })}
    </small>
  }
}

view RevisionChoice(label: Str, publications: List<Publication>, edit number: Int) {
  <label>
    {label}
    <select value={edit @number}>
      for choice in publications.reversed() {
        <option value={choice.number}>
          {say(match choice.stage {
            :coming => :coming_choice(choice.number)
            :withdrawn => :withdrawn_choice(choice.number)
            :in_effect => :revision(choice.number)
          })}
        </option>
      }
    </select>
  </label>
}
