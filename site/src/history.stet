// A procedure's revisions, and the comparison of any two.
import locale
import messages { translate }
import ../../src/procedures { Publication }
import ./badges { DemandBadge }
import ./step_line { StepList }
import ./words { say }

pub view History(station_id: Text, publications: List<Publication>) {
  var from = max(1, publications.size - 1)
  var to: Int = publications.size
  live compared = Server.procedures.compare(station_id, @from, @to)

  <div class="with-aside">
    <div class="stack">
      <div class="row revision-choice">
        <RevisionChoice label={translate("From")} count={publications.size} number={edit @from}/>
        <RevisionChoice label={translate("To")} count={publications.size} number={edit @to}/>
        if @compared is some(found) {
          <span class="end"><DemandBadge demand={found.demand}/></span>
        }
      </div>
      if @compared is some(found) { <StepList lines={found.lines}/> }
    </div>
    <ol class="timeline">
      for publication in publications {
        <li class.compared={min(@from, @to) <= publication.number <= max(@from, @to)}>
          <button
            class="link"
            on.click={(@from, @to) = (max(1, publication.number - 1), publication.number)}
          >
            {say(:revision(publication.number))}
          </button>
          <small class="muted">
            "{publication.author} · {locale.date_time(publication.published_at)}"
          </small>
          <span>{publication.note}</span>
        </li>
      }
    </ol>
  </div>
}

view RevisionChoice(label: Str, count: Int, edit number: Int) {
  <label>
    {label}
    <select value={edit @number}>
      for choice in 1..=count { <option value={choice}>{say(:revision(choice))}</option> }
    </select>
  </label>
}
