// What one person has to catch up on at one station. The revision is in the address, so one that's
// published meanwhile can't take the place of the one that they're reading.
import messages { translate }
import ../../share/comparison { Line }
import ../../share/standing { Standing }
import ../../src/account { Me }
import ../../src/training { Lesson }
import ./badges { StandingBadge, StandingIcon }
import ./coming_views { Announcement }
import ./demonstration { Demonstration }
import ./layout { Shell }
import ./sign_off { OwnSignOff, Revocation }
import ./step_line { StepLine }
import ./watched_shift { watched_shift }
import ./words { ahead_text, say, standing_name }

view LessonScreen(
  person_id: Text,
  station_id: Text,
  revision: Int,
) at "/training/{person_id}/{station_id}/{revision}" in Shell {
  live me = await Server.account.me()
  live latest = await Server.training.lesson(person_id, station_id, revision)
  live shift = watched_shift(@latest)

  <title>"{@latest.station.name} · {@latest.person_name}"</title>
  <header>
    <hgroup>
      <h1>{@latest.station.name}</h1>
      <p>
        <a href="/training/{person_id}">{@latest.person_name}</a>
        " · "
        <a href="/procedures/{station_id}">{@latest.station.code}</a>
        " · {say(:revision(revision))}"
      </p>
    </hgroup>
  </header>
  if @latest.is_withdrawn or @latest.current > revision {
    <div class="alert warning row" role="status">
      <p>
        {say(
          if @latest.is_withdrawn {
            :withdrawn(revision)
          } else {
            :superseded(@latest.current, revision)
          }
        )}
      </p>
      <a class="button end" href="/training/{person_id}/{station_id}/{@latest.current}">
        {say(:open_revision(@latest.current))}
      </a>
    </div>
  }
  if @latest.coming is some(coming) and (revision == @latest.current or revision == coming.number) {
    other = if revision == coming.number { @latest.current } else { coming.number }
    <Announcement coming={coming}>
      <a class="button" href="/training/{person_id}/{station_id}/{other}">
        {say(:open_revision(other))}
      </a>
    </Announcement>
  }
  if not @latest.is_withdrawn { <Verdict lesson={@latest}/> }

  // The ticks start over if the record changes, since they'd be for different lines.
  <Checklist key={@shift.lesson.sheet.entry_count} lesson={@shift.lesson} me={@me}>
    view actions(ticked, total) {
      if person_id == @me.id {
        <OwnSignOff lesson={@latest} me={@me} ticked={ticked} total={total}/>
      } else if sign_off.may_sign(@shift.lesson, @me) {
        <Demonstration shift={@shift} ticked={ticked} total={total}/>
      }
      if @me.duties.has(:train) and @latest.is_revocable { <Revocation sheet={@latest.sheet}/> }
    }
  </Checklist>
}

view Verdict(lesson: Lesson) {
  if not lesson.is_assigned {
    <p class="alert">{translate("This person isn't assigned to this station.")}</p>
    return
  }
  if lesson.standing_ahead is some(ahead) {
    <AheadVerdict lesson={lesson} ahead={ahead}/>
    return
  }
  <div class="verdict toned is-{lesson.standing.name}">
    <StandingIcon standing={lesson.standing}/>
    <strong>{standing_name(lesson.standing)}</strong>
    <p>
      {match lesson.standing {
        :suspended => translate(
          "There has been a critical change. Don't run this station until a trainer has watched a demonstration."
        )
        :untrained => translate(
          "Study the procedure. Don't run this station until a trainer has watched a demonstration."
        )
        :to_read =>
          translate("Still cleared to run this station, with changes to read and confirm.")
        :qualified => translate("Cleared to run this station, with nothing to catch up on.")
      }}
    </p>
  </div>
}

// Today's standing isn't about these steps, so it mustn't read as leave to work by them.
view AheadVerdict(lesson: Lesson, ahead: Standing) {
  <div class="ahead-verdict stack">
    <strong>{ahead_text(ahead, lesson.learned == lesson.sheet.revision)}</strong>
    <p class="row">
      {say(:today_by(lesson.current))}<StandingBadge standing={lesson.standing}/>
    </p>
  </div>
}

// The `actions` are told how many boxes are ticked, and how many there are.
view Checklist(lesson: Lesson, me: Me, actions: view(Int, Int)) {
  var ticks = List.filled(lesson.lines.size, false)
  live has_changes = lesson.lines.any(line => not line.changes.is_empty())

  // A move only makes sense beside the steps that stayed.
  var shows_all = lesson.lines.any(line => line.changes.has(:moved))

  <div class="with-aside">
    <div class="stack">
      <div class="row">
        if @has_changes and lesson.learned is some(learned) {
          <h2>{say(:changes_between(learned, lesson.sheet.revision))}</h2>
          <label class="end">
            <input type="checkbox" role="switch" checked={edit @shows_all}/>
            {translate("Show every step")}
          </label>
        } else {
          <h2>{translate("The procedure")}</h2>
        }
      </div>
      <ol class="steps">
        for at, line in lesson.lines key at {
          if @has_changes and not @shows_all and line.changes.is_empty() { continue }
          <StepLine line={line}>
            if needs_tick(lesson, me, line) {
              verb = if lesson.due is :reading { translate("Read") } else { translate("Watched") }
              <label class="tick">
                <input
                  type="checkbox"
                  aria-label="{verb}: {line.step.text}"
                  checked={edit @ticks[at]}
                />
                {verb}
              </label>
            }
          </StepLine>
        }
      </ol>
    </div>
    <aside class="stack">
      if not lesson.reasons.is_empty() { <Reasons lesson={lesson}/> }
      actions(@ticks.count(tick => tick), lesson.lines.count(line => needs_tick(lesson, me, line)))
    </aside>
  </div>
}

// A reader ticks each change. A trainer ticks each critical change, or for someone new, each
// critical step.
fn needs_tick(lesson: Lesson, me: Me, line: Line) -> Bool {
  if not sign_off.may_sign(lesson, me) { return false }
  if lesson.due is :reading { return not line.changes.is_empty() }
  if lesson.learned is none { line.step.is_critical } else { line.needs_demonstration }
}

view Reasons(lesson: Lesson) {
  <div class="card stack">
    <h3>{translate("Why it changed")}</h3>
    for reason in lesson.reasons {
      <p class="reason">
        <small class="muted">{say(:revision(reason.revision))}</small><span>{reason.note}</span>
      </p>
    }
  </div>
}
