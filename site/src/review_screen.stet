// What a draft changes and whom it would stop, before an engineer publishes it.
import calls
import messages { translate }
import router
import widgets/dialog
import widgets/toasts
import ../../share/comparison
import ../../share/mark_warnings { MarkWarnings }
import ../../share/steps
import ../../share/reference_warnings { ReferenceWarning }
import ../../src/drafting { Workbench }
import ./coming_views { DraftIsClosed, TimeField }
import ./effect_list { Effects }
import ./layout { Shell }
import ./step_line { StepList }
import ./words { say }

view ReviewScreen(id: Text) at "/procedures/{id}/review" in Shell {
  live bench = await Server.drafting.open(id)

  <title>{say(:reviewing(@bench.proposal.number))}</title>
  <header>
    <hgroup>
      <h1>{say(:reviewing(@bench.proposal.number))}</h1>
      <p><a href="/procedures/{id}">{@bench.station.name}</a>" · {@bench.station.code}"</p>
    </hgroup>
    <a class="button" href="/procedures/{id}/draft">{translate("Edit the draft")}</a>
  </header>
  if @bench.coming is some(coming) {
    <DraftIsClosed station_id={id} coming={coming}/>
  } else if @bench.saved_at is none {
    <p class="empty">
      {translate("There's no draft to review. It may have been published or discarded.")}
    </p>
  } else {
    <Review bench={@bench}/>
  }
}

view Review(bench: Workbench) {
  live proposal = bench.proposal
  live decision = calls.deciding_on(@proposal)
  live proposed = steps.tidy_all(@proposal.draft.steps)

  // A first revision has nothing to be compared with.
  live compared = comparison.compare(
    if bench.published.is_empty() { @proposed } else { bench.published },
    @proposed,
  )

  live references = reference_warnings.find(bench.published, @proposed)
  live marks = mark_warnings.find(@compared.lines)
  var is_for_later = false

  if not (@marks.is_empty() and @references.is_empty()) {
    <div class="warnings alert warning">
      if not @marks.is_empty() { <MarksToCheck found={@marks}/> }
      if not @references.is_empty() { <ReferencesToCheck found={@references}/> }
    </div>
  }
  <div class="with-aside">
    <div class="stack">
      if not @proposal.draft.note.is_blank() { <blockquote>{@proposal.draft.note}</blockquote> }
      <StepList lines={@compared.lines}/>
    </div>
    <aside class="stack">
      <div class="card stack">
        if bench.current > 0 { <WhenChoice is_for_later={edit @is_for_later}/> }
        if @is_for_later {
          <form class="stack" on.submit={await publish_for_later(@decision.seen, form)}>
            <TimeField/>
            <Effects
              heading={translate("When it takes effect, unless they train first")}
              effects={bench.effects}
            />
            <button class="primary">{say(:publish(@proposal.number))}</button>
          </form>
        } else {
          <Effects heading={translate("Once it's published")} effects={bench.effects}/>
          <button class="primary" on.click={await publish(@decision.seen)}>
            {say(:publish(@proposal.number))}
          </button>
        }
      </div>
      <button
        class="ghost"
        on.click={
          if await dialog.confirm(
            translate("Discard this draft?"),
            accept: translate("Discard"),
            is_destructive: true,
          ) {
            await discard(@decision.seen)
          }
        }
      >
        {translate("Discard the draft…")}
      </button>
    </aside>
  </div>
}

view WhenChoice(edit is_for_later: Bool) {
  <fieldset>
    <legend>{translate("It takes effect")}</legend>
    <label>
      <input
        type="radio"
        name="when"
        checked={not @is_for_later}
        on.change={@is_for_later = false}
      />
      {translate("Now")}
    </label>
    <label>
      <input type="radio" name="when" checked={@is_for_later} on.change={@is_for_later = true}/>
      {translate("Later, so that the crew can train first")}
    </label>
  </fieldset>
}

fn publish(seen: calls.Seen<drafting.Proposal>) {
  await Server.drafting.publish(seen)
  show_published(seen.value)
}

fn publish_for_later(seen: calls.Seen<drafting.Proposal>, takes_effect_at: Moment) {
  await Server.drafting.publish_for_later(seen, takes_effect_at)
  show_published(seen.value)
}

fn show_published(proposal: drafting.Proposal) {
  toasts.show(say(:published(proposal.number)), kind: :success)
  router.push("/procedures/{proposal.station_id}")
}

fn discard(seen: calls.Seen<drafting.Proposal>) {
  await Server.drafting.discard(seen)
  router.push("/procedures/{seen.value.station_id}")
}

view MarksToCheck(found: MarkWarnings) {
  <strong>{translate("Check these critical marks before you publish")}</strong>
  <ul>
    for number in found.unmarked { <li><b>{say(:no_longer_critical(number))}</b></li> }
    // These share one warning, or a wrong document would have each step quote them all.
    if not found.added.is_empty() {
      quoted = found.replaced.map(text => "“{text}”").join(", ")
      <li>
        for number in found.added { <b>{say(:new_and_ordinary(number))}</b>" " }
        {say(:replaced_critical(found.replaced.size, quoted))}
      </li>
    }
  </ul>
}

view ReferencesToCheck(found: [ReferenceWarning]) {
  <strong>{translate("Check these references before you publish")}</strong>
  <ul>
    for at, warning in found key at {
      <li>
        <b>{say(:refers(warning.number, warning.named))}</b>
        " "
        if warning.was is some(was) {
          match was.new_number {
            some(number) => "{say(:named_moved(was.text, number))} "
            none => "{say(:named_removed(was.text))} "
          }
        }
        match warning.now {
          some(text) => "{say(:names_now(text))}"
          none => "{say(:no_such_step(warning.named))}"
        }
      </li>
    }
  </ul>
}
