// Where an engineer writes a procedure's next revision.
import drafts
import editing { Draft }
import icons { Icon }
import messages { translate }
import router
import ../../share/comparison
import ../../share/pasting
import ../../share/steps { Step }
import ../../src/drafting
import ./badges { DemandBadge }
import ./coming_views { DraftIsClosed }
import ./layout { Shell }
import ./step_fields { PasteDialog, StepFields, add_step, as_typed, new_id }
import ./words { say }

view DraftScreen(id: Text) at "/procedures/{id}/draft" in Shell {
  live bench = await Server.drafting.open(id)
  var draft = Draft.of(@bench.proposal.draft)
  var is_pasting = false
  live proposed = steps.tidy_all(@draft.steps.map(row => as_typed(row)))
  live compared = comparison.compare(@bench.published, @proposed)

  fn replace_steps(texts: [Text]) {
    pasted = texts.map(text => Step { id: new_id(), text })
    @draft.steps.set(pasting.pasted_over(@bench.published, @proposed, pasted))
  }

  <title>{say(:drafting(@bench.proposal.number))}</title>
  <header>
    <hgroup>
      <h1>{say(:drafting(@bench.proposal.number))}</h1>
      <p><a href="/procedures/{id}">{@bench.station.name}</a>" · {@bench.station.code}"</p>
    </hgroup>
  </header>
  if @bench.coming is some(coming) {
    <DraftIsClosed station_id={id} coming={coming}/>
    return
  }
  <form
    class="with-aside"
    edits={edit @draft}
    key={id}
    on.submit={
      await Server.drafting.save(id, form)
      router.push("/procedures/{id}/review")
    }
  >
    <div class="stack">
      <drafts.Autosave name="procedure"/>
      <StepFields
        rows={edit @draft.steps}
        lines={if @bench.published.is_empty() { [] } else { @compared.lines }}
      />
      <div class="row">
        <button type="button" on.click={add_step(edit @draft.steps)}>
          <Icon name={icons.plus}/>{translate("Add a step")}
        </button>
        <button type="button" class="ghost" on.click={@is_pasting = true}>
          <Icon name={icons.clipboard_paste}/>{translate("Paste from a document")}
        </button>
      </div>
    </div>
    <aside>
      <div class="card stack">
        if not @bench.published.is_empty() {
          <h3>{say(:changed_since(@compared.changed_lines().size, @bench.current))}</h3>
          <div><DemandBadge demand={@compared.demand}/></div>
        }
        <div>
          <label>
            {translate("Note for the operators")}
            <textarea
              rows="3"
              value={edit @draft.note}
              placeholder={translate("Why is it changing?")}
            ></textarea>
          </label>
        </div>
        <button class="primary">{translate("Save and review")}</button>
        <small class="muted">
          {translate("Only engineers see a draft, until it's published.")}
        </small>
      </div>
    </aside>
  </form>
  if @is_pasting {
    <PasteDialog
      published={@bench.published}
      on.steps={replace_steps(value)}
      on.close={@is_pasting = false}
    />
  }
}
