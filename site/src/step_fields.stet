// The editor's list of steps, and the dialog that fills it from a document.
import editing { Draft }
import icons { Icon }
import messages { translate }
import extra/sortable { Sortable }
import widgets/dialog
import ../../share/comparison { Line }
import ../../share/pasted_text { PastedLine }
import ../../share/steps { Step }
import ./step_line { Tags }
import ./words { say }

pub fn as_typed(row: Draft<Step>) -> Step {
  Step {
    id: row.id.value() else 0,
    text: row.text.text(),
    is_critical: row.is_critical.value() == true,
  }
}

pub fn new_id() -> Int { Random.below(1 << 50) }

pub fn add_step(edit rows: Draft<List<Step>>) {
  id = new_id()
  rows.add().id.set(id)
  Window.focus("step-{id}")
}

pub view StepFields(edit rows: Draft<List<Step>>, lines: [Line]) {
  live typed = @rows.map(row => as_typed(row))
  live numbers = steps.numbers_of(@typed)

  if @typed.is_empty() {
    <p class="empty">{translate("Add the first step, or paste the whole procedure.")}</p>
  }
  <Sortable
    class="step-fields"
    items={@typed}
    id={step => step.id}
    name={step => step.text}
    label={translate("Steps")}
    by_handle_only={true}
    on.move={
      moved = @rows.remove(value.from.index)
      @rows.insert(value.to.index, moved)
    }
  >
    view row(step) {
      at = @typed.find_where(it => it.id == step.id) else return
      <StepField
        row={edit @rows[at]}
        id={step.id}
        number={@numbers[at]}
        line={copy lines.first_where(line => line.number is not none and line.step.id == step.id)}
        on.remove={@rows.retain(it => it.id.value() != step.id)}
      />
    }
  </Sortable>
}

view StepField(edit row: Draft<Step>, id: Int, number: Int?, line: Line?, on.remove) {
  <div class="step-field">
    <span class="step-number">
      if number is some(shown) { {shown} }
    </span>
    <div class="step-body">
      <textarea
        id="step-{id}"
        rows="1"
        aria-label={number.map(it => say(:step(it))) else translate("Blank row")}
        value={edit @row.text}
      ></textarea>
      if line is some(found) and not found.changes.is_empty() { <Tags line={found}/> }
    </div>
    <label class="critical-switch">
      <input
        type="checkbox"
        aria-label={
          number.map(it => say(:step_is_critical(it))) else translate("The blank row is critical")
        }
        checked={edit @row.is_critical}
      />
      {translate("Critical")}
    </label>
    <button
      type="button"
      class="ghost icon"
      aria-label={number.map(it => say(:remove_step(it))) else translate("Remove the blank row")}
      on.click={on.remove()}
    >
      <Icon name={icons.trash_2}/>
    </button>
  </div>
}

pub view PasteDialog(published: [Step], on.steps: List<Text>, on.close) {
  var pasted = ""
  live lines = pasted_text.pasted_lines(@pasted, published)
  live found = pasted_text.texts_of(@lines)

  <dialog.Dialog
    class="paste"
    aria-label={translate("Paste from a document")}
    on.close={on.close()}
  >
    <h2>{translate("Paste from a document")}</h2>
    <form
      on.submit={
        on.steps(@found)
        on.close()
      }
    >
      <p class="muted">
        {translate(
          "This replaces the draft's steps. Their numbers are dropped, and steps that are recognized keep their critical marks."
        )}
      </p>
      <label>
        {translate("One step on each line")}<textarea value={edit @pasted} autofocus></textarea>
      </label>
      if not @lines.is_empty() { <PastedLines lines={@lines}/> }
      if @found.size > steps.max_steps {
        <p class="danger">{say(:too_many_steps(steps.max_steps))}</p>
      }
      <footer>
        <button type="button" on.click={on.close()}>{translate("Cancel")}</button>
        <button class="primary" disabled={not (1 <= @found.size <= steps.max_steps)}>
          {say(:use_steps(@found.size))}
        </button>
      </footer>
    </form>
  </dialog.Dialog>
}

view PastedLines(lines: [PastedLine]) {
  <div>
    <p class="muted">{translate("Check each line. What's struck out is dropped.")}</p>
    <ol class="steps pasted">
      for at, line in lines key at {
        <li class="step">
          <span class="step-number">
            if line.text.is_empty() { "–" } else { "{lines[..=at].count(it => it.text != "")}" }
          </span>
          <div class="step-body">
            <p class="step-text">
              if line.dropped != "" { <del>{line.dropped}</del> }{line.text}
            </p>
            if line.text.is_empty() {
              <p><span class="badge">{translate("Not a step")}</span></p>
            } else if line.begins_with_digit() {
              <p>
                <span class="badge warning">
                  <Icon name={icons.triangle_alert}/>{translate("Begins with a number")}
                </span>
              </p>
            }
          </div>
        </li>
      }
    </ol>
  </div>
}
