// One step of a procedure, with whatever has happened to it.
import diff
import icons { Icon }
import messages { translate }
import ../../share/comparison { Line }
import ./words { change_name, say }

pub view StepList(lines: [Line]) {
  <ol class="steps">
    for at, line in lines key at { <StepLine line={line}/> }
  </ol>
}

// This goes in an `<ol class="steps">`.
pub view StepLine(line: Line, children: view()) {
  <li
    class="step"
    class.changed={not line.changes.is_empty()}
    class.critical-change={line.needs_demonstration}
  >
    <span class="step-number">
      if line.number is some(number) { {number} } else { "–" }
    </span>
    <div class="step-body">
      if line.number is none {
        <p class="step-text"><del>{line.step.text}</del></p>
      } else if line.changes.has(:reworded) {
        <Rewording before={line.old_text} after={line.step.text}/>
      } else {
        <p class="step-text">{line.step.text}</p>
      }
      if line.step.is_critical or not line.changes.is_empty() { <Tags line={line}/> }
    </div>
    children()
  </li>
}

pub view Tags(line: Line) {
  <p class="step-tags">
    for change in line.changes key change {
      <span class="badge change-{change.name}">{change_name(change)}</span>
    }
    if line.needs_demonstration {
      <span class="badge danger"><Icon name={icons.eye}/>{translate("Critical change")}</span>
    } else if line.step.is_critical {
      <span class="badge critical-mark">
        <Icon name={icons.triangle_alert}/>{translate("Critical step")}
      </span>
    }
    if line.old_number is some(number) and (line.number is none or line.changes.has(:moved)) {
      <small class="muted">{say(:was_step(number))}</small>
    }
  </p>
}

// The two wordings get a line each, since "70" struck out beside "78" is easily misread.
view Rewording(before: Str, after: Str) {
  runs = diff.words(before, after)

  <p class="step-text">
    for at, run in runs key at {
      if run.kind is :added { <ins>{run.text}</ins> } else if run.kind is :same { {run.text} }
    }
  </p>
  <p class="old-text muted">
    "{translate("Before:")} "
    for at, run in runs key at {
      if run.kind is :removed { <del>{run.text}</del> } else if run.kind is :same { {run.text} }
    }
  </p>
}
