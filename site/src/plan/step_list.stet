// The Plan tab: every step by time, and what will become of it.
import icons { Icon }
import widgets/menus
import ../console
import ../dialogs/modal
import ../sim/rehearsal { Fate, Step }
import ../sim/sundays { Sunday }
import ../sim/ticks { exact_clock }
import ../words
import ./whole_plan

pub view StepList() {
  <div class="plan" tabindex="-1">
    <Tools/>
    if console.ending.steps.is_empty() {
      <p class="hint">"There are no steps yet. Add one, or give an order on the map."</p>
    }
    <ol class="controls steps" aria-label="Steps">
      for index, step in console.ending.steps key index {
        <StepRow index={index} step={step} fate={console.ending.fates[index]}/>
      }
    </ol>
  </div>
}

view Tools() {
  <div class="row plan-tools">
    <button
      class="small"
      disabled={console.first_open_minute is none}
      on.click={modal.open(:new_step)}
    >
      <Icon name={icons.plus}/>
      "Add a step"
    </button>
    <button class="small" on.click={modal.open(:sheet)}>
      <Icon name={icons.printer}/>
      "Sheet"
    </button>
    <menus.Menu class="ghost small end" disabled={console.ending.steps.is_empty()}>
      view label() { "Copy to…" }
      for sunday in Sunday.all.filter(other => other != console.morning.sunday) {
        <menus.MenuItem on.click={whole_plan.copy_plan(sunday)}>{sunday.title}</menus.MenuItem>
      }
    </menus.Menu>
    <button class="ghost small" on.click={whole_plan.clear_plan()}>"Clear plan"</button>
  </div>
}

view StepRow(index: Size, step: Step, fate: Fate) {
  live name = words.step_name(step)
  live can_change = console.rehearsal.can_change(index)
  live goes_wrong = fate is :skipped(_) | :dropped(_) | :emptying

  // The keyboard goes on to the step that takes this one's place.
  fn delete() {
    console.edit_plan(:delete(index))
    if index < console.ending.steps.size { Window.focus("delete-step-{index}") }
  }

  <li class.past={not @can_change} class.skipped={fate is :skipped(_)}>
    <time>{exact_clock(step.at)}</time>
    <span>
      <span class="order">{words.order_name(step.order)}</span>
      <small class.warning={@goes_wrong}>{words.fate(step, fate, console.morning.now)}</small>
    </span>
    if @can_change {
      <button
        class="ghost icon small retime"
        aria-label="Retime {@name}"
        data-tip="Retime"
        disabled={console.first_open_minute is none}
        on.click={modal.open(:retime(index))}
      >
        <Icon name={icons.clock}/>
      </button>
      // A deletion moves another step under the pointer. With the key, that one has a new button,
      // and the page drops the rest of a double click or tap that lands on it.
      <button
        key={console.ending.steps.size}
        id="delete-step-{index}"
        class="ghost icon small delete"
        aria-label="Delete {@name}"
        data-tip="Delete"
        on.click={delete()}
      >
        <Icon name={icons.trash_2}/>
      </button>
    }
  </li>
}
