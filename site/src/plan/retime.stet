// Moving a step to another time.
import widgets/dialog
import ../console
import ../dialogs/modal
import ../sim/ticks { minute }
import ../words
import ./time_field { TimeField, nearest_open }

pub view Retime(index: Size) {
  live step = console.ending.steps[index]
  var time = nearest_open(@step.at / minute)

  <dialog.Dialog aria-label="Retime a step" on.close={modal.close()}>
    <h2>"Retime a step"</h2>
    <p>{words.step_name(@step)}</p>
    <form on.submit={if console.edit_plan(:retime(index, @time)) { modal.close() }}>
      <TimeField time={edit @time}/>
      <p class="hint">"It will go after any other steps at that time."</p>
      <footer>
        <button type="button" on.click={modal.close()}>"Cancel"</button>
        <button class="primary">"Retime"</button>
      </footer>
    </form>
  </dialog.Dialog>
}
