// Choosing which Sunday to play.
import widgets/dialog
import ../best
import ../plan/whole_plan
import ../sim/sundays { Sunday, crowd }
import ./modal
import ./stars { Stars }

pub view SundayPicker() {
  <dialog.Dialog aria-label="Choose a Sunday" on.close={modal.close()}>
    <h2>"Choose a Sunday"</h2>
    <p class="muted">"It starts at 10:30, with the plan that you last had for it."</p>
    <div class="sundays">
      for sunday in Sunday.all {
        <button
          class="plain"
          aria-label="Play {sunday.title}"
          on.click={whole_plan.choose_sunday(sunday)}
        >
          <span>
            <strong>{sunday.title}</strong>
            <span>{sunday.blurb}</span>
            <small>"{crowd(sunday).leaving} cars out, {crowd(sunday).arriving} in"</small>
          </span>
          if best.stars_for(sunday) is some(count) { <Stars count={count}/> }
        </button>
      }
    </div>
    <footer><button on.click={modal.close()}>"Cancel"</button></footer>
  </dialog.Dialog>
}
