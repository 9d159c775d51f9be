// How to run the lot.
import widgets/dialog
import widgets/shortcuts
import ../keys
import ./modal

pub view Help() {
  <dialog.Dialog class="help" aria-label="How it works" on.close={modal.close()}>
    <h2 tabindex="-1" autofocus>"How it works"</h2>
    <p>
      "The first service lets out at 10:35, and the second begins at 11:00. Get one out and the other in, without a line on County Road. The forecast follows every change that you make."
    </p>
    <dl class="tools">
      <dt>"Lanes"</dt>
      <dd>
        "Click one to reverse it. It closes, empties, and then turns round. The drives can be reversed too."
      </dd>
      <dt>"Cones"</dt>
      <dd>
        "Drag them across a lane, or onto the grass to put them away. They can't cut a car off from every exit, or block the emergency lane."
      </dd>
      <dt>"Volunteers"</dt>
      <dd>"Drag one to a gate or a crosswalk, where cars then needn't stop to look."</dd>
      <dt>"Sermon"</dt>
      <dd>"Let it run up to ten minutes long. The lot empties later, but people linger less."</dd>
      <dt>"Plan"</dt>
      <dd>
        "Each order becomes a timed step in the Plan tab, where you can add more, retime them, and print a sheet for the volunteers. Until the clock moves, only your last try with each thing is kept. Start over plays the steps again from 10:30."
      </dd>
      <dt>"Cars"</dt>
      <dd>
        "Purple ones came for the first service, gold for the second, and gray for both. A letter shows where one was sent, and a blue dot that it needs an accessible space."
      </dd>
    </dl>
    <shortcuts.Sheet commands={keys.commands}/>
    <footer><button class="primary" on.click={modal.close()}>"Got it"</button></footer>
  </dialog.Dialog>
}
