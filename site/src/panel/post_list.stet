// Every place that a volunteer can stand, with a switch for each.
import ../console
import ../sim/morning { every_post }
import ../toggles
import ../words

pub view PostList() {
  <p class="hint">
    "At a gate, a volunteer waves cars in or out. At a crosswalk, one takes people over in groups, and helps that aisle's cars back out."
  </p>
  <ul class="controls">
    for i, post in every_post key i {
      <li>
        <span>{words.post_name(post)}</span>
        <button
          class="small"
          aria-label="Volunteer at {words.post_name(post)}"
          aria-pressed={console.morning.is_staffed(post)}
          disabled={console.morning.is_over()}
          on.click={toggles.toggle_volunteer(post)}
        >
          if console.morning.is_staffed(post) { "Posted" } else { "Post" }
        </button>
      </li>
    }
  </ul>
}
