import ../console
import ../sim/rehearsal { Minute, every_minute }
import ../sim/ticks { clock, minute }

pub view TimeField(edit time: Minute) {
  <label>
    "Time"
    <select autofocus value={edit @time}>
      for choice in every_minute {
        <option value={choice} disabled={not console.rehearsal.is_open(choice)}>
          {clock(choice * minute)}
        </option>
      }
    </select>
  </label>
}

// The minute that's wanted, or else the first that hasn't passed. If they all have, the console
// will refuse it.
pub fn nearest_open(wanted: Minute) -> Minute { max(wanted, console.first_open_minute else wanted) }
