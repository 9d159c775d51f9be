// The form for a new step. It reaches every place that the hand can, with no dragging.
import widgets/dialog
import ../console
import ../dialogs/modal
import ../map/targets { changes_nothing }
import ../rules/grounds { Gap, Lane, gaps }
import ../rules/layout { Way }
import ../sim/morning { Order, Overrun, every_post }
import ../sim/rehearsal { Minute }
import ../words
import ./time_field { TimeField, nearest_open }

table Kind          | title: Str {
  reverse           | "Reverse a lane"
  call_off          | "Call off reversing a lane"
  put_out_cones     | "Put out cones"
  move_cones        | "Move cones"
  put_away_cones    | "Put away cones"
  post_volunteer    | "Post a volunteer"
  move_volunteer    | "Move a volunteer"
  release_volunteer | "Release a volunteer"
  end_sermon        | "Set the sermon's end"
}

const first_gap: Gap = words.gaps_along(:aisle_b)[0]

// Posts are given by their places in `every_post`.
data Draft {
  kind: Kind = :reverse,
  lane: Lane = :aisle_b,
  way: Way = :against_paint,
  gap: Gap = first_gap,
  next_gap: Gap = first_gap,
  post: Size = 0,
  next_post: Size = 0,
  overrun: Overrun = 0,
}

fn Draft.order(self) -> Order {
  match @kind {
    :reverse => :reverse(@lane, @way)
    :call_off => :call_off(@lane)
    :put_out_cones => :move_cone(none, @gap)
    :move_cones => :move_cone(@gap, @next_gap)
    :put_away_cones => :move_cone(@gap, none)
    :post_volunteer => :move_volunteer(none, every_post[@post])
    :move_volunteer => :move_volunteer(every_post[@post], every_post[@next_post])
    :release_volunteer => :move_volunteer(every_post[@post], none)
    :end_sermon => :run_sermon_over(@overrun)
  }
}

// These outlast the form, since one step is often much like the last.
var draft = Draft {}
var last_time: Minute = 0

pub view NewStep() {
  var time = nearest_open(@last_time)
  live goes_nowhere = changes_nothing(@draft.order())

  fn add() {
    @last_time = @time
    if console.edit_plan(:add(@time, @draft.order())) { modal.close() }
  }

  <dialog.Dialog aria-label="New step" on.close={modal.close()}>
    <h2>"New step"</h2>
    <form on.submit={add()}>
      <div class="field-pair">
        <TimeField time={edit @time}/>
        <label>
          "Order"
          <select value={edit @draft.kind}>
            for kind in Kind.all { <option value={kind.name}>{kind.title}</option> }
          </select>
        </label>
      </div>
      <Details/>
      if @goes_nowhere { <p class="hint">"Choose a different place to move to."</p> }
      <footer>
        <button type="button" on.click={modal.close()}>"Cancel"</button>
        <button class="primary" disabled={@goes_nowhere}>"Add"</button>
      </footer>
    </form>
  </dialog.Dialog>
}

view Details() {
  match @draft.kind {
    :reverse => <div class="field-pair">
      <LaneField label="Lane" lane={@draft.lane} on.choose={@draft.lane = value}/>
      <label>
        "Direction"
        <select value={edit @draft.way}>
          for way in Way.all {
            <option value={way.name}>{words.direction(@draft.lane, way)}</option>
          }
        </select>
      </label>
    </div>
    :call_off => <LaneField label="Lane" lane={@draft.lane} on.choose={@draft.lane = value}/>
    :put_out_cones | :put_away_cones => <GapFields
      labels={("Lane", "Position")}
      gap={edit @draft.gap}
    />
    :move_cones => {
      <GapFields labels={("From lane", "From position")} gap={edit @draft.gap}/>
      <GapFields labels={("To lane", "To position")} gap={edit @draft.next_gap}/>
    }
    :post_volunteer | :release_volunteer => <PostField label="Place" post={edit @draft.post}/>
    :move_volunteer => <div class="field-pair">
      <PostField label="From" post={edit @draft.post}/>
      <PostField label="To" post={edit @draft.next_post}/>
    </div>
    :end_sermon => <label>
      "Ends at"
      <select value={edit @draft.overrun}>
        for minutes in 0..=10 {
          <option value={minutes}>{words.sermon_end(minutes)}</option>
        }
      </select>
    </label>
  }
}

view LaneField(label: Str, lane: Lane, on.choose: Lane) {
  <label>
    {label}
    <select value={lane} on.change={on.choose(value)}>
      for choice in Lane.all { <option value={choice.name}>{choice.title}</option> }
    </select>
  </label>
}

view GapFields(labels: (Text, Text), edit gap: Gap) {
  live lane = gaps[@gap].lane

  <div class="field-pair">
    <LaneField label={labels.0} lane={@lane} on.choose={@gap = words.gaps_along(value)[0]}/>
    <label>
      {labels.1}
      <select value={edit @gap}>
        for choice in words.gaps_along(@lane) {
          <option value={choice}>{words.position(choice)}</option>
        }
      </select>
    </label>
  </div>
}

view PostField(label: Str, edit post: Size) {
  <label>
    {label}
    <select value={edit @post}>
      for i, choice in every_post key i { <option value={i}>{words.post_name(choice)}</option> }
    </select>
  </label>
}
