// Where every family has got to. It's also the key to the cars' colors.
import ./console
import ./sim/morning { Morning, Stage }

table Group     | title: Str         | is_first_service: Bool {
  in_church     | "in church"        | true
  lingering     | "lingering"        | true
  with_children | "getting children" | true
  to_the_car    | "going to the car" | true
  driving_out   | "driving out"      | true
  gone          | "gone"             | true
  to_come       | "still to come"    | false
  in_line       | "on the road"      | false
  hunting       | "finding a space"  | false
  walking_in    | "walking in"       | false
  seated        | "seated"           | false
  gave_up       | "gave up"          | false
}

table group_of(stage: Stage) -> Group? {
  :staying                               => none
  :worshipping                           => :in_church
  :lingering                             => :lingering
  :collecting_children                   => :with_children
  :walking_out(_) or :loading            => :to_the_car
  :ready or :backing_out or :driving_out => :driving_out
  :gone                                  => :gone
  :expected or :approaching(_)           => :to_come
  :in_line                               => :in_line
  :hunting                               => :hunting
  :unloading or :walking_in(_)           => :walking_in
  :seated                                => :seated
  :giving_up or :gave_up                 => :gave_up
}

fn tally(morning: Morning) -> List<Int> {
  var counts = List.filled(Group.all.size, 0)
  for family in morning.families {
    if group_of(family.stage) is some(group) { counts[Int(group)] += 1 }
  }

  counts
}

pub view Census() {
  live counts = tally(console.morning)

  <div class="census">
    <Service title="First service" counts={@counts} is_first={true}/>
    <Service title="Second service" counts={@counts} is_first={false}/>
  </div>
}

view Service(title: Str, counts: List<Int>, is_first: Bool) {
  <section class={if is_first { "service-first" } else { "service-second" }}>
    <h2>{title}</h2>
    <ul>
      for group in Group.all.filter(group => group.is_first_service == is_first) {
        <li class.nobody={counts[Int(group)] == 0}>
          <strong>{counts[Int(group)]}</strong> " {group.title}"
        </li>
      }
    </ul>
  </section>
}
