// The column beside the map.
import widgets/tabs
import ../plan/step_list { StepList }
import ./section_table { SectionTable }
import ./forecast_card { ForecastCard }
import ./lane_list { LaneList }
import ./post_list { PostList }

table Topic  | title: Str {
  sections   | "Sections"
  lanes      | "Lanes"
  volunteers | "Volunteers"
  plan       | "Plan"
}

pub view Panel() {
  var topic = Topic.sections

  <aside class="panel">
    <ForecastCard/>
    <tabs.Tabs
      id="topics"
      aria-label="Details"
      items={Topic.all}
      selected={@topic}
      on.select={@topic = value}
    >
      view label(item) { {item.title} }
    </tabs.Tabs>
    <tabs.Panel id="topics" class="tab-body" key={@topic}>
      match @topic {
        :sections => <SectionTable/>
        :lanes => <LaneList/>
        :volunteers => <PostList/>
        :plan => <StepList/>
      }
    </tabs.Panel>
  </aside>
}
