// A chart of how many arriving cars are stopped in line, from 10:30 to 11:00.
import ../sim/morning { LineLength }
import ../sim/ticks { clock, half_hour, minute }

const ticks_per_bar = 10
const bar_width = 4
const width = half_hour / ticks_per_bar * bar_width
const height = 72

// Each bar shows the worst of its twenty seconds, so that a short stop on the road isn't lost.
pub fn bars(lines: [LineLength]) -> List<LineLength> {
  lines[1..].chunks(ticks_per_bar).list().map(stretch => {
    stretch.max_by(line => (line.on_road, line.on_drives)) else panic("a chunk is never empty")
  })
}

// The number of cars at the top of the chart.
pub fn scale(shown: [LineLength]) -> Int {
  tallest = shown.map(bar => bar.on_drives + bar.on_road).max() else 0
  max(tallest.ceil_div(10), 1) * 10
}

fn x_of(tick: Int) -> F64 { F64(tick * bar_width) / F64(ticks_per_bar) }

pub view LineChart(lines: List<LineLength>, now: Int, dismissal: Int) {
  live shown = bars(lines)
  live top = scale(@shown)

  <figure class="line-chart">
    <svg
      viewBox="0 -14 {width} {height + 30}"
      role="img"
      aria-label="Cars stopped in line, from 10:30 to 11:00"
    >
      <rect class="past" width={x_of(now)} height={height}/>
      <path class="rule" d="M 0 0 h {width} M 0 {height} h {width}"/>
      <path class="rule dashed" d="M {x_of(dismissal)} 0 v {height}"/>
      <text class="amen" x={x_of(dismissal) + 4.0} y="12">"Service ends"</text>
      <text class="scale" y="-4">"{@top} cars"</text>
      <Bars shown={@shown} top={@top}/>
      <path class="now" d="M {x_of(now)} 0 v {height + 3}"/>
      for i in 0..=3 {
        <text class="time time-{i}" x={x_of(i * 10 * minute)} y={height + 14}>
          {clock(i * 10 * minute)}
        </text>
      }
    </svg>
    <figcaption>
      <span class="key on-drives">"Stopped on the drives"</span>
      <span class="key on-road">"Stopped on the road"</span>
    </figcaption>
  </figure>
}

// These are drawn upward, in units of one car.
view Bars(shown: List<LineLength>, top: Int) {
  <g transform="translate(0 {height}) scale(1 {-F64(height) / F64(top)})">
    for i, bar in shown key i {
      <rect class="on-drives" x={i * bar_width} width={bar_width - 1} height={bar.on_drives}/>
      <rect
        class="on-road"
        x={i * bar_width}
        y={bar.on_drives}
        width={bar_width - 1}
        height={bar.on_road}
      />
    }
  </g>
}
