// The gauge's last minute. The chart has a unit across for each reading, and one up for each
// centimeter.
import ./world

const marked_meters = [9, 8, 7, 6, 5, 4, 3]

pub view TideChart() {
  live west = path_through(world.current.gauge.readings.map(reading => reading.west))
  live east = path_through(world.current.gauge.readings.map(reading => reading.east))

  <section aria-labelledby="tide">
    <header>
      <h2 id="tide">"Tide gauge"</h2>
      <p class="rhythm">
        if world.current.gauge.rhythm.period is some(period) {
          "Rhythm: " <strong>"{period.to_fixed(1)} s"</strong> " there and back"
        } else {
          "Let it rock freely to time its rhythm"
        }
      </p>
    </header>
    <div class="chart">
      <div class="scale" aria-hidden="true">
        for height in marked_meters { <span>"{height} m"</span> }
      </div>
      <svg
        viewBox="0 -950 600 700"
        preserveAspectRatio="none"
        role="img"
        aria-label="The water's level in two berths over the last minute"
      >
        for height in marked_meters { <path class="rule" d="M0 {-100 * height}H600"/> }
        <path class="west" d={@west}/>
        <path class="east" d={@east}/>
      </svg>
    </div>
    <p class="legend">
      <span>"A minute ago"</span>
      <span class="west">"Under Curlew"</span>
      <span class="east">"Under Dunlin"</span>
      <span>"Now"</span>
    </p>
  </section>
}

// The line breaks off wherever the berth was dry.
fn path_through(levels: [Int?]) -> Text {
  var path = "", command = "M"
  for i, level in levels {
    if level is some(mm) { path.add("{command}{i} {-mm / 10}") }
    command = if level is none { "M" } else { "L" }
  }

  path
}

expect path_through([6000, 5500, none, 4800]) == "M0 -600L1 -550M3 -480"
