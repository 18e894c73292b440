// The gauge's last minute. The chart has a unit across for each reading, and one up for each
// centimeter.
import ./model/tide_scale
import ./world

pub view TideChart() {
  live west = world.current.gauge.readings.map(reading => reading.west)
  live east = world.current.gauge.readings.map(reading => reading.east)
  live scale = tide_scale.fitting((@west + @east).filter_map(level => level))

  <section aria-labelledby="tide">
    <header>
      <h2 id="tide">"Tide gauge"</h2>
      <p class="rhythm">
        if world.current.gauge.rhythm.period is some(period) {
          "Rhythm: " <strong>"{period.to_fixed(1)} s"</strong> " there and back"
        } else {
          "Blow, then let go, to time its rhythm"
        }
      </p>
    </header>
    <p class="legend">
      <span class="west"><span class="sample"></span>"West staff"</span>
      <span class="east"><span class="sample"></span>"East staff"</span>
    </p>
    <div class="chart">
      <div class="scale" aria-hidden="true">
        for height in @scale.marks() { <span>"{height} m"</span> }
      </div>
      <svg
        viewBox="0 {-@scale.top_cm()} 600 {@scale.height_cm()}"
        preserveAspectRatio="none"
        role="img"
        aria-label="The water's level at the two staffs over the last minute"
      >
        for height in @scale.marks() { <path class="rule" d="M0 {-100 * height}H600"/> }
        <path class="west" d={path_through(@west)}/>
        <path class="east" d={path_through(@east)}/>
      </svg>
    </div>
    <p class="times"><span>"A minute ago"</span><span>"Now"</span></p>
  </section>
}

// The line breaks off wherever the staff was dry.
fn path_through(levels: [Int?]) -> Text {
  var path = "", command = "M"
  for i, level in levels {
    if level is some(mm) { path.add("{command}{i} {-mm / 10}") }
    command = if level is none { "M" } else { "L" }
  }

  path
}

expect path_through([6000, 5500, none, 4800]) == "M0 -600L1 -550M3 -480"
