import ./model/boat { Boat }
import ./world

pub view FleetList() {
  <section aria-labelledby="boats">
    <h2 id="boats">"Boats"</h2>
    <ul class="fleet">
      for boat in world.current.harbor.boats key boat.vessel {
        <li class={boat.vessel.name}>
          <span>{boat.vessel.title}</span>
          <span class="state" class.aground={boat.footing.is_aground}>{describe(boat)}</span>
        </li>
      }
    </ul>
  </section>
}

fn describe(boat: Boat) -> Text {
  if boat.footing.is_aground {
    return "aground, tilted {boat.angle().abs().to_degrees().to_fixed(0)}°"
  }

  if boat.west_line.is_taut or boat.east_line.is_taut { "tugging at her line" } else { "afloat" }
}
