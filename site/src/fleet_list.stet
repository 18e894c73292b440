import icons { Icon }
import ./model/boat { Boat, Order }
import ./model/fleet { Vessel }
import ./world

pub view FleetList() {
  <section aria-labelledby="boats">
    <h2 id="boats">"Boats"</h2>
    <ul class="fleet">
      for boat in world.current.harbor.boats key boat.vessel {
        <li class={boat.vessel.name}>
          <span>{boat.vessel.title}</span>
          <span class="state" class.aground={boat.footing.is_aground}>{describe(boat)}</span>
          <Handles boat={boat}/>
        </li>
      }
    </ul>
  </section>
}

view Handles(boat: Boat) {
  (label, order) = if boat.is_fast() {
    ("Cast off", Order.cast_off)
  } else {
    ("Make fast", Order.make_fast)
  }

  <div class="handles">
    <HaulButton vessel={boat.vessel} order={:haul_west} way="west">
      <Icon name={icons.chevron_left}/>
    </HaulButton>
    <button
      class="small moor"
      aria-label="{label} {boat.vessel.title}"
      on.click={world.give_order(boat.vessel, order)}
    >
      {label}
    </button>
    <HaulButton vessel={boat.vessel} order={:haul_east} way="east">
      <Icon name={icons.chevron_right}/>
    </HaulButton>
  </div>
}

view HaulButton(vessel: Vessel, order: Order, way: Str, children: view()) {
  <button
    class="small icon"
    aria-label="Haul {vessel.title} {way}"
    data-tip="Haul a meter {way}"
    on.click={world.give_order(vessel, order)}
  >
    children()
  </button>
}

fn describe(boat: Boat) -> Text {
  if boat.footing.is_aground {
    return "aground, tilted {boat.angle().abs().to_degrees().to_fixed(0)}°"
  }

  if not boat.is_fast() { return "adrift" }
  if boat.is_tugging() { "tugging at her line" } else { "afloat" }
}
