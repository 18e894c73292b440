import ./model/boat { Boat, Order }
import ./world

pub view FleetList() {
  <section aria-labelledby="boats">
    <h2 id="boats">"Boats"</h2>
    <ul class="fleet">
      for boat in world.current.harbor.boats key boat.vessel {
        <li class={boat.vessel.name}>
          <span>{boat.vessel.title}</span>
          <span class="state" class.aground={boat.footing.is_aground}>{describe(boat)}</span>
          <Handles boat={boat}/>
        </li>
      }
    </ul>
  </section>
}

view Handles(boat: Boat) {
  (label, order) = if boat.is_fast() {
    ("Cast off", Order.cast_off)
  } else {
    ("Make fast", Order.make_fast)
  }

  <button
    class="small moor"
    aria-label="{label} {boat.vessel.title}"
    on.click={world.give_order(boat.vessel, order)}
  >
    {label}
  </button>
}

fn describe(boat: Boat) -> Text {
  if boat.footing.is_aground {
    return "aground, tilted {boat.angle().abs().to_degrees().to_fixed(0)}°"
  }

  if not boat.is_fast() { return "adrift" }
  if boat.is_tugging() { "tugging at her line" } else { "afloat" }
}
