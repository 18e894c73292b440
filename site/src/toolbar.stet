import icons { Icon }
import ./controls { Heading }
import ./model/gust
import ./world

pub view Toolbar() {
  <div class="toolbar">
    <div class="row" role="group" aria-label="Steady wind">
      <WindButton heading={:west}><Icon name={icons.arrow_left}/>"Blow west"</WindButton>
      <p class="wind">{gust.describe(world.harbor.wind)}</p>
      <WindButton heading={:east}>"Blow east"<Icon name={icons.arrow_right}/></WindButton>
    </div>
  </div>
}

view WindButton(heading: Heading, children: view()) {
  <button
    aria-pressed={controls.steady_wind == heading}
    on.click={controls.toggle_steady_wind(heading)}
  >
    children()
  </button>
}
