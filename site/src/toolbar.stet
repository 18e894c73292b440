import icons { Icon }
import ./commands { Help }
import ./controls { Heading }
import ./model/gust
import ./model/layouts { Layout }
import ./sound { SoundButton }
import ./world

pub view Toolbar() {
  <div class="toolbar">
    <div class="row" role="group" aria-label="Steady wind">
      <WindButton heading={:west}><Icon name={icons.arrow_left}/>"Blow west"</WindButton>
      <p class="wind">{gust.describe(world.current.harbor.wind)}</p>
      <WindButton heading={:east}>"Blow east"<Icon name={icons.arrow_right}/></WindButton>
    </div>
    <div class="segmented" role="group" aria-label="Harbor">
      for layout in Layout.all {
        <button aria-pressed={world.current.layout == layout} on.click={controls.choose(layout)}>
          {layout.title}
        </button>
      }
    </div>
    <div class="row">
      <button
        class="ghost"
        disabled={not world.current.history.can_undo()}
        on.click={controls.undo()}
      >
        <Icon name={icons.undo_2}/>"Undo"
      </button>
      <button class="ghost" on.click={controls.reset()}>
        <Icon name={icons.refresh_cw}/>"Reset"
      </button>
      <button class="ghost" on.click={controls.still()}>
        <Icon name={icons.equal}/>"Still the water"
      </button>
      <button
        class="ghost icon"
        aria-label="Pause"
        data-tip="Pause"
        aria-pressed={world.current.is_paused}
        on.click={world.set_paused(not world.current.is_paused)}
      >
        <Icon name={icons.pause}/>
      </button>
      <SoundButton/>
      <Help/>
    </div>
  </div>
}

view WindButton(heading: Heading, children: view()) {
  <button
    aria-pressed={controls.steady_wind == heading}
    on.click={controls.toggle_steady_wind(heading)}
  >
    children()
  </button>
}
