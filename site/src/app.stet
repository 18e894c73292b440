import ./controls
import ./fleet_list { FleetList }
import ./stage { Stage }
import ./toolbar { Toolbar }

view Page() {
  <main class="light" on.keydown={controls.press_key(event)} on.keyup={controls.release_key(event)}>
    <div class="stage">
      <Stage/>
      <header>
        <h1>"Wind in the Harbor"</h1>
        <p>"Drag across the sky, and hold. Then let go."</p>
      </header>
    </div>
    <Toolbar/>
    <div class="panels">
      <FleetList/>
    </div>
  </main>
}
