import widgets/toasts
import widgets/tooltips
import ./commands
import ./controls
import ./fleet_list { FleetList }
import ./logbook { Hint, Logbook }
import ./stage { PoolLevels, Stage }
import ./tide_chart { TideChart }
import ./toolbar { Toolbar }

view Page() {
  <main class="light" on.keydown={commands.press_key(event)} on.keyup={controls.release_key(event)}>
    <div class="stage">
      <Stage/>
      <header>
        <h1>"Wind in the Harbor"</h1>
        <Hint/>
        <p class="boat-hint">"You can drag the boats, too."</p>
      </header>
    </div>
    <PoolLevels/>
    <p class="turn-sideways">"Turn your phone sideways for a bigger harbor."</p>
    <Toolbar/>
    <div class="panels">
      <TideChart/>
      <FleetList/>
      <Logbook/>
    </div>
    <toasts.ToastList/>
    <tooltips.Tooltips/>
  </main>
}
