// The feats that have been done, which are kept in the browser.
import icons { Icon }
import json { Json }
import storage
import widgets/toasts
import ./model/feats { Feat, hint, is_met }
import ./world

// Feats are saved by name, so that one can be dropped without spoiling anyone's logbook.
data Entries { done: List<Text> = [] }
Entries is Json

live saved = storage.slot("logbook", Entries {})
live remaining = Feat.all.filter(feat => not @saved.value.done.has(feat.name))

pub fn tick_off_feats() {
  met = @remaining.filter(
    feat => is_met(
      feat, world.current.layout, world.current.harbor, world.current.gauge.rhythm.period,
    )
  )
  for feat in met {
    @saved.change(it => it.done.push(feat.name))
    toasts.show("Logged: {feat.title}", kind: :success, duration: 3s)
  }
}

pub view Hint() {
  <p class="hint">
    if @remaining.first() is some(feat) {
      {hint(feat)}
    } else {
      "Your logbook is full. Drag the sky or the mud as you please."
    }
  </p>
}

pub view Logbook() {
  <section aria-labelledby="logbook">
    <header>
      <h2 id="logbook">"Logbook"</h2>
      <p class="score">"{Feat.all.size - @remaining.size} of {Feat.all.size}"</p>
    </header>
    <ul class="feats">
      for feat in Feat.all {
        is_done = not @remaining.has(feat)
        <li class.done={is_done} tabindex="0" data-tip={hint(feat)}>
          <Icon name={if is_done { icons.circle_check_big } else { icons.circle_dashed }}/>
          {feat.title}
          if is_done { <span class="sr-only">"(done)"</span> }
        </li>
      }
    </ul>
  </section>
}
