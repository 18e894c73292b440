// Saves the harbors in the browser. Each has its own key, so that damage to one spares the others.
import json
import ./model/layouts { Layout }
import ./model/session { Session }
import ./model/snapshot { Snapshot }

const chosen_key = "chosen-harbor"

// What the browser held for a harbor when this tab last read it or wrote it.
data Entry { text: Text?, snapshot: Snapshot }

var entries = Map.of(Layout.all, layout => (layout, entry_of(layout, stored_text(layout))))

fn key_of(layout: Layout) -> Text { "harbor/{layout.name}" }

fn stored_text(layout: Layout) -> Text? { Storage.get(:local, key_of(layout)) }

fn entry_of(layout: Layout, text: Text?) -> Entry {
  snapshot = if text is some(found) { json.try_decode<Snapshot>(found) } else { none }
  Entry { text, snapshot: snapshot else Snapshot.original(layout) }
}

pub fn open() -> Session {
  var session = Session(:old_harbor)
  for layout, entry in @entries {
    session.choose(layout)
    session.restore(entry.snapshot)
  }

  session.choose(Layout.from_name(Storage.get(:local, chosen_key) else "") else :old_harbor)
  session
}

pub fn save_choice(layout: Layout) { _ = Storage.set(:local, chosen_key, layout.name) }

// Saves each harbor that has changed. If the browser refuses one, the next call tries it again.
pub fn save(session: Session) {
  for layout in Layout.all {
    snapshot = session.snapshot(layout)
    if snapshot == @entries[layout].snapshot { continue }
    text = json.encode(snapshot)
    if Storage.set(:local, key_of(layout), text) { @entries[layout] = Entry { text, snapshot } }
  }
}
