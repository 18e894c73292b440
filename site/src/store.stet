// Saves the harbors in the browser. Each has its own key, so that damage to one spares the others.
import json { Json }
import ./model/harbor { possible_boats }
import ./model/layouts { Layout }
import ./model/session { Session }
import ./model/snapshot { Snapshot }

const chosen_key = "chosen-harbor"

// What the browser held for a harbor when this tab last read it or wrote it.
data Entry { text: Text?, snapshot: Snapshot }

// How far a harbor has got in a tab that hasn't been touched, from the text that the tab opened.
data Watched { from: Text?, snapshot: Snapshot }
Watched is Json { is_saved = true }

var entries = Map.of(Layout.all, layout => (layout, entry_of(layout, stored_text(layout))))

fn key_of(layout: Layout) -> Text { "harbor/{layout.name}" }

fn stored_text(layout: Layout) -> Text? { Storage.get(:local, key_of(layout)) }

fn entry_of(layout: Layout, text: Text?) -> Entry {
  read = if text is some(found) { Snapshot.read(found) } else { none }
  snapshot = read else Snapshot.original(layout)

  // These are the boats that the harbor opens with, so that opening it isn't a change to save.
  Entry { text, snapshot: Snapshot { ..snapshot, boats: possible_boats(snapshot.boats, layout) } }
}

pub fn open() -> Session {
  var session = Session(:old_harbor)
  for layout, entry in @entries {
    session.choose(layout)
    session.restore(entry.snapshot)
    if Storage.get(:session, key_of(layout)) is some(text)
        and json.try_decode<Watched>(text) is some(watched)
        and watched.from == entry.text {
      session.restore(watched.snapshot)
    }
  }

  session.choose(Layout.from_name(Storage.get(:local, chosen_key) else "") else :old_harbor)
  session
}

pub fn save_choice(layout: Layout) { _ = Storage.set(:local, chosen_key, layout.name) }

// What another tab has saved of a harbor since this one last read it or wrote it.
pub fn take_news(layout: Layout) -> Snapshot? {
  text = stored_text(layout)
  if text == @entries[layout].text { return none }
  @entries[layout] = entry_of(layout, text)
  Snapshot.read(try text)
}

// Saves each harbor that has changed, unless another tab has saved it meanwhile. If the browser
// refuses one, the next call tries it again.
pub fn save(session: Session) {
  for layout in Layout.all {
    (entry, snapshot) = (@entries[layout], session.snapshot(layout))
    if snapshot == entry.snapshot { continue }
    text = json.encode(snapshot)
    if Storage.set_if_unchanged(:local, key_of(layout), entry.text, text) {
      @entries[layout] = Entry { text, snapshot }
      _ = Storage.set(:session, key_of(layout), none)
    }
  }
}

// Saves the harbor on show where only this tab will find it, after a reload.
pub fn save_for_this_tab(session: Session) {
  (entry, snapshot) = (@entries[session.layout], session.snapshot(session.layout))
  if snapshot == entry.snapshot { return }
  text = json.encode(Watched { from: entry.text, snapshot })
  _ = Storage.set(:session, key_of(session.layout), text)
}
