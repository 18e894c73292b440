// What's kept of a harbor while it isn't on show: its mud, its water and where the mud is going.
import ./basin { Basin }
import ./layouts { Layout }

pub data Snapshot { basin: Basin, plan: List<Int> }

pub fn Snapshot.original(layout: Layout) -> Snapshot {
  basin = layout.basin()
  Snapshot { plan: basin.beds, basin }
}
