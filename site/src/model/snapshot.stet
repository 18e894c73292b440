// What's kept of a harbor, whether it's saved in the browser or left for another: its mud, its
// water, where the mud is going and its boats.
import json { Json }
import ./basin { Basin, column_count }
import ./harbor { original_boats }
import ./layouts { Layout, is_quay }
import ./saved_boat { SavedBoat }
import ./spade

// One that was saved before the boats could be handled has none.
pub data Snapshot { basin: Basin, plan: List<Int>, boats: List<SavedBoat> = [] }
pub Snapshot is Json { is_saved = true }

data Boatless { basin: Basin, plan: List<Int> }
Boatless is Json { is_saved = true }

// Boats that can't be read are left out, so that the mud and the water are kept.
pub fn Snapshot.read(text: Str) -> Snapshot? {
  if json.try_decode<Snapshot>(text) is some(whole) { return whole }
  Boatless { basin, plan } = try json.try_decode<Boatless>(text)
  Snapshot { basin, plan }
}

pub fn Snapshot.original(layout: Layout) -> Snapshot {
  basin = layout.basin()
  Snapshot { plan: basin.beds, basin, boats: original_boats(layout) }
}

// Whether this harbor's mud and water could have been left so. A saved snapshot may have been
// damaged.
pub fn Snapshot.fits(self, layout: Layout) -> Bool {
  claim result == is_sound(self, layout)

  original = layout.basin()
  water = original.depths.sum()

  // A huge depth is refused before it can overflow the sum.
  @basin.depths.all(depth => depth <= water)
    and @basin.depths.sum() == water
    and could_be_dug(@basin.beds, original)
    and could_be_dug(@plan, original)
}

fn could_be_dug(beds: [Int], original: Basin) -> Bool {
  if beds.size != column_count { return false }
  for column, bed in beds {
    is_possible = if is_quay(column) { bed == original.beds[column] } else { spade.can_reach(bed) }
    if not is_possible { return false }
  }

  true
}

pub spec fn is_sound(snapshot: Snapshot, layout: Layout) -> Bool {
  snapshot.basin.depths.sum() == layout.basin().depths.sum()
    and is_sound_bottom(snapshot.basin.beds, layout)
    and is_sound_bottom(snapshot.plan, layout)
}

// The quays are as they were built, and the mud between them is from 0.5 m to 7.5 m high.
pub spec fn is_sound_bottom(beds: [Int], layout: Layout) -> Bool {
  beds.size == 240 and every column, bed in beds {
    if 20 <= column < 220 { 500 <= bed <= 7500 } else { bed == layout.basin().beds[column] }
  }
}

// Saving a harbor and reading it again changes no column and no boat.
pub proof fn reads_back(snapshot: Snapshot) {
  claim Snapshot.read(json.encode(snapshot)) == snapshot
}
