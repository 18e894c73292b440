// Things to try, which the logbook ticks off. They're in the order in which the page suggests them.
import ./basin { column_count }
import ./boat { Boat }
import ./fleet { Vessel }
import ./harbor { Harbor }
import ./layouts { Layout, quay_columns }

pub table Feat | title: Str {
  ground       | "Put a boat on the mud"
  time         | "Time the false tide"
  perch        | "Leave a pool above 6.30 m"
  trap         | "Trap three pools at once"
  flood        | "Flood a quay"
  strand       | "Ground three boats at once"
  quicken      | "Hurry the rhythm under 8 s"
  slow         | "Slow the rhythm past 18 s"
  free_pip     | "Bring Pip out of her pool"
  raft         | "Raft up all four boats"
}

pub table hint(feat: Feat) -> Str {
  :ground   => "Drag across the sky and hold, until the water piles up."
  :time     => "Blow, then let go, and leave the whole harbor to rock."
  :perch    => "Send a surge over a high bank, and some of it will stay behind."
  :trap     => "Drag the mud up out of the water to build a bank."
  :flood    => "Blow to and fro in time with the water, as you'd push a swing."
  :strand   => "Heap mud under the boats, or take their water away."
  :quicken  => "A short, deep basin rocks quickly. Try a dam."
  :slow     => "Shallow water is slow. Raise the middle to just under the surface."
  :free_pip => "In Old Harbor, cast Pip off, and haul her over her bank on a surge."
  :raft     => "Cast the boats off, bring them close together, and make all four fast."
}

pub fn is_met(feat: Feat, layout: Layout, harbor: Harbor, period: F64?) -> Bool {
  match feat {
    :ground => boats_aground(harbor) >= 1
    :time => period is not none
    :perch => harbor.pools.any(pool => pool.level > 6300)
    :trap => harbor.pools.size >= 3
    :flood => is_quay_flooded(harbor.basin.depths)
    :strand => boats_aground(harbor) >= 3
    :quicken => period is some(seconds) and seconds.round_to(1) < 8.0
    :slow => period is some(seconds) and seconds.round_to(1) > 18.0
    :free_pip => layout == :old_harbor and is_out_of_pool(harbor.boats[Int(Vessel.dinghy)])
    :raft => are_rafted(harbor.boats)
  }
}

fn boats_aground(harbor: Harbor) -> Int { harbor.boats.count(boat => boat.footing.is_aground) }

fn is_out_of_pool(pip: Boat) -> Bool { not pip.footing.is_aground and pip.footing.x > 11_000 }

// All are made fast, with no more than a meter between one's end and the next's.
fn are_rafted(boats: [Boat]) -> Bool {
  for i in 1..boats.size {
    if boats[i].span.west - boats[i - 1].span.east > 1000 { return false }
  }

  boats.all(boat => boat.is_fast())
}

// A splash on the edge isn't enough. The water has to be ankle deep halfway across.
fn is_quay_flooded(depths: [Int]) -> Bool {
  max(depths[quay_columns / 2], depths[column_count - 1 - quay_columns / 2]) >= 80
}
