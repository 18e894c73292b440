// The basin is a row of columns, each with a bed and some water on it. Heights are in millimeters,
// and a unit of water is a millimeter of depth in one column.
//
// Columns are counted from the west. Gap `g` is on the west side of column `g`, so the first and
// the last gap are the basin's end walls.
import json { Json }
import ./leveling

pub const column_count = 240

pub type Column = Int where 0 <= it < column_count
pub type Gap = Int where 0 <= it <= column_count

pub type Basin { pub readonly beds: List<Int>, pub readonly depths: List<Int> }
  claim @beds.size == column_count and @depths.size == column_count
  claim every depth in @depths { depth >= 0 }

// A text that breaks either claim can't be read.
pub Basin is Json

// Fills every column whose bed is below `level` up to that level.
pub fn Basin.new(beds: [Int], level: Int) -> Basin {
  require beds.size == column_count
  claim result.beds == beds
  claim every column in 0..column_count { result.surface(column) == max(level, beds[column]) }

  Basin { beds, depths: beds.map(bed => max(level - bed, 0)) }
}

// The top of a column's water, or its bed if it's dry.
pub fn Basin.surface(self, column: Column) -> Int { @beds[column] + @depths[column] }

// How much of a column's water stands high enough to cross to its neighbor.
pub fn Basin.spill(self, from: Column, to: Column) -> Int {
  (@surface(from) - @beds[to]).clamp(0, @depths[from])
}

// How deep the water is over a gap, on whichever side it's higher.
pub fn Basin.depth_over(self, gap: Gap) -> Int { max(@spill(gap - 1, gap), @spill(gap, gap - 1)) }

// The height that water has to top to cross a gap. Nothing tops an end wall.
pub fn Basin.sill(self, gap: Gap) -> Int {
  if gap == 0 or gap == column_count { Int.max_value() } else { max(@beds[gap - 1], @beds[gap]) }
}

// Whether a gap is an end wall, or a bank that the water on neither side overtops.
pub fn Basin.is_bank(self, gap: Gap) -> Bool {
  // The rules about pools rest on this, and would say nothing if it found no banks.
  claim result
    == if 0 < gap < column_count {
      every side in gap - 1..=gap {
        @depths[side] == 0 or @beds[side] + @depths[side] <= max(@beds[gap - 1], @beds[gap])
      }
    }

  if gap == 0 or gap == column_count { return true }
  max(@surface(gap - 1), @surface(gap)) <= max(@beds[gap - 1], @beds[gap])
}

// Whether the water from each bank to the next is flat, as nearly as whole units allow.
pub fn Basin.is_level(self) -> Bool {
  claim result == lies_flat(@beds, @depths, 0)

  var start = 0, low = 0, high = 0
  for column in 0..column_count {
    // It's flat so far, and `low` and `high` are the extremes since the last bank, at `start`.
    invariant lies_flat(@beds, @depths[..column], 0)
    invariant 0 <= start <= column and high - low <= 1
    invariant start == 0 or (start < column and holds_back(@beds, @depths, start))
    invariant every gap in start + 1..column { not holds_back(@beds, @depths, gap) }
    invariant every done in start..column { low <= @surface(done) <= high }
    invariant column == 0 or any done in start..column { @surface(done) == low }
    invariant column == 0 or any done in start..column { @surface(done) == high }

    surface = @surface(column)
    if @is_bank(column) { (start, low, high) = (column, surface, surface) }
    (low, high) = (min(low, surface), max(high, surface))
    if high - low > 1 { return false }
  }

  true
}

// Lays each body of water flat. What one can't hold runs over its lower bank.
pub fn Basin.level_out(edit self) {
  claim @beds == old @beds and @depths.sum() == old @depths.sum()
  claim @is_level() and only_overflows(old self, self)

  @depths = leveling.resting_depths(self)
}

// From column `start` on, no two surfaces are over a millimeter apart unless a bank parts them.
pub spec fn lies_flat(beds: [Int], depths: [Int], start: Int) -> Bool {
  require start >= 0 and depths.size <= beds.size

  every east in start..depths.size {
    every west in start..east {
      -1 <= beds[east] + depths[east] - beds[west] - depths[west] <= 1
        or any gap in west + 1..=east { holds_back(beds, depths, gap) }
    }
  }
}

pub spec fn holds_back(beds: [Int], depths: [Int], gap: Int) -> Bool {
  require 0 < gap < depths.size <= beds.size

  max(beds[gap - 1] + depths[gap - 1], beds[gap] + depths[gap]) <= max(beds[gap - 1], beds[gap])
}

// Water has crossed a gap only if the side that it left is still full to the beds on both sides.
pub spec fn only_overflows(before: Basin, after: Basin) -> Bool {
  every gap in 1..column_count {
    top = max(before.beds[gap - 1], before.beds[gap])
    (crossed(before, after, gap) <= 0 or after.surface(gap - 1) >= top)
      and (crossed(before, after, gap) >= 0 or after.surface(gap) >= top)
  }
}

// Moves up to `wanted[gap]` units across each gap, eastward if that's positive, and returns what
// was moved. The claims hold whatever is asked for, so the physics that asks needs no proof.
pub fn Basin.flow(edit self, wanted: [Int]) -> ignorable List<Int> {
  require wanted.size == column_count + 1
  claim @beds == old @beds
  claim @depths.sum() == old @depths.sum()
  claim result.size == column_count + 1
  claim every column in 0..column_count {
    @depths[column] == (old @depths)[column] + result[column] - result[column + 1]
  }

  claim every gap in 1..column_count { is_granted(old self, gap, wanted, result[gap]) }
  claim every gap in 0..=column_count { crossed(old self, self, gap) == result[gap] }
  claim keeps_pools(old self, self) and only_spills(old self, self)

  moves = @allowed_moves(wanted)
  @depths = after_moves(@depths, moves)
  moves
}

// A move is never more than was asked for, and is made in full if the water is there, unless its
// column has to give on both sides.
spec fn is_granted(basin: Basin, gap: Int, wanted: [Int], moved: Int) -> Bool {
  require 0 < gap < column_count and wanted.size == column_count + 1

  is_there = -basin.spill(gap, gap - 1) <= wanted[gap] <= basin.spill(gap - 1, gap)
  if is_there and (wanted[gap] <= 0 or wanted[gap - 1] >= 0) { return moved == wanted[gap] }
  min(wanted[gap], 0) <= moved <= max(wanted[gap], 0)
}

// How much water has gone east across a gap.
pub spec fn crossed(before: Basin, after: Basin, gap: Gap) -> Int {
  before.depths[..gap].sum() - after.depths[..gap].sum()
}

// Whatever lay between two banks has neither gained nor lost a unit.
pub spec fn keeps_pools(before: Basin, after: Basin) -> Bool {
  every east in 0..=column_count {
    every west in 0..east {
      if before.is_bank(west) and before.is_bank(east) {
        after.depths[west..east].sum() == before.depths[west..east].sum()
      }
    }
  }
}

// No more has crossed a gap than stood beside it, above the beds on both sides.
pub spec fn only_spills(before: Basin, after: Basin) -> Bool {
  every gap in 1..column_count {
    top = max(before.beds[gap - 1], before.beds[gap])
    from = if crossed(before, after, gap) > 0 { gap - 1 } else { gap }
    crossed(before, after, gap).abs() <= max(before.beds[from] + before.depths[from] - top, 0)
  }
}

fn Basin.allowed_moves(self, wanted: [Int]) -> List<Int> {
  require wanted.size == column_count + 1
  claim result.size == column_count + 1
  claim every gap in 1..column_count { is_granted(self, gap, wanted, result[gap]) }
  claim every gap in 1..column_count {
    -@spill(gap, gap - 1) <= result[gap] <= @spill(gap - 1, gap)
  }

  claim every gap in 0..=column_count {
    if @is_bank(gap) { result[gap] == 0 }
  }

  claim every column in 0..column_count {
    max(-result[column], 0) + max(result[column + 1], 0) <= @depths[column]
  }

  var moves: List<Int> = [0]
  for gap in 1..column_count {
    // What a column has just sent west can't go east as well.
    sent_west = max(-moves[gap - 1], 0)
    most_east = max(@spill(gap - 1, gap) - sent_west, 0)
    moves.push(wanted[gap].clamp(-@spill(gap, gap - 1), most_east))
  }

  moves.push(0)
  moves
}

fn after_moves(depths: [Int], moves: [Int]) -> List<Int> {
  require moves.size == depths.size + 1
  claim result.size == depths.size
  claim every i in 0..depths.size { result[i] == depths[i] + moves[i] - moves[i + 1] }
  claim every gap in 0..=depths.size {
    result[..gap].sum() == depths[..gap].sum() + moves[0] - moves[gap]
  }

  var after = List<Int>()
  for column, depth in depths { after.push(depth + moves[column] - moves[column + 1]) }

  after
}

// Each column's water rides up or down on its new bed, and is left to run off by itself.
pub fn Basin.reshape(edit self, beds: [Int]) {
  require beds.size == column_count
  claim @beds == beds and @depths == old @depths

  @beds = beds
}
