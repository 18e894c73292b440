import random
import ./basin { basin_of }

// The first columns are as given, and the rest are high and dry.
fn trough(beds: [Int], depths: [Int]) -> Basin {
  basin_of(column => beds.get(column) else (1000 + column), column => depths.get(column) else 0)
}

fn rested(beds: [Int], depths: [Int]) -> List<Int> {
  resting_depths(trough(beds, depths))[..beds.size]
}

test "a wave is laid flat, and covers the shore that it had bared" {
  expect rested([40, 10, 0, 10], [0, 0, 50, 90]) == [10, 40, 50, 40]
  expect rested([90, 10, 0, 10], [10, 0, 50, 10]) == [0, 20, 30, 20]
  expect rested([90, 10, 0, 10], [0, 0, 0, 0]) == [0, 0, 0, 0]
}

test "units that are left over make a step of a millimeter" {
  expect rested([0, 0, 0, 0], [0, 0, 0, 42]) == [11, 11, 10, 10]
}

test "each side of a bank keeps its own water, even if a wave stands above the bank" {
  expect rested([0, 0, 50, 0, 0], [10, 10, 0, 80, 0]) == [10, 10, 0, 40, 40]
}

test "what a side can't hold runs over its bank, and may drown it" {
  expect rested([0, 0, 50, 0, 0], [10, 10, 0, 20, 100]) == [20, 20, 0, 50, 50]
  expect rested([0, 0, 50, 0, 0], [100, 20, 0, 10, 10]) == [50, 50, 0, 20, 20]
  expect rested([0, 0, 50, 0, 0], [10, 10, 0, 30, 200]) == [60, 60, 10, 60, 60]
}

test "an overflow goes over the lower bank, and fills each hollow before the next" {
  expect rested([0, 30, 0, 40, 0, 50, 0], [0, 0, 0, 0, 80, 0, 0]) == [10, 0, 30, 0, 40, 0, 0]
  expect rested([0, 50, 0, 40, 0, 30, 0], [0, 0, 80, 0, 0, 0, 0]) == [0, 0, 40, 0, 30, 0, 10]
}

test "a surge that's only partway across a level top runs back" {
  expect rested([0, 50, 50, 50, 50, 0], [20, 9, 5, 0, 0, 10]) == [34, 0, 0, 0, 0, 10]
  expect rested([0, 50, 50, 50, 50, 0], [10, 0, 0, 5, 9, 20]) == [10, 0, 0, 0, 0, 34]
}

test "a slope of a millimeter in each column isn't level, and nor is a film on a ledge" {
  expect trough([0, 0, 0], [6, 5, 6]).is_level() and trough([0, 9, 0], [8, 0, 2]).is_level()
  expect not trough([0, 0, 0], [4, 5, 6]).is_level() and not trough([9, 0], [1, 2]).is_level()
}

// Pours the water in a unit at a time, each where it was. A unit goes to the nearest place that's
// lower, if it can get there along the level.
fn trickled(beds: [Int], depths: [Int]) -> List<Int> {
  var tops: List<Int> = beds
  for start, depth in depths {
    for _ in 0..depth {
      var at = start
      while (fall_from(tops, at, -1) else fall_from(tops, at, 1)) is some(lower) { at = lower }
      tops[at] += 1
    }
  }

  List.filled_by(beds.size, i => tops[i] - beds[i])
}

fn fall_from(tops: [Int], start: Int, heading: Int) -> Int? {
  var at = start
  while tops.get(at) == tops[start] { at += heading }
  if (try tops.get(at)) < tops[start] { at } else { none }
}

// No two beds are alike and no ridge's own top is wet, or its water could go either way.
test "the water lies as it would if it trickled there a unit at a time" (seed: u16) {
  var dice = random.new(Int(seed)), beds = List.filled_by(12, i => 10 * i)
  dice.shuffle(edit beds)
  most = 1 + dice.below(120)
  depths = List.filled_by(12, i => {
    is_ridge = 0 < i < 11 and beds[i] > max(beds[i - 1], beds[i + 1])
    if is_ridge { 0 } else { dice.below(most) }
  })

  expected = trickled(beds, depths)
  for i, depth in rested(beds, depths) { expect (depth - expected[i]).abs() <= 1 }
}
