const level_plan = List.filled(240, 3000)

test "the mud meets the spade, within its limits, and is left alone further off" {
  (height, reached) = each((5.0, 5000), (1.0, 1000), (30.0, 7500), (-4.0, 500))
  plan = shaped(level_plan, Point(24.1, height))
  expect plan[120] == reached and plan[115] == plan[125]
  expect plan[..100] == level_plan[..100] and plan[141..] == level_plan[141..]
}

test "one long move digs an unbroken trench, and stops at the quays" {
  plan = stroked(level_plan, Point(-5.0, 1.0), Point(55.0, 1.0))
  expect plan[20..220].all(bed => 1000 <= bed <= 1020)
  expect plan[19] == 3000 and plan[220] == 3000
}

test "on a level bottom, a lift shapes the mud just as a press of the spade does" {
  (rise, height) = each((500, 3.5), (-500, 2.5))
  expect lifted(level_plan, 120, rise) == shaped(level_plan, Point(24.1, height))
}
