// The page as a whole.
import test_tabs
import ./helpers { open_harbor, shows_mud, shows_water }

with test_tabs

test "the page opens on level water, six meters up, over the old harbor's mud" {
  tab = open_harbor()
  for x in [5.0, 23.0, 34.0] {
    expect shows_water(tab, x, 5.7) and not shows_water(tab, x, 6.3)
  }

  expect shows_mud(tab, 27.0, 1.8) and shows_water(tab, 27.0, 2.3)
  expect shows_mud(tab, 10.0, 6.3)
}

test "random use doesn't break the page" {
  set_time_limit(3m)
  open_harbor().run_random_steps(25)
}
