import test_tabs { css, wait }
import ./helpers { open_dock, open_harbor, reload }

with test_tabs

test "a feat is announced once, moves the hint on, and outlasts a reset and a reload" {
  tab = open_harbor()
  expect tab.texts(css(".score")) == ["0 of 10"]
  expect tab.has_text(css(".hint"), "Drag across the sky")
  tab.click("Blow east")
  wait(4s)
  expect tab.count(css(".toast"), showing: "Logged: Put a boat on the mud") == 1
  expect tab.has_text(css(".hint"), "Blow, then let go")
  tab.click("Reset")
  tab.reload()
  expect tab.texts(css(".score")) == ["1 of 10"]
  expect tab.texts(css(".feats .done")) == ["Put a boat on the mud (done)"]
}

test "a feat is still announced just once when the browser can't save it" {
  tab = open_harbor()
  tab.set_storage_full(true)
  tab.click("Blow east")
  wait(4s)
  expect tab.count(css(".toast"), showing: "Logged") == 1
    and tab.texts(css(".score")) == ["1 of 10"]
}

test "the page warns that it can't save the logbook, but not that it can't save a harbor" {
  set_time_limit(2m)
  warning = "Your changes couldn't be saved on this device."
  tab = open_dock()
  tab.set_storage_full(true)
  tab.press("s")
  always(() => not tab.screen().contains(warning), () => wait(3s))
  tab.click("Old Harbor")
  tab.click("Blow east")
  wait(5s)
  expect tab.texts(css(".score")) == ["1 of 10"] and tab.screen().contains(warning)
}

test "the last feat fills the logbook, and the line in the sky says so" {
  set_time_limit(2m)
  tab = open_harbor()
  tab.store(
    :local,
    "logbook",
    `{"done":["time","perch","trap","flood","strand","quicken","slow","free_pip","raft"]}`,
  )
  reload(tab)
  expect tab.texts(css(".score")) == ["9 of 10"]
  tab.click("Blow east")
  wait(5s)
  expect tab.texts(css(".score")) == ["10 of 10"]
  expect tab.texts(css(".hint")) == ["Your logbook is full. Drag the sky or the mud as you please."]
}
