import test_tabs { css, wait }
import ./helpers { open_harbor }

with test_tabs

test "a feat is announced once, moves the hint on, and outlasts a reset and a reload" {
  tab = open_harbor()
  expect tab.texts(css(".score")) == ["0 of 8"]
  expect tab.has_text(css(".hint"), "Drag across the sky")
  tab.click("Blow east")
  wait(4s)
  expect tab.count(css(".toast"), showing: "Logged: Put a boat on the mud") == 1
  expect tab.has_text(css(".hint"), "Now let go")
  tab.click("Reset")
  tab.reload()
  expect tab.texts(css(".score")) == ["1 of 8"]
  expect tab.texts(css(".feats .done")) == ["Put a boat on the mud (done)"]
}

test "a feat is still announced just once when the browser can't save it" {
  tab = open_harbor()
  tab.set_storage_full(true)
  tab.click("Blow east")
  wait(4s)
  expect tab.count(css(".toast"), showing: "Logged") == 1 and tab.texts(css(".score")) == ["1 of 8"]
}
