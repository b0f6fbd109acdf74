import test_tabs { css, open_tab }
import ./visits { open_example }

with test_tabs

test "a record is still there after a reload" {
  tab = open_example("Modules")
  tab.reload()
  expect tab.texts(css("h1")) == ["Modules"]
}

test "leaving the example leads back to the first screen" {
  tab = open_example("Modules")
  tab.click("Start my own record")
  expect tab.is_visible("Start your own record")
}
