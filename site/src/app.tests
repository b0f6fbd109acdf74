import test_tabs { css, open_tab }
import ./visits { open_example }

with test_tabs

test "a record is still there after a reload" {
  tab = open_example("Modules")
  tab.reload()
  expect tab.texts(css("h1")) == ["Modules"]
}

test "leaving the example leads back to the first screen" {
  tab = open_example("Modules")
  tab.click("Start my own record")
  expect tab.is_visible("Start your own record")
}

test "every screen fits a phone" {
  set_time_limit(120s)
  tab = open_example("Overview")
  tab.resize(360, 740)
  for screen in Screen.all {
    tab.visit("/?screen={screen.name}")
    expect not tab.overflows_horizontally(css("html"))
  }
}
