import test_tabs { css }
import ../visits { open_example }

test "the chart has the credits so far, and then the projection" with test_tabs {
  tab = open_example("Overview")
  expect tab.texts(css(".bar.earned b")) == ["30", "60", "60", "90", "108"]
  expect tab.texts(css(".projected b")) == ["135", "162", "180"]
  expect tab.attribute(css(".present .earned"), "style")?.contains("60%") == true
  expect tab.texts(css(".boundary abbr")) == ["S27", "W28"]
  expect tab.texts(css(".chart small")) == ["leave", "now", "standard", "finish", "limit"]
  expect tab.has_text(css(".pace"), "averaged 27 CP") and tab.has_text(css(".pace"), "takes 36 CP")
}
