import random
import test_tabs { BrowserTab, css }
import ../rules/drawn
import ../visits { open_example, open_record }

with test_tabs

// Returns the blocks' names, having checked that each shows whole, inside its block and the window.
fn readable_names(tab: BrowserTab, window_width: Int) -> List<Text> {
  tab.resize(window_width, 800)
  expect not tab.overflows_horizontally(css("html"))
  var names = List<Text>()
  for strip in 1..=tab.count(css(".strip")) {
    blocks = ".strip:nth-child({strip}) .block"
    for at in 1..=tab.count(css("{blocks}:not(.room)")) {
      (block, name) = (css("{blocks}:nth-child({at})"), css("{blocks}:nth-child({at}) .name"))
      expect tab.is_visible(name) and not tab.overflows_horizontally(name)
      (outer, inner) = (tab.bounding_box(block), tab.bounding_box(name))
      expect outer.x <= inner.x and inner.x + inner.width <= outer.x + outer.width
      expect outer.y <= inner.y and inner.y + inner.height <= outer.y + outer.height
      names.extend(tab.texts(name))
    }
  }

  names
}

test "the example's blocks show their modules' whole names, on a desktop and on a phone" {
  set_time_limit(120s)
  names = readable_names(open_example("Overview"), each(1280, 390))
  expect names.size == 19 and names.has("Computer Networks") and names.has("Computer Graphics")
}

const awkward_names: List<Text> = [
  "KI",
  "Einführung in die Betriebswirtschaftslehre für Nichtwirtschaftswissenschaftler",
  "Wahrscheinlichkeitstheorie",
  "Grundstücksverkehrsgenehmigungszuständigkeitsübertragungsverordnung",
]

test "any name shows whole, however small its block and its area" {
  set_time_limit(120s)
  var rng = random.new(each(1, 2)), record = drawn.finished(3, 12, edit rng)
  record.program.areas[0].credits = 600
  for at, edit module in record.program.modules {
    module.name = "{awkward_names[rng.below(awkward_names.size)]} {at}"
  }

  expect readable_names(open_record(record, "Overview"), each(1280, 720, 320)).size == 12
}
