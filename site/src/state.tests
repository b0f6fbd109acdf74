import test_tabs { BrowserTab }
import ./rules/fixtures { with_areas }
import ./visits { erase_record, go_to, open_record, saved_text }

type Step = replace | edit_rules | back | forward
type Steps = List<Step> where it.size <= 10

fn has_record(tab: BrowserTab) -> Bool { not tab.is_visible("Start your own record") }

fn go_back(tab: BrowserTab) {
  if not has_record(tab) {
    tab.click("Bring back my record")
  } else if not tab.is_disabled("Undo") {
    tab.click("Undo")
  }
}

fn take_step(tab: BrowserTab, step: Step) {
  match (step, has_record(tab)) {
    (:back, _) => go_back(tab)
    (:replace, true) => {
      go_to(tab, "Rules")
      erase_record(tab)
    }
    (:edit_rules, true) => {
      go_to(tab, "Rules")
      tab.click("Moves deadlines for repeats")
    }
    (:forward, true) => if not tab.is_disabled("Redo") { tab.click("Redo") }
    (:replace, false) => tab.click("Explore an example")
    (_, false) => tab.click("Enter my program's rules")
  }
}

test "going back always leads to the record that she began with" (steps: Steps) with test_tabs {
  set_time_limit(120s)
  tab = open_record(with_areas([6], []), "Rules")
  first = saved_text(tab)
  for step in steps { take_step(tab, step) }

  for _ in steps { go_back(tab) }

  expect saved_text(tab) == first
}
