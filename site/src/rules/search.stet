// Looks for the placement that counts the most credits, and among those, has the best grade.
import ./exact { Exact }
import ./grading { Tally }
import ./placement { Earned }
import ./program { Credits }

// The search follows this many different placements at once, which keeps every change quick.
pub const usual_width = 2000

// `choices` is as `placement.place` takes it, and `left` is each area's free room for electives.
pub data Layout { choices: List<Int>, left: List<Credits>, tallies: List<Tally> }

// The layouts tie for the most credits, and there's always at least one.
pub data Found { layouts: List<Layout>, is_exhaustive: Bool, width: Int }

pub fn fullest(modules: [Earned], rooms: [Credits], width: Int = usual_width) -> Found {
  found = in_order(modules, rooms, width)
  if found.is_exhaustive or not found.layouts[0].could_hold_more(modules) { return found }

  // This replaces a narrowed search's answer only if it counts more credits.
  packed = largest_first(modules, rooms, width)
  if packed[0].credits() > found.layouts[0].credits() {
    Found { ..found, layouts: packed }
  } else {
    found
  }
}

// Unless it's exhaustive, some placement that was dropped may count more.
pub data Count { credits: Credits, is_exhaustive: Bool }

// Grades don't change how many credits count, and without them far fewer placements differ.
pub fn most_credits(modules: [Earned], rooms: [Credits], width: Int) -> Count {
  ungraded = modules.map(it => Earned { ..it, grade: none })

  // A far narrower search usually counts every credit or fills every area, and none can do better.
  var found = fullest(ungraded, rooms, width: width.ceil_div(100))
  if found.layouts[0].could_hold_more(modules) { found = fullest(ungraded, rooms, width: width) }
  Count {
    credits: found.layouts[0].credits(),
    is_exhaustive: found.is_exhaustive or not found.layouts[0].could_hold_more(modules),
  }
}

// An area takes the same credits in whatever order its modules come. If those with no choice go
// first and then the largest, a placement that wastes credits shows it early, and is dropped.
fn largest_first(modules: [Earned], rooms: [Credits], width: Int) -> List<Layout> {
  order = List
    .filled_by(modules.size, at => at)
    .sorted_by(at => (modules[at].areas.size > 1, -modules[at].credits.units))
  in_order(order.map(at => modules[at]), rooms, width).layouts.map(packed => {
    // The order does decide whose credits are left out, so they're seated again in their own.
    var choices = List.filled(modules.size, 0), layout = empty_layout(rooms)
    for step, at in order { choices[at] = packed.choices[step] }

    for at, module in modules { layout.seat(module, choices[at]) }

    layout
  })
}

fn in_order(modules: [Earned], rooms: [Credits], width: Int) -> Found {
  var layouts: List<Layout> = [empty_layout(rooms)], is_exhaustive = true
  for module in modules {
    layouts = extended(layouts, module)
    if layouts.size > width {
      layouts = thinned(layouts, width)
      is_exhaustive = false
    }
  }

  most = layouts.map(it => it.credits()).max()
  layouts.retain(it => it.credits() == most)
  Found { layouts, is_exhaustive, width }
}

// The first of several equally good layouts wins, so a tie goes to the area that's listed first.
pub fn Found.best_by(self, grade_of: fn(Layout) -> Exact?) -> Layout {
  var best = 0, best_grade: Exact? = none
  for at, layout in @layouts {
    grade = grade_of(layout) else continue
    if best_grade is some(other) and not grade.is_better_than(other) { continue }
    (best, best_grade) = (at, grade)
  }

  @layouts[best]
}

fn empty_layout(rooms: [Credits]) -> Layout {
  Layout { choices: [], left: rooms, tallies: List.filled(rooms.size, Tally {}) }
}

fn Layout.credits(self) -> Credits { @tallies.sum(it => it.credits) }

fn Layout.could_hold_more(self, modules: [Earned]) -> Bool {
  @credits() < modules.sum(it => it.credits) and @left.any(room => room > 0)
}

fn Layout.seat(edit self, module: Earned, choice: Int) {
  area = module.areas[choice]
  counted = module.fitting(@left[area])
  if not module.is_compulsory { @left[area] -= counted }
  @tallies[area].add(counted, module.grade, module.weight)
  @choices.push(choice)
}

// Layouts that have the same tallies also have the same future, so only the first is kept.
fn extended(take layouts: List<Layout>, module: Earned) -> List<Layout> {
  if module.areas.size == 1 {
    for edit layout in layouts { layout.seat(module, 0) }

    return layouts
  }

  var different = Map<List<Tally>, Layout>()
  for layout in layouts {
    for choice in 0..module.areas.size {
      var next = copy layout
      next.seat(module, choice)
      if not different.has(next.tallies) { different[copy next.tallies] = next }
    }
  }

  different.values()
}

// The credits that can still count depend only on the room that's left. So keeping one layout for
// each way of leaving room gives up no credits, unless there are too many even of those.
fn thinned(take layouts: List<Layout>, width: Int) -> List<Layout> {
  layouts.sort_by(it => (-it.credits().units, it.tallies.sum(tally => tally.points)))
  var seen = Set<List<Credits>>(), kept = List<Layout>(), spare = List<Layout>()
  for layout in take layouts {
    if seen.has(layout.left) {
      spare.push(layout)
    } else {
      seen.add(layout.left)
      kept.push(layout)
    }
  }

  kept.append(spare)
  kept.truncate(width)
  kept
}
