// Unless what's left is settled, the endings are estimated: each area's free room is taken to be
// filled, and her open electives only suggest what it will weigh.
import ./ending { Ending, placeholder }
import ./grading { Tally }
import ./placement
import ./program { Credits, Module, StatedCredits, Weight }
import ./record { Record }
import ./search { Found, Layout }

// There's an ending for each placement of the passed modules.
pub fn endings(record: Record, open_electives: [Module], passed: Found) -> List<Ending> {
  listed = in_turn(open_electives.map(it => listed_for(it, record)))
  passed.layouts.map(it => with_room_filled(it, listed))
}

// An open elective, with the positions of the areas that are open to it. Ungraded is weight 0.
data Listed { credits: StatedCredits, weight: Weight, areas: List<Int> }

fn listed_for(module: Module, record: Record) -> Listed {
  claim every at in result.areas { placement.may_count_in(module, at, record) }

  Listed {
    credits: module.credits,
    weight: if module.is_graded { module.weight } else { 0 },
    areas: placement.open_areas(module, record),
  }
}

// Nobody knows which electives she'll choose. If all that stand in an area weigh the same, as when
// they're all ungraded, as much of its free room as they could fill is taken to be like them.
fn with_room_filled(layout: Layout, listed: [Listed]) -> Ending {
  var to_come = List.filled(layout.left.size, Tally {})
  for at, standing in by_area(listed, layout.left) {
    var known: Credits = 0
    if standing.first() is some(first) and standing.all(it => it.weight == first.weight) {
      known = min(layout.left[at], standing.sum(it => it.credits))
      to_come[at].add(known, placeholder, first.weight)
    }

    to_come[at].add(layout.left[at] - known, placeholder, 1)
  }

  Ending { passed: layout.tallies, to_come }
}

// The order in which `by_area` takes them. Those with one area go first, so that one with a choice
// doesn't take the only room that they have. Otherwise they stay in the order she added them.
fn in_turn(listed: [Listed]) -> List<Listed> { listed.sorted_by(it => it.areas.size > 1) }

// Each in turn stands where those before it have left the most room, or in the first such area.
fn by_area(listed: [Listed], rooms: [Credits]) -> List<List<Listed>> {
  // No elective stands twice, or where it can't count.
  claim every elective: Listed {
    result.sum(standing => standing.count(it => it == elective))
      <= listed.count(it => it == elective)
  }

  claim every at, standing in result {
    every elective in standing { elective.areas.has(at) and rooms[at] > 0 }
  }

  var areas = List.filled(rooms.size, List<Listed>()), free: List<Credits> = copy rooms
  for elective in listed {
    best =
      elective.areas.filter(at => rooms[at] > 0).min_by(at => (-free[at].units, at)) else continue
    areas[best].push(elective)
    free[best] -= elective.credits
  }

  areas
}
