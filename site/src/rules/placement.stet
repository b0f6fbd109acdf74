// Puts passed modules into areas. A search proposes an area for each, and `place` decides what
// counts, so no slip in the search can count a credit twice.
import ./attempts { Grade }
import ./program { Credits, ModuleId, StatedCredits, Weight }
import ./record { Record }

// A passed module. Here an area is known by its position in the program.
pub data Earned {
  module: ModuleId,
  credits: StatedCredits,
  grade: Grade?,
  weight: Weight,
  is_compulsory: Bool,
  is_pinned: Bool,
  areas: List<Int>,
}

// `counted` is less than the module's credits if its area has no room for them all.
pub data Seat { earned: Earned, area: Int, counted: Credits }

// The passed modules, in the order in which they get room: those that she has pinned, and then the
// best grades. So it's the worst grade that's left out of an area that overflows.
pub fn earned(record: Record) -> List<Earned> {
  var found = List<Earned>()
  for module in record.program.modules {
    pass = record.entries.first_where(it => it.module == module.id and it.outcome == :passed)
      else continue
    allowed = module.areas.filter(id => module.pinned is none or module.pinned == id)
    found.push(Earned {
      module: module.id,
      credits: module.credits,
      grade: if module.is_graded { pass.grade } else { none },
      weight: module.weight,
      is_compulsory: module.is_compulsory,
      is_pinned: module.pinned is not none,
      areas: allowed.filter_map(
        id => record.program.areas.find_where(it => it.id == id).map(at => Int(at))
      ),
    })
  }

  found.sort_by(it => (not it.is_pinned, it.grade is none, it.grade?.units else 0))
  found
}

// How many of a module's credits count in an area that has this much room left for electives.
pub fn Earned.fitting(self, room: Credits) -> Credits {
  if @is_compulsory { @credits } else { min(@credits, room) }
}

spec fn electives_in(seats: [Seat], area: Int) -> Int {
  seats.sum(it => if it.area == area and not it.earned.is_compulsory {
    it.counted.units
  } else {
    0
  })
}

spec fn is_seat_for(seat: Seat, module: Earned) -> Bool {
  seat.earned == module and module.areas.has(seat.area) and 0 <= seat.counted <= module.credits
}

// `choices` says which of its own areas each module takes, and `rooms` has each area's room for
// electives.
pub fn place(modules: [Earned], choices: [Int], rooms: [Credits]) -> List<Seat> {
  require every room in rooms { room >= 0 }

  // Each module has exactly one seat, in an area that it may count in.
  claim result.size == modules.size
  claim every at, seat in result { is_seat_for(seat, modules[at]) }

  // No credit is made up, and no area takes more than it has room for.
  claim result.sum(it => it.counted.units) <= modules.sum(it => it.credits.units)
  claim every area, room in rooms { electives_in(result, area) <= room.units }

  // A credit is left out only if its area is full.
  claim every seat in result {
    seat.counted == seat.earned.credits
      or (0 <= seat.area < rooms.size and electives_in(result, seat.area) == rooms[seat.area].units)
  }

  var left: List<Credits> = copy rooms, seats = List<Seat>()
  for at, module in modules {
    invariant seats.size == at and left.size == rooms.size
    invariant every i, seat in seats { is_seat_for(seat, modules[i]) }
    invariant every i, room in rooms {
      left[i] >= 0 and electives_in(seats, i) + left[i].units == room.units
    }

    invariant every seat in seats {
      seat.counted == seat.earned.credits or (0 <= seat.area < rooms.size and left[seat.area] == 0)
    }

    area = module.areas[choices[at]]
    counted = module.fitting(left[area])
    if not module.is_compulsory { left[area] -= counted }
    seats.push(Seat { earned: module, area, counted })
  }

  seats
}
