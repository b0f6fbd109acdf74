// Puts passed modules into areas. A search proposes an area for each, and `place` decides what
// counts, so no slip in the search can count a credit twice.
import ./attempts { Grade }
import ./program { Credits, Module, ModuleId, StatedCredits, Weight }
import ./record { Record }
import ./soundness { is_sound }

// A passed module. Here an area is known by its position in the program.
pub data Earned {
  module: ModuleId,
  credits: StatedCredits,
  grade: Grade?,
  weight: Weight,
  is_compulsory: Bool,
  is_pinned: Bool,
  areas: List<Int>,
}

// `counted` is less than the module's credits if its area has no room for them all.
pub data Seat { earned: Earned, area: Int, counted: Credits }

pub spec fn is_passed(module: Module, record: Record) -> Bool {
  record.entries.any(it => it.module == module.id and it.outcome == :passed)
}

// It has the module's own figures, the grade that was logged, and just the areas that are open to
// it.
pub spec fn is_earned_for(earned: Earned, module: Module, record: Record) -> Bool {
  earned.module == module.id
    and earned.credits == module.credits
    and earned.weight == module.weight
    and earned.is_compulsory == module.is_compulsory
    and earned.is_pinned == (module.pinned is not none)
    and record.entries.any(
      it => it.module == module.id
        and it.outcome == :passed
        and if module.is_graded { earned.grade == it.grade } else { earned.grade is none }
    )
    and every at in earned.areas { may_count_in(module, at, record) }
    and every at in 0..record.program.areas.size {
      if may_count_in(module, at, record) { earned.areas.has(at) }
    }
}

pub spec fn may_count_in(module: Module, position: Int, record: Record) -> Bool {
  0 <= position < record.program.areas.size
    and module.areas.has(record.program.areas[position].id)
    and (module.pinned is none or module.pinned == record.program.areas[position].id)
}

pub spec fn are_different(modules: [Earned]) -> Bool {
  every at, module in modules {
    every i, other in modules { i == at or other.module != module.module }
  }
}

// Whether the first has a stronger right to room than the second.
spec fn comes_before(first: Earned, second: Earned) -> Bool {
  if first.is_pinned != second.is_pinned { return first.is_pinned }
  first.grade is some(own) and if second.grade is some(other) { own < other } else { true }
}

// The passed modules, in the order in which they get room: those that she has pinned, and then the
// best grades. So it's the worst grade that's left out of an area that overflows.
pub fn earned(record: Record) -> List<Earned> {
  // Every passed module is here once, and nothing else is.
  claim if is_sound(record) {
    are_different(result) and every earned in result {
      any module in record.program.modules { is_earned_for(earned, module, record) }
    }
  }

  claim every module in record.program.modules {
    if is_passed(module, record) { result.any(it => it.module == module.id) }
  }

  claim every later in 0..result.size {
    every earlier in 0..later { not comes_before(result[later], result[earlier]) }
  }

  var found = List<Earned>()
  for at, module in record.program.modules {
    invariant if is_sound(record) {
      are_different(found) and every earned in found {
        any i in 0..at { is_earned_for(earned, record.program.modules[i], record) }
      }
    }

    pass = record.entries.first_where(it => it.module == module.id and it.outcome == :passed)
      else continue
    found.push(Earned {
      module: module.id,
      credits: module.credits,
      grade: if module.is_graded { pass.grade } else { none },
      weight: module.weight,
      is_compulsory: module.is_compulsory,
      is_pinned: module.pinned is not none,
      areas: open_areas(module, record),
    })
  }

  found.sort_by(it => (not it.is_pinned, it.grade is none, it.grade?.units else 0))
  found
}

pub fn open_areas(module: Module, record: Record) -> List<Int> {
  claim every at in result { may_count_in(module, at, record) }
  claim if is_sound(record) {
    every at in 0..record.program.areas.size {
      if may_count_in(module, at, record) { result.has(at) }
    }
  }

  allowed = module.areas.filter(id => module.pinned is none or module.pinned == id)
  allowed.filter_map(id => record.program.areas.find_where(it => it.id == id).map(at => Int(at)))
}

// How many of a module's credits count in an area that has this much room left for electives.
pub fn Earned.fitting(self, room: Credits) -> Credits {
  if @is_compulsory { @credits } else { min(@credits, room) }
}

pub spec fn electives_in(seats: [Seat], area: Int) -> Int {
  seats.sum(it => if it.area == area and not it.earned.is_compulsory {
    it.counted.units
  } else {
    0
  })
}

spec fn takes_from(seat: Seat, other: Seat) -> Bool {
  seat.area == other.area
    and not seat.earned.is_compulsory
    and seat.counted > 0
    and other.counted < other.earned.credits
}

pub spec fn is_seat_for(seat: Seat, module: Earned) -> Bool {
  seat.earned == module and module.areas.has(seat.area) and 0 <= seat.counted <= module.credits
}

// `choices` says which of its own areas each module takes, and `rooms` has each area's room for
// electives.
pub fn place(modules: [Earned], choices: [Int], rooms: [Credits]) -> List<Seat> {
  require every room in rooms { room >= 0 }

  // Each module has exactly one seat, in an area that it may count in.
  claim result.size == modules.size
  claim every at, seat in result { is_seat_for(seat, modules[at]) }

  // No credit is made up, and no area takes more than it has room for.
  claim result.sum(it => it.counted.units) <= modules.sum(it => it.credits.units)
  claim every area, room in rooms { electives_in(result, area) <= room.units }

  // A credit is left out only if its area is full.
  claim every seat in result {
    seat.counted == seat.earned.credits
      or (0 <= seat.area < rooms.size and electives_in(result, seat.area) == rooms[seat.area].units)
  }

  // A compulsory module counts in full, and an elective gets no room that an earlier one lacked.
  claim every seat in result {
    if seat.earned.is_compulsory { seat.counted == seat.earned.credits }
  }

  claim every later in 0..result.size {
    every earlier in 0..later { not takes_from(result[later], result[earlier]) }
  }

  var left: List<Credits> = copy rooms, seats = List<Seat>()
  for at, module in modules {
    invariant every i, room in rooms {
      left[i] >= 0 and electives_in(seats, i) + left[i].units == room.units
    }

    area = module.areas[choices[at]]
    counted = module.fitting(left[area])
    if not module.is_compulsory { left[area] -= counted }
    seats.push(Seat { earned: module, area, counted })
  }

  seats
}
