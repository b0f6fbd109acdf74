part of progress

spec fn is_area_of(it: AreaProgress, position: Int, seats: [Seat], rules: Program) -> Bool {
  it.position == position
    and rules.areas.get(position) == it.area
    and it.needed.units == max(it.area.credits.units, kept_in(it.area, rules.modules))
    and it.tally.credits.units == seats.sum(seat => credits_in(seat, position))
    and it.tally.weight == seats.sum(seat => weight_in(seat, position))
    and it.tally.points == seats.sum(seat => points_in(seat, position))
}

proof fn modules_find_their_seats(
  record: Record,
  earned: [placement.Earned],
  seats: [Seat],
  items: [ModuleProgress],
) {
  spec modules = record.program.modules

  require soundness.are_sound_modules(modules, record.program.areas)
    and placement.are_different(earned)
  require every it in earned {
    any module in modules { placement.is_earned_for(it, module, record) }
  }

  require every module in modules {
    if placement.is_passed(module, record) { earned.any(it => it.module == module.id) }
  }

  require seats.size == earned.size and items.size == modules.size
  require every at, seat in seats {
    placement.is_seat_for(seat, earned[at])
      and (not seat.earned.is_compulsory or seat.counted == seat.earned.credits)
  }

  require every at, item in items {
    item.module == modules[at]
      and item.seat == seats.first_where(it => it.earned.module == item.module.id)
  }

  claim are_seated(items, seats)
  claim every item in items { is_seated_rightly(item, record) }

  // Ids are distinct, so the seat that's found by a module's id is the one that was made for it.
  prove every seat in seats {
    every module in modules {
      if seat.earned.module == module.id { placement.is_earned_for(seat.earned, module, record) }
    }
  }
}

// Carries what placing says about the list of seats over to the modules and areas that she sees.
proof fn seats_add_up(
  record: Record,
  seats: [Seat],
  items: [ModuleProgress],
  areas: [AreaProgress],
) {
  spec rules = record.program

  require are_seated(items, seats) and items.map(it => it.module) == rules.modules
  require every item in items { is_seated_rightly(item, record) }
  require areas.size == rules.areas.size
  require every at, area in areas { is_area_of(area, at, seats, rules) }
  require every at, area in rules.areas {
    placement.electives_in(seats, at) <= room_in(area, rules.modules)
  }

  require every seat in seats {
    0 <= seat.area < areas.size
      and (seat.counted == seat.earned.credits
        or placement.electives_in(seats, seat.area)
          == room_in(rules.areas[seat.area], rules.modules))
  }

  claim every area in areas { is_tallied_rightly(area, items, rules.modules) }
  claim every item in items { not is_cut_needlessly(item, items, rules) }
  claim areas.sum(it => it.tally.credits.units) == total(items, seat => seat.counted.units)

  prove every at in 0..areas.size {
    total(items, seat => elective_credits_in(seat, at)) == placement.electives_in(seats, at)
  } by {
    each_seat_once(items, seats, seat => elective_credits_in(seat, at))
  }

  prove every at, area in areas {
    area.position == at and is_tallied_rightly(area, items, rules.modules)
  } by {
    each_seat_once(items, seats, seat => credits_in(seat, at))
    each_seat_once(items, seats, seat => weight_in(seat, at))
    each_seat_once(items, seats, seat => points_in(seat, at))
    compulsory_fits(items, record, at)
  }

  each_seat_once(items, seats, seat => seat.counted.units)
  each_credit_once(areas, seats)
}

// The seats and the modules that have one are paired off.
spec fn are_seated(items: [ModuleProgress], seats: [Seat]) -> Bool {
  every at, item in items {
    item.seat == seats.first_where(it => it.earned.module == item.module.id)
      and every i, other in items { i == at or other.module.id != item.module.id }
  }
    and every at, seat in seats {
      items.any(it => it.module.id == seat.earned.module)
        and every i, other in seats { i == at or other.earned.module != seat.earned.module }
    }
}

// So a sum over the modules has each seat just once.
proof fn each_seat_once(items: [ModuleProgress], seats: [Seat], amount: fn(Seat) -> Int) {
  require are_seated(items, seats)
  claim total(items, amount) == seats.sum(amount)

  sum_by_rows_or_columns(
    items,
    seats,
    (item, seat) => if seat.earned.module == item.module.id { amount(seat) } else { 0 },
    item => if item.seat is some(own) { amount(own) } else { 0 },
    amount,
  )
}

proof fn each_credit_once(areas: [AreaProgress], seats: [Seat]) {
  require every at, area in areas {
    area.position == at and area.tally.credits.units == seats.sum(seat => credits_in(seat, at))
  }

  require every seat in seats { 0 <= seat.area < areas.size }
  claim areas.sum(it => it.tally.credits.units) == seats.sum(seat => seat.counted.units)

  prove every seat in seats {
    seat.counted.units == areas.sum(area => credits_in(seat, area.position))
  } by {
    sum_differs_at(areas, seat.area, area => credits_in(seat, area.position), _ => 0)
  }

  sum_by_rows_or_columns(
    areas,
    seats,
    (area, seat) => credits_in(seat, area.position),
    it => it.tally.credits.units,
    seat => seat.counted.units,
  )
}

// Compulsory modules take no more of an area than was kept for them.
proof fn compulsory_fits(items: [ModuleProgress], record: Record, at: Int) {
  require 0 <= at < record.program.areas.size
    and items.map(it => it.module) == record.program.modules
  require every item in items { is_seated_rightly(item, record) }
  claim total(items, seat => credits_in(seat, at))
    <= total(items, seat => elective_credits_in(seat, at))
      + kept_in(record.program.areas[at], record.program.modules)
}

proof fn points_stay_between(
  items: [ModuleProgress],
  record: Record,
  area: Int,
  best: Int,
  worst: Int,
) {
  require every item in items { is_seated_rightly(item, record) }
  require every entry in record.entries {
    if entry.grade is some(it) { best <= it.units <= worst }
  }

  claim total(items, seat => credits_in(seat, area)) >= 0
  claim grading.is_between(
    total(items, seat => points_in(seat, area)),
    total(items, seat => weight_in(seat, area)),
    best,
    worst,
  )

  if items.last() is some(item) {
    points_stay_between(items[..items.size - 1], record, area, best, worst)
    if item.seat is some(seat) {
      prove grading.is_between(points_in(seat, area), weight_in(seat, area), best, worst)
    }
  }
}
