// Puts the rules together: all that the page shows follows from a record and the present semester.
import ./attempts { Entry, Standing, Status }
import ./deadlines { Outlook }
import ./exact { Exact }
import ./grading { Tally }
import ./leave
import ./placement { Seat }
import ./program { Area, Credits, Module, Program }
import ./reach { Reach }
import ./record { Record }
import ./search
import ./semester { Semester }
import ./soundness { is_sound }

part proofs/progress

pub data ModuleProgress {
  module: Module,
  entries: List<Entry>,  // These are in the order in which they happened.
  standing: Standing,
  outlook: Outlook?,  // Only an open module has an outlook,
  seat: Seat?,        // and only a passed one has a seat.
}

pub data AreaProgress { key position: Int, area: Area, needed: Credits, tally: Tally }

pub data Progress {
  record: Record,
  now: Semester,
  modules: List<ModuleProgress>,
  areas: List<AreaProgress>,
  grade: Exact?,
  reach: Reach,
  is_exhaustive: Bool,
  width: Int,  // How many placements the searches follow at once.
}

// A module has a seat just if it's passed. That's in one of its own areas, for at most its credits.
spec fn is_seated_rightly(item: ModuleProgress, record: Record) -> Bool {
  seat = item.seat else return not placement.is_passed(item.module, record)
  placement.is_earned_for(seat.earned, item.module, record)
    and placement.may_count_in(item.module, seat.area, record)
    and 0 <= seat.counted <= item.module.credits
    and (not item.module.is_compulsory or seat.counted == item.module.credits)
}

// Adds up something about the modules that have a seat.
spec fn total(items: [ModuleProgress], amount: fn(Seat) -> Int) -> Int {
  items.sum(it => if it.seat is some(seat) { amount(seat) } else { 0 })
}

spec fn credits_in(seat: Seat, area: Int) -> Int {
  if seat.area == area { seat.counted.units } else { 0 }
}

spec fn elective_credits_in(seat: Seat, area: Int) -> Int {
  if seat.earned.is_compulsory { 0 } else { credits_in(seat, area) }
}

spec fn weight_in(seat: Seat, area: Int) -> Int {
  if seat.earned.grade is none { 0 } else { credits_in(seat, area) * seat.earned.weight.units }
}

spec fn points_in(seat: Seat, area: Int) -> Int {
  if seat.earned.grade is some(grade) { weight_in(seat, area) * grade.units * 10 } else { 0 }
}

// An area's figures are those of the modules that are seated in it, and it's never overfilled.
spec fn is_tallied_rightly(it: AreaProgress, items: [ModuleProgress], modules: [Module]) -> Bool {
  it.tally.credits.units == total(items, seat => credits_in(seat, it.position))
    and it.tally.weight == total(items, seat => weight_in(seat, it.position))
    and it.tally.points == total(items, seat => points_in(seat, it.position))
    and it.needed.units == max(it.area.credits.units, kept_in(it.area, modules))
    and it.tally.credits <= it.needed
    and total(items, seat => elective_credits_in(seat, it.position)) <= room_in(it.area, modules)
}

spec fn is_cut_needlessly(item: ModuleProgress, items: [ModuleProgress], rules: Program) -> Bool {
  seat = item.seat else return false
  area = rules.areas.get(seat.area) else return true
  seat.counted < item.module.credits
    and total(items, other => elective_credits_in(other, seat.area)) < room_in(area, rules.modules)
}

// What an area has left for electives once all its compulsory modules are passed.
spec fn room_in(area: Area, modules: [Module]) -> Int {
  max(area.credits.units - kept_in(area, modules), 0)
}

spec fn kept_in(area: Area, modules: [Module]) -> Int {
  modules.sum(it => if it.is_compulsory and it.areas.has(area.id) { it.credits.units } else { 0 })
}

// Its tries and its deadline are those of its own entries, under its own limit if it has one.
spec fn stands_rightly(
  item: ModuleProgress,
  record: Record,
  now: Semester,
  is_settled: Bool,
) -> Bool {
  used = record.entries.count(it => it.module == item.module.id and it.outcome != :excused)
  tries = if item.module.tries is none { record.program.exams.tries } else { item.module.tries }
  is_passed = placement.is_passed(item.module, record)
  is_permutation(item.entries, record.entries.filter(it => it.module == item.module.id))
    and item.standing.used == used
    and (if tries is some(limit) {
      item.standing.left == max(limit - used, 0)
    } else {
      item.standing.left is none
    })
    and (item.standing.status == :passed) == is_passed
    and (item.standing.status == :exhausted) == (not is_passed and item.standing.left == 0)
    and if item.outlook is some(outlook) {
      item.standing.status == :open
        and outlook == deadlines.outlook(record, item.module, now, is_settled)
    } else {
      item.standing.status != :open
    }
}

pub fn of(record: Record, today: Semester, width: Int = search.usual_width) -> Progress {
  // Each module and each area is listed once.
  claim result.record == record
  claim result.modules.map(it => it.module) == record.program.modules
  claim result.areas.map(it => it.area) == record.program.areas
  claim every at, area in result.areas { area.position == at }

  claim result.now >= today
    and (result.now == today
      or result.now == record.start
      or record.entries.any(it => it.semester == result.now))
  claim every item in result.modules {
    stands_rightly(item, record, result.now, result.reach.is_settled)
  }

  // While what's left is settled, no open module can run past the time limit without a deadline.
  claim if result.reach.is_settled and record.program.max_semesters is some(number) {
    every item in result.modules {
      every at: Semester {
        if item.outlook is some(outlook) and leave.studied(record, Int(at)) >= number {
          outlook.deadline is some(due) and due.semester <= at
        }
      }
    }
  }

  claim if is_sound(record) {
    every item in result.modules {
      is_seated_rightly(item, record)
        and not is_cut_needlessly(item, result.modules, record.program)
    }
  }

  claim if is_sound(record) {
    every area in result.areas {
      is_tallied_rightly(area, result.modules, record.program.modules)
    }
  }

  // All the areas together count each module's credits once.
  claim if is_sound(record) {
    result.areas.sum(it => it.tally.credits.units)
      == total(result.modules, seat => seat.counted.units)
  }

  claim grading.is_overall(result.grade, result.areas.map(it => it.tally), record.program)

  rules = record.program

  // A device whose clock is behind mustn't hide results.
  now = max(today, record.entries.map(it => it.semester).max() else record.start)

  earned = placement.earned(record)
  rooms = rules.elective_rooms()
  found = search.fullest(earned, rooms, width: width)
  layout = found.best_by(it => grading.overall(it.tallies, rules))
  seats = placement.place(earned, layout.choices, rooms)

  reach = Reach(record, with_status(record, :open), with_status(record, :exhausted), found)
  modules = rules.modules.map(it => module_progress(record, it, seats, now, reach.is_settled))
  areas = List.filled_by(rules.areas.size, at => area_progress(record, at, seats))
  prove every at, area in rules.areas { rooms[at].units == room_in(area, rules.modules) }
  proof if is_sound(record) {
    modules_find_their_seats(record, earned, seats, modules)
    seats_add_up(record, seats, modules, areas)
  }

  grade = grading.overall(areas.map(it => it.tally), rules)
  Progress { record, now, modules, areas, grade, reach, is_exhaustive: found.is_exhaustive, width }
}

// Her grade is never better than the best that she has logged, or worse than the worst. Those are
// in tenths.
pub proof fn stays_between(record: Record, today: Semester, best: Int, worst: Int) {
  require is_sound(record)
  require every entry in record.entries {
    if entry.grade is some(it) { best <= it.units <= worst }
  }

  claim if of(record, today) returns shown and shown.grade is some(grade) {
    10 * best <= grade.fraction().rounded(record.program.grades.final_rounding) <= 10 * worst
  }

  if of(record, today) returns shown and shown.grade is some(grade) {
    prove every area in shown.areas {
      area.tally.credits >= 0
        and grading.is_between(area.tally.points, area.tally.weight, best, worst)
    } by {
      points_stay_between(shown.modules, record, area.position, best, worst)
    }

    grading.stays_between(grade, shown.areas.map(it => it.tally), record.program, best, worst)
  }
}

fn with_status(record: Record, status: Status) -> List<Module> {
  rules = record.program
  rules.modules.filter(
    it => attempts.standing(record.entries_for(it.id), rules.tries_for(it)).status == status
  )
}

fn module_progress(
  record: Record,
  module: Module,
  seats: [Seat],
  now: Semester,
  is_settled: Bool,
) -> ModuleProgress {
  claim result.module == module and stands_rightly(result, record, now, is_settled)
  claim result.seat == seats.first_where(it => it.earned.module == module.id)

  entries = record.entries_for(module.id).sorted_by(it => (Int(it.semester), it.outcome == :passed))
  standing = attempts.standing(entries, record.program.tries_for(module))
  outlook: Outlook? = if standing.status == :open {
    deadlines.outlook(record, module, now, is_settled)
  } else {
    none
  }

  seat = copy seats.first_where(it => it.earned.module == module.id)
  ModuleProgress { module, entries, standing, outlook, seat }
}

fn area_progress(record: Record, position: Int, seats: [Seat]) -> AreaProgress {
  claim is_area_of(result, position, seats, record.program)

  var tally = Tally {}
  for seat in seats {
    if seat.area == position {
      tally.add(seat.counted, seat.earned.grade, seat.earned.weight)
    }
  }

  area = record.program.areas[position]
  AreaProgress { position, area, needed: record.program.needed_in(area), tally }
}

pub fn Progress.counted(self) -> Credits {
  claim result.units == @areas.sum(it => it.tally.credits.units)

  @areas.sum(it => it.tally.credits)
}

pub fn Progress.needed(self) -> Credits { @areas.sum(it => it.needed) }
pub fn Progress.is_complete(self) -> Bool { not @areas.is_empty() and @counted() == @needed() }

// A compulsory module that has no tries left ends the degree, unless she's granted another.
pub fn Progress.is_blocked(self) -> Bool {
  @modules.any(it => it.module.is_compulsory and it.standing.status == :exhausted)
}

pub fn Progress.rounded_grade(self) -> Int? {
  claim if @grade is some(grade) {
    result == grade.fraction().rounded(@record.program.grades.final_rounding)
  } else {
    result is none
  }

  @grade?.rounded(@record.program.grades.final_rounding)
}

pub fn Progress.show_grade(self, hundredths: Int) -> Text {
  @record.program.grades.final_rounding.places.show(hundredths)
}

// The modules that have a seat in an area, and then the compulsory ones that it's waiting for.
pub fn Progress.modules_in(self, area: AreaProgress) -> List<ModuleProgress> {
  @modules.filter(it => it.seat?.area == area.position) + @awaited_in(area)
}

pub fn Progress.free_room(self, area: AreaProgress) -> Credits {
  area.needed - area.tally.credits - @awaited_in(area).sum(it => it.module.credits)
}

fn Progress.awaited_in(self, area: AreaProgress) -> List<ModuleProgress> {
  @modules.filter(
    it => it.seat is none and it.module.is_compulsory and it.module.areas.has(area.area.id)
  )
}

pub fn ModuleProgress.passed_in(self) -> Semester? {
  claim (result is none) == @entries.all(it => it.outcome != :passed)
  claim result is none or @entries.any(it => it.outcome == :passed and it.semester == result)

  @entries.first_where(it => it.outcome == :passed)?.semester
}
