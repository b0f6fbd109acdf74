// Puts the rules together: all that the page shows follows from a record and the present semester.
import ./attempts { Entry, Standing }
import ./deadlines { Outlook }
import ./exact { Exact }
import ./grading { Tally }
import ./placement { Seat }
import ./program { Area, Credits, Module }
import ./reach { Reach }
import ./record { Record }
import ./search
import ./semester { Semester }

pub data ModuleProgress {
  module: Module,
  entries: List<Entry>,  // These are in the order in which they happened.
  standing: Standing,
  outlook: Outlook?,  // Only an open module has an outlook,
  seat: Seat?,        // and only a passed one has a seat.
}

pub data AreaProgress { key position: Int, area: Area, needed: Credits, tally: Tally }

pub data Progress {
  record: Record,
  now: Semester,
  modules: List<ModuleProgress>,
  areas: List<AreaProgress>,
  grade: Exact?,
  reach: Reach,
  is_exhaustive: Bool,
}

pub fn of(record: Record, today: Semester) -> Progress {
  rules = record.program

  // A device whose clock is behind mustn't hide results.
  now = max(today, record.entries.map(it => it.semester).max() else record.start)

  earned = placement.earned(record)
  rooms = rules.areas.map(it => rules.elective_credits(it))
  found = search.fullest(earned, rooms)
  layout = found.best_by(it => grading.overall(it.tallies, rules))
  seats = placement.place(earned, layout.choices, rooms)

  modules = rules.modules.map(it => module_progress(record, it, seats, now))
  areas = List.filled_by(rules.areas.size, at => area_progress(record, at, seats))
  open = modules.filter(it => it.standing.status == :open).map(it => it.module)
  exhausted = modules.filter(it => it.standing.status == :exhausted).map(it => it.module)
  reach = Reach(record, open, exhausted, found)
  grade = grading.overall(areas.map(it => it.tally), rules)
  Progress { record, now, modules, areas, grade, reach, is_exhaustive: found.is_exhaustive }
}

fn module_progress(record: Record, module: Module, seats: [Seat], now: Semester) -> ModuleProgress {
  entries = record.entries_for(module.id).sorted_by(it => (Int(it.semester), it.outcome == :passed))
  standing = attempts.standing(entries, record.program.tries_for(module))
  outlook: Outlook? = if standing.status == :open {
    deadlines.outlook(record, module, now)
  } else {
    none
  }

  seat = copy seats.first_where(it => it.earned.module == module.id)
  ModuleProgress { module, entries, standing, outlook, seat }
}

fn area_progress(record: Record, position: Int, seats: [Seat]) -> AreaProgress {
  var tally = Tally {}
  for seat in seats {
    if seat.area == position {
      tally.add(seat.counted, seat.earned.grade, seat.earned.weight)
    }
  }

  area = record.program.areas[position]
  AreaProgress { position, area, needed: record.program.needed_in(area), tally }
}

pub fn Progress.counted(self) -> Credits { @areas.sum(it => it.tally.credits) }
pub fn Progress.needed(self) -> Credits { @areas.sum(it => it.needed) }
pub fn Progress.is_complete(self) -> Bool { not @areas.is_empty() and @counted() == @needed() }

// A compulsory module that has no tries left ends the degree, unless she's granted another.
pub fn Progress.is_blocked(self) -> Bool {
  @modules.any(it => it.module.is_compulsory and it.standing.status == :exhausted)
}

pub fn Progress.rounded_grade(self) -> Int? {
  @grade?.rounded(@record.program.grades.final_rounding)
}

pub fn Progress.show_grade(self, hundredths: Int) -> Text {
  @record.program.grades.final_rounding.places.show(hundredths)
}

// The modules that have a seat in an area, and then the compulsory ones that it's waiting for.
pub fn Progress.modules_in(self, area: AreaProgress) -> List<ModuleProgress> {
  @modules.filter(it => it.seat?.area == area.position) + @awaited_in(area)
}

pub fn Progress.free_room(self, area: AreaProgress) -> Credits {
  area.needed - area.tally.credits - @awaited_in(area).sum(it => it.module.credits)
}

fn Progress.awaited_in(self, area: AreaProgress) -> List<ModuleProgress> {
  @modules.filter(
    it => it.seat is none and it.module.is_compulsory and it.module.areas.has(area.area.id)
  )
}

pub fn ModuleProgress.passed_in(self) -> Semester? {
  @entries.first_where(it => it.outcome == :passed)?.semester
}
