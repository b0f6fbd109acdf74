// What's left is *settled* if passing every module that has an attempt left completes the degree
// with no credit left out. Then the modules to come are known, and the endings are exact.
import ./attempts { Entry, Grade, Tenths }
import ./ending { Ending, placeholder }
import ./ids { unsaved }
import ./placement { Earned }
import ./program { Credits, Module }
import ./record { Record }
import ./search { Found, Layout }

// What's left is known to be settled just if there's an ending here.
pub data Settlement {
  endings: List<Ending>,
  has_every_ending: Bool,
  is_undecided: Bool,  // A placement that was dropped might have settled it.
}

// `passed` has the placements of the passed modules.
pub fn of(
  record: Record,
  open_electives: [Module],
  exhausted: [Module],
  passed: Found,
) -> Settlement {
  rules = record.program
  usable = rules.modules.sum(it => it.credits) - exhausted.sum(it => it.credits)

  // With no credit to spare, none is left out if every area is filled.
  if usable != rules.total_credits() or exhausted.any(it => it.is_compulsory) {
    return Settlement { endings: [], has_every_ending: passed.is_exhaustive, is_undecided: false }
  }

  (endings, has_every_pair) = matched(passed, open_placements(record, open_electives, passed))
  has_every_ending = passed.is_exhaustive and has_every_pair
  is_undecided = endings.is_empty() and not has_every_ending
  Settlement { endings, has_every_ending, is_undecided }
}

// A settled figure is a promise, so the search that follows her logging those passes has to try
// every placement too, or it could miss the best. That depends on the electives' grade, so this
// runs it for each of the 31. A guess can't matter, as a compulsory module adds the same to every
// placement.
pub fn verify_later_searches(record: Record, open_electives: [Module], width: Int) -> Bool {
  if open_electives.is_empty() { return true }
  rooms = record.program.elective_rooms()
  for tenths in 10..=40 {
    earned = earned_after(record, open_electives, Tenths.units(tenths))
    if not search.fullest(earned, rooms, width: width).is_exhaustive { return false }
  }

  true
}

// All that she'd have earned after passing these modules with this grade.
fn earned_after(record: Record, modules: [Module], grade: Grade) -> List<Earned> {
  passes = modules.map(it => Entry {
    id: unsaved,
    module: it.id,
    semester: record.start,
    outcome: :passed,
    grade,
  })

  placement.earned(Record { ..record, entries: record.entries + passes })
}

// Places the open electives by themselves, in the most room that the passed ones can leave.
fn open_placements(record: Record, electives: [Module], passed: Found) -> Found {
  rooms = List.filled_by(
    record.program.areas.size,
    at => passed.layouts.map(it => it.left[at]).max() else panic("there's always a layout"),
  )
  search.fullest(
    earned_after(Record { ..record, entries: [] }, electives, placeholder),
    rooms,
    width: passed.width,
  )
}

// Pairs each placement of the passed modules with those of the open ones that fill just its room,
// and says whether that's all of them. Of more than the search would follow, it keeps an even
// spread.
fn matched(passed: Found, open: Found) -> (List<Ending>, Bool) {
  var by_credits = Map<List<Credits>, List<Layout>>()
  for layout in open.layouts {
    by_credits.get_or_insert(layout.tallies.map(it => it.credits), []).push(layout)
  }

  pairs: Int = passed.layouts.sum(it => by_credits.get(it.left)?.size else 0)
  stride = pairs.ceil_div(passed.width)
  var endings = List<Ending>(), seen = 0
  for layout in passed.layouts {
    fitting = by_credits.get(layout.left) else continue
    for other in fitting {
      if seen % stride == 0 {
        endings.push(Ending { passed: layout.tallies, to_come: other.tallies })
      }

      seen += 1
    }
  }

  (endings, open.is_exhaustive and endings.size == pairs)
}
