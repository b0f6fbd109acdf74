// What a form was opened on, and whether another tab has changed that since.
import ./attempts { Entry }
import ./ids { unsaved }
import ./program { Area, Module }
import ./record { Leave, Record }
import ./refusal { Refusal }

pub type Original = entry(Entry) | leave(Leave) | area(Area) | module(Module)

// This compares whole values, since the id of an entry that's deleted can be given out again.
pub fn Original.check_unchanged(self, record: Record) fails Refusal {
  is_unchanged = match self {
    :entry(entry) => entry.id == unsaved or record.entries.has(entry)
    :leave(leave) => record.leaves.has(leave)
    :area(area) => Int(area.id) == unsaved or record.program.areas.has(area)
    :module(module) => Int(module.id) == unsaved or record.program.modules.has(module)
  }

  if is_unchanged { return }

  // If a deletion is what changed it, she's told that.
  match self {
    :entry(entry) => record.check_present([entry.module], [])
    :leave(_) => {}
    :area(area) => record.check_present([], [area.id])
    :module(module) => record.check_present(module.requires + [module.id], module.areas)
  }

  fail Refusal.outdated
}
