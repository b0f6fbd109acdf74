// What the rules take for granted about a record. The page's own changes keep all of this true,
// but a file or the browser's storage could hold anything.
import ./attempts
import ./program { Module }
import ./record { Record, unsaved }

pub fn is_sound(record: Record) -> Bool {
  rules = record.program
  semesters =
    record.entries.map(it => it.semester) + record.leaves.map(it => it.semester) + [record.start]
  semesters.all(it => it >= record.start and it.is_in_range())
    and are_keys(rules.areas.map(it => Int(it.id)))
    and are_keys(rules.modules.map(it => Int(it.id)))
    and are_keys(rules.checkpoints.map(it => Int(it.semester)))
    and are_keys(record.entries.map(it => it.id))
    and are_keys(record.leaves.map(it => Int(it.semester)))
    and rules.modules.all(it => fits(it, record))
    and record.entries.all(it => rules.module(it.module) is not none)
}

fn are_keys(keys: [Int]) -> Bool {
  Set.of(keys).size == keys.size and keys.all(it => it > unsaved)
}

fn fits(module: Module, record: Record) -> Bool {
  not module.areas.is_empty()
    and module.areas.all(it => record.program.area(it) is not none)
    and (not module.is_compulsory or module.areas.size == 1)
    and (module.pinned is none or module.areas.any(it => module.pinned == it))
    and attempts.conflict(record.entries_for(module.id)) is none
}
