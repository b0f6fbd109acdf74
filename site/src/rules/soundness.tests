import random
import ./attempts { Outcome }
import ./example
import ./fixtures { term }
import ./program { AreaId, ModuleId }
import ./semester { summer, winter }

// The check as earlier versions of the page made it. A stricter one would lock her out of a record
// that they saved.
fn was_sound(record: Record) -> Bool {
  rules = record.program
  semesters =
    record.entries.map(it => it.semester) + record.leaves.map(it => it.semester) + [record.start]
  record.start >= summer(1900)
    and semesters.all(it => record.start <= it <= summer(2200))
    and are_keys(rules.areas.map(it => Int(it.id)))
    and are_keys(rules.modules.map(it => Int(it.id)))
    and are_keys(rules.checkpoints.map(it => Int(it.semester)))
    and are_keys(record.entries.map(it => it.id))
    and are_keys(record.leaves.map(it => Int(it.semester)))
    and rules.modules.all(it => was_sound_module(it, record))
    and record.entries.all(it => rules.module(it.module) is not none)
}

fn are_keys(keys: [Int]) -> Bool { Set.of(keys).size == keys.size and keys.all(it => it > 0) }

fn was_sound_module(module: Module, record: Record) -> Bool {
  not module.areas.is_empty()
    and module.areas.all(it => record.program.area(it) is not none)
    and (not module.is_compulsory or module.areas.size == 1)
    and (module.pinned is none or module.areas.any(it => module.pinned == it))
    and attempts.conflict(record.entries_for(module.id)) is none
}

type Damage =
  | start
  | area_id
  | module_id
  | areas
  | kind
  | pin
  | checkpoint
  | entry_id
  | entry_module
  | entry_semester
  | outcome
  | leave

// Overwrites one value, which may or may not leave the record sound.
fn damage(edit record: Record, kind: Damage, edit rng: random.Rng) {
  edges = [winter(1899), summer(1900), summer(2200), winter(2200)]
  when = if rng.chance(0.3) { edges[rng.below(4)] } else { term(rng.below(7)) }
  (area, id) = (AreaId(rng.below(7)), rng.below(25))
  edit module = record.program.modules[rng.below(record.program.modules.size)]
  edit entry = record.entries[rng.below(record.entries.size)]
  match kind {
    :start => record.start = when
    :area_id => record.program.areas.push(Area { id: area, name: "New", credits: 6 })
    :module_id => module.id = ModuleId(id)
    :areas => module.areas = List.filled(rng.below(3), area)
    :kind => module.is_compulsory = not module.is_compulsory
    :pin => module.pinned = area
    :checkpoint => record.program.checkpoints[0].semester = 1 + rng.below(7)
    :entry_id => entry.id = id
    :entry_module => entry.module = ModuleId(id)
    :entry_semester => entry.semester = when
    :outcome => entry.outcome = Outcome.all[rng.below(4)]
    :leave => record.leaves.push(Leave { semester: when, is_approved: false })
  }
}

test "just the same records are taken as sound as in earlier versions" {
  kind = Damage.all[each(0..Damage.all.size)]
  var rng = random.new(1), verdicts = Set<Bool>()
  for _ in 0..200 {
    var record = example.at(term(6))
    damage(edit record, kind, edit rng)
    expect is_sound(record) == was_sound(record)
    verdicts.add(is_sound(record))
  }

  expect verdicts.size == 2
}

test "a record isn't sound if it requires a module that has gone, or has a circle" {
  var record = example.at(term(6))
  record.program.modules[1].requires = [ModuleId(1)]
  expect is_sound(record)
  record.program.modules[0].requires = [ModuleId(each(1, 2, 24))]
  expect not is_sound(record)
}

test "a plan isn't sound with a module that's passed, gone or in it twice, or out of range" {
  var record = example.at(term(6))
  record.plan.push(Planned { module: ModuleId(5), semester: term(0) })
  expect is_sound(record)
  (id, semester) = each((1, term(7)), (24, term(7)), (5, term(7)), (7, winter(2200)))
  record.plan.push(Planned { module: ModuleId(id), semester })
  expect not is_sound(record)
}
