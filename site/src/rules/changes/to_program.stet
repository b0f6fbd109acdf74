// Changes to the areas, the modules and the checkpoints.
part of record

pub fn Record.add_area(edit self, area: Area, drawn: RandomId) fails Refusal {
  claim if is_sound(old self) { is_sound(self) }
  claim identical(self, Record { ..old self, program: @program })
  claim if fails { identical(self, old self) }

  id = AreaId(ids.first_free(@program.areas.map(it => Int(it.id)), drawn))
  @put_area(Area { ..area, id })
}

pub fn Record.save_area(edit self, area: Area) fails Refusal {
  claim if is_sound(old self) { is_sound(self) }
  claim identical(self, Record { ..old self, program: @program })
  claim if fails { identical(self, old self) }

  if @program.area(area.id) is none { fail Refusal.gone }
  @put_area(area)
}

fn Record.put_area(edit self, area: Area) fails Refusal {
  others = @program.areas.filter(it => it.id != area.id)
  name = checked_name(area.name, others.map(it => it.name))
  put(edit @program.areas, Area { ..area, name }, it => it.id == area.id)
}

pub fn Record.remove_area(edit self, id: AreaId) fails Refusal {
  claim if is_sound(old self) { is_sound(self) }
  claim identical(self, Record { ..old self, program: @program })
  claim if fails { identical(self, old self) }

  if @program.modules.any(it => it.areas.all(area => area == id)) { fail Refusal.area_in_use }
  @program.areas.retain(it => it.id != id)
  for edit module in @program.modules {
    module.areas.retain(area => area != id)
    if module.pinned == id or module.areas.size == 1 { module.pinned = none }
  }

  proof if is_sound(old self) {
    circles.none_is_added(@program.modules, old @program.modules)
    prove soundness.are_sound_modules(@program.modules, @program.areas)
    prove soundness.are_sound_requirements(@program.modules)
  }
}

pub fn Record.add_module(edit self, module: Module, drawn: RandomId) fails Refusal {
  claim if is_sound(old self) { is_sound(self) }
  claim identical(self, Record { ..old self, program: @program })
  claim every other in old @program.modules { @program.modules.has(other) }
  claim if fails { identical(self, old self) }
  claim if succeeds { is_saved_as_chosen(module, @program.modules) }

  id = ModuleId(ids.first_free(@program.modules.map(it => Int(it.id)), drawn))
  @put_module(Module { ..module, id })
}

pub fn Record.save_module(edit self, module: Module) fails Refusal {
  claim if is_sound(old self) { is_sound(self) }
  claim identical(self, Record { ..old self, program: @program })
  claim every other in old @program.modules { other.id == module.id or @program.modules.has(other) }
  claim if fails { identical(self, old self) }
  claim if succeeds { is_saved_as_chosen(module, @program.modules) }

  if @program.module(module.id) is none { fail Refusal.gone }
  @put_module(module)
}

// It's saved with just the areas and the requirements that she chose.
spec fn is_saved_as_chosen(module: Module, modules: [Module]) -> Bool {
  any kept in modules {
    kept.name == unicode.trim(module.name)
      and kept.requires == module.requires
      and every area: AreaId { kept.areas.has(area) == module.areas.has(area) }
  }
}

fn Record.put_module(edit self, module: Module) fails Refusal {
  @check_present(module.requires, module.areas)
  others = @program.modules.filter(it => it.id != module.id)
  name = checked_name(module.name, others.map(it => it.name))
  areas = @program.areas.map(it => it.id).filter(area => module.areas.has(area))
  if areas.is_empty() { fail Refusal.no_area }
  if module.is_compulsory and areas.size > 1 { fail Refusal.several_areas }

  pinned = areas.first_where(area => areas.size > 1 and module.pinned == area)
  pass_by = if module.is_compulsory { module.pass_by } else { none }
  var modules = copy @program.modules
  put(edit modules, Module { ..module, name, areas, pinned, pass_by }, it => it.id == module.id)
  if circles.has_circle(modules) { fail Refusal.circle }
  @program.modules = modules
}

pub fn Record.remove_module(edit self, id: ModuleId) {
  claim if is_sound(old self) { is_sound(self) }
  claim identical(self, Record { ..old self, program: @program, entries: @entries, plan: @plan })
  claim @plan == (old @plan).filter(it => it.module != id)
  claim @program.modules.all(it => it.id != id)

  // Every other module stays, and changes only by no longer requiring this one.
  claim every module in old @program.modules {
    module.id == id or @program.modules.any(kept => is_freed_from(id, module, kept))
  }

  claim every entry in old @entries { @entries.has(entry) == (entry.module != id) }

  @program.modules.retain(it => it.id != id)
  @program.modules = @program.modules.map(it => without_requirement(it, id))
  @entries.retain(it => it.module != id)
  @plan.retain(it => it.module != id)
  proof if is_sound(old self) {
    circles.none_is_added(@program.modules, old @program.modules)
    prove soundness.are_sound_modules(@program.modules, @program.areas)
    prove @program.modules.all(
      module => module.requires.all(other => @program.modules.any(it => it.id == other))
    )
    prove soundness.are_sound_requirements(@program.modules)
    prove soundness.are_sound_entries(@entries, @program.modules, @start)
    prove soundness.is_sound_plan(@plan, @program.modules, @entries)
  }
}

fn without_requirement(module: Module, id: ModuleId) -> Module {
  claim is_freed_from(id, module, result)

  Module { ..module, requires: module.requires.filter(it => it != id) }
}

spec fn is_freed_from(id: ModuleId, before: Module, after: Module) -> Bool {
  after == Module { ..before, requires: after.requires }
    and after.requires == before.requires.filter(it => it != id)
}

pub fn Record.pin(edit self, id: ModuleId, area: AreaId?) fails Refusal {
  claim if is_sound(old self) { is_sound(self) }
  claim identical(self, Record { ..old self, program: @program })
  claim if fails { identical(self, old self) }

  module = @program.module(id) else fail Refusal.gone
  @save_module(Module { ..module, pinned: area })
}

pub fn Record.save_checkpoint(edit self, checkpoint: Checkpoint) {
  claim if is_sound(old self) { is_sound(self) }
  claim identical(self, Record { ..old self, program: @program })

  put(edit @program.checkpoints, checkpoint, it => it.semester == checkpoint.semester)
  @program.checkpoints.sort_by(it => it.semester)
}

pub fn Record.check_present(self, modules: [ModuleId], areas: [AreaId]) fails Refusal {
  if modules.any(it => @program.module(it) is none) { fail Refusal.module_gone }
  if areas.any(it => @program.area(it) is none) { fail Refusal.area_gone }
}

fn checked_name(typed: Str, taken: [Text]) -> Text fails Refusal {
  name = unicode.trim(typed)
  if name.is_empty() { fail Refusal.no_name }
  if taken.any(other => unicode.lower(other) == unicode.lower(name)) { fail Refusal.name_taken }
  name
}
