// Finds modules that require each other in a circle, so that none of them could come first.
import ./program { Module, ModuleId }

// Each of these modules requires one of them.
pub spec fn is_circle(ids: [ModuleId], modules: [Module]) -> Bool {
  not ids.is_empty() and every id in ids {
    modules.any(it => it.id == id and it.requires.any(other => ids.has(other)))
  }
}

// Sets aside the modules that wait for none of the rest, until there are no more of those.
pub fn has_circle(modules: [Module]) -> Bool {
  claim result == any ids: List<ModuleId> { is_circle(ids, modules) }

  // This lets Stet see that a record from before there were requirements still opens.
  if modules.all(it => it.requires.is_empty()) { return false }

  var waiting: List<Module> = copy modules
  loop {
    invariant every module in waiting { modules.has(module) }

    // No module that's in a circle is ever set aside.
    invariant every circle: List<ModuleId> {
      if is_circle(circle, modules) { is_circle(circle, waiting) }
    }

    ids = waiting.map(it => it.id)
    waiting.retain(it => it.requires.any(other => ids.has(other)))
    if waiting.size == ids.size { return not waiting.is_empty() }
  }
}

// Each module of `after` is one of `before`, and requires nothing new.
pub spec fn requires_no_more(after: [Module], before: [Module]) -> Bool {
  every module in after {
    before.any(it => it.id == module.id and module.requires.all(id => it.requires.has(id)))
  }
}

pub proof fn none_is_added(after: [Module], before: [Module]) {
  require requires_no_more(after, before) and not has_circle(before)
  claim not has_circle(after)
}
