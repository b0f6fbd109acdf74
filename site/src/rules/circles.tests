import ./fixtures { elective }

// Whether following requirements from `from` leads to `goal` within this many steps.
fn leads_to(goal: ModuleId, from: Module, modules: [Module], steps: Int) -> Bool {
  steps > 0
    and from.requires.any(
      id => id == goal or leads_to(goal, modules[Int(id) - 1], modules, steps - 1)
    )
}

test "a circle is found just if a module leads back to itself, among any three" {
  for links in 0..512 {
    modules = List.filled_by(3, at => Module {
      ..elective(at + 1, 6, [1]),
      requires: [0, 1, 2]
        .filter(to => (links >> (3 * at + to)) % 2 == 1)
        .map(to => ModuleId(to + 1)),
    })

    expect has_circle(modules) == modules.any(it => leads_to(it.id, it, modules, 3))
  }
}
