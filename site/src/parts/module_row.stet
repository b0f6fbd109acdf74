// One module in a list, with its attempts and where it stands.
import icons { Icon }
import ../forms/entry_form
import ../rules/alerts
import ../rules/placement { Seat }
import ../rules/program { AreaId, Module, show_credits }
import ../rules/progress { ModuleProgress, Progress }
import ../state
import ./flags { Flags }
import ./words

pub view ModuleRow(progress: Progress, item: ModuleProgress) {
  live raised = alerts.flags_for(item)

  <li class="module" data-module={item.module.name}>
    <div class="about">
      <strong>{item.module.name}</strong>
      <small>{details(item).join(" · ")}</small>
      if not @raised.is_empty() { <div class="flags"><Flags flags={@raised}/></div> }
      if item.module.pinned is not none or (item.seat is not none and item.module.areas.size > 1) {
        <AreaChoice progress={progress} module={item.module}/>
      }
    </div>
    <Pips item={item}/>
    if item.seat is some(seat) {
      <span class="grade">
        if seat.earned.grade is some(grade) { "{grade}" } else { "Pass" }
      </span>
    } else {
      <button
        class="ghost icon"
        aria-label="Log {item.module.name}"
        data-tip="Log an exam"
        on.click={entry_form.add(progress.now, module: item.module.id)}
      >
        <Icon name={icons.plus}/>
      </button>
    }
  </li>
}

fn details(item: ModuleProgress) -> List<Text> {
  if item.seat is some(seat) { return [counting(seat)] }
  var parts: List<Text> = [words.credits(item.module.credits)]

  // A badge says so if she has one attempt left, or none.
  if item.standing.left is not some(0 | 1) { parts.push(words.tries_left(item.standing)) }
  if item.outlook?.deadline is some(due) and due.reason != :end_of_studies {
    parts.push("Due {due.semester.label()}")
  }

  parts
}

fn counting(seat: Seat) -> Text {
  all = words.credits(seat.earned.credits)
  if seat.counted == seat.earned.credits { return all }
  "{show_credits(seat.counted)} of {all} count, as there's no more room for electives"
}

view AreaChoice(progress: Progress, module: Module) {
  fn pin(area: AreaId?) {
    id = module.id
    state.change(it => it.pin(id, area))

    // The row is drawn afresh if it moves to another area.
    Window.focus("area-of-{Int(id)}")
  }

  <select
    id="area-of-{Int(module.id)}"
    aria-label="Area for {module.name}"
    value={module.pinned}
    on.change={pin(value)}
  >
    <option value="">"Placed automatically"</option>
    for area in progress.record.program.areas if module.areas.has(area.id) {
      <option value="{area.id}">"Keep in {area.name}"</option>
    }
  </select>
}

// A dot for each entry, and an empty one for each try that's left.
pub view Pips(item: ModuleProgress) {
  live unused = if item.standing.status == :open { item.standing.left else 0 } else { 0 }

  <span class="pips">
    for entry in item.entries {
      label = "{words.outcome(entry)}, {entry.semester.label()}"
      <span class="pip {entry.outcome.name}" role="img" aria-label={label} data-tip={label}></span>
    }
    for _ in 0..@unused { <span class="pip unused"></span> }
  </span>
}
