// The degree at a glance: a bar for each area, with a block for each module.
import ../rules/program { Credits, show_credits }
import ../rules/progress { AreaProgress, Progress }
import ./words

pub view Mosaic(progress: Progress) {
  <div class="mosaic">
    for area in progress.areas { <Strip progress={progress} area={area}/> }
    <p class="legend">
      <span class="key earned"></span>"Passed"
      <span class="key awaited"></span>"Compulsory"
      <span class="key room"></span>"Your choice"
    </p>
  </div>
}

view Strip(progress: Progress, area: AreaProgress) {
  largest = progress.areas.map(it => it.needed).max() else return
  free = progress.free_room(area)

  <div class="strip area-{words.hue(area.position)}">
    <p>
      <strong>{area.area.name}</strong>
      <small>"{show_credits(area.tally.credits)} of {words.credits(area.needed)}"</small>
    </p>
    <div class="blocks">
      for item in progress.modules_in(area) key item.module.id {
        credits = item.seat?.counted else item.module.credits
        if credits == 0 { continue }
        mark = if item.seat is some(seat) {
          seat.earned.grade.map(it => "{it}") else "✓"
        } else {
          ""
        }
        label = "{item.module.name}, {words.credits(credits)}"
        <span
          class="block"
          class.earned={item.seat is not none}
          class.awaited={item.seat is none}
          style.--share="{percent(credits, largest)}%"
          data-tip={label}
          role="img"
          aria-label="{label}, {if item.seat is none { "open" } else { mark }}"
        >
          <b>{mark}</b><span class="name">{item.module.name}</span>
        </span>
      }
      if free > 0 {
        <span class="block room" style.--share="{percent(free, largest)}%">
          {words.credits(free)}
        </span>
      }
    </div>
  </div>
}

fn percent(part: Credits, whole: Credits) -> F64 { F64(part) * 100.0 / F64(whole) }
