// Every module, under the area where it counts.
import ../parts/module_row { ModuleRow }
import ../parts/words
import ../rules/program { show_credits }
import ../rules/progress { AreaProgress, Progress }

pub view Modules(progress: Progress) {
  live unplaced = progress.modules.filter(it => it.seat is none and not it.module.is_compulsory)

  <header>
    <hgroup>
      <h1>"Modules"</h1>
      <p>
        "A module that could count in several areas goes where it brings the most credits, and then the best grade."
      </p>
    </hgroup>
  </header>
  if not progress.is_exhaustive { <p class="alert">{words.too_many_placements}</p> }
  if progress.areas.is_empty() {
    <p class="empty">"Your modules will show here once you've entered them under Rules."</p>
  }
  <div class="board">
    for area in progress.areas { <AreaCard progress={progress} area={area}/> }
    if not @unplaced.is_empty() {
      <section class="card" aria-label="Electives not yet passed">
        <header><h2>"Electives not yet passed"</h2></header>
        <ul class="list">
          for item in @unplaced key item.module.id { <ModuleRow progress={progress} item={item}/> }
        </ul>
      </section>
    }
  </div>
}

view AreaCard(progress: Progress, area: AreaProgress) {
  live free = progress.free_room(area)

  <section class="card area area-{words.hue(area.position)}" aria-label={area.area.name}>
    <header>
      <h2>{area.area.name}</h2>
      <span class="filled">
        "{show_credits(area.tally.credits)} of {words.credits(area.needed)}"
      </span>
    </header>
    <ul class="list">
      for item in progress.modules_in(area) key item.module.id {
        <ModuleRow progress={progress} item={item}/>
      }
    </ul>
    if @free > 0 {
      <p class="free">"{words.credits(@free)} still to fill with electives"</p>
    }
  </section>
}
