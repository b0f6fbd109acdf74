// The frame around the screens.
import icons { Icon }
import widgets/dialog
import widgets/toasts
import widgets/tooltips
import ./forms/entry_form
import ./parts/backup
import ./rules/progress { Progress }
import ./screens/modules { Modules }
import ./screens/grades { Grades }
import ./screens/log { SemesterLog }
import ./screens/rules { Rules }
import ./screens/overview { Overview }
import ./screens/plan { Plan }
import ./screens/welcome { Welcome }
import ./state

table Screen | title: Str {
  overview   | "Overview"
  modules    | "Modules"
  grades     | "Grades"
  plan       | "Plan"
  log        | "Log"
  rules      | "Rules"
}

// The screen is in the query string, so that any host of plain files can serve each address.
view Page(screen: Screen = :overview) at "/" {
  <title>"Degree Progress Record"</title>
  if state.figures is some(progress) {
    <Frame progress={progress} screen={screen}/>
  } else {
    <Welcome/>
  }
  <dialog.ConfirmDialog/>
  <toasts.ToastList/>
  <tooltips.Tooltips/>
}

view Frame(progress: Progress, screen: Screen) {
  <div class="shell">
    <header>
      <a class="brand" aria-label="Degree Progress" href="/">
        <Icon name={icons.graduation_cap}/><span class="wide-only">"Degree Progress"</span>
      </a>
      <nav>
        <ScreenLink to={:overview} shown={screen}><Icon name={icons.gauge}/></ScreenLink>
        <ScreenLink to={:modules} shown={screen}><Icon name={icons.layout_grid}/></ScreenLink>
        <ScreenLink to={:grades} shown={screen}><Icon name={icons.target}/></ScreenLink>
        <ScreenLink to={:plan} shown={screen}><Icon name={icons.calendar_range}/></ScreenLink>
        <ScreenLink to={:log} shown={screen}><Icon name={icons.history}/></ScreenLink>
        <ScreenLink to={:rules} shown={screen}><Icon name={icons.scale}/></ScreenLink>
      </nav>
      <div class="row tools">
        <button
          class="ghost icon"
          aria-label="Undo"
          data-tip="Undo"
          disabled={not state.can_undo}
          on.click={state.undo_change()}
        >
          <Icon name={icons.undo_2}/>
        </button>
        <button
          class="ghost icon"
          aria-label="Redo"
          data-tip="Redo"
          disabled={not state.can_redo}
          on.click={state.redo_change()}
        >
          <Icon name={icons.redo_2}/>
        </button>
        <button
          class="primary log-exam"
          disabled={progress.modules.is_empty()}
          on.click={entry_form.add(progress.now)}
        >
          <Icon name={icons.plus}/>"Log exam"
        </button>
      </div>
    </header>
    <main class="flow">
      if progress.record.is_example {
        <p class="example">
          "This is an example. Change anything you like. "
          <button class="link" on.click={backup.leave_example(progress.record)}>
            "Start my own record"
          </button>
        </p>
      }
      match screen {
        :overview => <Overview progress={progress}/>
        :modules => <Modules progress={progress}/>
        :grades => <Grades progress={progress}/>
        :plan => <Plan progress={progress}/>
        :log => <SemesterLog progress={progress}/>
        :rules => <Rules progress={progress}/>
      }
    </main>
  </div>
  <entry_form.EntryDialog progress={progress}/>
}

view ScreenLink(to: Screen, shown: Screen, children: view()) {
  <a href="/?screen={to.name}" aria-current={if to == shown { "page" }}>
    children() {to.title}
  </a>
}
