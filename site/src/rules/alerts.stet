// What needs the student's attention, with the gravest first.
import ./deadlines { Deadline, Reason }
import ./leave
import ./program { Credits, ModuleId, Semesters, show_credits }
import ./progress { ModuleProgress, Progress }
import ./semester

pub table Flag | label: Str                  | is_grave: Bool {
  exhausted    | "No attempts left"          | true
  overdue      | "Deadline passed"           | true
  no_sitting   | "No sitting left in time"   | true
  last_attempt | "Last attempt"              | true
  next_time    | "Must take next time"       | false
  before_leave | "Last sitting before leave" | false
  credits_due  | "Credits due"               | false
}

// `flags` is never empty, and begins with the gravest.
pub data Alert { title: Text, flags: List<Flag>, detail: Text, module: ModuleId? = none }

const ask_the_office = "Talk to your examination office."

spec fn flags_module(alerts: [Alert], item: ModuleProgress, flag: Flag) -> Bool {
  alerts.any(it => it.module == item.module.id and it.flags.has(flag))
}

spec fn only_compulsory_are_exhausted(alerts: [Alert], progress: Progress) -> Bool {
  every alert in alerts {
    if alert.flags.has(:exhausted) {
      progress.modules.any(it => alert.module == it.module.id and it.module.is_compulsory)
    }
  }
}

// What she passed in her first `number` semesters of study, or in leave between them.
spec fn credits_in_time(progress: Progress, number: Int) -> Int {
  progress.modules.sum(
    item => if item.passed_in() is some(at)
        and leave.studied(progress.record, Int(at) - 1) < number {
      item.module.credits.units
    } else {
      0
    }
  )
}

pub fn of(progress: Progress) -> List<Alert> {
  // No module that's on its last attempt, is out of attempts or can't wait is left off the list,
  // except as below.
  claim every item in progress.modules {
    (not item.standing.is_last_attempt() or flags_module(result, item, :last_attempt))
      and (item.standing.status != :exhausted
        or (progress.is_complete() and not item.module.is_compulsory)
        or flags_module(result, item, :exhausted))
      and (item.outlook?.urgency != :next_time or flags_module(result, item, :next_time))
      and (item.outlook?.urgency != :before_leave or flags_module(result, item, :before_leave))
      and (item.outlook?.urgency != :no_sitting or flags_module(result, item, :no_sitting))
      and (item.outlook?.urgency != :overdue or flags_module(result, item, :overdue))
  }

  // A finished degree is never told of an elective that has no attempts left.
  claim if progress.is_complete() { only_compulsory_are_exhausted(result, progress) }

  rules = progress.record.program
  is_complete = progress.is_complete()
  var alerts = progress.modules.filter_map(it => for_module(it, is_complete))
  for checkpoint in rules.checkpoints {
    invariant if is_complete { only_compulsory_are_exhausted(alerts, progress) }

    missing = checkpoint.credits - earned_by(progress, checkpoint.semester)
    title = "{show_credits(checkpoint.credits)} CP by semester {checkpoint.semester}"
    if for_credits(progress, title, missing, checkpoint.semester) is some(alert) {
      alerts.push(alert)
    }
  }

  if rules.max_semesters is some(last) {
    missing = progress.needed() - progress.counted()
    if for_credits(progress, "Finish by semester {last}", missing, last) is some(alert) {
      alerts.push(alert)
    }
  }

  alerts.sorted_by(it => Int(it.flags[0]))
}

pub fn flags_for(item: ModuleProgress) -> List<Flag> {
  claim result.has(:last_attempt) == (item.standing.status == :open and item.standing.left == 1)
  claim result.has(:next_time) == (item.outlook?.urgency == :next_time)
  claim result.has(:before_leave) == (item.outlook?.urgency == :before_leave)
  claim result.has(:no_sitting) == (item.outlook?.urgency == :no_sitting)
  claim result.has(:overdue) == (item.outlook?.urgency == :overdue)
  claim result.has(:exhausted) == (item.standing.status == :exhausted)

  urgency = item.outlook?.urgency
  var flags = List<Flag>()
  if item.standing.status == :exhausted { flags.push(:exhausted) }
  if urgency == :overdue { flags.push(:overdue) }
  if urgency == :no_sitting { flags.push(:no_sitting) }
  if item.standing.is_last_attempt() { flags.push(:last_attempt) }
  if urgency == :next_time { flags.push(:next_time) }
  if urgency == :before_leave { flags.push(:before_leave) }
  flags
}

fn for_module(item: ModuleProgress, is_complete: Bool) -> Alert? {
  var flags = flags_for(item)
  if is_complete and not item.module.is_compulsory { flags.retain(it => it != :exhausted) }
  if flags.is_empty() { return none }
  Alert { title: item.module.name, flags, detail: advice(item), module: item.module.id }
}

fn advice(item: ModuleProgress) -> Text {
  outlook = item.outlook else {
    if item.module.is_compulsory { return "The degree needs this module. {ask_the_office}" }
    return "Another elective will have to take its place."
  }

  sitting = outlook.next_sitting.label()
  deadline = outlook.deadline else return "It's next offered in {sitting}."
  due = demand_for(deadline)
  notice: Text = match outlook.urgency {
    :overdue => "{due} Log the result if you sat it, and otherwise talk to your examination office."
    :no_sitting =>
      "{due} Its next regular sitting is in {sitting}, so ask about a resit or more time."
    :next_time if outlook.next_sitting == deadline.semester => due
    :next_time => "{due} Your only sitting before then is in {sitting}."
    :before_leave => "{due} Your last sitting before your leave is in {sitting}."
    :relaxed => "{due} It's next offered in {sitting}."
  }

  if item.module.is_compulsory or deadline.reason != :end_of_studies { return notice }
  "{notice} Or list another elective in Rules."
}

pub fn demand_for(deadline: Deadline) -> Text {
  "{demand(deadline.reason)} {deadline.semester.label()}."
}

table demand(reason: Reason) -> Str {
  :repeat         => "Repeat due by the end of"
  :pass_by        => "Pass due by the end of"
  :end_of_studies => "Your time limit is the end of"
}

// A checkpoint counts every credit that was earned in time, even one that no area has room for.
pub fn earned_by(progress: Progress, number: Semesters) -> Credits {
  claim result.units == credits_in_time(progress, number)

  due = leave.study_semester(progress.record, number)
  progress.modules
    .filter(it => it.passed_in() is some(at) and at <= due)
    .sum(it => it.module.credits)
}

// Missing credits are brought up from one semester before they're due.
fn for_credits(progress: Progress, title: Str, missing: Credits, number: Semesters) -> Alert? {
  // She's told that it's too late just if that many semesters of study lie behind her.
  spec behind = leave.studied(progress.record, Int(progress.now) - 1)
  claim (result is some(alert) and alert.flags.has(:overdue)) == (missing > 0 and behind >= number)

  // She's warned in the last of them, at the latest.
  claim if missing > 0 and leave.studied(progress.record, Int(progress.now)) >= number {
    result is not none
  }

  due = leave.study_semester(progress.record, number)
  if missing <= 0
      or semester.count_running(progress.now, due, leave.approved(progress.record)) > 2 {
    return none
  }

  detail = "{show_credits(missing)} CP missing, due by the end of {due.label()}."
  if due >= progress.now { return Alert { title, flags: [:credits_due], detail } }
  Alert { title, flags: [:overdue], detail: "{detail} {ask_the_office}" }
}
