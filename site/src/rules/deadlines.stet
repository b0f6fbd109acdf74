// When a module that's still open is due, and how many chances there are to sit it before then.
import ./attempts { Entry }
import ./leave
import ./program { Module, Offered }
import ./record { Record }
import ./semester { Semester }

pub type Reason = repeat | pass_by | end_of_studies
pub data Deadline { semester: Semester, reason: Reason }

pub type Urgency =
  | overdue
  | no_sitting  // The deadline is still to come, but the exam isn't offered again before it.
  | next_time
  | relaxed

pub data Outlook { next_sitting: Semester, deadline: Deadline?, urgency: Urgency }

pub fn outlook(record: Record, module: Module, now: Semester) -> Outlook {
  entries = record.entries_for(module.id)
  repeat = repeat_deadline(record, module, entries)

  // If leave doesn't pause a repeat that's due, she has to sit it during her leave.
  away = if repeat is none { leave.approved(record) } else { leave.pausing_repeats(record) }

  // Nothing promises a second sitting in one semester, so none is counted on.
  from = if entries.any(it => it.semester >= now) { now + 1 } else { max(now, record.start) }

  deadline = deadlines(record, module, repeat).min_by(it => it.semester)
  urgency: Urgency = match deadline {
    none => :relaxed
    some(due) if due.semester < now => :overdue
    some(due) => urgency_between(from, due.semester, module.offered, away)
  }

  Outlook { next_sitting: first_sitting(from, module.offered, away), deadline, urgency }
}

fn deadlines(record: Record, module: Module, repeat: Semester?) -> List<Deadline> {
  var found = List<Deadline>()
  if repeat is some(due) { found.push(Deadline { semester: due, reason: :repeat }) }
  if not module.is_compulsory { return found }

  if module.pass_by is some(number) {
    found.push(Deadline { semester: leave.study_semester(record, number), reason: :pass_by })
  }

  if record.program.max_semesters is some(number) {
    found.push(Deadline { semester: leave.study_semester(record, number), reason: :end_of_studies })
  }

  found
}

fn repeat_deadline(record: Record, module: Module, entries: [Entry]) -> Semester? {
  rules = record.program.exams
  if not module.is_compulsory and not rules.repeats_electives { return none }
  failed_in =
    try entries.filter(it => attempts.uses_attempt(it.outcome)).map(it => it.semester).max()
  paused = leave.pausing_repeats(record)
  var due = match rules.repeat {
    :any_time => return none
    :next_offering => first_sitting(failed_in + 1, module.offered, paused)
    :within => semester.end_of_period(failed_in + 1, rules.repeat_within, paused)
  }

  // Someone who's excused from the last sitting in time gets the one after it.
  for excused_in in entries.filter(it => it.outcome == :excused).map(it => it.semester).sorted() {
    if failed_in < excused_in <= due {
      due = max(due, first_sitting(excused_in + 1, module.offered, paused))
    }
  }

  due
}

spec fn can_sit(at: Semester, offered: Offered, away: [Semester]) -> Bool {
  not away.has(at) and match offered {
    :always => true
    :winter => Int(at) % 2 != 0
    :summer => Int(at) % 2 == 0
  }
}

fn first_sitting(from: Semester, offered: Offered, away: [Semester]) -> Semester {
  claim result >= from and can_sit(result, offered, away)
  claim every earlier in from..result { not can_sit(earlier, offered, away) }

  var at = from
  while away.has(at) or not offered.includes(at) { at += 1 }

  at
}

fn urgency_between(from: Semester, due: Semester, offered: Offered, away: [Semester]) -> Urgency {
  claim result != :overdue
  claim (result == :no_sitting) == every at in from..=due { not can_sit(at, offered, away) }

  // She's left unwarned only if she could skip a sitting and still have another in time.
  claim (result == :relaxed) == any skipped in from..=due {
    can_sit(skipped, offered, away)
      and any later in from..=due { later > skipped and can_sit(later, offered, away) }
  }

  next = first_sitting(from, offered, away)
  if next > due { return :no_sitting }
  if first_sitting(next + 1, offered, away) > due { :next_time } else { :relaxed }
}
