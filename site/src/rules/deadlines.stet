// When a module that's still open is due, and how many chances there are to sit it before then.
import ./attempts { Entry }
import ./leave
import ./program { Module, Offered }
import ./record { Record }
import ./semester { Semester }

part proofs/deadlines

pub type Reason = repeat | pass_by | end_of_studies
pub data Deadline { semester: Semester, reason: Reason }

pub type Urgency =
  | overdue
  | no_sitting  // The deadline is still to come, but the exam isn't offered again before it.
  | next_time
  | before_leave  // She has later sittings in time, but they're all in approved leave.
  | relaxed

pub data Outlook { next_sitting: Semester, deadline: Deadline?, urgency: Urgency }

// Whether the rules give her no more time, for this reason, once the semester `at` is over.
spec fn is_up(
  record: Record,
  module: Module,
  is_settled: Bool,
  reason: Reason,
  at: Semester,
) -> Bool {
  match reason {
    :repeat => is_repeat_up(record, module, record.entries.filter(it => it.module == module.id), at)
    :pass_by => module.is_compulsory
      and module.pass_by is some(number)
      and leave.studied(record, Int(at)) >= number
    :end_of_studies => (module.is_compulsory or is_settled)
      and record.program.max_semesters is some(number)
      and leave.studied(record, Int(at)) >= number
  }
}

// Her time since the latest attempt is over, and so is a sitting after each withdrawal since then.
spec fn is_repeat_up(record: Record, module: Module, entries: [Entry], at: Semester) -> Bool {
  (module.is_compulsory or record.program.exams.repeats_electives) and any attempt in entries {
    attempt.outcome != :excused
      and entries.all(it => it.outcome == :excused or it.semester <= attempt.semester)
      and is_time_over(record, module, entries, attempt.semester, at)
      and entries.all(
        it => not (attempt.semester < it.semester <= at)
          or has_sitting(record, module, it.semester, at)
      )
  }
}

// The usual period is over, and so is the extension of every attempt in that semester.
spec fn is_time_over(
  record: Record,
  module: Module,
  entries: [Entry],
  failed_in: Semester,
  at: Semester,
) -> Bool {
  is_period_over(record, module, failed_in, at)
    and entries.all(
      it => it.outcome == :excused
        or it.semester != failed_in
        or if it.extension is some(extra) {
          is_extension_over(record, module, failed_in, extra, at)
        } else {
          true
        }
    )
}

spec fn is_period_over(record: Record, module: Module, failed_in: Semester, at: Semester) -> Bool {
  rules = record.program
  match rules.exams.repeat {
    :any_time => false
    :next_offering => has_sitting(record, module, failed_in, at)
    :within => leave.elapsed(record, rules.leave.pauses_repeats, Int(failed_in) + 1, Int(at))
      >= rules.exams.repeat_within
  }
}

// Its extra semesters are counted from the first semester by whose end the usual period is over.
spec fn is_extension_over(
  record: Record,
  module: Module,
  failed_in: Semester,
  extra: Int,
  at: Semester,
) -> Bool {
  pauses = record.program.leave.pauses_repeats
  any end in failed_in..=at {
    is_period_over(record, module, failed_in, end)
      and leave.elapsed(record, pauses, Int(end) + 1, Int(at)) >= extra
      and every earlier in failed_in..end { not is_period_over(record, module, failed_in, earlier) }
  }
}

// Whether the exam is offered after `since` and by `last`, in a semester that counts for repeats.
spec fn has_sitting(record: Record, module: Module, since: Semester, last: Semester) -> Bool {
  any at in since..=last {
    at > since
      and is_offered(at, module.offered)
      and not leave.is_paused(record, record.program.leave.pauses_repeats, Int(at))
  }
}

// A sitting that's still to come.
spec fn is_chance(record: Record, module: Module, now: Semester, at: Semester) -> Bool {
  has_sat = record.entries.any(it => it.module == module.id and it.semester >= now)
  (if has_sat { at > now } else { at >= now and at >= record.start })
    and is_offered(at, module.offered)
    and not is_away(record, module, at)
}

// She's away during leave, unless a repeat's clock runs on in it.
pub spec fn is_away(record: Record, module: Module, at: Semester) -> Bool {
  entries = record.entries.filter(it => it.module == module.id)
  if any due: Semester { is_repeat_up(record, module, entries, due) } {
    leave.is_paused(record, record.program.leave.pauses_repeats, Int(at))
  } else {
    is_on_leave(record, at)
  }
}

spec fn is_on_leave(record: Record, at: Semester) -> Bool {
  record.leaves.any(it => it.is_approved and it.semester == at)
}

// `is_settled` decides whether an elective is indispensable, and so due by the time limit.
pub fn outlook(record: Record, module: Module, now: Semester, is_settled: Bool) -> Outlook {
  // The deadline is the first semester by whose end her time is up for any reason.
  claim if result.deadline is some(due) {
    is_up(record, module, is_settled, due.reason, due.semester)
  }

  claim every reason: Reason {
    every at: Semester {
      if is_up(record, module, is_settled, reason, at) {
        result.deadline is some(due) and due.semester <= at
      }
    }
  }

  claim (result.urgency == :overdue) == (result.deadline is some(due) and due.semester < now)

  // The next sitting is her first chance, and it can wait just if she has a second in time.
  claim is_chance(record, module, now, result.next_sitting)
  claim every at: Semester {
    if is_chance(record, module, now, at) { at >= result.next_sitting }
  }

  claim if result.deadline is some(due) {
    (result.urgency is :relaxed | :before_leave) == any at in result.next_sitting..=due.semester {
      at > result.next_sitting and is_chance(record, module, now, at)
    } and (result.urgency == :no_sitting) == (now <= due.semester < result.next_sitting)
  } else {
    result.urgency == :relaxed
  }

  // If it can wait, she's warned just when waiting would leave her only sittings in her leave.
  claim if result.deadline is some(due) and result.urgency is :relaxed | :before_leave {
    (result.urgency == :before_leave) == every at in result.next_sitting..=due.semester {
      if is_chance(record, module, now, at) {
        is_on_leave(record, at) == (at > result.next_sitting)
      }
    }
  }

  entries = record.entries_for(module.id)
  repeat = repeat_deadline(record, module, entries)
  away = away_from(record, repeat)

  // Nothing promises a second sitting in one semester, so none is counted on.
  from = if entries.any(it => it.semester >= now) { now + 1 } else { max(now, record.start) }

  // So these two leave just her chances.
  prove every at: Semester {
    is_chance(record, module, now, at) == (at >= from and can_sit(at, module.offered, away))
  }

  deadline = deadlines(record, module, repeat, is_settled).min_by(it => it.semester)
  urgency: Urgency = match deadline {
    none => :relaxed
    some(due) if due.semester < now => :overdue
    some(due) => urgency_between(from, due.semester, module.offered, away, leave.approved(record))
  }

  Outlook { next_sitting: first_sitting(from, module.offered, away), deadline, urgency }
}

// The second record is the first with an extension on one entry that had none.
spec fn is_extended(record: Record, extended: Record, position: Int) -> Bool {
  identical(extended, Record { ..record, entries: extended.entries })
    and extended.entries.size == record.entries.size
    and every i, entry in extended.entries {
      identical(
        record.entries[i],
        if i == position { Entry { ..entry, extension: none } } else { entry },
      )
    }
}

// An extension never brings a deadline forward or makes a new one, and moves no other module's.
pub proof fn extension_takes_nothing(
  record: Record,
  extended: Record,
  position: Int,
  module: Module,
  now: Semester,
  is_settled: Bool,
) {
  require 0 <= position < record.entries.size and is_extended(record, extended, position)

  spec before = outlook(record, module, now, is_settled).deadline?.semester
  spec after = outlook(extended, module, now, is_settled).deadline?.semester
  claim if after is some(later) { before is some(due) and due <= later }
  claim module.id == record.entries[position].module or after == before

  prove every reason: Reason {
    every at: Semester {
      keeps_time(record, extended, position, module, is_settled, reason, at)
    }
  } by {
    time_is_kept(record, extended, position, module, is_settled, reason, at)
  }
}

// Whether her leave keeps her from sitting this module in that semester.
pub fn is_kept_away(record: Record, module: Module, at: Semester) -> Bool {
  claim result == is_away(record, module, at)

  away_from(record, repeat_deadline(record, module, record.entries_for(module.id))).has(at)
}

// If leave doesn't pause a repeat that's due, she has to sit it during her leave.
fn away_from(record: Record, repeat: Semester?) -> List<Semester> {
  if repeat is none { leave.approved(record) } else { leave.pausing_repeats(record) }
}

fn deadlines(
  record: Record,
  module: Module,
  repeat: Semester?,
  is_settled: Bool,
) -> List<Deadline> {
  var found = List<Deadline>()
  if repeat is some(due) { found.push(Deadline { semester: due, reason: :repeat }) }

  if module.is_compulsory and module.pass_by is some(number) {
    found.push(Deadline { semester: leave.study_semester(record, number), reason: :pass_by })
  }

  if module.is_indispensable(is_settled) and record.program.max_semesters is some(number) {
    found.push(Deadline { semester: leave.study_semester(record, number), reason: :end_of_studies })
  }

  found
}

fn repeat_deadline(record: Record, module: Module, entries: [Entry]) -> Semester? {
  claim if result is some(due) { is_repeat_up(record, module, entries, due) }
  claim every at: Semester {
    if is_repeat_up(record, module, entries, at) { result is some(due) and due <= at }
  }

  rules = record.program.exams
  if not module.is_compulsory and not rules.repeats_electives { return none }
  failed_in =
    try entries.filter(it => attempts.uses_attempt(it.outcome)).map(it => it.semester).max()
  paused = leave.pausing_repeats(record)
  end = match rules.repeat {
    :any_time => return none
    :next_offering => first_sitting(failed_in + 1, module.offered, paused)
    :within => leave.end_of_repeat_period(record, failed_in + 1)
  }

  prove every at: Semester { is_period_over(record, module, failed_in, at) == (at >= end) }
  extended = with_extension(record, module, entries, failed_in, end)
  excused =
    entries.filter(it => it.outcome == :excused and it.semester > failed_in).map(it => it.semester)
  due = carried_forward(extended, excused, module.offered, paused)
  prove every since: Semester {
    every last: Semester {
      has_sitting(record, module, since, last) == can_sit_after(since, last, module.offered, paused)
    }
  }

  prove is_time_over(record, module, entries, failed_in, due)
  prove entries.all(
    it => not (failed_in < it.semester <= due) or has_sitting(record, module, it.semester, due)
  )
  due
}

// Where her time ends, if the usual period since `failed_in` ends with `end`.
fn with_extension(
  record: Record,
  module: Module,
  entries: [Entry],
  failed_in: Semester,
  end: Semester,
) -> Semester {
  proved require end > failed_in
  proved require every at: Semester { is_period_over(record, module, failed_in, at) == (at >= end) }
  claim every at: Semester {
    is_time_over(record, module, entries, failed_in, at) == (at >= result)
  }

  latest = entries.filter(it => attempts.uses_attempt(it.outcome) and it.semester == failed_in)
  extra = latest.filter_map(it => it.extension).max() else return end
  prove any it in entries {
    it.outcome != :excused and it.semester == failed_in and it.extension == extra
  }

  leave.end_of_extension(record, end, extra)
}

// Someone who's excused from the last sitting in time gets the one after it.
fn carried_forward(
  end: Semester,
  excused: [Semester],
  offered: Offered,
  away: [Semester],
) -> Semester {
  claim result >= end
  claim every since in excused {
    since > result or can_sit_after(since, result, offered, away)
  }

  claim every at in end..result {
    any since in excused { since <= at and not can_sit_after(since, at, offered, away) }
  }

  in_order = excused.sorted()
  var due = end
  for done, since in in_order {
    // The withdrawals are in order, so one that came too late stays too late.
    invariant every i in 0..done {
      in_order[i] > due or can_sit_after(in_order[i], due, offered, away)
    }

    // Each semester that was passed over would have left a withdrawal with no sitting after it.
    invariant every at in end..due {
      any earlier in excused {
        earlier <= at and not can_sit_after(earlier, at, offered, away)
      }
    }

    if since <= due { due = max(due, first_sitting(since + 1, offered, away)) }
  }

  due
}

spec fn can_sit_after(since: Semester, last: Semester, offered: Offered, away: [Semester]) -> Bool {
  any at in since..=last { at > since and can_sit(at, offered, away) }
}

spec fn can_sit(at: Semester, offered: Offered, away: [Semester]) -> Bool {
  not away.has(at) and is_offered(at, offered)
}

pub spec fn is_offered(at: Semester, offered: Offered) -> Bool {
  match offered {
    :always => true
    :winter => Int(at) % 2 != 0
    :summer => Int(at) % 2 == 0
  }
}

fn first_sitting(from: Semester, offered: Offered, away: [Semester]) -> Semester {
  claim result >= from and can_sit(result, offered, away)
  claim every earlier in from..result { not can_sit(earlier, offered, away) }

  var at = from
  while away.has(at) or not offered.includes(at) { at += 1 }

  at
}

fn urgency_between(
  from: Semester,
  due: Semester,
  offered: Offered,
  away: [Semester],
  on_leave: [Semester],
) -> Urgency {
  claim result != :overdue
  claim (result == :no_sitting) == every at in from..=due { not can_sit(at, offered, away) }

  // It can wait only if she could skip a sitting and still have another in time.
  claim (result is :relaxed | :before_leave) == any skipped in from..=due {
    can_sit(skipped, offered, away)
      and any later in from..=due { later > skipped and can_sit(later, offered, away) }
  }

  next = first_sitting(from, offered, away)
  if next > due { return :no_sitting }
  if first_sitting(next + 1, offered, away) > due { return :next_time }
  is_before_leave = not on_leave.has(next) and first_sitting(next + 1, offered, on_leave) > due
  if is_before_leave { :before_leave } else { :relaxed }
}
