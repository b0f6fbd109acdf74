part of deadlines

spec fn keeps_time(
  record: Record,
  extended: Record,
  position: Int,
  module: Module,
  is_settled: Bool,
  reason: Reason,
  at: Semester,
) -> Bool {
  was_up = is_up(record, module, is_settled, reason, at)
  if is_up(extended, module, is_settled, reason, at) {
    was_up
  } else {
    not was_up or module.id == record.entries[position].module
  }
}

proof fn time_is_kept(
  record: Record,
  extended: Record,
  position: Int,
  module: Module,
  is_settled: Bool,
  reason: Reason,
  at: Semester,
) {
  require 0 <= position < record.entries.size and is_extended(record, extended, position)
  claim keeps_time(record, extended, position, module, is_settled, reason, at)

  spec own = record.entries.filter(it => it.module == module.id)
  spec own_extended = extended.entries.filter(it => it.module == module.id)
  repeat_is_no_sooner(record, extended, module, own, own_extended, at)

  // Another module has the same entries in both, so its repeat is no later either.
  if module.id != record.entries[position].module {
    repeat_is_no_sooner(extended, record, module, own_extended, own, at)
  }
}

// The second is the same exam as the first, and has any extension that the first has.
spec fn is_as_long(entry: Entry, other: Entry) -> Bool {
  other.semester == entry.semester
    and other.outcome == entry.outcome
    and (entry.extension is none or other.extension == entry.extension)
}

proof fn repeat_is_no_sooner(
  record: Record,
  longer: Record,
  module: Module,
  entries: [Entry],
  others: [Entry],
  at: Semester,
) {
  require identical(longer, Record { ..record, entries: longer.entries })
  require every entry in entries {
    any other in others { is_as_long(entry, other) }
  }

  require every other in others {
    any entry in entries { is_as_long(entry, other) }
  }

  claim if is_repeat_up(longer, module, others, at) { is_repeat_up(record, module, entries, at) }

  clocks_agree(record, longer, module)
}

// No clock goes by the entries.
proof fn clocks_agree(record: Record, other: Record, module: Module) {
  require identical(other, Record { ..record, entries: other.entries })
  claim every at: Semester {
    leave.studied(other, Int(at)) == leave.studied(record, Int(at))
  }

  claim every since: Semester {
    every at: Semester {
      has_sitting(other, module, since, at) == has_sitting(record, module, since, at)
    }
  }

  claim every since: Semester {
    every at: Semester {
      is_period_over(other, module, since, at) == is_period_over(record, module, since, at)
    }
  }

  claim every since: Semester {
    every at: Semester {
      every extra: Int {
        is_extension_over(other, module, since, extra, at)
          == is_extension_over(record, module, since, extra, at)
      }
    }
  }
}
