// A made-up student in her fifth semester, who has met most of the rules at least once.
import ./attempts { Entry, Grade, Outcome }
import ./exact { Rounding }
import ./program {
  Area, AreaId, Checkpoint, GradeRules, Module, ModuleId, Offered, Program, StatedCredits,
}
import ./record { Leave, Record }
import ./semester { Semester }

const foundations = AreaId(1)
const mathematics = AreaId(2)
const specialization = AreaId(3)
const minor = AreaId(4)
const thesis = AreaId(5)

// Each row has a semester counted from her start, a module's id, and what happened.
const history: List<(Int, Int, Outcome, Grade?)> = [
  (0, 1, :passed, 1.3), (0, 2, :passed, 2.3), (0, 9, :passed, 2.7), (0, 10, :failed, none),
  (0, 20, :passed, none), (1, 3, :passed, 1.7), (1, 4, :passed, 2.0), (1, 10, :passed, 3.0),
  (1, 18, :passed, 2.3), (3, 5, :failed, none), (3, 6, :passed, 1.7), (3, 11, :failed, none),
  (3, 13, :passed, 1.3), (3, 14, :passed, 2.0), (3, 8, :passed, none), (4, 5, :failed, none),
  (4, 7, :excused, none), (4, 12, :passed, 1.7), (4, 15, :passed, 1.0), (4, 19, :passed, 1.7),
]

const semesters_behind = 5

// Whether this is the example with nothing of hers in it.
pub fn is_untouched(record: Record) -> Bool { record == at(record.start + semesters_behind) }

pub fn at(now: Semester) -> Record {
  start = now - semesters_behind
  entries = List.filled_by(history.size, index => {
    (offset, module, outcome, grade) = history[index]
    note = if outcome == :excused { "Doctor's note handed in" } else { "" }
    Entry {
      id: index + 1,
      module: ModuleId(module),
      semester: start + Semester(offset),
      outcome,
      grade,
      note,
    }
  })

  Record {
    program: computer_science(if now.is_winter() { :winter } else { :summer }),
    start,
    entries,
    leaves: [Leave { semester: start + 2, is_approved: true }],
    is_example: true,
  }
}

fn computer_science(this_season: Offered) -> Program {
  Program {
    name: "B.Sc. Computer Science",
    max_semesters: 9,
    areas: [
      Area { id: foundations, name: "Foundations", credits: 66 },
      Area { id: mathematics, name: "Mathematics", credits: 30 },
      Area { id: specialization, name: "Specialization", credits: 45 },
      Area { id: minor, name: "Minor and key skills", credits: 24 },
      Area { id: thesis, name: "Thesis", credits: 15, weight: 2 },
    ],
    modules: modules(this_season),
    checkpoints: [
      Checkpoint { semester: 3, credits: 30 },
      Checkpoint { semester: 6, credits: 120 },
    ],
    grades: GradeRules { averaging: :areas_by_credits, area_rounding: Rounding {} },
  }
}

fn modules(this_season: Offered) -> List<Module> {
  [
    Module { ..compulsory(1, "Programming", 9, foundations), pass_by: 3 },
    compulsory(2, "Computer Architecture", 9, foundations),
    compulsory(3, "Algorithms", 9, foundations),
    compulsory(4, "Databases", 6, foundations),
    compulsory(5, "Theory of Computation", 9, foundations),
    compulsory(6, "Operating Systems", 9, foundations),
    compulsory(7, "Computer Networks", 6, foundations),
    Module { ..compulsory(8, "Software Project", 9, foundations), is_graded: false },
    Module { ..compulsory(9, "Linear Algebra", 9, mathematics), pass_by: 3 },
    compulsory(10, "Analysis", 9, mathematics),
    Module { ..compulsory(11, "Probability", 6, mathematics), offered: this_season },
    elective(12, "Cryptography", 6, [mathematics, specialization]),
    elective(13, "Machine Learning", 6, [specialization]),
    elective(14, "Game Theory", 6, [mathematics, specialization, minor]),
    elective(15, "Computer Graphics", 6, [specialization]),
    elective(16, "Compilers", 9, [specialization]),
    elective(17, "Robotics", 9, [specialization]),
    elective(18, "Microeconomics", 6, [minor]),
    elective(19, "Cognitive Science", 6, [specialization, minor]),
    Module { ..elective(20, "Academic Writing", 3, [minor]), is_graded: false },
    elective(21, "Bioinformatics", 9, [specialization, minor]),
    elective(22, "IT Law", 9, [minor]),
    Module { ..compulsory(23, "Bachelor's Thesis", 15, thesis), tries: 2, requires_credits: 120 },
  ]
}

fn elective(id: Int, name: Str, credits: StatedCredits, areas: [AreaId]) -> Module {
  Module { id: ModuleId(id), name, credits, areas }
}

fn compulsory(id: Int, name: Str, credits: StatedCredits, area: AreaId) -> Module {
  Module { ..elective(id, name, credits, [area]), is_compulsory: true }
}
