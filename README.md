# Degree Progress Record

A page for a student at a German university. She enters her program's rules once, and logs each
result, withdrawal and semester of leave. It places her credits, counts her tries, warns of exams
that can't wait, projects her graduation and shows which final grades are within reach. There's no
server, and the record stays in the browser. The examination office has the last word.

It's written in Stet, whose pages are experimental.

    stet run --watch    # serves the page
    stet test           # runs the tests
    stet prove          # proves the claims

Choose **Explore an example**, or start your own record and fill in **Rules**. Then use **Log exam**,
and lay out the semesters to come in **Plan**.
The last 100 changes can be undone, until the page is reloaded or another tab changes the record.
The end of **Rules** saves or opens a backup.

The rules are in site/src/rules, which has no vars or views, and progress.stet there joins them up.

## Limits

- Free attempts (Freiversuch), retaking a pass and modules with several exams aren't modeled. For
  a granted extra attempt, raise that module's limit.
- Time goes by semesters, which begin in April and October. A resit in the same semester can be
  logged, but neither the warnings nor the plan count on one.
- **Fill in the rest** never goes back on a choice, so it may miss a shorter plan, or one that works.
- The search for the best placement is bounded. It follows up to 2,000 placements at once, and
  Overview, Modules and Grades say so if it had to drop any. It may then miss the best grade, or
  count too few credits, in an earlier semester too. A finished degree can show as 1 CP short, with
  that warning, at only 20 electives that may count anywhere.
- Grades also says so if there are too many ways to place the modules to come, or will be once
  they're logged. Its figures then still agree with each other, but may not be what she gets.
- An elective that she can't do without gets no flag while a spare one keeps what's left from being
  settled.
- A plan that works can owe its grade to an exam after the time limit.
- An extra graded pass can push out an ungraded one, and worsen a finished degree's grade.
- Recognized credits count toward her pace.
- Modules shows no "Due" where the deadline is the time limit, even for an extended repeat.
- If another tab erases the record, an open form goes without a message.
- A saved record that can't be read is reported, and its text is kept in the browser under
  `degree.unread` once she starts another. The page can't repair it or download it.
- "Sehr gut" reaches to 1.59, "gut" to 2.59 and so on, and an area that's weighted by its credits
  counts its ungraded ones too. Some regulations differ, and neither is a setting.

## The rules that it keeps

- **A module's credits count in only one area.** The page picks the placement with the most credits,
  and then the best grade, unless she chooses an area herself. Compulsory modules keep their room.
  In an area that overflows, her own choices count first, then the best grades, then ungraded
  modules. Credits that don't fit count neither toward the degree nor in the grade.
- **An excused withdrawal never uses an attempt.** A failure or an unexcused absence does. An excused
  withdrawal from the last sitting before a repeat is due carries that repeat to the next sitting.
  It moves no other deadline.
- **Approved leave moves deadlines as the entered rules say.** Requested leave moves none.
- If leave doesn't pause a repeat, she may sit it during that leave. A module is flagged "Last
  sitting before leave" if it has two or more sittings left in time, and the first is the only one
  that isn't in approved leave. The flag moves no deadline.
- Once the degree is complete, an elective with no attempts left gets no notice on Overview. Modules
  still flags it.
- A failure or an unexcused absence can have 1 to 10 **extra semesters for the repeat,** which count
  whether or not the exam is offered in them. Only the latest attempt's extension counts, or the
  largest if several share that semester. It adds no attempt, and doesn't move "Pass by semester", a
  checkpoint or the time limit. If the repeat has no deadline, it's kept and does nothing. Correcting
  the entry to a pass or an excused withdrawal drops it.
- The extra semesters are part of the repeat's own time. So leave that pauses repeats doesn't use
  them up, and a withdrawal carries the repeat only from the last sitting before the extended
  deadline.
- Extra semesters don't come on top of a withdrawal that has already carried the repeat. If it was
  carried by one semester, it takes two extra ones to move it further.
- **An extension never makes a deadline earlier, and changes no other module's deadline.** A record
  with no extension has the deadlines and warnings that it had before there were any.
- **Grades are exact fractions,** rounded at the end, and for each area only if the rules say so.
- **What she enters is saved as she entered it, or she's told that it wasn't.** A field on Rules or
  Plan that's in no form saves at each key, so it doesn't matter how she leaves. While its text is
  invalid, it keeps the value from before she began typing, and says so. All that she types before
  pressing Enter or leaving the field is one step of Undo, and the figures follow it then.
- Grades, credits and weights take a comma or a point in any browser language.
- A block on Overview shows its module's whole name, so it can be wider than its credits alone would
  make it, and an area's blocks can take several lines.
- Every row on Modules and Plan shows all its text, from 360 pixels wide.
- A record's semesters lie between Summer 1900 and Summer 2200. Any other is refused.
- A form is refused if another tab has changed what it was opened on, and so is adding leave to a
  semester that has some. Adding a checkpoint replaces that semester's.
- A form is also refused, and says why, if another tab has deleted a module or an area that it
  names, whatever has been added since. It shows "Deleted module" or "Deleted area" in that place,
  and can be saved once she takes that out or the deletion is undone. Replacing the record, as with a
  backup, counts as deleting them all.
- A checkpoint counts every credit earned in time, even one that no area has room for.
- **A semester's credits are those that would count if no later pass had been logged,** under
  today's rules and her own choices of area. The chart, both paces and the projection go by these,
  and a degree is finished in the first semester whose credits complete it. So logging a pass in the
  present semester never changes an earlier one or puts off the graduation, unless Overview warns of
  too many placements.
- The pace is the counted credits of finished semesters, without leave, up to the degree's end.
- **Graduation is never before the next sitting of an *indispensable* exam.** That's each open
  compulsory module and, while what's left is known to be settled, each open elective. Such an
  elective is due by the time limit too, and its notice then adds that she can list another. If a
  repeat is due no later, the notice gives that instead, as listing another wouldn't lift it.
  Overview warns of too many placements if it couldn't tell whether what's left is settled.
- **The chart first reaches the degree's credits in the column marked "finish".** A projected bar is
  the lesser of what her pace brings, and the degree's credits without the indispensable exams
  whose next sitting is later. If any has no sitting left in the standard period, the chart names
  each of those and gives no needed pace. Once that period is over, it gives neither.
- **If what's left is settled, a grade within reach is the one that she'd get** by logging those
  passes, unless Grades says that there are too many placements. It's settled if passing every open
  module that still has an attempt would complete the degree with no credit left out. The note under
  the list on Grades says whether it is, or that there were too many placements to tell.
- Otherwise, each area's free room is taken to be filled with the one grade. The figure is the best
  that this gives in any placement of her passed modules that counts the most credits and keeps her
  own choices. **That's an estimate, and even the range's worse end is no guarantee.** Real
  electives have their own sizes, weights and areas, so one can push a passed module to an area
  where it does less for her, or push out a weaker one. The free room has weight 1, except that if
  the open electives that stand in an area all weigh the same or are all ungraded, it's like them as
  far as their credits go. Overview and Grades call the range an estimate unless it's known to be
  settled.
- **In an estimate, an open elective stands in one area at most:** her own choice if she made one,
  and never an area that has no room for electives. Those with only one area open to them go first,
  and then the others in the order she added them. Each takes the area where those before it have
  left the most room, or the first listed if that's a tie.

### The plan

- She can put each open module in one semester, from the present one to 20 ahead. A graded one has
  an expected grade, at first 2.0. Passing or deleting a module takes it off the plan, and nothing
  else moves it. One that runs out of attempts can be removed, but not moved.
- **Planning never changes her credits, grades, attempts, deadlines, warnings or graduation at her
  pace.** A record or a backup from before there were plans opens with an empty one.
- A module can require other modules, credits or both, passed in earlier semesters. Credits count as
  for a checkpoint. A circle of requirements is refused, even in a backup, and deleting a module
  drops it from them. They bear only on the plan, and never refuse an entry in the log.
- A planned exam gets each flag that applies, with every reason. With either of the first two it
  isn't taken as passed, and otherwise it is.
  - "No sitting then": it isn't offered, the semester is over, it already has an entry there, it has
    no attempts left, or she's on approved leave. As on Overview, she can sit it in leave if a
    repeat is due and that leave doesn't pause it.
  - "Not admitted yet": her passes, and the earlier planned exams that are taken as passed, don't
    meet its requirements.
  - "After its deadline": by the deadline that it has today.
- A semester's sum has its passed and planned credits, flagged or not. Above her load, which is at
  first 30 CP, it's marked "Over your load". That's only advice.
- A plan that completes the degree shows the finish and the final grade that logging all of it would
  give, so an exam after the finish can still change that grade. Any other shows what each area
  lacks, with the modules placed as they'd be if she logged it.
- A module is *needed* in the plan if it's indispensable, or is an elective with a repeat due.
  The plan *works* just when no exam is flagged, every needed module is
  planned, the degree is complete within any time limit, and every checkpoint that isn't past is
  met. Otherwise Plan lists each thing that's wrong.
- **If the plan works, passing each exam as planned breaks no rule that's still ahead of her, and
  gives exactly the finish and final grade shown,** unless Plan warns of too many placements.
- Each module under "Not planned" names the areas where it can count, or only her own choice if she
  made one.
- Overview gives the finish of a plan that works, and says so if one doesn't. It says nothing of a
  plan that has no exams, though on Plan an empty one can work, once the degree is complete.
- **Fill in the rest** plans the needed modules that aren't planned, as one step of Undo. It goes
  semester by semester, and through the modules by earliest deadline, those with none last, and then
  in the order she added them. It takes each that has a sitting, is admitted and fits her load, even
  after its deadline. A module needn't fit at its last sitting in time, or in a semester that has no
  credits yet. It moves nothing, and leaves out what it can't place.

## What's proved

The proofs are about the figures that the screens are given, whenever working them out comes to an
end. What the screens show, and the wording and dates in a notice, are only tested. So are three
things that the rules below rely on: **which semester it is today, whether what's left is settled,
and whether the degree is complete.**

Her record:

- **It stays sound,** so that the next load accepts it: ids are distinct, nothing points at what has
  gone, nothing follows a pass, semesters are in range, requirements have no circle, and the plan has
  no module twice and none that's passed. This covers every form, setting and Undo, but rests on
  Stet's experimental model of a page. That it reads back as it was saved is only tested.
- Saving or deleting an entry loses no other entry, and likewise for leave. A correction adds no
  entry. A saved entry keeps its extension only if it's a failure or an unexcused absence.
- Saving or deleting an area or a module alters no result or leave, except that a deleted module
  takes its own entries with it. That the settings alter none isn't proved.
- A module is saved with just the areas and required modules that she chose, or not at all. That a
  new module or area is never taken for a deleted one is only tested, and rests on ids that are drawn
  from 2^50.
- A form that's refused changes nothing. That a valid one is accepted is only tested, except for
  changing a leave. What a field on Rules or Plan keeps as she types is only tested too.

Credits and grades:

- **A passed module counts in exactly one area,** and any other module in none. It's an area that
  the module is allowed, and her own choice if she made one.
- An area's total is what its modules count there, and never more than it needs. Compulsory modules
  count in full, and an elective loses credits only if its area has no more room for electives.
  Which elective loses them, and that the placement is the best, are only tested.
- **The grade so far** is the exact weighted mean of the logged grades for that placement, averaged
  and rounded as her rules say. It's never better than her best logged grade, or worse than her
  worst. The table of working on Grades is only tested.
- Where an estimate puts the open electives, none stands twice, in an area that isn't open to it, or
  in one with no room. Which area each takes, and the estimate that follows, are only tested.
- The chart's earned credits never fall, and end at today's count. That the earlier figures are
  right is only tested.

Attempts and deadlines:

- **Every entry uses an attempt, except an excused withdrawal,** which can be logged even with none
  left. The limit is the module's own, or else the program's. Refusing an attempt too many is only
  tested.
- **Leave pauses a deadline exactly when her rules say so:** it's approved, it applies to that kind
  of deadline, and it's within any limit on leave. That goes for the standard period too.
- **An open module's deadline is the earliest that applies:** its repeat's, its "Pass by semester"
  or the time limit. A repeat's includes its extension and any withdrawal that carries it, as above.
- Giving an extension to an entry that had none never makes a deadline earlier, makes a new one or
  moves another module's. That it changes no credits, grade or checkpoint, nor whether what's left is
  settled, is only tested.
- **No urgent module is left off the notices.** That's one that's on its last attempt, has none
  left, is overdue, has fewer than two sittings left in time, or is at its last sitting before leave.
  The one exception is an elective with no attempts left, which never gets that notice once the
  degree is complete. A module gets each of those flags only if it applies.
- A checkpoint counts exactly the credits that came in time. Given how many are missing, it's called
  overdue exactly when some are and its time is over. That its notice appears is only tested.
- A projected graduation is never before the next sitting of an open compulsory module, or of an
  open elective while what's left is settled. The rest of that date is only tested.
- **The projected bars reach the degree's credits at the graduation, and no sooner.** No bar is more
  than the degree's credits without the indispensable exams whose next sitting is later, and no needed pace
  is given if one has no sitting left in the standard period. That a bar is no less than it should
  be, which exams are named, and the chart of a finished degree are only tested.

The plan:

- **Planning, moving or removing an exam, expecting a grade and filling in change only the plan,**
  and leave its other exams as they were. An exam can be put only from the present semester to 20
  ahead. That no figure or warning depends on the plan or the load is only tested, and so is which
  exams are filled in.
- Passing or deleting a module takes just that one off the plan. No other change to an entry, leave,
  area or module alters it.
- A planned exam gets each of the three flags exactly when its rule says so. The reasons given, and
  each semester's sum, are only tested.
- **If the plan is said to work,** every needed module is in it, every exam has a sitting, meets its
  requirements and is within its deadline, and the finish shown is within the time limit. The rest is
  only tested: that it completes the degree and meets the checkpoints, that its finish and grade
  are right, and that a plan with nothing wrong is said to work.

## What's checked as it runs

Saved text, a backup and a first record are each checked for soundness, and refused if they fail.

## What's only tested

All the rest, including the grades within reach, the pace, the projection and what the page shows.
The search for the best placement is compared with trying every one, on small generated programs. So
are the grades within reach, and where what's left is settled, they're compared with logging the
passes. The list, Try it out and the range are checked against each other. The drawn records have
one to five areas, half credits and fractional weights, and are searched narrowly as well as in
full. With 24 to 36 modules there are too many placements to try, so there the figures are checked
only against logging the passes, or against each other if the search narrows.

Each semester's credits are compared with those of the record as it stood then. That a pass leaves
the past alone and never puts off the graduation is tested by logging every open module of drawn
records. Whether what's left is settled is compared with logging the passes. Names in blocks, and
the rows on Modules and Plan, are measured in Chromium.

Every field that saves by itself is tried with each way of leaving it. Every way in which a form can
name a module or an area is tried with another tab deleting it, undoing it or opening a backup.

On drawn histories, with extensions and without, a repeat's deadline is compared with a slow model.

On drawn plans, the flags, the outcome and Fill in the rest are compared with a slow model. Those
that work are also lived through, semester by semester, to see that no deadline is missed and that
the finish and the grade come out as shown.

## Stet's parts

It uses the look, data_table, undo, dialog, toasts, tooltips, uploads, icons, and combobox's
MultiSelect for required modules. It leaves out tabs, as screens are links so that Back works, and
sortable, as modules have no order within an area or a semester. A module may also go only to
certain areas, and on Plan a select reaches any of 21 semesters without a long drag on a phone.
