# Degree Progress Record

This page helps a student at a German university see where her degree stands. She enters her
program's rules once, and then logs each result, withdrawal and semester of leave. The page places
her credits, counts her attempts, warns of exams that can't wait, projects her graduation and shows
which final grades are within reach. It has no server, so the record stays in her browser. The
examination office has the last word.

To start it, run `stet run --watch` in this folder, and open the address that it prints.

## An example

This gives the same figures on any date.

1. Click **Explore an example**. Overview shows **108 of 180** credits and a grade so far of
   **1.8**, and says "1.4 to 2.8 is still within reach". Theory of Computation is marked "Last
   attempt".
2. Click **Log** in that notice, type `1,3` under **Grade**, and click **Save**.
3. The notice has gone, and Overview shows **117 of 180** credits. The grade so far is still
   **1.8**, but it now says "1.4 to 2.7 is still within reach".

For your own degree, click **Undo** and then **Start my own record**. Enter your program in
**Rules**, add your results with **Log exam**, and lay out the semesters to come in **Plan**. You
can save or open a backup at the end of **Rules**.

## How far to trust it

It's proved that a passed module counts in exactly one area, that an excused withdrawal uses no
attempt, and that leave moves deadlines as her rules say. It's also proved that the grade so far is
exact and rounded only where those rules say, and that no change leaves a record that the page would
refuse as unsound.

It's only tested that the placement of her modules is the best one. The same goes for the grades
within reach, her pace, most of the projected graduation, and everything that the screens show.
[The details](#whats-proved-and-whats-tested) come after the rules.

## Limits

- Free attempts (Freiversuch), retaking a pass and modules with several exams aren't modeled. For
  a granted extra attempt, raise that module's limit.
- Time goes by semesters, which begin in April and October. A resit in the same semester can be
  logged, but neither the warnings nor the plan count on one.
- "Sehr gut" reaches to 1.59, "gut" to 2.59 and so on, and an area that's weighted by its credits
  counts its ungraded ones too. Some regulations differ, and neither is a setting.
- The search follows at most 2,000 placements at once. If it has to drop any, the screens that rely
  on it warn of **too many placements**. It may then miss the best grade, count too few credits now
  or in an earlier semester, or not know whether what's left is settled. A finished degree can show
  as 1 CP short, with the warning, at only 20 electives that may count anywhere.
- Grades also gives that warning if there are too many ways to place the modules to come, or will be
  once they're logged. Its figures then agree with each other, but may not be what she gets.
- An extra graded pass can push out an ungraded one, and worsen a finished degree's grade.
- Recognized credits count toward her pace.
- An elective that she can't do without gets no flag while a spare one keeps what's left from being
  settled.
- Modules shows no "Due" where the deadline is the time limit, even for an extended repeat.
- A plan that works can owe its grade to an exam after the time limit.
- Fill in the rest never goes back on a choice, so it may miss a shorter plan, or one that works.
- If another tab erases the record, an open form goes without a message.
- A saved record that can't be read is reported, and its text is kept in the browser under
  `degree.unread` once she starts another. The page can't repair it or download it.

## The rules that it keeps

Three words have a fixed meaning here and in the code.

- What's left is **settled** if passing every open module that still has an attempt would complete
  the degree with no credit left out.
- An open module is **indispensable** if it's compulsory, or if what's left is known to be settled.
- An open module is **needed in the plan** if it's indispensable, or is an elective whose repeat is
  due. Plan marks it "Needed".

### Credits

- **A module's credits count in only one area.** The page picks the placement with the most credits,
  and then the best grade, unless she chooses an area herself.
- Compulsory modules keep their room. In an area that overflows, her own choices count first, then
  the best grades, then ungraded modules. Credits that don't fit count neither toward the degree nor
  in the grade, but they do count for a checkpoint and for a module's required credits.

### Grades

- **Grades are exact fractions.** They're rounded at the end, and for each area only if the rules
  say so.
- **If what's left is settled, a grade within reach is the one that she'd get** by logging those
  passes, unless Grades warns of too many placements. The note under its list says whether it's
  settled, or that it couldn't tell.
- **Otherwise the range is called an estimate, and even its worse end is no guarantee,** since a
  real elective can push a passed module out or into another area. Each area's free room is taken to
  be filled with the one grade. The figure is the best that this gives in any placement of her
  passed modules that counts the most credits and keeps her own choices.
- The free room has weight 1. But if the open electives that stand in an area all weigh the same, or
  are all ungraded, it's like them as far as their credits go.
- An open elective stands in one area at most, which is her own choice if she made one, and never
  one without room for electives. Those with only one area open to them go first, and then the
  others in the order she added them. Each takes the area with the most room left, or the first in a
  tie.

### Attempts, deadlines and leave

- **An excused withdrawal never uses an attempt,** while a failure or an unexcused absence does. An
  excused withdrawal from the last sitting before a repeat is due carries that repeat to the next
  sitting, and moves no other deadline.
- **Approved leave moves deadlines as the entered rules say,** and requested leave moves none.
- If leave doesn't pause a repeat, she may sit it during that leave. A module is flagged "Last
  sitting before leave" if it has two or more sittings left in time, and the first is the only one
  that isn't in approved leave.
- Every indispensable module is due by the time limit. For an elective, the notice adds that she can
  list another, unless a repeat is due no later, in which case it gives that instead.
- Once the degree is complete, an elective with no attempts left is flagged on Modules, but gets no
  notice on Overview.

### Extensions

- A failure or an unexcused absence can have 1 to 10 extra semesters for the repeat, which count
  whether or not the exam is offered in them. Only the latest attempt's extension counts, or the
  largest if several share that semester.
- **An extension can only put off its own module's repeat.** It adds no attempt, and doesn't move
  "Pass by semester", a checkpoint or the time limit. If the repeat has no deadline, it's kept and
  does nothing. Correcting the entry to a pass or an excused withdrawal drops it.
- The extra semesters are part of the repeat's own time. So leave that pauses repeats doesn't use
  them up, and a withdrawal carries the repeat only from the last sitting before the extended
  deadline. If a withdrawal had carried it by one semester, it takes two extra ones to move it
  further.

### Pace and graduation

- **A semester's credits are those that would count if no later pass had been logged,** under
  today's rules and her own choices of area. The chart, both paces and the projection go by these,
  and a degree is finished in the first semester whose credits complete it. So a pass in the present
  semester never changes an earlier one or puts off the graduation, unless Overview warns of too
  many placements.
- Her pace is the counted credits of finished semesters, without leave, up to the degree's end.
- **Graduation is never before the next sitting of an indispensable exam.** A projected bar is the
  lesser of what her pace brings, and the degree's credits without the indispensable exams whose
  next sitting is later. The chart first reaches the degree's credits in the column marked "finish".
- If any indispensable exam has no sitting left in the standard period, the chart names each of them
  and gives no needed pace. Once that period is over, it gives neither.

### The plan

- **Planning never changes her credits, grades, attempts, deadlines, warnings or graduation at her
  pace.**
- She can put each open module in one semester, from the present one to 20 ahead. A graded one has
  an expected grade, at first 2.0. Passing or deleting a module takes it off the plan, and nothing
  else moves it. One that runs out of attempts can be removed, but not moved.
- Each module under "Not planned" names the areas where it can count, or only her own choice.
- A module can require other modules, credits or both, passed in earlier semesters. A circle of
  requirements is refused, even in a backup, and deleting a module drops it from them. They bear
  only on the plan, and never refuse an entry in the log.
- A planned exam gets each flag that applies, with every reason. It's taken as passed unless it has
  one of the first two.
  - It has "No sitting then" if it isn't offered, the semester is over, it already has an entry
    there, it has no attempts left, or she's on approved leave and may not sit it then.
  - It's "Not admitted yet" if her passes, and the earlier planned exams that are taken as passed,
    don't meet its requirements.
  - It's "After its deadline" if it's later than the deadline that it has today.
- A semester's sum has its passed and planned credits, flagged or not. Above her load, which is at
  first 30 CP, it's marked "Over your load". That's only advice.
- A plan that completes the degree shows the finish and the final grade that logging all of it would
  give, so an exam after the finish can still change that grade. Any other shows what each area
  would then lack.
- The plan *works* just when no exam is flagged, every needed module is planned, the degree is
  complete within any time limit, and every checkpoint that isn't past is met. Otherwise Plan lists
  each thing that's wrong.
- **If the plan works, passing each exam as planned breaks no rule that's still ahead of her, and
  gives exactly the finish and final grade shown,** unless Plan warns of too many placements.
- Overview gives the finish of a plan that works, and says so if one doesn't. It says nothing of a
  plan that has no exams, though on Plan an empty one can work once the degree is complete.
- Fill in the rest plans the needed modules that aren't planned, as one step of Undo. It goes
  semester by semester, and through the modules by earliest deadline, those with none last, and then
  in the order she added them. It takes each that has a sitting, is admitted and fits her load, even
  after its deadline. A module needn't fit at its last sitting in time, or in a semester that has no
  credits yet. It moves nothing, and leaves out what it can't place.

### Entering and saving

- **What she enters is saved as she entered it, or she's told that it wasn't.** Records and backups
  from earlier versions of the page still open.
- A field on Rules or Plan that's in no form saves at each key, so it doesn't matter how she leaves.
  While its text is invalid, it keeps the value from before she began typing, and says so. All that
  she types before pressing Enter or leaving is one step of Undo, and the figures follow it then.
- The last 100 changes can be undone, until the page is reloaded or another tab changes the record.
- Grades, credits and weights take a comma or a point in any browser language.
- A semester before Summer 1900 or after Summer 2200 is refused, and so is adding leave to a
  semester that has some. Adding a checkpoint replaces that semester's.
- A form is refused, and says why, if another tab has changed what it was opened on, or has deleted
  a module or an area that it names, whatever has been added since. It shows "Deleted module" or
  "Deleted area" in that place, and can be saved once she takes that out or the deletion is undone.
  Replacing the record, as with a backup, counts as deleting them all.

### Layout

- A block on Overview shows its module's whole name, so it can be wider than its credits alone would
  make it, and an area's blocks can take several lines.
- Every row on Modules and Plan shows all its text, from 360 pixels wide.

## What's proved and what's tested

The proofs are about the figures that the screens are given, whenever working them out comes to an
end. **Whatever isn't listed here is only tested.** That includes three things that the proofs rely
on: which semester it is today, whether what's left is settled, and whether the degree is complete.

- **The record stays sound** through every form, setting and Undo, by Stet's experimental model of a
  page: ids are distinct, nothing points at what has gone, nothing follows a pass, semesters are in
  range, requirements have no circle, and no module is planned twice or once it's passed. Saved
  text, a backup and a first record are checked for this as the page runs.
- **Saving or deleting an entry or a leave loses no other,** and a correction adds no entry.
  Changing an area or a module alters no result or leave, except that a deleted module takes its
  entries. A module is saved with just the areas and requirements that she chose, and a refused form
  changes nothing. That valid input is accepted and reads back is only tested, as is that a new id,
  drawn from 2^50, is never a deleted one's.
- **A passed module counts in exactly one area that's open to it,** and no area counts more than it
  needs. Only an elective loses credits, and only in an area with no more room. Which one loses them
  is only tested.
- **The grade so far** is the exact weighted mean for that placement, rounded as her rules say, and
  lies between her best and worst grades. An estimate has no open elective twice, or where it can't
  count, but its figure is only tested.
- **Every entry but an excused withdrawal uses an attempt,** and that one can be logged with none
  left. Refusing an attempt too many is only tested.
- **An open module's deadline is the earliest that applies,** with leave, extensions and withdrawals
  as above. Giving an entry an extension never makes a deadline earlier, makes a new one or moves
  another module's.
- **No urgent module is left off the notices,** but for the finished degree's elective above, and a
  module gets each flag only if it applies. A checkpoint counts exactly the credits that came in
  time. That its notice appears, and the wording and dates of any notice, are only tested.
- **A projected graduation is never before the next sitting of an indispensable exam,** and neither
  a bar nor the needed pace counts on one sooner. The projected bars reach the degree's credits just
  at the graduation, and the earned ones never fall and end at today's count. The rest of that date
  and of the bars is only tested.
- **Planning changes only the plan,** and moves no other exam. Passing or deleting a module takes
  just that one off. That no figure depends on the plan, and which exams are filled in, are only
  tested.
- **A planned exam gets each flag exactly when its rule says so.** A plan that's said to work has
  every needed module, no flagged exam, and a finish within the time limit. That it completes the
  degree, meets the checkpoints and has the right finish and grade is only tested, and so is that a
  plan with nothing wrong is said to work.

The tests draw records at random. On small ones, they compare the placement and the grades within
reach with trying every placement. At real size there are too many, so they check those only against
logging the passes, or against each other. Deadlines for repeats and plans are compared with slow
models, and plans that work are lived through. The layout is measured in Chromium.

## Working on it

The page is written in Stet, whose pages are experimental. Run `stet test` for the tests, and
`stet prove` for the claims. The rules are in site/src/rules, which has no vars or views, and
progress.stet there joins them up. The top of site/src/state.stet says how to change the record.

Of Stet's parts it uses the look, data_table, undo, dialog, toasts, tooltips, uploads, icons, and
combobox's MultiSelect for required modules. It leaves out tabs, as screens are links so that Back
works, and sortable, as modules have no order within an area or a semester. A module may also go
only to certain areas, and on Plan a select reaches any of 21 semesters without a long drag on a
phone.
