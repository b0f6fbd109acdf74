# Degree Progress Record

A page for a student at a German university. She enters her program's rules once, and logs each
result, withdrawal and semester of leave. It places her credits, counts her tries, warns of exams
that can't wait, projects her graduation and shows which final grades are within reach. There's no
server, and the record stays in the browser. The examination office has the last word.

It's written in Stet, whose pages are experimental.

    stet run --watch    # serves the page
    stet test           # runs the tests
    stet prove          # proves the claims

Choose **Explore an example**, or start your own record and fill in **Rules**. Then use **Log exam**.
Every change can be undone, and the end of **Rules** saves or opens a backup.

The rules are in site/src/rules, which has no vars or views, and progress.stet there joins them up.

## Open questions

The brief is silent on these, and universities differ.

- Free attempts (Freiversuch), retaking a pass and modules with several exams aren't modeled. For
  a granted extra attempt, raise that module's limit.
- Time goes by semesters, which begin in April and October. A resit in the same semester can be
  logged, but the warnings don't count on one.
- An excused withdrawal from the last sitting before a repeat is due carries that repeat to the
  next sitting. It moves no other deadline.

## The rules that it keeps

- **A module's credits count in only one area.** The page picks the placement with the most credits,
  and then the best grade, unless she chooses an area herself. Compulsory modules keep their room.
  In an area that overflows, her own choices count first, then the best grades, then ungraded
  modules. Credits that don't fit count neither toward the degree nor in the grade.
- **An excused withdrawal never uses an attempt.** A failure or an unexcused absence does.
- **Approved leave moves deadlines as the entered rules say.** Requested leave moves none.
- **Grades are exact fractions,** rounded at the end, and for each area only if the rules say so.
- A checkpoint counts every credit earned in time, even one that no area has room for.
- The pace is the counted credits of finished semesters, without leave. Graduation is never put
  before a compulsory exam's next sitting.
- **If what's left is settled, a grade within reach is the one that she'd get** by logging those
  passes, unless Grades says that there are too many placements. It's settled if passing every open
  module that still has an attempt would complete the degree with no credit left out. The note under
  the list on Grades says whether it is.
- Otherwise, each area's free room is taken to be filled with the one grade. The figure is the best
  that this gives in any placement of her passed modules that counts the most credits and keeps her
  own choices. **That's an estimate, and even the range's worse end is no guarantee.** Real
  electives have their own sizes, weights and areas, so one can push a passed module to an area
  where it does less for her, or push out a weaker one.

## What's proved

- Placing gives each passed module one seat, in an area that it's allowed, for no more than its
  credits. No area takes more electives than it has room for, and a credit is left out only if its
  area is full. Finding the passed modules, their areas and the room is only tested.
- Attempts used are a module's entries other than excused withdrawals, and adding such a withdrawal
  anywhere changes nothing about its tries. An open module with one try left gets the flag for it.
- A period has exactly its number of unpaused semesters. Only approved leave pauses one, and only if
  the rules say so. Choosing the period for each deadline, and the limit on leave, are only tested.
- Given a deadline, an exam is taken as able to wait just when it has two sittings left in time.
- Adding, scaling and comparing fractions is exact, each way of rounding does what it says, and an
  area's mean isn't rounded unless the rules ask. Weighting the grades is only tested.

## What's only tested

All the rest, including the grades within reach, the forecast and what the page shows. The search
for the best placement is compared with trying every one, on small generated programs. So are
the grades within reach, and where what's left is settled, they're compared with logging the passes.
The list, Try it out and the range are checked against each other.

The search follows up to 2,000 placements at once, and Modules and Grades say so if it had to drop
any. Grades also says so if there are too many ways to place the modules to come, or will be once
they're logged. Its figures then still agree with each other, but may not be what she gets.

## Stet's parts

It uses the look, data_table, undo, dialog, toasts, tooltips, uploads and icons. It leaves out sortable, as a
module has no order and may go only to certain areas; combobox, as the lists are short enough for a
select or checkboxes; and tabs, as screens are links so that Back works.
