# Reviews

## 2027-01-09, at ea55e4d

One bug, in the estimated grades. Today is in Winter 2026/27 throughout.

### What was tried

All of it was on the built page, in Chromium.

- 1,500 drawn records of up to seven modules, against a model written for this review. It compared
  credits, grades, the chart's past, deadlines, flags, what's settled and its grades within reach,
  the plan's flags and outcome, and Fill in the rest. They had extensions, withdrawals, leave, ties
  and unsorted logs. Nothing differed. The model left out the pace and the estimated grades.
- 21 odd ways to type an extension, in English, German and Arabic, and invalid settings.
- Saving twice, correcting an entry, two tabs on one entry, full storage, a backup or a saved record
  that's cut short, and getting a record back after deleting, erasing and replacing.
- Up to 60 electives with four of ten areas each. The slowest screen took about 5 s.

### Bug: the estimate counts one open elective in every area that it's allowed

**Input.** Three areas A1, A2 and A3 need 6 CP each, under the default rules. M1 is compulsory in
A1, has 6 CP and is passed with 1.0. M2 is an open, ungraded elective of 6 CP that can count in A2 or
A3. She has listed nothing else yet.

**Right answer.** "An estimated 1.0 to 2.5 is still within reach". M2 can fill only one area, so 6 CP
of weight 1 are still to come, and a 4.0 there gives (6 × 1.0 + 6 × 4.0) / 12 = 2.5. SPEC.md says
that a module's credits count in only one area, and README.md that free room is like the open
electives only "as far as their credits go". The page itself gives 1.0 to 2.5 once M2 is passed, or
if M2 is allowed only in A2.

**What it did.** Grades says "Your final grade is estimated at 1.0", and its list has the one row
"1.0, any pass". So 6 ungraded credits stood for 12, and she's told that no result can change her
grade. It does call that an estimate.

It's the same when she has chosen M2's area herself: pass it, choose "Keep in A2", and correct the
pass to a failure. Plan then says "Counts in A2", and Grades still takes A3 to be ungraded.

### For the owner to decide

These follow README.md, but each could hurt her.

1. **A granted extension can do nothing, and the page doesn't say so.** This is README.md's open
   question. A winter-only exam was failed in Winter 2024/25, with an excused withdrawal in Winter
   2025/26. It's due in Winter 2026/27, and still is with 2 extra semesters. The ticket says that
   the repeat "gets that many more semesters".
2. **An exam that she can't do without may get no flag.** An area needs 12 CP, she has 6, and her
   time limit is Summer 2027. The open electives are one of 6 CP, winter only, and one of 3 CP. She
   must sit the first now. It has no flag, and Overview projects Summer 2027, with only a notice
   that 6 CP are due. The spare 3 CP keep what's left from being settled.
3. **A plan that works can owe its grade to an exam after the time limit.** One area needs 6 CP, and
   the limit is this semester. She plans an elective of 6 CP now with 4.0, and another in Winter
   2028/29 with 1.0. Plan says that it works, finishing in Winter 2026/27 with 1.0, and flags nothing.
4. **A finished degree can show as unfinished with fewer electives than README.md suggests.** It
   speaks of 24 as completed and 30 as at risk. Of 12 drawn degrees that fill six areas exactly, 6
   came out 1 CP short with 20 electives that may count anywhere, and 3 with 24 that have three areas
   each. Overview warned of too many placements each time.
5. **The estimate's worse end can be a whole grade too good.** Two areas need 6 CP, and the first
   weighs double. A 1.0 of 6 CP can count in either, and two open electives of 6 CP only in the first.
   Grades says "2.0, any pass". Passing one with 4.0 finishes the degree with 3.0.
6. **An extension past the time limit takes the date off Modules.** Failed in Winter 2025/26, her
   first semester, with 6 extra semesters and a limit of 6, the module has no "Due" and no notice,
   though it's due in Summer 2028, before the extension ends.
7. **A saved record that's cut short can't be got back from the page.** It's reported and its text
   is kept under `degree.unread`, but only the browser's developer tools reach that.

## 2027-01-09, a second review, at 2317a76

Four small bugs, none of them in how a figure is worked out. The code hasn't changed since the review
above, so its bug is still open. Today is in Winter 2026/27 throughout.

### What was tried

All of it was on the built page, in Chromium, and was chosen from what the first review left out.

- 1,500 drawn records of up to eight modules, against a new model that tries every placement. It
  compared both paces, the graduation, the exact mean, the range and the list on Grades, under every
  kind of averaging and rounding. Nothing differed. The model counts an open elective in each of its
  areas, as the page does, so it says nothing about the bug above.
- Saved records and backups from two older versions, no limit on attempts through a reload, odd
  characters in a note, and Try it out in German.
- Double clicks, Enter and Escape in forms, Back, a tab that's come back to after another has changed
  the record, and sorting, searching and paging 60 modules.
- The turn of the semester in three time zones, and long German names at three widths.

### Bug 1: a rule that she has typed is lost on Back or a reload

**Input.** In the example, go from Overview to Rules. Change "Attempts for each exam" from 3 to 2,
leave the cursor in the field, and use the browser's Back.

**Right answer.** The limit is 2, as Rules says "Each change is saved as you make it" and has no Save
button. Probability is then on its "Last attempt", and Theory of Computation has "No attempts left".
That's what she gets if she presses Tab first.

**What it did.** The limit stayed 3, with no message, so Overview doesn't flag Probability's last
attempt. A reload three seconds after typing loses it too. Back also loses "Most semesters allowed",
and an expected grade on Plan.

### Bug 2: an open form logs a pass for a module that she didn't choose

**Input.** In the example, choose Log for Bachelor's Thesis on Modules, and type 1,3. In another tab,
delete Bachelor's Thesis, and add a module called Seminar. Go back to the first tab, and Save.

**Right answer.** The form is refused. README.md says so of a form "if another tab has changed what
it was opened on".

**What it did.** The form's Module changed to Seminar by itself, and Save logged Seminar as passed
with 1.3. She can see the new name in the form, but nothing points it out.

### Bug 3: Plan cuts off what a module requires

**Input.** Open the example's Plan on a phone that's 390 px wide.

**Right answer.** Under "Not planned", the thesis has "Needed · 15 CP · Requires 120 CP", which she
needs in order to choose its semester.

**What it did.** It shows "Needed · 15 CP · Requi…", with no tooltip, and Probability's "Winter only"
is cut too. At 1280 px, a thesis that also requires Algorithms and Software Project shows "Requires
Algorithms…", which hides the other two requirements. Planned rows are cut in the same way.

### Bug 4: a finished degree is told that it needs another elective

**Input.** One area needs 6 CP, and has two electives of 6 CP. She failed one three times, and then
passed the other.

**Right answer.** Nothing more is asked of her, since the degree is complete.

**What it did.** Under "All done. Herzlichen Glückwunsch!", Overview has a notice that says "Another
elective will have to take its place."

### For the owner to decide

The first three follow README.md, but each could hurt her.

1. **A voluntary extra pass can spoil a finished degree's grade.** Two areas need 6 CP. She has a
   compulsory 1.0 in one and an ungraded elective in the other, and has finished with 1.0. She logs a
   spare elective of 6 CP there with 4.0. It pushes out the ungraded one, and her final grade is 2.5.
   Neither has a second area, so Modules offers no choice that would keep the ungraded one.
2. **Recognized credits count as her pace.** She brings 90 of 180 CP from another university, and
   earns 10 more in her first semester. Overview says that she averages 100 CP, and will graduate in
   this, her second.
3. **Fill in the rest can miss the time limit in a very small case.** She starts now, with a limit of
   two semesters and four compulsory modules of 15 CP, of which the fourth requires the third. It
   plans three semesters, and flags that. Taking the second and the third first works in two.
4. **The needed pace can be for a finish that's impossible.** Her standard period ends this winter,
   and her last module, of 6 CP, is offered only in summer. The graduation is rightly Summer 2027, but
   the chart says "Finishing in the standard period takes 6 CP a semester".
5. **A refused grade gets no reason.** 5,0, which is how a transcript prints a failure, and 1.30 both
   get only "This isn't valid."
6. **A long German word makes the page scroll sideways at 360 px.** "Wirtschaftsingenieurwesen" in the
   program's name does it on Overview, and "Verwaltungsverfahrensrecht" in a module's on Grades.
