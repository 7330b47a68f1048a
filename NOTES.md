# Notes

## Open questions
- **Should a half-done core give up its course to fill an elective?** Say Core needs A and B,
  Elective needs A or D, and the plan has only A. Read literally, SPEC.md gives A to Elective, which
  fills one requirement and not none. The program counts each core course as a requirement and keeps
  A in Core, since the student can't graduate any other way.
- **Should sliding courses take the room in the order that graduates soonest?** They take it in the
  order they were planned, so the order of typing can change the delay. Say B runs in spring and
  fall, C only in spring, both slide, and the next spring has room for one. If B was typed first, C
  waits a year, where B could have gone in the fall between.
- **Should a flagged course wait for a prerequisite that it never had, when it slides or is
  retaken?** It doesn't, and stays flagged, even if that prerequisite comes later in the plan. The
  failure's dialog doesn't mention it.
- **Should a star ignore spaces, as a whole code does?** If the catalog spells one code CS340, then
  "CS 340" names it, but "CS 3*" leaves it out without a word. Ignoring spaces would count it, but
  would also let "CS H*" count CSH 101.
- **Where should a plan go if it can't be saved and the terminal is closed?** Standard output has
  gone too, so the changes are lost. The program could write a second file, but may not today.
- **Is an exact assignment worth any wait?** README.md says which degrees are slow. A time limit
  would keep the screen alive on those, but would give up rule 3.

## Rules that must always hold
1. A course fills only one requirement, unless the degree allows sharing.
2. A course that I retake earns credit once, and an attempt that I failed earns none.
3. No other way of assigning my courses would fill more requirements.
4. Nothing slides into a term when it isn't offered.
5. A failure moves only the courses that depend on it, only forward, and never drops one.
6. My graduation date never relies on a course that isn't offered then, or whose prerequisites I
   won't have.
7. A saved plan is never left half written, or overwritten by a stale copy.
8. Nothing slides into a term that has already ended.

## Other rules
- Sharing is marked on a requirement, and can't be limited to one pair of requirements.
- Requirements count courses, as in "two of these". Credits count only toward the degree's total.
- An entry that fails a check is flagged, and not refused. It counts toward nothing until it's
  mended. Too heavy a workload is only flagged.
- A sliding course that's too heavy for every term that offers it gets a flagged term to itself.
- A year's terms are winter, spring, summer and fall, in that order, and years have four digits.
  The table and the count of a delay leave out a season in which nothing is offered.
- A prerequisite has to be in an earlier term. There are no corequisites, and no letter grades.
- A completed course counts whatever the catalog says of its term or its prerequisites.
- A course can't be in one term twice. Of several attempts, the first that can be completed earns
  the credit.
- A new plan allows 8 credits in a term. Failed and flagged courses count toward the workload.
- Credits are whole numbers from 0 to 999, and a degree needs at least one.
- A requirement that needs every course in its list is shown and counted as one for each course.
- Once the most requirements are filled, as many other courses as possible go toward the rest.
  Earlier courses are used first.
- Courses after the term of graduation are extras, and don't hold it up.
- A plan with gaps has no graduation, so a failure reports how far its last term moves.
- No retake is added if another attempt in the plan already earns the credit, even one that's
  planned in a term that has ended. A retake keeps a waiver, and gets one if the course was marked
  completed without its prerequisites.
- Courses that slide take the first offered term with room, in the order they were planned. They
  never push out another course, so an adviser may find a shorter plan by moving those.
- Nothing slides into or before a term that has a completed course.
- A failure's dialog blames a lack of room only in a term that could otherwise take the course.
- If the computer's time zone isn't known, today's date is the one in UTC, and the screen says so.
- If the date changes while the table is open, the next key uses the new one, and an idle screen
  catches up within a minute.
- When nothing is planned, the cursor starts at today's term, which in January is taken as spring.
- A course whose prerequisites are waived doesn't slide with them.
- The delay that's shown for a failed course is the one it caused when it was marked.
- Only undo slides courses back, and it doesn't reach into an earlier run.
- A file with an unknown field, an unknown course or prerequisites that can never be met is refused.
- If the plan can't be saved, the screen says so and it's tried again. If it's still unsaved at the
  end, it's written to standard output, and the exit code is 1, unless a signal stopped the program.
- `--student` renames the saved plan, even if there's no terminal to open the table on. With
  `--print` it changes only the printout.
