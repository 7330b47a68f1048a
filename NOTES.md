# Notes

## Open questions
None.

## Rules that must always hold
1. A course fills only one requirement, unless the degree allows sharing.
2. A course that I retake earns credit once, and an attempt that I failed earns none.
3. No other way of assigning my courses would fill more requirements.
4. Nothing slides into a term when it isn't offered.
5. A failure moves only the courses that depend on it, only forward, and never drops one.
6. My graduation date never relies on a course that isn't offered then, or whose prerequisites I
   won't have.
7. A saved plan is never left half written, or overwritten by a stale copy.
8. Nothing slides into a term that has already ended.
9. A proposal keeps every course of mine, changes nothing before its first term, and leaves no gaps.
10. A proposal never puts a course in a term that has ended, doesn't offer it or has no room, or
    ahead of a prerequisite that isn't waived.
11. A proposal never delays the graduation of a plan that has no gaps, flags or overloads, and
    "soonest possible" is always true.
12. A term that I take off stays empty until I open it again.
13. Taking a term off moves only its courses and those that depend on them, only forward, and never
    drops one.
14. A printout never replaces a plan, and `--student` never changes a name that's saved.
15. A delay that's recorded with its count of terms never changes with the catalog.
16. A proposal never adds a course only for a prerequisite that its other courses could meet in time.

## Other rules
- Sharing is marked on a requirement, and can't be limited to one pair of requirements.
- Requirements count courses, as in "two of these". Credits count only toward the degree's total.
- An entry that fails a check is flagged, and not refused. It counts toward nothing until it's
  mended. Too heavy a workload is only flagged.
- A sliding course that's too heavy for every term that offers it gets a flagged term to itself.
- A year's terms are winter, spring, summer and fall, in that order, and years have four digits.
  The table and the count of a delay leave out a season in which nothing is offered.
- A prerequisite has to be in an earlier term. There are no corequisites, and no letter grades.
- A completed course counts whatever the catalog says of its term or its prerequisites.
- A course can't be in one term twice. Of several attempts, the first that can be completed earns
  the credit.
- A new plan allows 8 credits in a term. Failed and flagged courses count toward the workload.
- Credits are whole numbers from 0 to 999, and a degree needs at least one.
- A requirement that needs every course in its list is shown and counted as one for each course. So
  a half-done core keeps its course, even if that would fill an elective.
- A star matches codes only as they're spelled, spaces included, though a whole code ignores spaces.
- The assignment of courses to requirements is exact, however long it takes.
- Once the most requirements are filled, as many other courses as possible go toward the rest.
  Earlier courses are used first.
- Courses after the term of graduation are extras, and don't hold it up.
- A plan with gaps has no graduation, so a failure reports how far its last term moves.
- No retake is added if another attempt in the plan already earns the credit, even one that's
  planned in a term that has ended. A retake keeps a waiver, and gets one if the course was marked
  completed without its prerequisites.
- Courses that slide take the first offered term with room, in the order they were planned, even if
  another order would graduate sooner. They never push out another course, as a proposal may.
- A flagged course that slides or is retaken doesn't wait for a prerequisite that it never had. It
  stays flagged, and the dialog of the slide doesn't mention that.
- Nothing slides into or before a term that has a completed course.
- A slide's dialog blames a lack of room only in a term that could otherwise take the course.
- If the computer's time zone isn't known, today's date is the one in UTC, and the screen says so.
- If the date changes while the table is open, the next key uses the new one, and an idle screen
  catches up within a minute.
- When nothing is planned, the cursor starts at today's term, which in January is taken as spring.
- A course whose prerequisites are waived doesn't slide with them.
- The delay that's shown for a failed course is the one it caused when it was marked.
- Only undo slides courses back, and it doesn't reach into an earlier run.
- A file with an unknown field, an unknown course or prerequisites that can never be met is refused.
- If the plan can't be saved, the screen says so and it's tried again. If it's still unsaved at the
  end, it's written to standard output, and the exit code is 1, unless a signal stopped the program.
  No second file is written, so if the terminal has been closed too, the changes are lost.
- The printout doesn't replace a file that can't be read, since that may be a plan. It does replace
  one that's too damaged to be JSON.
- `--student` names a plan that has no name, even if there's no terminal to open the table on. Two
  names are different if they differ at all, even in capitals or spaces.
- A proposal never adds a second attempt at a course that earns credit before its first term, or that
  the plan has from that term on. A course that it adds has no waiver.
- A proposal finds a proper term for each of the student's courses from its first term on, even a
  repeat or an extra, which may be after graduation. If one has no such term, there's no proposal.
- A proposal counts on every course that earns credit, so it names all those that are still planned
  in an ended term as assumed passed.
- A proposal's search stops after a fixed amount of work and not by the clock, so that it repeats.
  It may know that its date is the soonest possible, and still say that a better plan may exist.
- If the date changes while a proposal is open, it's worked out again within a minute. If its first
  term has ended by then, Enter shows a new one in place of accepting it.
- With no possible plan, `>` and `<` still move the first term, and Enter does nothing.
- An added course is said to be for total credits if it only takes over a requirement that was filled
  already, and the degree needs its credits.
- Accepting a proposal that changes nothing leaves nothing to undo.
- A proposal moves a course of no credits out of a term whose limit is 0, though that term isn't
  overloaded. If that would break rule 11, it changes nothing.
- A side of an "A or B" that a proposal adds for being quicker counts like any other course. So it may
  fill an elective ahead of the student's slow one.
- The courses of a term that's taken off slide by the same rules as after a failure, even those that
  are flagged, waived or repeats. If one would run past the year 9999, the term isn't taken off.
- A term can be taken off even if it has ended, or a later one has a completed course.
- The delay from taking a term off is shown only in its dialog, and isn't recorded. There `o` opens
  the term again, as it does in the table.
- On a term off, `a` still opens its dialog, which refuses each course. So the letters of a code
  aren't taken for commands.
- A proposal's first term may be a term off, which it leaves empty.
- A season in which nothing is offered keeps its rows in the table while one of its terms is off.
