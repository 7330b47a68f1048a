# Notes

## Open questions
None.

## Rules that must always hold
1. A course fills only one requirement, unless the degree allows sharing.
2. No other way of assigning my courses would fill more requirements.
3. A course that I retake earns credit once, and an attempt that I failed earns none.
4. My graduation date never relies on a course that isn't offered then, or whose prerequisites I
   won't have.
5. A failure or a term off never drops a course. It moves only the courses of the term off, and those
   that depend on a course that was failed or has moved.
6. A course slides only forward, to a term that offers it, hasn't ended and is after every completed
   course.
7. A term that I take off stays empty until I open it again.
8. A proposal keeps every course of mine, changes nothing before its first term, and leaves no gaps.
9. A proposal never puts a course in a term that has ended, doesn't offer it or has no room, or
   ahead of a prerequisite that isn't waived.
10. A proposal never delays the graduation of a plan that has no gaps, flags or overloads, and
    "soonest possible" is always true.
11. A proposal never adds a course only for a prerequisite that its other courses could meet in time.
12. A saved plan is never left half written, overwritten by a stale copy or replaced by a printout.
13. `--student` never changes a name that's saved.
14. A delay that's recorded with its count of terms never changes with the catalog.

## Other rules
**Terms and entries**
- A year's terms are winter, spring, summer and fall, in that order, and years have four digits. A
  failure or a term off that would slide a course past the year 9999 is refused.
- The table leaves out a season in which nothing is offered, unless one of its terms is in use or off.
- When nothing is planned, the cursor starts at today's term, which in January is taken as spring.
- If the computer's time zone isn't known, today's date is the one in UTC, and the screen says so.
- If the date changes while the table is open, the next key uses the new one. An idle screen or an
  open proposal catches up within a minute. If a proposal's first term has ended, Enter shows a new
  one in place of accepting it.
- An entry that fails a check is flagged, and not refused. It counts toward nothing until it's
  mended. Too heavy a workload is only flagged, and failed and flagged courses count toward it.
- There are no corequisites, and no letter grades.
- A completed course counts whatever the catalog says of its term or its prerequisites.
- Credits are whole numbers from 0 to 999, and a degree needs at least one.
- Undo doesn't reach into an earlier run, and nothing else slides courses back.

**Requirements**
- Requirements count courses, as in "two of these". Credits count only toward the degree's total.
- Sharing can't be limited to one pair of requirements.
- A requirement that needs every course in its list is shown as one for each course. A half-done core
  keeps its course, even if that would fill an elective.
- Earlier courses are used first. Those after the term of graduation are extras, and don't hold it up.

**Slides**
- Sliding courses keep to the order that they were planned, even if another would graduate sooner,
  and never push out another course. One that's too heavy for every term that offers it gets a
  flagged term to itself.
- A flagged course that slides or is retaken stays flagged, and the dialog doesn't mention that.
- A retake keeps a waiver, and gets one if the course was marked completed without its prerequisites.
- A slide's dialog lists the moves and what they do to graduation. A term off that moves nothing has
  no dialog.
- A slide's dialog blames a lack of room only in a term that could otherwise take the course.
- A plan with gaps has no graduation, so a slide reports how far its last term moves.
- A term can be taken off even if it has ended, or a later one has a completed course. Its flagged,
  waived and repeated courses slide like the others.
- The delay from taking a term off is shown only in its dialog, and isn't recorded. There `o` opens
  the term again, as it does in the table.
- On a term off, `a` still opens its dialog, which refuses each course. So the letters of a code
  aren't taken for commands.

**Proposals**
- The first term may be a term off, which is left empty.
- A proposal finds a proper term for each of the student's courses from its first term on, even a
  repeat or an extra, which may be after graduation. If one has no such term, there's no proposal.
- It never adds a second attempt at a course that earns credit before its first term, or that the
  plan has from that term on.
- The other side of an "A or B" is in time if, without the added course, it could be in an earlier
  term than the one proposed for the course that needs it. That's judged from the first term on, by
  its seasons, its own prerequisites or waiver, terms off and limits, as if no other course took up
  room.
- A side of an "A or B" that it adds for being quicker counts like any other course. So it may fill an
  elective ahead of the student's slow one.
- An added course is said to be for total credits if it only takes over a requirement that was filled
  already, and the degree needs its credits.
- It moves a course of no credits out of a term whose limit is 0, though that term isn't overloaded.
  If that would break rule 10, it changes nothing.
- It names every course that it counts on and that's assumed passed.
- The same files, first term and date always give the same proposal, on any machine.
- With no possible plan, `>` and `<` still move the first term, and Enter does nothing.
- Accepting a proposal that changes nothing leaves nothing to undo.

**Files**
- A file with an unknown field, an unknown course or prerequisites that can never be met is refused.
- A whole code is matched without regard to its capitals or spaces.
- A recorded delay on a course that isn't failed is ignored, and is gone after the next save.
- If the plan can't be saved, the screen says so and it's tried again. If it's still unsaved at the
  end, it's written to standard output, and the exit code is 1, unless a signal stopped the program.
  No second file is written, so if the terminal has been closed too, the changes are lost.
- The printout doesn't replace a file that can't be read, since that may be a plan. It does replace
  one that's too damaged to be JSON.
- `--student` names a plan that has no name, even if there's no terminal to open the table on. Two
  names are different if they differ at all, even in capitals or spaces.
