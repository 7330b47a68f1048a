# Notes

## Open questions
SPEC.md is a short brief, so these were decided without the owner.

- **How does a degree allow sharing?** A requirement may be marked `shares`. Its courses then still
  count toward other requirements. There's no way to allow sharing between just two requirements.
- **Are requirements counted in courses or in credits?** In courses, as in "two of these". Credits
  count only toward the degree's total.
- **Is an entry that fails a check refused?** No, since advisers type courses in any order. It's
  flagged, and counts toward nothing until it's mended. Too heavy a workload is only flagged.
- **What if a course that slides is too heavy for every term that offers it?** It gets a term to
  itself, which is flagged. Otherwise it would vanish from the plan.

## Rules that must always hold
1. A course fills only one requirement, unless the degree allows sharing.
2. A course that I retake earns credit once, and an attempt that I failed earns none.
3. No other way of assigning my courses would fill more requirements.
4. Nothing slides into a term when it isn't offered.
5. A failure moves only the courses that depend on it, only forward, and never drops one.
6. My graduation date never relies on a course that isn't offered then, or whose prerequisites I
   won't have.
7. A saved plan is never left half written, or overwritten by a stale copy.
