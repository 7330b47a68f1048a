# Reviews

## 8 January 2027, after "Take one term off" (9a42c44)
**No bug found.**

### What I tried
All of it was on the built program.
- 6,000 random plans with one `o` or `f`, against a separate model of the rules in NOTES.md. They had
  terms off, waivers, repeats, flags, ended terms, limits of 0 and circular "or" prerequisites. Every
  saved plan matched.
- 20,000 random proposals on catalogs of up to 7 courses, against a separate exact search. The first
  term, graduation, added credits, count of moves and "no plan is possible" all matched.
- 400 proposals on catalogs of up to 9,000 courses, four at a time. None panicked or took over 2.5 s.
- On the screen: `o` twice, `o` then `s`, Enter and two `u`s, adding to a term off, keys in a burst
  behind dialogs, and a terminal of 8 by 2.
- Plans that were cut short, empty, doubled, piped in or reached through a link, or that had a byte
  order mark, a repeated field, a course in a term off, or terms off in the years 1000 and 9999.
- Two advisers with one plan, a missing folder, and closing the terminal straight after a key.

### For the owner to decide
README.md or NOTES.md names or allows each of these, so none counts as a bug. I saw each one, and it
could hurt a user. The worst are first, and they use the sample catalog and degree.

1. **A course that's still planned in an ended term counts, with no warning.** Move the sample plan
   back ten years, and `--print` says "Graduates in Spring 2020", though nothing is completed. Plan
   CS 101 in both Spring and Summer 2026 and fail the first, and the dialog says "Nothing has to
   move". Only a proposal says "assumed passed". Should the table and the printout say it too?
2. **Changes that couldn't be saved are lost when the terminal closes.** Open a plan, change its file
   from outside, press `o`, and close the window. The screen did say "Not saved", but no copy is
   left. Should they go to a second file?
3. **`--student` renames an existing plan without asking.** Name Maya's plan with `--student Sam`, and
   her file says Sam, even if the program stops for lack of a terminal. Should it be refused when
   the plan already has another name?
4. **The printout can replace a plan.** With `--out` naming another student's plan, `p` and Enter
   replace it without asking. With `--out` naming a link to a new plan that isn't saved yet, the
   printout takes the plan's place, and every save then says "someone else has changed the file".
   Should it refuse to replace a file that's a plan, and follow such a link?
5. **A slide's dialog doesn't say that a course is still flagged.** Put ENG 101 and ENG 210 in Spring
   2027, and take that off. Both go to Summer 2027, and the dialog lists ENG 210 like any other move,
   though it can't be taken there. The table does mark it. Should the dialog?
6. **A star misses a code that's spelled without its space.** Spell CS 370 as CS370 in the catalog.
   The sample plan still opens, but "CS 3*" leaves that course out, so Maya is told that she needs
   one more elective. Should a star ignore spaces there, or the program warn of it?
7. **Many competing requirements make every key slow.** Take some departments that each have two
   requirements of "choose 2", add one "choose 4" of `*`, and plan three courses in each department.
   One check of the plan takes 0.02 s with 21 requirements, 1.2 s with 33, and 17 s with 41. README.md
   says that each key repeats it. Does any real degree have that many?
