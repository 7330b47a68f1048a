# Reviews

## 8 January 2027, after "Take one term off" (9a42c44)
**No bug found.**

### What I tried
All of it was on the built program.
- 6,000 random plans with one `o` or `f`, against a separate model of the rules in NOTES.md. They had
  terms off, waivers, repeats, flags, ended terms, limits of 0 and circular "or" prerequisites. Every
  saved plan matched.
- 20,000 random proposals on catalogs of up to 7 courses, against a separate exact search. The first
  term, graduation, added credits, count of moves and "no plan is possible" all matched.
- 400 proposals on catalogs of up to 9,000 courses, four at a time. None panicked or took over 2.5 s.
- On the screen: `o` twice, `o` then `s`, Enter and two `u`s, adding to a term off, keys in a burst
  behind dialogs, and a terminal of 8 by 2.
- Plans that were cut short, empty, doubled, piped in or reached through a link, or that had a byte
  order mark, a repeated field, a course in a term off, or terms off in the years 1000 and 9999.
- Two advisers with one plan, a missing folder, and closing the terminal straight after a key.

### For the owner to decide
README.md or NOTES.md names or allows each of these, so none counts as a bug. I saw each one, and it
could hurt a user. The worst are first, and they use the sample catalog and degree.

1. **A course that's still planned in an ended term counts, with no warning.** Move the sample plan
   back ten years, and `--print` says "Graduates in Spring 2020", though nothing is completed. Plan
   CS 101 in both Spring and Summer 2026 and fail the first, and the dialog says "Nothing has to
   move". Only a proposal says "assumed passed". Should the table and the printout say it too?
2. **Changes that couldn't be saved are lost when the terminal closes.** Open a plan, change its file
   from outside, press `o`, and close the window. The screen did say "Not saved", but no copy is
   left. Should they go to a second file?
3. **`--student` renames an existing plan without asking.** Name Maya's plan with `--student Sam`, and
   her file says Sam, even if the program stops for lack of a terminal. Should it be refused when
   the plan already has another name?
4. **The printout can replace a plan.** With `--out` naming another student's plan, `p` and Enter
   replace it without asking. With `--out` naming a link to a new plan that isn't saved yet, the
   printout takes the plan's place, and every save then says "someone else has changed the file".
   Should it refuse to replace a file that's a plan, and follow such a link?
5. **A slide's dialog doesn't say that a course is still flagged.** Put ENG 101 and ENG 210 in Spring
   2027, and take that off. Both go to Summer 2027, and the dialog lists ENG 210 like any other move,
   though it can't be taken there. The table does mark it. Should the dialog?
6. **A star misses a code that's spelled without its space.** Spell CS 370 as CS370 in the catalog.
   The sample plan still opens, but "CS 3*" leaves that course out, so Maya is told that she needs
   one more elective. Should a star ignore spaces there, or the program warn of it?
7. **Many competing requirements make every key slow.** Take some departments that each have two
   requirements of "choose 2", add one "choose 4" of `*`, and plan three courses in each department.
   One check of the plan takes 0.02 s with 21 requirements, 1.2 s with 33, and 17 s with 41. README.md
   says that each key repeats it. Does any real degree have that many?

## 8 January 2027, a second review (04946ee)
**Two bugs found.** I saw both in the built program. They use the sample catalog and limits of 8.

### Bugs
1. **A proposal moves the student's own prerequisite out of the way, so that it can add a course that
   it otherwise may not. Its "soonest possible" is then beaten by pressing `s` again.**

   Input A is this degree, and a plan with MATH 110 in Spring 2027, STAT 200 in Summer 2027 and
   MATH 210 in Fall 2027. That has no gaps or flags, and graduates in Fall 2027. Press `s`.

       {"name": "Certificate", "credits": 9, "requirements": [
         {"name": "Core", "courses": ["STAT 200"]},
         {"name": "Elective", "choose": 1, "courses": ["MATH 120", "MATH 210"]}]}

   - The right answer is "There's nothing to change". NOTES.md says that a proposal "never adds a
     quick elective in place of the student's slow one", and README.md says so too. The one exception
     is the quicker side of an "A or B" prerequisite. MATH 120 isn't quicker, since MATH 110 is in the
     first term already.
   - The program says "Move MATH 110 from Spring 2027 to Summer 2027" and "Add MATH 120 Calculus in
     Spring 2027, for Elective, and as a prerequisite of STAT 200". So MATH 120 replaces MATH 210 as
     the elective, and the student takes 13 credits for a degree of 9.

   Input B is this degree, and a plan with MATH 120 in Spring 2027, STAT 200 in Summer 2027 and
   MATH 220 in Spring 2028. That has no gaps or flags either. Press `s`, Enter and `s`.

       {"name": "Certificate", "credits": 10, "requirements": [
         {"name": "Core", "courses": ["STAT 200"]}]}

   - The right answer is again "There's nothing to change". If a quick course may be added after all,
     it's to add one, move nothing and graduate in Summer 2027. Fall 2027 is wrong either way.
   - The program says "Move MATH 120 from Spring 2027 to Fall 2027", adds MATH 110 "as a prerequisite
     of STAT 200", and calls Fall 2027 "the soonest possible". The second `s` only moves MATH 120
     straight back, and calls Summer 2027 "the soonest possible". So an adviser who trusts the first
     answer loses a term to a move that gains nothing.

   Both first answers do pass README.md's test that deleting the added course would flag an entry, but
   only because of the move. So that test and the rule in NOTES.md disagree here, and one has to give.
   A second `s` beat "soonest possible" for 133 of 10,250 random degrees, though some of those had
   added a side that really was quicker. With the sample degree it did for 5 of about 100,000 plans.

2. **A recorded delay changes when the catalog gains a season.** This one is minor. In the sample plan,
   fail MATH 210 and quit. Add "winter" to the seasons of ART 105 in the catalog, and use `--print`.
   - The right answer is still "3 terms later". README.md says that "a recorded delay stays as
     recorded", and NOTES.md that it's "the one it caused when it was marked".
   - The program says "Graduation moves from Spring 2030 to Spring 2031, 4 terms later". The two dates
     are right.

### What else I tried
I kept to what the first review left out, and found nothing else.
- 13,600 random catalogs of 8 to 24 courses, of which 10,250 had a proposal. A separate checker found
  each one valid, with its date right and no added course that could be deleted. Where a proposal
  claimed to be the soonest or the best, it wasn't beaten by shuffling the files or by a random search
  of nearby plans, and raising the limits and opening the terms off never made it worse.
- 6,000 random keys while the terminal was resized, and then undoing them all. Ctrl-Z and `fg`, pasted
  text, keys with Ctrl and Alt, a dialog of 40 moves at 80 by 24, and a term with five courses.
- A save that fails partway, by a limit on file size. The old plan stayed whole, the screen said so,
  and the new one was printed at the end. A private plan stays private when it's saved.
- `--out` naming a full disk, a folder, a missing folder, a hard link to the plan or another path to
  the degree.
- A catalog with a byte order mark and CRLF, and codes such as "OR 101", "C++ 1*" and "数学 101".
  Six settings of the time zone.

I didn't try a change of date while the table is open. The first review's seven questions still stand.
