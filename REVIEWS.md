# Reviews

## 2027-01-09, of commit 18209f1

I found two bugs, and saw both in Chromium. Each case begins on the ordinary Sunday with nothing saved.

### Bugs

**1. Reloading an old tab wipes out a newer plan, with no warning.**

- Input: In tab A, press Start and then Pause, or play to 11:00. Open tab B, press Start over, and reverse
  Aisles B, D, F and H. Close B. A new tab now has those four steps. Reload A, and touch nothing in it. Open
  a new tab.
- Right answer: It has the four steps, and the forecast 1 min 38 s / 0 / 1 min 26 s. README.md says that a new
  tab takes up "the plan that was last changed or played", and A's was neither changed nor played after B's.
- What it did: It had no steps, and the forecast 10 min 8 s / 0 / 2 min 12 s. Nothing brings B's plan back.
- The same happens if A is paused with a step of its own and, in place of the reload, copies its plan to
  Easter. B's plan for the *ordinary* Sunday is lost. Reloading a tab whose clock hasn't moved loses nothing.

**2. Beside a skipped step, tries at 10:30 give one volunteer three lines on the sheet.**

- Input: Post volunteers at Crosswalks A, B, C and D. With Add a step, post a fifth at the main gate at 10:30,
  which is skipped. In the Volunteers tab, release B's, release D's, and post one at D. Open the sheet.
- Right answer: Volunteer 2 has at most two lines. The ticket asks for one, and README.md's exception for a
  skipped step says that the thing keeps its step "and your tries add one more".
- What it did: Volunteer 2 "goes to Crosswalk B", "is released from Crosswalk B" and "goes to Crosswalk D",
  all at 10:30. That makes seven lines for the three who are posted. They do end up in the right places.

### For the owner to decide

README.md allows the first three, and is silent on the last.

- **An older tab replaces a newer plan without asking.** Open tab A, make a plan for Easter in tab B, and close
  B. In A, copy a plan to Easter. It doesn't ask, since A's own Easter is empty, and B's plan is gone. Pressing
  Start in A does the same to B's plan for the Sunday that A is on. Should it ask first?
- **A skipped 10:30 step keeps trial moves on the sheet.** This is README.md's own question. With four posted and
  a fifth skipped, releasing the main gate's prints both "Volunteer 1 goes to Main gate" and "Volunteer 1 is
  released from Main gate". The ticket says that one who's released has no step.
- **Moving a volunteer can change their number, and others' too.** Take these 10:30 steps: post at Crosswalk A,
  the main gate and the north gate, and release A's. Drag the main gate's to Crosswalk A. Volunteer 2 becomes 1,
  and 3 becomes 2, so a sheet that's been handed out is wrong. The ticket says that one who's moved keeps their
  number.
- **A double click on a step's Delete button deletes two steps,** since the next one moves up under the pointer.
  There's no undo. Should the second click be ignored?

### What else I tried, and found no fault in

- **In Chromium:** a morning on each Sunday under random lane and cone orders. No space held two cars, only cars
  with permits had accessible spaces, no cones stood in the emergency lane, the families seated matched the
  forecast, and a reload gave the same ending.
- **Also there:** dragging cones on a zoomed map, cones at the aisles' ends on the map and the sheet, shortcut keys
  inside dialogs, deleting a step that another relied on, the sheet on a phone, and an 80-step sheet printed to
  PDF. With 1,000 steps, an order took about 0.4 s.
- **In tests that aren't committed:** 90,000 random tries by hand at 10:30 always left as many steps as things
  changed. None of 3,000 mornings under random orders ended with cars locked in a ring, though a poor layout can
  keep a car standing for twenty minutes.
