# Reviews

## 2027-01-09, of commit 18209f1

I found two bugs, and saw both in Chromium. Each case begins on the ordinary Sunday with nothing saved.

### Bugs

**1. Reloading an old tab wipes out a newer plan, with no warning.**

- Input: In tab A, press Start and then Pause, or play to 11:00. Open tab B, press Start over, and reverse
  Aisles B, D, F and H. Close B. A new tab now has those four steps. Reload A, and touch nothing in it. Open
  a new tab.
- Right answer: It has the four steps, and the forecast 1 min 38 s / 0 / 1 min 26 s. README.md says that a new
  tab takes up "the plan that was last changed or played", and A's was neither changed nor played after B's.
- What it did: It had no steps, and the forecast 10 min 8 s / 0 / 2 min 12 s. Nothing brings B's plan back.
- The same happens if A is paused with a step of its own and, in place of the reload, copies its plan to
  Easter. B's plan for the *ordinary* Sunday is lost. Reloading a tab whose clock hasn't moved loses nothing.

**2. Beside a skipped step, tries at 10:30 give one volunteer three lines on the sheet.**

- Input: Post volunteers at Crosswalks A, B, C and D. With Add a step, post a fifth at the main gate at 10:30,
  which is skipped. In the Volunteers tab, release B's, release D's, and post one at D. Open the sheet.
- Right answer: Volunteer 2 has at most two lines. The ticket asks for one, and README.md's exception for a
  skipped step says that the thing keeps its step "and your tries add one more".
- What it did: Volunteer 2 "goes to Crosswalk B", "is released from Crosswalk B" and "goes to Crosswalk D",
  all at 10:30. That makes seven lines for the three who are posted. They do end up in the right places.

### For the owner to decide

README.md allows the first three, and is silent on the last.

- **An older tab replaces a newer plan without asking.** Open tab A, make a plan for Easter in tab B, and close
  B. In A, copy a plan to Easter. It doesn't ask, since A's own Easter is empty, and B's plan is gone. Pressing
  Start in A does the same to B's plan for the Sunday that A is on. Should it ask first?
- **A skipped 10:30 step keeps trial moves on the sheet.** This is README.md's own question. With four posted and
  a fifth skipped, releasing the main gate's prints both "Volunteer 1 goes to Main gate" and "Volunteer 1 is
  released from Main gate". The ticket says that one who's released has no step.
- **Moving a volunteer can change their number, and others' too.** Take these 10:30 steps: post at Crosswalk A,
  the main gate and the north gate, and release A's. Drag the main gate's to Crosswalk A. Volunteer 2 becomes 1,
  and 3 becomes 2, so a sheet that's been handed out is wrong. The ticket says that one who's moved keeps their
  number.
- **A double click on a step's Delete button deletes two steps,** since the next one moves up under the pointer.
  There's no undo. Should the second click be ignored?

### What else I tried, and found no fault in

- **In Chromium:** a morning on each Sunday under random lane and cone orders. No space held two cars, only cars
  with permits had accessible spaces, no cones stood in the emergency lane, the families seated matched the
  forecast, and a reload gave the same ending.
- **Also there:** dragging cones on a zoomed map, cones at the aisles' ends on the map and the sheet, shortcut keys
  inside dialogs, deleting a step that another relied on, the sheet on a phone, and an 80-step sheet printed to
  PDF. With 1,000 steps, an order took about 0.4 s.
- **In tests that aren't committed:** 90,000 random tries by hand at 10:30 always left as many steps as things
  changed. None of 3,000 mornings under random orders ended with cars locked in a ring, though a poor layout can
  keep a car standing for twenty minutes.

## 2027-01-09, a second review, of commit 8ff50ae

The code is as it was for the review above, so its two bugs stand. I looked at touch, small screens, the forms
and how the families fare, and found one more. Each case begins on the ordinary Sunday with nothing saved,
unless it names another.

### Bugs

**1. On a phone that's held sideways, the page gets stuck on the map, with Pause and the warning out of reach.**

- Input: In Chromium's touch emulation at 844 × 390, press Start. Scroll until the map fills the screen, as
  anyone must to see the south aisles or the cones. Then swipe up or down.
- Right answer: The page scrolls, up to Pause or down to the forecast. README.md offers the page for a phone,
  and SPEC.md has it warn of the line.
- What it did: Nothing moved, whether the swipe was on the map, with two fingers, or in the margin beside the
  map. The clock ran on out of sight. Turning the phone upright freed it. It stuck at 915 × 360 and 667 × 375
  too, while swipes on the top bar and the panel did scroll. I had no real phone to try.

### For the owner to decide

- **A gesture that isn't meant as a drag can move cones, with no undo.** Put cones at the north end of Aisle D.
  Press the top right corner of their highlight, and let the mouse slip one pixel. They jump to the North
  drive, and the forecast goes from 9 min 28 s / 0 / 2 min 10 s to 17 min 12 s / 30 / 5 min 36 s. On a phone,
  a pinch that began with one finger on those cones didn't zoom, but put them away and deleted their step.
  Should a drag need a few pixels, and a second finger cancel it?
- **Drivers queue for one exit while the other stands empty.** On Easter, reverse Aisle G and nothing else. At
  10:50, 46 cars are driving out and the north drive is backed up, with none on the south lane or drive, though
  Aisle E is clear and leads there. Five arrivals give up with about 130 spaces free, and 82 families are late,
  against 10 with no orders. Should drivers take the longer way when it's clear?
- **Cars stand on the crosswalks, and the wait at the curb isn't counted as time to get out.** That figure
  starts once a family is in its car. In tests, the longest wait at a curb was 3 minutes on the rainy Sunday
  with no orders, and over 9 with the South drive reversed. On Easter, a volunteer at Crosswalk B raised it from
  3 minutes to 5. Should cars keep the crosswalks clear?
- **On the sheet's map, a reversed aisle's crosswalk can't be seen,** since both are black. The steps may still
  put cones "just north of the crosswalk". Should it be drawn in white there?

### What else I tried, and found no fault in

- **In Chromium:** taps and drags on an upright phone, clicks and panning on a zoomed map, Escape during a drag,
  double clicks on a lane, Add, Retime and Try again, the step form as its choices change, and the sheet in dark
  mode. Also a reload at 10:44 and at 11:00, and storage that refuses every write, which gives a warning and
  keeps the plan while the tab is open.
- **In tests that aren't committed:** 90,000 random changes before Start, mixing orders by hand with adding,
  retiming and deleting steps. None panicked, and each final plan gave the same forecast when it was opened
  afresh. I also played 2,860 mornings, on all four Sundays, with up to two orders at 10:30. None panicked.
