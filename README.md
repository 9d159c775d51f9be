# Parking Between Services

A console for the half hour in which one congregation leaves a church's lot and the next arrives.
Families linger, collect their children and back out across the aisles, while arrivals are sent to
the sections that are expected to empty. You lead the parking team, and your job is to keep the
line off the public road.

It's a web page with no server, written in Stet. Stet's pages are experimental, and this one has
only been tried in Chromium. Touch has been tried only in Chromium's emulation.

    stet run --watch    # serves it at http://127.0.0.1:8080
    stet release        # writes the site to site/dist

## Using it

- **Click a lane** to reverse it. It closes, empties and then turns round.
- **Drag cones** across a lane, or onto the grass to put them away. There are six sets.
- **Drag volunteers** to gates and crosswalks, or click a post. There are four.
- **Let the sermon run** up to ten minutes long. People then leave later, but linger less.

Set up before you press Start, or while the cars roll. After every change, the forecast shows when
the line will reach the road and how the morning will end. The Lanes and Volunteers tabs have
buttons for a keyboard or a phone, and `?` opens the help.

A press on cones or a volunteer becomes a drag only once it has gone 6 pixels on the screen. Escape or a
second finger on the map cancels the drag, and the piece stays where it was.

On a touch screen, a swipe on the map scrolls the page, or pans the map if it's zoomed in. The map never
fills the screen, so there's always some of the page beside, above or below it to scroll by.

There are four Sundays, with three stars to earn on each, and your best is kept in the browser. At
11:00 the banner says how long the road was blocked, and is green only if that goal was met.

### The plan

The Plan tab lists steps by time. A step is a time and one order.

- **An order that's given by hand and obeyed** becomes a step at that second. **Add a step** makes one
  for any whole minute from now to 10:59, at any place that's open to the hand.
- **Until the clock has moved, an order by hand replaces the 10:30 steps for that same thing,** however
  they were made. A set of cones or a volunteer has one step, for its latest place, or none once it's put
  away or released. A volunteer who's moved keeps their number, and after a release the rest are numbered
  from 1. A lane has one step if it's left reversed, and the sermon has one unless it ends at 10:35. Later
  steps stay as they are, Add a step replaces nothing, and a saved plan opens as it was saved.
- **A skipped 10:30 step that such a replacement would set off is deleted,** not carried out, with a notice
  that names it. Other skipped steps stay.
- **A step is carried out when its time comes,** by the same rules as an order by hand. Steps at one
  time go in the order that they were added, and a retimed one goes last. One that's refused is skipped
  with a notice, changes nothing, isn't tried again, and stays listed with its reason.
- **A lane step names the direction wanted.** It's skipped if the lane already runs that way or is still
  emptying. So is calling off a lane that isn't emptying.
- **The forecast includes the steps to come.** Each says whether it will be skipped and why, and a lane
  step says when the lane will turn, or why it won't.
- **Steps to come can be retimed or deleted.** Past ones can't, and nothing can be put in the past.
  Until the clock has moved, the 10:30 steps can be changed too. A double click or tap on Delete deletes
  only the step that you aimed at.
- **Start over** and **Try again** return to 10:30, paused, with the whole plan. **Clear plan** asks
  first, and returns there with none.
- **Each Sunday keeps its own plan** in the browser, and the morning in progress comes back paused. A
  plan can be copied to another Sunday, which asks first if that one has steps, in this tab or as saved.
- **A saved plan is replaced only when you change, clear or copy over that Sunday's steps,** and never by
  reloading, playing or starting over. Each tab keeps its own plans and morning. A new tab opens the plan
  that was last changed, at a time that a tab reached with that plan, or else at 10:30.

### The sheet

**Sheet** opens a page for the volunteers, which prints in black and white without the console. It has
the Sunday, a map of the 10:30 setup, the forecast's three figures, the steps in order, and each
volunteer's own times and posts. Skipped steps are left off, and it says how many. A volunteer who's
newly posted takes the lowest free number from 1 to 4, and keeps it until released.

Its map marks the Main drive and the whole Center lane as the emergency lane. There and on the console's
map, cones at an aisle's end are drawn clear of the lane that crosses it.

## The rules

### Proved of the lot

These hold for every state that the lot can be in. They're claims in site/src/rules, on a type that
nothing outside its own module can change.

- **A lane reverses only when no car is driving in it.** While it's emptying, no car drives or backs into
  it, and those already driving in it can still leave.
- **A cone layout is refused if it cuts any car off from every exit, or puts a cone in the emergency
  lane,** and the lot refuses it for no other reason. A refusal leaves the lot as it was, and gives
  the right reason: the emergency lane, or else just the cars that would be trapped.
- **Every car in the lot, parked or rolling, always has a route to the road** that follows the arrows
  and passes no cone.
- **A reversal is unsafe, and refused, just when it would leave a car with no way out,** either while the
  lane is closed or once it has turned. The refusal names only such cars. Calling a reversal off is
  always safe.
- **Accessible spaces go only to cars that need them.**
- **No space holds two cars,** and nor does any place in a lane.
- **The lot lets a car move whenever it safely can.** A car may drive on just when the arrows, cones
  and closed lanes allow it, the next place is free, and there's a way out from there. It may back out
  just when nobody is behind it and its aisle isn't emptying.
- **A change to the cones or to one lane leaves the rest of the layout as it was.**

### Proved of the morning

These are claims in site/src/sim, and hold whatever is ordered, on any Sunday.

- **No car is ever on a crosswalk with someone,** whether they're walking out or in.
- **A family's car needs an accessible space just when the family does.**
- **An order that's refused changes nothing,** and one that isn't is carried out. It's refused just
  when it's too late, it's unsafe by the rules above, the place is taken, or there's nothing to move,
  in the lot or in the store. A reversal is also refused if the lane already runs that way or is still
  emptying, and so is calling off a lane that isn't emptying.
- **At most six sets of cones and four volunteers are out,** no two in one place, and only an order
  moves one. The sermon runs at most ten minutes long, and can't be changed once it has ended.
- **No order moves a car in the lot.** Those on the road keep their gates and their places, unless an
  entrance opens or closes. Even then, none gets ahead of an earlier car at the same gate.
- **A lane reverses only when every car is right out of it,** including one that's still pulling into
  a space.
- **No lane that has emptied is still closed at the end of a tick.** Finishing a reversal turns the
  lane if that's safe, and otherwise opens it again. No lane closes or turns without an order.
- **The section that's chosen for an arrival has the most room expected, of those that it can reach.**
  One that will stay full after the first service has gone is passed over, unless they all will. The
  choice is among accessible spaces just when the car needs one and one is expected. Counting the room,
  and finding what can be reached, are only tested.
- **The warning agrees with the forecast.** It names the first moment at which a car is stopped on the road,
  and gives the all clear only if there's none. If the line is on the road now, it names the first
  moment at which it's gone, or says that it lasts past 11:00.

### Proved of the plan

These are claims in site/src/sim and site/src/sheet, and hold for any steps.

- **A plan gives just the morning that its orders would give by hand at those times.** A step is skipped
  just when the hand would have been refused then, and for the same reason.
- **Once the clock has moved, an order by hand becomes a step of its own at that second,** unless it's
  refused. A step that's added or retimed goes after the others of its time, and no other step changes.
- **An order by hand doesn't alter the steps for later times,** and a refused one changes nothing. A later
  step may then be skipped, as when it names cones that you've moved.
- **Replacing 10:30 steps changes nothing else in the lot.** The cones, lanes, staffed posts and sermon end up
  as that one order would leave them, which is checked on every call. Which steps are replaced is only tested.
- **Adding, retiming or deleting a step never changes what has happened.** Once the clock has moved, the past
  steps, the cars and the record of the line stay as they were. A change is refused just when it would put a
  step in the past, or alter a past one after the clock has moved, and then it changes nothing.
- **With no further change, the forecast comes true:** each step is skipped or not as it said, and the
  morning at 11:00 is the one that it played. Working out its three figures, and the second at which each
  lane turns, is only tested.
- **The sheet has one line for each step that isn't skipped.** Only the count is proved. That they're the
  right steps, in order, is tested.
- **A volunteer who's newly posted takes the lowest free number, and a step changes nobody else's post.** This
  is proved of one step at a time, and the numbers on the whole sheet are only tested. An order by hand at
  10:30 rewrites the steps, so it can renumber the volunteers.

### Where the proofs stop

They take the map as it's written: which places touch, which lane each is in, which spaces are
accessible, which lanes make up the emergency lane, and where the walks and crosswalks lie. That this
map is the lot that's described and drawn is only tested.

They're about calls that return, and don't show that every call does. Indexes and sums that aren't
proved safe are checked as the page runs. So are a few things that the code takes for granted: that
each Sunday's crowd fits in the lot, that a walking family's car is parked, that a hunting car has come
in, and that there's a volunteer or a set of cones for each move that was obeyed. So is that any 10:30 setup
can be reached with one step for each thing.

### Only tested

- That traffic never locks up for good. The lot is proved to allow each safe move, but not that the
  drivers get to make them all.
- The families' and drivers' habits: lingering, following directions, losing patience and giving up,
  and how much a volunteer or a long sermon helps.
- Counting each section's room, finding which sections can be reached, and that routes are the shortest.
- Finding which gates are open entrances, and noting each car's last move. The rules about the line's
  gates, and about a car that's still pulling in, rely on those.
- That tries by hand at 10:30 leave one step for each thing that's changed and none for the rest, with the
  volunteers' numbers kept, and that the shorter plan has the same forecast. Also that a thing has at most
  one line whatever steps are skipped, and that the skipped steps that are deleted are those it would set off.
- When a step's lane turns, or why it doesn't, and the words for each step and place.
- That the page shows the latest forecast. It's proved only that a new one is made when a step is
  given, added, retimed or deleted.
- That the page's clock plays the same morning at every speed, and that the sheet's steps and
  volunteers, followed to the letter, give the morning that's forecast.
- The goals, and that every Sunday can earn three stars.
- That a morning and each Sunday's plan come back as they were left, whatever other tabs do, and that Start
  over keeps the plan.
- Everything that the page draws, and all its controls.

Several of the tests play whole mornings under random orders and plans, and check each tick.

To check it all, run `stet prove --thorough` and `stet test --thorough --scripts`.

## Limits

- If you change one Sunday in two tabs, the last change wins. That tab's whole plan is saved, and the two
  aren't merged.
- Drivers may queue for the nearest exit while another is clear.
- Cars may stand on a crosswalk.
- A wait at the curb isn't counted as time to get out, which starts once a family is in its car.

## What the owner has settled

- Only cones count as blocking the emergency lane. Cars may drive and wait in it, and it can be reversed.
- An emptying lane gets no right of way, so in a crowded lot a reversal can take a quarter of an hour.
- The forecast stays exact. It plays a copy of the morning to its end, so it holds until your next change.
- On the sheet's map, a reversed aisle is drawn in black, which hides its crosswalk.

## Where the brief was silent

- A lane is empty when no car is driving in it or pulling into a space. Cars that are parked along it
  stay in their spaces until it has reversed.
- A lane that's emptying counts as closed, so it isn't a way out for cars that aren't in it.
- A reversal is checked again when the lane has emptied, and is dropped with a notice if it has since
  become unsafe.
- An arrival takes any space after three minutes of hunting, and after ten gives up and counts as late.
  Time out on the road between tries doesn't count.
- You may close every entrance. Arrivals then wait on the road.
- When an entrance opens or closes, every car on the road chooses the shortest line again.
- A new tab opens on the Sunday that a tab last chose, played or changed. Reloading doesn't count, and nor
  does being copied to.
- Clear plan clears the Sunday's saved plan too, even one that was made in another tab. Clearing a plan that
  only another tab had, at 10:30, doesn't change which Sunday a new tab opens on.
- A morning that was saved before there were plans opens with its orders as steps. If the page would
  now refuse one of them, that one is left out.
- A finger that lands on a piece while another is on the screen is part of a pinch, and picks nothing up.
  A pinch that begins on a piece doesn't zoom.
- Choosing a Sunday starts it at 10:30, with its plan.
- A step is past from the second that it's due. So one that's added for this very second is carried out
  at once, and at 10:46:02 the first minute on offer is 10:47.
- A step that replaces others goes last at 10:30, but a volunteer's stays where they were first posted. If a
  lane or a set of cones relied on a lane that's been turned back, its step moves down to where it's safe.
- A volunteer is known by their number, even across a release. A skipped 10:30 step is replaced along with
  the others for its lane, or for the piece that it would have moved or put out a second time.
- A skipped step isn't set off if the lot would still refuse it, as when cones are moved but are still in its
  way. It moves down to where it's refused. Nor is one that found nothing to move, such as a release from an
  empty post to which you then drag a volunteer. That one moves to the top, and stays skipped.
- Other things' 10:30 steps may pass through the place where a thing now stands, or need a lane that's been
  turned back. Then the other volunteers, or the other lanes and cones, get one step each too. If the one
  in the way is a volunteer who's been released, those are dropped, and the rest are numbered from 1.
- A copied plan replaces the other Sunday's.
- The clock pauses for the step form, the sheet and any question, as it does for the other dialogs.
- Cones are placed by their distance from the nearer end of the lane, or beside its crosswalk.
- A lane step that's obeyed, but whose lane won't turn, stays on the sheet, which says not to turn it.

## The code

| In site/src | |
|-|-|
| rules/ | The grounds, routes, and the lot with its claims |
| sim/ | Families, drivers, the leader's orders, the plan and the forecast, with no page in them |
| console.stet | The morning that's being played, its plan and its clock |
| best.stet, bookmark.stet | What's kept in the browser |
| map/, panel/, plan/, dialogs/ | The views |
| sheet/ | The volunteers' numbers and instructions, and the sheet that's printed |

The page uses Stet's look, icons, data table, zoomable frame, tabs, dialogs, menus, toasts, tooltips and
shortcuts. It leaves extra/sortable, which puts lists in order, since pieces here are dropped at
points on a map and steps are ordered by their times. The steps are plain lists and not data tables,
since each is a sentence, with nothing to sort or filter. Their form uses the browser's own selects and
not the combobox, since the choices are few and need no typing on a phone.
