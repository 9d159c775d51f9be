# Parking Between Services

This page lets the leader of a church's parking team rehearse the half hour from 10:30 to 11:00, when
one congregation leaves and the next arrives. Simulated families linger, collect their children and
back out across the aisles, while arrivals hunt for spaces. You reverse lanes, put out cones and post
volunteers to keep the line of cars off the public road. Then you print the plan for your team.

## Running it

The page is written in Stet, and needs no server of its own. Run either command in this folder.

    stet run --watch    # serves it at http://127.0.0.1:8080
    stet release        # writes the site to site/dist

Stet's pages are experimental, and this one has been tried only in Chromium. Touch has been tried only
in Chromium's emulation.

## Planning a morning

The page first opens on an ordinary Sunday, paused at 10:30. The banner beside the map warns of the
line, and the forecast below it says how the morning will end. Try this with nothing saved.

1. Read the banner, which says "The line will reach County Road at 10:43."
2. Click Aisles B, D, F and H on the map to reverse them. The banner now names 10:53.
3. Click the posts, which are marked +, at the three gates and at Crosswalk A. The banner says "No line
   on County Road from now to 11:00.", and all three goals are met.
4. Choose the Plan tab and press Sheet. The sheet has your eight steps, and is ready to print.

| The forecast after | Road blocked | Families late | Average time to get out |
|-|-|-|-|
| No orders | 10 min 8 s | 0 | 2 min 12 s |
| Reversing the aisles | 1 min 38 s | 0 | 1 min 26 s |
| Posting the volunteers | 0 s | 0 | 52 s |

Close the sheet and press Start to watch the morning. At any time you can also drag cones across a lane,
drag a volunteer to another post, or let the sermon run long. Drop a piece on the grass to put it away.
To give an order for later, press Add a step in the Plan tab. The Lanes and Volunteers tabs have buttons
for a keyboard or a phone, and `?` opens the help.

## What is proved, and what is only tested

The lot's safety is proved, whatever is ordered. No car is ever cut off from the road, no cones block
the emergency lane, and a lane reverses only when it's empty. No space holds two cars, and accessible
spaces go only to cars that need them. It's also proved that a plan plays as its orders would by hand,
and ends in the morning that was forecast.

How people behave, which 10:30 tries are kept, what is saved and all that the page draws are only
tested. Several tests play whole mornings under random orders. Below, a rule is proved if it's marked
**Proved**, and otherwise it's only tested.

The proofs take the map as it's written, so it's only tested that its lanes, spaces and crosswalks are
those that are drawn. They also cover only calls that return. The page checks as it runs any index or
sum that isn't proved safe, and a few things that the code takes for granted, such as that each crowd
fits in the lot.

To check it all, run `stet prove --thorough` and then `stet test --thorough --scripts`.

## The rules

### Cars and people

- **Proved:** No space or place in a lane holds two cars. Accessible spaces go only to families that
  need them.
- **Proved:** Every car in the lot has a route to the road that follows the arrows and passes no cone.
- **Proved:** A car may drive on just when the arrows, cones and closed lanes allow it, the next place
  is free, and there's a way out from there. It may back out just when nobody is behind it and its aisle
  isn't emptying. That traffic never locks up for good is only tested.
- **Proved:** No car is ever on a crosswalk with someone. A car may stand on an empty one.
- **Proved:** An arrival is sent to the section with the most room expected, of those that it can reach.
  One that will stay full is passed over, unless they all will. The choice is among accessible spaces
  just when the car needs one and one is expected. Counting the room and finding what can be reached are
  only tested.
- An arrival takes any space after three minutes of hunting. After ten it gives up, and counts as late.
  Time out on the road between tries doesn't count.
- Drivers take the shortest route, so they may queue for the nearest exit while another is clear.
- You may close every entrance, and arrivals then wait on the road. When an entrance opens or closes,
  every car on the road chooses the shortest line again.

### Orders

- **Proved:** An order is carried out, or else it's refused and changes nothing. It's refused just when
  it's too late, its place is taken, there's nothing to move in the lot or in the store, or a rule for
  cones or lanes forbids it.
- **Proved:** At most six sets of cones and four volunteers are out, no two in one place, and only an
  order moves one.
- **Proved:** The sermon runs at most ten minutes long, and can't be changed once it has ended. That
  people linger less after a long one, and how much a volunteer helps, are only tested.
- **Proved:** Cones are unsafe, and refused, just when they would stand in the emergency lane or cut a car
  off from every exit. The refusal names the emergency lane, or else just the cars that would be trapped.
- The emergency lane is the Main drive and the whole Center lane. Only cones count as blocking it, so
  cars may drive and wait in it, and it can be reversed.
- **Proved:** An order changes no other cones or lane, and moves no car in the lot. Cars on the road keep
  their gates unless an entrance opens or closes, and none gets ahead of an earlier one at its gate.
  Finding which entrances are open is only tested.

### Reversing a lane

- **Proved:** A lane closes only on an order, and turns only once no car is driving in it or pulling
  into a space. That relies on each car's last move being noted, which is only tested.
- **Proved:** While a lane is emptying, no car drives or backs into it, and those driving in it can leave.
  So its parked cars wait, and it's no way out for others.
- **Proved:** A reversal is unsafe, and refused, just when it would leave a car with no way out, while the
  lane is closed or once it has turned. The refusal names only such cars.
- **Proved:** A reversal names the direction wanted, and is also refused if the lane already runs that way
  or is still emptying. Calling one off is always safe, and is refused if the lane isn't emptying.
- **Proved:** A lane turns in the tick that it empties, unless that has become unsafe. Then it opens again
  as it was. The notice that says so is only tested.
- An emptying lane gets no right of way, so in a crowded lot a reversal can take a quarter of an hour.

### The plan

A step is a time and one order, and the Plan tab lists the steps by time.

- **Proved:** A plan gives just the morning that its orders would give by hand at those times. A step is
  skipped just when the hand would have been refused then, and for the same reason.
- A skipped step gets a notice, isn't tried again, and stays listed with its reason.
- **Proved:** Once the clock has moved, an order by hand that's obeyed becomes a step of its own at that
  second. No order by hand alters the steps for later times, though one of them may then be skipped.
- Add a step offers any whole minute from now to 10:59, and any place that's open to the hand. A step is
  past from the second that it's due. So one that's added for this very second is carried out at once,
  and at 10:46:02 the first minute on offer is 10:47.
- **Proved:** A step that's added or retimed goes after the others of its time, and replaces none.
- **Proved:** Adding, retiming or deleting is refused, and changes nothing, just when it would put a step
  in the past, or alter a past one after the clock has left 10:30. From then on, no edit changes the past
  steps, the cars or the record of the line.
- Start over and Try again return to 10:30, paused, with the whole plan. Choosing a Sunday does the same
  with that Sunday's plan.

### Tries at 10:30

Until the clock has moved, an order by hand replaces the 10:30 steps for the same thing, however they
were made. A thing is a lane, a set of cones, a volunteer or the sermon.

- The thing is left with one step, or none if it's back as it began. The new step goes last at 10:30,
  but a volunteer's stays where they were first posted.
- A volunteer is known by their number, even across a release, and keeps it when moved. Releasing one
  by hand numbers the rest from 1.
- A skipped step is replaced with the others for its lane, or for the piece that it would have moved or
  put out a second time.
- Any other skipped step that would now be carried out is deleted, with a notice that names it. One that
  the lot would still refuse stays, and moves down to where it's refused. One that found nothing to move
  stays skipped too, and moves to the top if a piece has since been put in its place.
- A step for a lane or cones that relied on a lane that's been turned back moves down to where it's safe.
- Other things' steps may still be in the way. Then the other volunteers, or the other lanes and cones,
  get one step each too. If the one in the way is a volunteer who's been released, the released ones are
  dropped and the rest are numbered from 1.
- The cones, lanes, staffed posts and sermon end up as that one order would leave them, so the forecast
  is the same. The page checks that setup on every such order, and that it could be reached.

### The forecast and the goals

- **Proved:** The forecast includes the steps to come, and comes true if you change nothing. Each step is
  skipped or not as it said, and 11:00 is as it was played. Working out the three figures is only tested.
- **Proved:** A new forecast is made whenever a step is given, added, retimed or deleted. That the page
  shows it is only tested.
- **Proved:** The warning names the first moment at which a car is stopped on the road, and gives the all
  clear only if there's none. If the line is on the road now, it names the first moment at which it's
  gone, or says that it lasts past 11:00.
- Each step says whether it will be skipped and why. A lane step says when the lane will turn, or why it
  won't.
- The time to get out starts once a family is in its car, so a wait at the curb isn't counted.
- There are four Sundays, and each can earn three stars, one for each goal. At 11:00 the banner says how
  long the road was blocked, and is green only if that goal was met.

### The sheet

- The sheet prints in black and white, without the console. It has the Sunday, the forecast's figures, a
  map of the 10:30 setup, the steps in order, and each volunteer's own times and posts. Followed to the
  letter, it gives the morning that's forecast.
- **Proved:** It has as many lines as there are steps that aren't skipped. That they're the right ones,
  and that it says how many were left off, is only tested.
- **Proved:** A volunteer who's newly posted takes the lowest free number from 1 to 4, and a step changes
  nobody else's post. That's proved of one step at a time, and the whole sheet's numbers are only tested.
- A lane step that's obeyed, but whose lane won't turn, is on the sheet, which says not to turn it.
- A place for cones is named by its distance from the nearer end of its lane, or as beside the crosswalk.
- The sheet's map marks the emergency lane. It draws a reversed aisle in black, which hides its crosswalk.

### Saving, and several tabs

- The browser keeps each Sunday's plan and its best stars. Each tab also keeps its own plans and morning,
  and a reload brings that morning back paused.
- A saved plan is replaced only when you change, clear or copy over that Sunday's steps. If two tabs
  change one Sunday, the whole plan of the last is saved, and the two aren't merged.
- A new tab opens on the Sunday that a tab last chose, played or changed. Reloading doesn't count, and
  nor does being copied to. Clearing a plan that only another tab had, at 10:30, doesn't count either.
- A new tab has the plan that was last changed, with its steps as they were saved. It opens at a time that
  a tab reached with that plan, or else at 10:30.
- Clear plan asks first, and returns to 10:30 with no steps. It clears that Sunday's saved plan too, even
  one that was made in another tab.
- Copying a plan replaces the other Sunday's. It asks first if that one has steps, in this tab or as saved.
- A morning that was saved before there were plans opens with its orders as steps. Any that the page
  would now refuse is left out.

### The controls

- The clock plays the same morning at every speed, and pauses for any dialog or question.
- A press on a piece becomes a drag once it has gone 6 pixels on the screen. Escape or a second finger on
  the map cancels the drag, and the piece stays where it was.
- A finger that lands on a piece while another is on the screen picks nothing up. A pinch that begins on a
  piece doesn't zoom.
- A swipe on the map scrolls the page, or pans the map if it's zoomed in. The map never fills the screen,
  so there's always some of the page to scroll by.
- On both maps, cones at an aisle's end are drawn clear of the lane that crosses it.
- A double click or tap on Delete deletes only the step that you aimed at.

## The code

In the code, a *plan* is the timed steps, and a *pattern* is the cones and the lanes' directions.

| In site/src | What it holds |
|-|-|
| rules/ | The grounds, the pattern, routes, and the lot with its claims |
| sim/ | Families, drivers, orders, the plan and the forecast, with no page in them |
| console.stet | The morning that's being played, and every change to it |
| playback.stet, notices.stet, toggles.stet | The clock, the notices, and the orders that clicks stand for |
| saving/, best.stet | What's kept in the browser. saving/saves.stet decides what a tab opens |
| map/, panel/, dialogs/ | The views |
| plan/ | The Plan tab and its forms, and starting over, clearing and copying |
| sheet/ | The volunteers' instructions, and the sheet that's printed |

Tests lie beside the code that they're about, and the page's tests share the helpers in playing.tests.
Spec functions and slow models, such as `is_allowed` and `play_by_hand`, repeat the code that they check
on purpose, so that one slip can't change both.
