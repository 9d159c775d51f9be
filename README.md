# Parking Between Services

A console for the half hour in which one congregation leaves a church's lot and the next arrives.
Families linger, collect their children and back out across the aisles, while arrivals are sent to
the sections that are expected to empty. You lead the parking team, and your job is to keep the
line off the public road.

It's a web page with no server, written in Stet. Stet's pages are experimental, and this one has
only been tried in Chromium.

    stet run --watch    # serves it at http://127.0.0.1:8080
    stet release        # writes the site to site/dist

## Using it

- **Click a lane** to reverse it. It closes, empties and then turns round.
- **Drag cones** across a lane, or onto the grass to put them away. There are six sets.
- **Drag volunteers** to gates and crosswalks, or click a post. There are four.
- **Let the sermon run** up to ten minutes long. People then leave later, but linger less.

Set up before you press Start, or while the cars roll. After every change, the forecast shows when
the line will reach the road and how the morning will end. The Lanes and Volunteers tabs have
buttons for a keyboard or a phone, and `?` opens the help.

There are four Sundays, with three stars to earn on each. Your best is kept in the browser, but a
morning in progress isn't.

## The rules

These are proved for every state that the lot can be in. They're claims in site/src/rules, on a type
that nothing outside its own module can change.

- **A lane reverses only when no car is in it.**
- **A cone layout is refused if it cuts any car off from every exit, or puts a cone in the emergency
  lane,** and the lot refuses it for no other reason. A refusal leaves the lot as it was.
- **Every car in the lot, parked or rolling, always has a route to the road** that follows the arrows
  and passes no cone. So a reversal that would take that away is refused too.
- **Accessible spaces go only to cars that need them.**
- **No space holds two cars,** and nor does any place in a lane.

Two smaller things are proved in site/src/sim. Of the sections that it's offered, the chooser picks
one with the most room expected. Given a forecast, the warning names the first moment at which a
car is stopped on the road, and gives the all clear only if there's none.

The rest is only tested:

- The map that the proofs read: which places touch, which lane each is in, which spaces are
  accessible, and which lanes make up the emergency lane.
- The families and the drivers, including that cars stop for people on a crosswalk, and that traffic
  never locks up for good. Having a route is proved, but getting to drive it isn't.
- Counting each section's room, finding which sections can be reached, and making the forecast.
- The supply of cones and volunteers, the sermon, and that every Sunday can earn three stars.
- Everything that the page draws, and all its controls.

To check it all, run `stet prove --thorough` and `stet test --thorough --scripts`.

## Where the brief was silent

- Cars may drive and wait in the emergency lane, and it can be reversed. Only cones count as blocking it.
- A lane is empty when no car is driving in it. Cars that are parked along it stay in their spaces
  until it has reversed.
- A lane that's emptying counts as closed, so it isn't a way out for cars that aren't in it.
- A reversal is checked again when the lane has emptied, and is dropped with a notice if it has since
  become unsafe.
- An arrival takes any space after three minutes of hunting, and after ten gives up and counts as late.
- You may close every entrance. Arrivals then wait on the road.
- The forecast plays a copy of the morning to its end, so it's exact until your next change. A real
  parking team wouldn't be so lucky.

## The code

| In site/src | |
|-|-|
| rules/ | The grounds, routes, and the lot with its claims |
| sim/ | Families, drivers, the leader's orders and the forecast, with no page in them |
| console.stet | The morning that's being played, and its clock |
| map/, panel/, dialogs/ | The views |

The page uses Stet's look, icons, data table, zoomable frame, tabs, dialogs, toasts, tooltips and
shortcuts. It leaves extra/sortable, which puts lists in order, since pieces here are dropped at
points on a map.
