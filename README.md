# Inside the Great Dam

This web page is a cutaway book for children who like to see how things work. Every number, or
*seed*, gives a new dam. A child peels it open slice by slice, and sees how the water, the power,
the people and the salmon get through. It's HTML and SVG, written in Stet, whose pages are
experimental.

## Run it

You need Stet, and Node 22.15 or later.

    stet run --watch

Open <http://127.0.0.1:8080/?dam=6>, and tap the gold turbine at the foot of the dam. The caption
says "Turbine 1", and then "Rushing water hits the blades and spins them, like wind on a pinwheel."
It shows that Intake gate 1 feeds the turbine, and that the turbine feeds the River and Turbine
hall 1.

    stet test           # runs the tests, some of which need Chromium
    stet prove          # proves the claims
    slow/every_seed.sh  # inspects every dam, in about half an hour on four cores
    stet release        # writes the site to site/dist

Run `slow/every_seed.sh` after a change to the builder, the rules or where the numbers go.

## What is proved, and what is only tested

A *part* is a room, a machine, the town, the lake or the river. A *conduit* is any pipe, cable or
passage between two parts. A dam's *plan* lists its parts and conduits, with the cells that each
fills. *The notice* is the message that shows while any gate is shut or any switch is off.

The proofs are about the plan and what's worked out from it. Each row is a section of the rules.

| Rules | Proved | Only tested |
|-|-|-|
| The dam | Nothing | Every seed gives a whole dam |
| The plan | Every rule | Nothing is missing from it |
| Gravity | Every rule but the last | Inlets, penstocks and the fish entrance |
| The salmon | The steps, the pools, the leaps and which kind swims | The chooser, the address and the colors |
| Captions | The two lists, and that names differ | The sentence |
| Routes | What's on a route | How it's lit |
| The numbers | Each part in a caption gets one | Where it goes, and a tap on it |
| What stops | What runs, what's wrong with each thing, and the notice's count | How that looks |
| | The marks lead to a cause, and all runs if all is on, given that the filter and the pump room have wires | They have those wires |
| Journeys | Where each goes, and when it's refused | What ends one, and the camera |
| The strays | Each has a room, in a different slice | Finding them, and keeping the finds |
| Controls, and what stays in sight | Nothing | Every rule |

That the page shows the proved answers, in the picture and in words, is only tested. The tests
inspect 200 dams, and `slow/every_seed.sh` inspects them all. Touch, layout and what's on top are
tried only in Chromium, and never on a real phone. The tests can't tap in a list that the browser
opens. Nor can they see motion or fading, so they read the classes that cause those.

## The rules

### The dam

- A seed is from 1 to 99999, and is in the address, as in `/?dam=42`. `/` opens dam 6, and "New dam"
  picks another.
- Every seed gives a whole dam. Its rooms and tunnels are inside the concrete, none of its hundred
  or so conduits is missing, and the water and the power can go by each turbine.
- If a layout doesn't fit, the builder tries the seed's next one, and it panics after a hundred. A
  layout that the plan refuses panics too, and so do a missing journey and too few rooms to hide in.
- Dams of six and of seven slices are each at least a quarter of the first 40.
- The pump room stands a row below the lowest floor, so that its drains can pass each other.
- Each conduit is drawn within its own cells, and shows no water climbing unpushed.

### The plan

The plan refuses a part or a conduit that breaks one of these rules or gravity's, and no others.

- Each conduit runs without a gap from a part that gives what it carries to one that takes it.
- Each starts where its system begins, such as the lake or an entrance, or at a part that's already
  supplied. So nothing comes from nowhere, and power has no origin of its own.
- No cell belongs to two conduits, two parts or one of each, and no conduit has a cell twice.
- Every part fills at least one cell. A wide conduit, such as a penstock, is all in one piece, and
  spreads at most two cells from its path.
- Drinking water comes only from the filter, and a sink or a toilet drains only to the sewage works.
  No gallery and no salmon's way leads into a turbine.

### Gravity

No water climbs unless the lake or the pump room pushes it.

- A drain leaves its room through the floor or the lowest row of a wall, and then never rises. Front
  and back walls count as walls, though the builder doesn't use them.
- A drain never enters the sewage works from beneath. It may meet the pump room on any side.
- The pump room's own drain is the exception. It may leave anywhere, and may climb.
- A water pipe may climb, but never above the lake's top row.
- A fish slide never rises, never leaves by a roof, and never enters the screen from beneath. One
  that goes to the river meets it in its top row.
- No tailrace or spillway rises, leaves by a roof or enters from beneath.
- The water never rises in an inlet, a penstock or the fish entrance.

### The salmon

- A pink salmon leaps 90 cm, a sockeye 110, a coho 120 and a Chinook 130.
- From the river to the lake, no step of the ladder goes down, or is more than the leap of the kind
  that's swimming. The pools run side by side from the counting window to the lake, and nothing else
  is in their cells.
- A ladder is built for its dam's own kind, and gets no more pools for a weaker one. A kind can be
  chosen just when it can leap the tallest step. In dam 6 that's 127 cm. Of the first 3,000 dams,
  20% take pink salmon, 45% sockeye, 71% coho and all of them Chinook.
- The chooser is in the welcome and in the fish ladder's caption. It grays out the kinds that can't
  climb, says why, and names dam 2, which every kind can climb.
- The choice sets the color of every grown salmon and the sentence about the leap, and nothing else.
  Young salmon stay silver.
- It's in the address, as in `/?dam=2&salmon=coho`, and adds no step for Back. Choosing the dam's
  own kind takes it out.
- The words are `pink`, `sockeye`, `coho` and `chinook`. With any other word, with none, or with a
  kind that can't climb, the dam has its own kind, and the address is left as it was typed.
- Another dam starts with its own kind. "Build" with the same number changes nothing.

### Captions

- Tapping a part or a conduit *picks* it, which shows its caption and lights its route.
- "What feeds it" has just the parts with a conduit into this one, and "What it feeds" just those
  with a conduit from it. People "feed" a room by the gallery that leads in from an entrance. A
  conduit's caption has its own two ends.
- Each line gives the right conduit, and a tap on it picks that part. No two parts share a name.
- The sentence above the lists names no kind of part that isn't in them.

### Routes

- A route follows whatever comes into the picked thing back to where it began, and whatever leaves
  it on to where it ends. It has all those conduits, in every slice, and the parts at their ends,
  and nothing else. It stops at the lake and the river.
- Along the way, water, power, people and salmon are kept apart, except that water becomes power at
  a turbine. So the filter's wire isn't on a water pipe's route, though that pipe stops without it.
- Concrete, rock and sky have no route, so a tap on them puts the light out.
- The rest of the dam is veiled, more thinly on a journey. On a route of more than 11 parts, the
  rooms and machines that the caption doesn't name are faded.
- A lit drain is olive, like the one in the picture's key, in every slice, thumbnail and caption.
- The slices stay together, so lit parts can cover each other. What's picked is on top.
- Each slice is drawn a little above the one in front, so a lit pipe that runs level toward the back
  slants up the page.

### The numbers

- Each part that a caption names has one number, there and in the picture.
- A tap anywhere on a number does just what the caption's line with that number does. A drag that
  starts on one pans.
- A number's middle is on its own part, edge included, where neither the picked part nor another
  numbered part covers it. No two numbers touch.
- If a numbered part is wholly covered, or what shows of it has no room beside the other numbers,
  its number goes on it all the same, and so is drawn over the part in front. That's about one
  number in a thousand.

### What stops

A button in its caption shuts a gate, or switches off the switch room or a fuse box. Settings last
until another dam or a reload. The gates and switches work without power, and a gate that loses
power stays as it was set. A conduit runs exactly when these rules supply it:

- The lake and the drip galleries always give water, and a shut gate passes none.
- A turbine gives power only while its penstock runs.
- A part has power while any shaft, cable, line or wire into it runs, and passes it on unless it's
  switched off.
- The water filter and the pump room pass water on only while they have power. Other parts pass it
  on while any reaches them.
- Galleries and the salmon's ways never stop.

With everything open and on, everything runs. The order of the settings makes no difference,
shutting or switching off never starts anything, and a ring of wires can't keep itself alive.

- A part is without power when every shaft, cable, line and wire into it has stopped, and without
  water when its penstock or water pipe has. Drains don't count, so the sewage works is never
  without water.
- The notice counts each part without power or water once.
- A caption says whether its thing is shut, off, without power, without water or stopped, and marks
  each line whose conduit has stopped. The marks lead back to a shut gate or a switch that's off.
- A stopped conduit is drawn empty and still, and a stopped machine pauses. A shut gate's inlet is
  still, but hasn't stopped, so it has no mark.
- Any part without power goes dim, and not just a room, except for the pylon and the town. A switch
  that's off but has power stays bright, and has a sign that says OFF.
- A dry spillway ends at the edge of the deck. Its lit route still goes on to the river.

### Journeys

- A *journey* follows the water, the power, the people or the salmon. The page zooms and peels after
  a traveler, stop by stop. The traveler passes over the numbers, and a tap on it sends it on.
- Each conduit on a journey is running, belongs to its system, and joins the stops on either side.
- Water goes from the lake by the lowest-numbered running turbine to the river, and power from that
  turbine to the town. People go from an entrance to a turbine hall, and salmon from the river to
  the lake and back.
- Only the water and the power are ever refused, and just when no turbine runs. The page then says
  "Open an intake gate first.", and leaves the caption and any other journey as they were. That
  advice goes when something else is picked or a setting changes.
- Changing a setting ends a journey, and leaves its stop picked and the camera where it is.

### The strays

A cat, a duck and a frog each hide in a room, and no two are in the same slice. A child finds one by
tapping it, or by its button in its room's caption. Finds outlast a reload, but not the tab.

### Controls

- Slices peel from front to back, or can be chosen under the picture. P peels, and B puts one back.
- Scrolling or pinching zooms, and dragging pans.
- "Look up a part" reaches every part and conduit without a pointer. Escape closes the caption.
- The page is always light, like paper, and holds still if the device asks for less motion.

### What stays in sight

*In sight* means inside the window, and covered by nothing.

- However a thing is picked, its caption's name is in sight at once, even if it was already picked.
  So is its gate's or switch's button, or on a journey Back and Next (or Finish) instead. The page
  scrolls no further than that takes. Working a gate or a switch isn't a pick.
- If "Look up a part" can't stay in sight too, the caption wins, and the list keeps the keyboard.
- Each control that Tab or Shift+Tab reaches comes into sight. For the caption itself, which may be
  too tall, some of it does. A complaint about the dam's number shows only while its field or
  "Build" has the keyboard, since it floats over other controls.
- The notice covers no part of the unzoomed dam, no zoom button and no traveler. It floats in the
  sky, but on a phone on its side, down to 568 by 320 and 640 by 280, it takes the foot of the
  panel. In a squat upright window, the picture shrinks a little to make room for it.

## The code

| In site/src | Has |
|-|-|
| rules/ | The plan, gravity, the ladder's levels, captions, routes, what stops, journeys and hideouts, with their claims |
| rules/proofs/ | The lemmas behind some of those |
| build/ | The builder, which starts in dam.stet, and the claims about a dam's own ladder |
| picture/ | The SVG, which starts in cutaway.stet |
| reader.stet, camera.stet | What's being looked at, and from where |
| sight.stet, sight/ | The scrolling that keeps things in sight, and its tests |
| helpers.tests | The helpers to use in a new test of the page |
| The rest | The controls, the panel and its words |

What may join what is written twice, in `rules/catalog.stet` and `rules/catalog_claims.stet`. The
two are proved to agree, so a change has to be made in both.

Some tests spell out dams 1, 4 and 6, or need the parts that overlap in dams 1, 6, 89 and 9135. A
change to the builder can give those seeds other layouts.

The page uses Stet's look, icons, tabs, shortcuts and extra/zoomable. It leaves out combobox, since
a child who can't spell "turbine" can still pick it from a plain list; menus, since the four kinds
of salmon need no markup; tree_view, since a part can be fed by several others; tooltips, since a
finger can't hover; toasts, since the notice has to stay until everything is on again; and panes,
since the panel has to drop under the picture on a phone.
