# Inside the Great Dam

A cutaway book with a new dam for every seed. The page fits turbine halls, rooms, elevators and a
fish ladder into the concrete, and then routes about a hundred pipes, cables and galleries among
them. It's HTML and SVG, written in Stet, whose pages are experimental.

- **Peel** slices away from front to back, or choose one under the picture. The keys are P and B.
- **Scroll or pinch** to zoom, and drag to pan.
- **Tap** any part, pipe, cable or gallery to light its whole route through the hidden slices. The
  caption says what feeds it and what it feeds, and each name there leads on, as does its number in
  the picture. Escape closes it. "Look up a part" reaches all of them without a pointer.
- **Follow** the water, the power, the people or the salmon, and the page zooms and peels along
  their way, stop by stop.
- **Shut** a gate, or **switch off** the switch room or a fuse box, by the button in its caption,
  and see what stops. Settings last until another dam or a reload.
- **Find** the cat, the duck and the frog. Tap one, or press its button in its room's caption. Finds
  outlast a reload, but not the tab.
- **Choose** the kind of salmon, in the welcome or in the fish ladder's caption.
- **New dam** picks another seed, from 1 to 99999. It's in the address, as in `/?dam=42`.

To run it you need Node 22.15 or later, and some tests need Chromium.

    stet run --watch    # serves the page
    stet test
    stet prove
    slow/every_seed.sh  # inspects every dam, in about half an hour on four cores
    stet release        # writes the site to site/dist

## Which salmon

A ladder is built for its dam's own kind, and gets no more pools for a weaker one. So a kind that
can't climb it can't be chosen. Dam 6, which `/` opens, has a step of 127 cm, which only a Chinook
can leap. Of the first 3,000 dams, 20% take pink salmon, 45% sockeye, 71% coho and all of them
Chinook.

- A kind can be chosen just when it can leap the ladder's tallest step. The chooser lists the others
  grayed out, says why, and names dam 2, which every kind can climb.
- The choice sets the color of every grown salmon and the sentence about the leap, and nothing else.
  Young salmon stay silver.
- It's in the address, as in `/?dam=2&salmon=coho`, and adds no step for Back. Choosing the dam's
  own kind takes it out.
- The words are `pink`, `sockeye`, `coho` and `chinook`. With any other word, with none, or with a
  kind that can't climb, the dam has its own kind, and the address is left as it was typed.
- Another dam starts with its own kind. "Build" with the same number changes nothing.

## What stops

A *conduit* is any pipe, cable or passage. The gates and switches work without power, and a gate
that loses power stays as it was set.

- The lake and the drip galleries always give water, and a shut gate passes none.
- A turbine gives power only while its penstock runs.
- A part has power while any shaft, cable, line or wire into it runs, and passes it on unless it's
  switched off.
- The water filter and the pump room pass water on only while they have power. Other parts pass it
  on while any reaches them.
- Galleries and the salmon's ways never stop.
- A part is without power when every shaft, cable, line and wire into it has stopped, and without
  water when its penstock or water pipe has. Drains don't count, so the sewage works is never
  without water.

A stopped conduit is drawn empty and still, and a part without power is dim. A caption says whether
its thing is shut, off, without power, without water or stopped, and marks each line whose conduit
has stopped. While anything is shut or off, a notice counts the parts without power or water.

The water and the power go by the lowest-numbered turbine that's running, and don't set out if none
is. Changing a setting ends a journey, and leaves its stop picked.

## What stays in sight

*In sight* means inside the window, and covered by nothing.

- However a thing is picked, its caption's name is in sight at once, even if it was already picked.
  So is its gate's or switch's button, or on a journey Back and Next (or Finish) instead. The page
  scrolls no further than that takes. Working a gate or a switch isn't a pick.
- If "Look up a part" can't stay in sight too, the caption wins, and the list keeps the keyboard.
- Each control that Tab or Shift+Tab reaches comes into sight. For the caption itself, which may be
  too tall, some of it does. A complaint about the dam's number shows only while its field or
  "Build" has the keyboard, since it floats over other controls.
- The notice covers no part of the unzoomed dam, no zoom button and no traveler. It floats in the
  sky, but on a phone on its side, down to 568 by 320 and 640 by 280, it takes the foot of the
  panel. In a squat upright window, the picture shrinks a little to make room for it.

## The numbers

A tap anywhere on a number in the picture does just what the caption's line with that number does. A
drag that starts on one pans. The traveler passes over the numbers, and a tap on it sends it on.

A number's middle is on its own part, edge included, where neither the picked part nor another
numbered part covers it. No two numbers touch. "Limits" says what happens if that leaves no place.

## The rules

A dam's *plan* is its list of parts and conduits, with the cells that each fills. The proofs are
about the plan and what's worked out from it. Two things are only tested, for all the rules below:

- That the page shows those answers, in the picture and in words, and that its controls work.
- That a dam gets built at all, with no room or pipe missing.

**Every conduit joins a real source to a real destination, and no two things share a cell.** The
plan checks each part and conduit as it's added, and refuses one that breaks a rule. It's proved
that it refuses no others, and that in every plan:

- Each conduit runs without a gap from a part that gives what it carries to one that takes it.
- Each starts where its system begins, such as the lake or an entrance, or at a part that's already
  supplied. So nothing comes from nowhere, and power has no origin of its own.
- No cell belongs to two conduits, two parts or one of each, and no conduit has a cell twice.
- Every part fills at least one cell. A wide conduit, such as a penstock, is all in one piece, and
  spreads at most two cells from its path.

It's also proved that drinking water comes only from the filter, that a sink or a toilet drains only
to the sewage works, and that no gallery and no salmon's way leads into a turbine. What may join
what is written twice, in `rules/catalog.stet` and `rules/catalog_claims.stet`. The two are proved
to agree, so a change has to be made in both.

**No water climbs unless the lake or the pump room pushes it.** The plan checks this too, by the
rule in `rules/gravity.stet`, and it's proved that in every plan:

- A drain leaves its room through the floor or the lowest row of a wall, and then never rises. Front
  and back walls count as walls, though the builder doesn't use them.
- A drain never enters the sewage works from beneath. It may meet the pump room on any side.
- The pump room's own drain is the exception. It may leave anywhere, and may climb.
- A water pipe may climb, but never above the lake's top row.
- A fish slide never rises, never leaves by a roof, and never enters the screen from beneath. One
  that goes to the river meets it in its top row.
- No tailrace or spillway rises, leaves by a roof or enters from beneath.

It's only tested that the water never rises in an inlet, a penstock or the fish entrance.

**No step of the ladder is more than a salmon's leap.** It's proved of every step in every dam, from
the river up to the lake, and so is that no step goes down. It's also proved that the pools run side
by side from the counting window to the lake, and that nothing else is in their cells.

That holds for whichever kind is swimming. It's proved that a dam takes the kind that's asked for if
that kind can leap every step, and otherwise has its own, and that choosing changes nothing else in
the dam. The leaps are proved to be 90 cm for pink salmon, 110 for sockeye, 120 for coho and 130 for
Chinook. Reading the kind from the address and graying out the others are only tested.

**Captions name exactly the parts that are connected.** It's proved that "What feeds it" has just
the parts with a conduit into this one, and "What it feeds" just those with a conduit from it. A
conduit's caption has its own two ends. It's also proved that each line gives the right conduit,
that no two parts share a name, and that each part in a caption gets one number. It's only tested
that the sentence above the lists names no kind of part that isn't in them.

**A tap lights the whole route.** A route follows whatever comes into the tapped thing back to where
it began, and whatever leaves it on to where it ends. It stops at the lake and the river. Along the
way, water, power, people and salmon are kept apart, except that water becomes power at a turbine.
So the filter's wire isn't on a water pipe's route, though that pipe stops without it. It's proved
that a route has all those conduits, however far off, and the parts at their ends, and nothing else.

**A conduit runs exactly when the rules under "What stops" supply it.** That's proved of every plan
and every setting of the gates and switches. It's also proved that the order in which they're worked
makes no difference, that shutting or switching off never starts anything, and that a ring of wires
can't keep itself alive.

**From anything that has stopped, the marks lead back to a shut gate or a switch that's off.** With
everything open and on, everything runs. Both are proved so long as the filter and the pump room
each have a wire, and it's only tested that they do. It's proved which things are shut, off,
stopped, without power or without water, and that the notice counts each part without power or water
once.

**A journey gets right through the dam, and uses no stopped conduit.** It's proved that each conduit
on it is running, belongs to its system, and joins the stops on either side. Water goes from the
lake by the lowest-numbered running turbine to the river, power from that turbine to the town,
people from an entrance to a turbine hall, and salmon from the river to the lake and back. Only the
water and the power are ever refused, and just when no turbine runs. That a change of setting ends a
journey that's under way is only tested.

**The strays hide apart.** It's proved that each of the three is given a room, and no two are in the
same slice.

### Only tested

**That every seed gives a whole dam.** If a layout doesn't fit, the builder tries the seed's next
one, and it panics after a hundred. A layout that the plan refuses panics too, and so do a missing
journey and too few rooms to hide in. `site/src/inspection.tests` rules those out for 200 seeds. It
also checks that the rooms and tunnels are inside the concrete, that no gallery, wire or pipe is
missing, that the water and the power can go by each turbine, that each conduit's line keeps to its
own cells and shows no water climbing unpushed, and that each number is placed as "The numbers"
says. `slow/every_seed.sh` runs the same inspection on all 99,999, so run it after a change to the
builder, the rules or where the numbers go.

**That dams of six and of seven slices are both common.** Each has to be at least a quarter of the
first 40.

**That a lit drain has a color of its own.** It's olive, like the drain in the picture's key, in
every slice, in the thumbnails and in a caption's lines. The tests read that back in dam 10.

**What the page shows, and its controls.** On a few dams, the tests read back each slice's contents,
the place of each pool, what a journey lights, and the route, caption and numbers of every part and
conduit. They check that what's picked is on top, and that the keyboard reaches each stray.
Dragging, pinching, the wheel and what's on top are tried only in Chromium.

**That the chooser, the sentence and the grown salmon agree.** All three read the dam's one kind.
The tests read them back for each kind, in every slice of dam 2 and on a journey, and check that
choosing keeps the slice, the zoom, the caption, a shut gate, a find and the keyboard's place. The
chooser is the browser's own list, so they tap it on a phone, but can't tap in the list that opens.

**How what has stopped looks.** In dam 6, the tests read back which conduits are empty or still in
each slice, on the lit route and in the thumbnails, and the dim rooms, the gates, the switches and
the town. They check that a stopped machine has the class that pauses it, but can't watch it move.
On a 390 by 700 phone, they tap every gate and switch of dams 1 and 6, and see its button.

**What stays in sight, and a tap on a number.** In Chromium, the tests ask the browser what's on top
at each edge of a name, a button or whatever has the keyboard. They try every way of picking, and
Tab and Shift+Tab, in six windows from 320 by 568 to 1366 by 657, and the notice in eleven, on one
of the tallest dams. In four captions of dam 6, they compare a click on each number with one on its
line. No real phone or other browser has been tried.

## Limits

- The slices stay together, so lit parts from different slices can cover each other. What's picked
  is on top.
- If a numbered part is wholly covered, or what shows of it has no room beside the other numbers,
  its number goes on it all the same, and so is drawn over the part in front. That's about one
  number in a thousand.
- Each slice is drawn a little above the one in front, so a lit pipe that runs level toward the back
  slants up the page.

## The code

| In site/src | Has |
|-|-|
| rules/ | The plan, the water's flow, the ladder's levels, captions, routes, what stops, journeys and hideouts, with their claims |
| rules/proofs/ | The lemmas behind some of those |
| build/ | The builder, which starts in dam.stet, and the claims about a dam's own ladder |
| picture/ | The SVG, which starts in cutaway.stet |
| reader.stet, camera.stet | What's being looked at, and from where |
| The rest | The controls, the panel and its words |

Some tests spell out dams 1, 4 and 6, or need the parts that overlap in dams 1, 6, 89 and 9135. A
change to the builder can give those seeds other layouts.

The page uses Stet's look, icons, tabs, shortcuts and extra/zoomable. It leaves out combobox, since
a child who can't spell "turbine" can still pick it from a plain list; menus, since the four kinds
of salmon need no markup; tree_view, since a part can be fed by several others; tooltips, since a
finger can't hover; toasts, since the notice has to stay until everything is on again; and panes,
since the panel has to drop under the picture on a phone.

## Where the brief was silent

- People "feed" a room by the gallery that leads in from an entrance.
- The pump room stands a row below the lowest floor, so that its drains can pass each other.
- Concrete, rock and sky have no route, so a tap on them puts the light out.
- A shut gate's inlet is still, but hasn't stopped, so it has no mark.
- Any part without power goes dim, and not just a room, except for the pylon and the town. A switch
  that's off but has power stays bright, and has a sign that says OFF.
- A dry spillway ends at the edge of the deck. Its lit route still goes on to the river.
- "Open an intake gate first." leaves the caption and any other journey as they were. It goes when
  something else is picked or a setting changes.
- A journey that a setting ends leaves the camera where it is.
- The page is always light, like paper, and holds still if the device asks for less motion.
