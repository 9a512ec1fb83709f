# Reviews

## 2027-01-08, at c447f4a

I found one bug, a small one. No rule of SPEC.md broke, and nothing panicked or was lost.

### What I tried

All of it was on the released site, in Chromium. I tried no other browser and no screen reader, and
didn't run `slow/every_seed.sh`.

- In 18 random dams, with one to five gates and switches worked, I compared every caption, every
  "stopped" mark, the size of every lit route and the notice with a model of my own, and went on
  all four journeys.
- In 347 dams, I checked that a tap would reach each part, conduit and stray in its own slice.
- In 454 dams, I chose every kind of salmon that's offered, and read back the chooser, the sentence
  and the color. The slowest dam took 1.2 s to open, on a busy machine.
- Choosing from the open list in the middle of a journey, and Escape and letters in both lists.
- Odd addresses and dam numbers, double clicks, Back, Forward, reloads, and saved finds cut short.
- Eight sizes of window, from 320 by 568 to 1366 by 657.

### Bugs

**1. On a phone or in a short window, a new caption opens with its top out of sight.**

| Window | In `/?dam=6` | What's out of sight |
|-|-|-|
| 844 by 390, a phone on its side | Tap Turbine 1, swipe down to "Turbine hall 1" in its caption, and tap that | The hall's name and its sentence |
| 844 by 390 | Swipe to the end of the welcome, and tap Intake gate 1 in the picture | The gate's name, "Shut the gate", the sentence and "What feeds it" |
| 390 by 700 | Swipe down to "Look up a part", and choose Canteen | The name, the sentence, "What feeds it" and the first line of that list, all behind the picture |
| 1366 by 625, a small laptop | Scroll down to "Look up a part", and choose Switch room | The name, "Switch off" and the start of the sentence |

*The right answer:* the new caption starts at its name, as it does at 1366 by 657 and at 1024 by
700. SPEC.md has captions explain what a thing feeds and what feeds it, and a child can't use a list
without seeing whose it is, or which of the two it is.

*What it did:* it stayed scrolled down, and showed the lower part of the new caption. In the second
row, the panel begins with "Lake" and "Fuse box 1" under no heading, and nothing shows that the gate
can be shut. Scrolling back up shows the rest. In these windows "Look up a part" is below the
welcome, so a reader has to scroll down to use it.

### For the owner to decide

1. **Should every dam take every kind of salmon?** The ticket wants a class to see sockeye in its
   own dam. On the opening page, three of the four kinds are grayed out, and a link such as
   `/?dam=6&salmon=pink` shows Chinook while its address still says pink. That keeps SPEC.md's rule
   about the leap, and the chooser says why. README.md asks this too, under "Which salmon".
2. **Should a lit route go from a wire to the water that depends on it?** In dam 6, switch off Fuse
   box 5. The filter stops, and so do the taps, but that fuse box's route lights neither their pipes
   nor the canteen. The route of the empty pipe from the filter to the canteen has no wire or fuse
   box on it. The "stopped" marks in the captions do lead back to the cause. README.md said that a
   route has "everything upstream and downstream", and now says where it ends.

## 2027-01-08, a second look, at b7b56f7

I found two small bugs, both in narrow windows. No rule of SPEC.md broke, and nothing panicked or
was lost. The code hasn't changed since the review above, so its bug and its questions still stand.

### What I tried

The page was the released site, in Chromium, with touch emulated. I tried no other browser, no real
phone and no screen reader.

- `slow/every_seed.sh`: all 99,999 dams pass. The 200 in `inspection.tests` also pass as JavaScript.
- About 3,200 quick random steps, on a laptop and a phone: taps, buttons, keys, the wheel, new dams,
  Back and turning the screen. The caption, the index, the numbers, the slices and the journey's
  controls always agreed.
- The camera. At full zoom, "Look up a part" brings each part and conduit of dams 9 and 99999 into
  the frame (I left out the lake and the river). In dam 9, the traveler is in sight at every stop of
  every journey, in five windows from 390 by 700 to 2560 by 1080.
- Tab, Shift+Tab and the shortcuts, also after the button that had the keyboard has gone.
- The notice on eleven sizes of phone, and taps on the picture's numbers in three dams.
- Dark mode, forced colors, less motion, large type, and leaving the site and coming back.
- Memory stays level over 80 new dams. With the processor slowed four times, a pick took half a
  second, and a new dam a second.

### Bugs

**1. In a narrow upright window, the keyboard goes to controls that are hidden behind the picture.**

*Input:* open `/?dam=6` at 683 by 768, which is half of a laptop's screen. Press Tab until "Look up
a part" has the keyboard, and then press Shift+Tab eight times.

*The right answer:* each control comes into sight as the keyboard reaches it. The ticket says that
the chooser works by keyboard, and a child can't use a list that they can't see.

*What it did:* the page didn't scroll. Seven of the eight stops were wholly behind the picture:
"Kind of salmon", the four "Follow the…" buttons, "Peel" and the row of slices. Nothing on the
screen showed where the keyboard was. At 768 by 1024, an upright tablet, the same happens to all of
those but the chooser. With Switch room picked, at 683 by 768 or 390 by 700, it also happens to the
first four lines of the caption's lists. This differs from the earlier review's bug, since the
caption doesn't change.

**2. On a small phone on its side, the notice hides the whole dam.**

*Input:* open `/?dam=6` at 568 by 320. Tap Intake gate 1, and then "Shut the gate".

*The right answer:* the dam stays in sight, as it does at 640 by 360 and 667 by 331. The welcome
says to shut a gate "and see what stops".

*What it did:* "3 parts have lost power or water." came out one word to a line, and the notice took
258 by 139 of the picture's 264 by 148 pixels. None of the dam showed, and the zoom buttons were
covered too. The notice stays while anything is shut or off, so with Switch room off, the water's
traveler was hidden at all seven stops. It's milder at 640 by 280, a larger phone with the browser's
bars showing, where the notice covers the middles of 5 of the 19 parts in view.

### For the owner to decide

1. **Should a tap on a number in the picture pick the part that it stands for?** The numbers look
   like those on the caption's buttons, but a tap goes through to whatever is behind. In dam 6 at
   1366 by 768, look up Canteen. A click in the middle of 3, which is Fuse box 2, picks Turbine
   hall 1. A click three pixels left of and above the middle of 2, the Water filter, puts the light
   out. Over the captions of every part in dams 2, 6 and 9, about 7 in 10 of the points that I
   tried inside a number would miss its part.
2. **May a number sit on a room that isn't its own?** README.md allows lit parts to cover each
   other, but then a number can seem to name the wrong one. In that same picture, 4 is the Control
   room, and is drawn inside the Canteen, which hides nearly all of that room.
