# Reviews

## 2027-01-08, at c447f4a

I found one bug, a small one. No rule of SPEC.md broke, and nothing panicked or was lost.

### What I tried

All of it was on the released site, in Chromium. I tried no other browser and no screen reader, and
didn't run `slow/every_seed.sh`.

- In 18 random dams, with one to five gates and switches worked, I compared every caption, every
  "stopped" mark, the size of every lit route and the notice with a model of my own, and went on
  all four journeys.
- In 347 dams, I checked that a tap would reach each part, conduit and stray in its own slice.
- In 454 dams, I chose every kind of salmon that's offered, and read back the chooser, the sentence
  and the color. The slowest dam took 1.2 s to open, on a busy machine.
- Choosing from the open list in the middle of a journey, and Escape and letters in both lists.
- Odd addresses and dam numbers, double clicks, Back, Forward, reloads, and saved finds cut short.
- Eight sizes of window, from 320 by 568 to 1366 by 657.

### Bugs

**1. On a phone or in a short window, a new caption opens with its top out of sight.**

| Window | In `/?dam=6` | What's out of sight |
|-|-|-|
| 844 by 390, a phone on its side | Tap Turbine 1, swipe down to "Turbine hall 1" in its caption, and tap that | The hall's name and its sentence |
| 844 by 390 | Swipe to the end of the welcome, and tap Intake gate 1 in the picture | The gate's name, "Shut the gate", the sentence and "What feeds it" |
| 390 by 700 | Swipe down to "Look up a part", and choose Canteen | The name, the sentence, "What feeds it" and the first line of that list, all behind the picture |
| 1366 by 625, a small laptop | Scroll down to "Look up a part", and choose Switch room | The name, "Switch off" and the start of the sentence |

*The right answer:* the new caption starts at its name, as it does at 1366 by 657 and at 1024 by
700. SPEC.md has captions explain what a thing feeds and what feeds it, and a child can't use a list
without seeing whose it is, or which of the two it is.

*What it did:* it stayed scrolled down, and showed the lower part of the new caption. In the second
row, the panel begins with "Lake" and "Fuse box 1" under no heading, and nothing shows that the gate
can be shut. Scrolling back up shows the rest. In these windows "Look up a part" is below the
welcome, so a reader has to scroll down to use it.

### For the owner to decide

1. **Should every dam take every kind of salmon?** The ticket wants a class to see sockeye in its
   own dam. On the opening page, three of the four kinds are grayed out, and a link such as
   `/?dam=6&salmon=pink` shows Chinook while its address still says pink. That keeps SPEC.md's rule
   about the leap, and the chooser says why. README.md asks this too, under "Which salmon".
2. **Should a lit route go from a wire to the water that depends on it?** In dam 6, switch off Fuse
   box 5. The filter stops, and so do the taps, but that fuse box's route lights neither their pipes
   nor the canteen. The route of the empty pipe from the filter to the canteen has no wire or fuse
   box on it. The "stopped" marks in the captions do lead back to the cause. README.md said that a
   route has "everything upstream and downstream", and now says where it ends.
