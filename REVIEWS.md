# Reviews

## 2027-01-09, of 348d864

I tried the built site in Chromium, with real key and mouse events. Two bugs turned up. I found no
wrong figure, no proposal that left a home over, and no locked stop that a proposal changed.

What I tried:

- About 950 random steps in two tabs, in England and under a midnight sun. At about 100 points I
  compared the homes' minutes, and a selected house's table, with a separate calculation.
- Whole years with 0 minutes a day, and with 8 and 30 hours a year, replayed from the CSV alone. For
  one turbine and one home, four years' proposals were each the cheapest possible.
- The South Pole, the years 1 and 9999, bad numbers and dates, names that look like formulas, files
  that were cut short, reordered or had an id twice, typing while a proposal lands, full storage, a
  phone, and homes that are spread out or in a village.

### Bugs

**1. With the homes in a village, Propose stops freezes the page, and Propose the year takes over 20
minutes.**

Input: the example's site and wind, on 2027-12-01, with no stops. Five 4.2 MW turbines, with 2 minutes
to stop, stand at north 0 and east −1000, −500, 0, 500 and 1000. Forty homes, allowed 30 minutes each,
stand in 8 columns (east 0, 30, … 210) and 5 rows (north 500, 540, … 660).

Right: README.md says that 20 turbines and 40 homes "work well", that Propose stops holds up the page
"for about a second at that size", and that the slowest year of that size took 109 s. This farm is
smaller, and a village 500 m from a row of turbines is an ordinary site.

What it did:

| Farm | Propose stops | Propose the year |
|-|-:|-:|
| That village | 22 and 32 s | 23 and 24 min |
| That village, with 30 hours a year each | not timed | over 6 min |
| That village, with 20 turbines 500 m apart | 21 s | not timed |
| The village at north 350, with 20 turbines 300 m apart | 173 s | not timed |
| To compare, slow/year.mjs's 20 turbines and 40 scattered homes | 0.4 s | 128 s |

The 20 turbines are in four rows of five, centered on east 0, from north 0 southward. This machine's
speed varied, and its 128 s is README.md's 48 s. During Propose stops the page answers nothing, and has
no Cancel. The year showed 13% after nine minutes, and any edit meanwhile would throw it away. The
stops that Propose stops gave did keep the allowances.

**2. Where scroll bars take up room, the right edge of a house's details is cut off.**

Input: in a 1280 by 720 window, open the example, select Curlew Farm, and scroll to its table. It's the
same at 1366 by 768 and 1440 by 900. It doesn't show with Chromium's `--hide-scrollbars`, or at 1920
by 1080.

Right: the ticket says that at this size the planner "must be able to scroll to all of" the details.
The last column should read "In 2027", "77 h 2 min" and "179 h 11 min".

What it did: the last 11 pixels are hidden, so it reads "In 202", "77 h 2 m" and "179 h 11 mi". The
table's year can't be read. The button that closes the details, the Name field and Remove are cut too.
Scrolling sideways does nothing. The figures' digits can all be read.

### For the owner to decide

- **Should proposals leave a margin?** A minute is judged by its middle, and they use all of an
  allowance. I proposed the example's year with 30 hours each, and replayed its CSV in steps of five
  seconds. Each home is shown as "30 h 0 min, within", and gets 20 to 46 minutes more. Homes that are
  allowed 0 minutes a day get 31 to 55 minutes a year, and up to about 90 seconds on one date.
- **Should there be a way to clear a year?** The browser's storage holds nine planned years of 20
  turbines and 40 homes. With nine there, the tenth's proposal said both that it had its stops and
  "Your changes couldn't be saved on this device". It was gone after a reload, and so was a later
  edit. Old years can only be cleared a date at a time, and they stay in the warning and the CSV.
- **Should turning the date in a second tab wipe Undo in the first?** I replaced a farm, and was told
  "Undo brings back the farm that you had". One press of Next day in another tab, with no edit, turned
  Undo off, and the farm was gone. README.md and the question before replacing do warn of it.
- **Should removing a turbine with locked stops ask first?** Backspace, with the focus on T1's Size
  list, removed T1 and its locked stop with no question or message. Backspace also removes the
  selected turbine while the Farm menu is open. Only Undo brings it back, and a reload forgets that.

## 2027-01-09, a second review, of 19c1a39

I tried the built site in Chromium, where the review above didn't look. Three more bugs turned up, in
touch and layout. I found no wrong calculation, panic or lost save. The code is the same as above, so
that review's two bugs are still open.

What I tried:

- A leap year's proposal at six sites, from Chile to the equator and the date line, with stops that take
  0 to 10 minutes. A separate calculation agreed within 8 minutes a year for each home.
- Nine years for one home and four turbines of three sizes. Each was within 1% of the cheapest possible.
- Pinches, swipes and taps on an emulated phone, sorted tables, 150 homes, long names, typed dates, keys
  under a dialog, two questions at once, German and Arabic browsers, and far time zones.
- 210 edits of a farm with five planned years, canceling a year six times, blocked storage, edited
  files, and an unreadable farm that's too large to copy.

### Bugs

**1. Pinching the plan moves a house or a turbine, if either finger lands on one.**

Input: on a phone 360 by 740, open the example. Put one finger on Curlew Farm, and another on bare
ground about 80 pixels to its left. Spread them by 40 pixels each. Either finger may land first.

Right: the plan zooms, as it does when both fingers land on bare ground, and the farm is unchanged.

What it did: it didn't zoom. Curlew Farm moved from east 330 to 653, and that was saved with no message.
Its flicker fell from 76 minutes to 15, so a home that's over its 30 was shown as within. T3 moved 387 m
in the same way. Undo is the only way back. It's easy to do, since on that screen the pieces and their
labels take 44% of the box around the example's farm, and 68% with 20 turbines and 40 homes.

**2. The details of a stop that spares many homes hide the whole panel, however it's scrolled.**

Input: a 1280 by 720 window, with the example's site and wind, on 2027-12-01. One 4.2 MW turbine, with 2
minutes to stop, stands at east 0 and north 0. Forty homes, allowed 15 minutes each, stand in 8 columns
(east 0, 30, … 210) and 5 rows (north 500, 540, … 660). Press Propose stops, click the stop 11:35–12:38,
which spares 30 homes, and press the right arrow twice.

Right: she can see that a home is now over. SPEC.md has her trim stops to keep the allowances, and
README.md says that 40 homes work well.

What it did: the headline changed to "1 home is over its daily allowance", but it was under the details.
So were the warning, the total energy, the Propose buttons and the table of homes, at every scroll
position, until the stop was deselected. Trimming a stop always selects it. The only sign was a sliver of
red among the plan's overlapping labels. With 30 minutes each, the stop spares 25 homes, and the rest of
the panel scrolls by in a strip one line tall. At 1920 by 1080 it can all be reached.

**3. A long turbine name pushes a stop's controls out of the panel.**

Input: in the example, call T1 "North Ridge Community Turbine", and click its stop.

Right: the details fit the panel, as they do for "West Hill Turbine 1".

What it did: they're 71 pixels too wide at 1280 by 720, and 55 on a phone 360 wide. The stop's energy,
its end time and Remove are cut off. "End a minute later" and the button that closes the details are out
of sight until the panel is scrolled sideways.

### For the owner to decide

- **Should a pinch on the timeline change stops?** It doesn't zoom, and the second finger drags, which a
  test asks for. On the phone, after Propose stops, a pinch moved T2's 08:44–09:17 to 07:32–08:05 and put
  a home over. The headline that said so was off the screen. A pinch on T3's empty track drew a stop of
  115 minutes.
- **Should the CSV give turbines' names exactly?** Turbines called `02`, `E1`, `1.3` and `1-4` are written
  as `'02`, `'E1`, `'1.3` and `'1-4`. That stops a spreadsheet from changing them, but a program that runs
  the turbines from the file would get names that it doesn't know. README.md doesn't mention it.
