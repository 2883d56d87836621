# Reviews

## 2027-01-09, of 348d864

I tried the built site in Chromium, with real key and mouse events. Two bugs turned up. I found no
wrong figure, no proposal that left a home over, and no locked stop that a proposal changed.

What I tried:

- About 950 random steps in two tabs, in England and under a midnight sun. At about 100 points I
  compared the homes' minutes, and a selected house's table, with a separate calculation.
- Whole years with 0 minutes a day, and with 8 and 30 hours a year, replayed from the CSV alone. For
  one turbine and one home, four years' proposals were each the cheapest possible.
- The South Pole, the years 1 and 9999, bad numbers and dates, names that look like formulas, files
  that were cut short, reordered or had an id twice, typing while a proposal lands, full storage, a
  phone, and homes that are spread out or in a village.

### Bugs

**1. With the homes in a village, Propose stops freezes the page, and Propose the year takes over 20
minutes.**

Input: the example's site and wind, on 2027-12-01, with no stops. Five 4.2 MW turbines, with 2 minutes
to stop, stand at north 0 and east −1000, −500, 0, 500 and 1000. Forty homes, allowed 30 minutes each,
stand in 8 columns (east 0, 30, … 210) and 5 rows (north 500, 540, … 660).

Right: README.md says that 20 turbines and 40 homes "work well", that Propose stops holds up the page
"for about a second at that size", and that the slowest year of that size took 109 s. This farm is
smaller, and a village 500 m from a row of turbines is an ordinary site.

What it did:

| Farm | Propose stops | Propose the year |
|-|-:|-:|
| That village | 22 and 32 s | 23 and 24 min |
| That village, with 30 hours a year each | not timed | over 6 min |
| That village, with 20 turbines 500 m apart | 21 s | not timed |
| The village at north 350, with 20 turbines 300 m apart | 173 s | not timed |
| To compare, slow/year.mjs's 20 turbines and 40 scattered homes | 0.4 s | 128 s |

The 20 turbines are in four rows of five, centered on east 0, from north 0 southward. This machine's
speed varied, and its 128 s is README.md's 48 s. During Propose stops the page answers nothing, and has
no Cancel. The year showed 13% after nine minutes, and any edit meanwhile would throw it away. The
stops that Propose stops gave did keep the allowances.

**2. Where scroll bars take up room, the right edge of a house's details is cut off.**

Input: in a 1280 by 720 window, open the example, select Curlew Farm, and scroll to its table. It's the
same at 1366 by 768 and 1440 by 900. It doesn't show with Chromium's `--hide-scrollbars`, or at 1920
by 1080.

Right: the ticket says that at this size the planner "must be able to scroll to all of" the details.
The last column should read "In 2027", "77 h 2 min" and "179 h 11 min".

What it did: the last 11 pixels are hidden, so it reads "In 202", "77 h 2 m" and "179 h 11 mi". The
table's year can't be read. The button that closes the details, the Name field and Remove are cut too.
Scrolling sideways does nothing. The figures' digits can all be read.

### For the owner to decide

- **Should proposals leave a margin?** A minute is judged by its middle, and they use all of an
  allowance. I proposed the example's year with 30 hours each, and replayed its CSV in steps of five
  seconds. Each home is shown as "30 h 0 min, within", and gets 20 to 46 minutes more. Homes that are
  allowed 0 minutes a day get 31 to 55 minutes a year, and up to about 90 seconds on one date.
- **Should there be a way to clear a year?** The browser's storage holds nine planned years of 20
  turbines and 40 homes. With nine there, the tenth's proposal said both that it had its stops and
  "Your changes couldn't be saved on this device". It was gone after a reload, and so was a later
  edit. Old years can only be cleared a date at a time, and they stay in the warning and the CSV.
- **Should turning the date in a second tab wipe Undo in the first?** I replaced a farm, and was told
  "Undo brings back the farm that you had". One press of Next day in another tab, with no edit, turned
  Undo off, and the farm was gone. README.md and the question before replacing do warn of it.
- **Should removing a turbine with locked stops ask first?** Backspace, with the focus on T1's Size
  list, removed T1 and its locked stop with no question or message. Backspace also removes the
  selected turbine while the Farm menu is open. Only Undo brings it back, and a reload forgets that.
