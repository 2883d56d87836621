# Turbine Shadow Curfew

When the sun is low, a wind turbine's blades throw flickering shadows through its neighbors'
windows. This page shows where those shadows fall on any date, and plans the stops that keep each
home within the minutes it has agreed to, for little lost energy.

    stet run --watch    # serves it at http://127.0.0.1:8080
    stet test --scripts # runs the tests, most of the page's in Chromium
    stet prove          # proves the claims
    stet build && node slow/year.mjs    # times a year's proposal, for about three minutes
    stet build && node slow/villages.mjs    # times both proposals for villages, for about five
    stet release        # writes the site to site/dist

It's written in Stet, whose pages are experimental, and it has only been tried in Chromium.

## Using it

It opens on an example farm, with four homes over their daily allowance.

1. Add and drag turbines and houses on the plan, and enter each home's daily minutes in the table.
2. Pick a date. The chart beside it shows which parts of the year have flicker.
3. Scrub or play the timeline to watch the shadows cross the homes.
4. Press **Propose stops**, or drag along a turbine's track to draw a stop. Drag a stop's ends to
   trim it, and click it to lock it or to see whom it spares.
5. Enter any yearly allowances in the year's tab, and press **Propose the year**.

Each date has its own stops. Propose stops replaces all of that date's unlocked stops, even those drawn
by hand, and a locked stop can't be moved or removed until it's unlocked. Removing a turbine removes
all of its stops. Undo takes back the last 200 steps, and opens the date that it changes. It forgets
them at a reload, or when another tab saves. Press `?` for the keys, and Enter on a piece or a stop
to go to its details. Backspace or Delete removes what's selected without asking, even a turbine that
has locked stops.

The browser keeps one farm, whose date all tabs share. The page asks before it replaces a farm that
has work in it. If a tab has missed another's save, its next edit is dropped, and it shows the newer
farm and says so. The Farm menu saves the farm to a file, or its stops as CSV. The CSV's last column,
Clock, gives the site's offset to the nearest minute, as in `UTC+05:45`. A name that a
spreadsheet would change or run, such as 02 or E1, has an apostrophe before it, as in `'02`. A program
that reads the file has to take that off.

**Two fingers never change the farm,** or add a step to Undo. When a second lands, anywhere on the
page, whatever the first has dragged goes back, and neither edits anything until both have lifted. A
pinch zooms the plan, whatever the fingers land on there. The timeline doesn't zoom by a pinch. Like
any touch on those two, it does store an entry that was being typed.

**The details** of what's selected cover less than half the panel, and scroll by themselves. So does a
long list of the homes that a stop spares, and long names wrap. While a stop is selected, the headline
stays in sight however the panel is scrolled. On a phone the details come first, and the page scrolls.

**The year** is the open date's calendar year. Its tab has each home's yearly allowance, in whole hours
from 0 to 8784, or blank for none. That holds for each year separately, and exactly that much flicker
is within it. The tab's figures count every date, planned or not, just as opening it would. A minute
that two of the year's dates' stops share counts once in the time stopped and the energy.

**Where its flicker comes from** is a table in a house's details. Each turbine whose shadow reaches
the house in the open year has a row, in the timeline's order, even if stops take all its flicker
away. A row has all the flicker from that turbine, with the stops as they stand, on the open date and
in the year. The total is the home's own figure, in which a minute that several turbines share counts
once. Where they do share minutes, a row called "Less overlap" takes the repeats off, so each column
adds up. If no shadow reaches the house all year, a sentence says so instead.

The date's column follows every change at once, even in a drag. The year's shows "…" from a change,
or a drag's first move, until it has caught up. Until then the rows stay, and any turbine that now
shades the house on the open date joins them. The table doesn't make the details cover more of the
panel: they scroll by themselves, and grow only into spare room.

**Propose the year** replaces the unlocked stops of all the year's dates, as one step for Undo, and
asks first if there are any. Every home is then within its daily allowance on every date, and within
its yearly one. Other dates can be opened while it runs. If it's canceled, or the farm changes here or
in another tab, none of it is kept. If it ends during a drag, it waits to see whether that changes the
farm.

**Propose stops** shows its progress and a Cancel, unless it's over at once. As with the year, other
dates can be opened meanwhile, none of it is kept if it's canceled or the farm changes, and it waits
for a drag to end. It works on one date at a time, and ignores presses until that's done. The same
farm always gets the same stops from either proposal, however fast the machine.

**Propose stops doesn't spoil the year.** A home with a yearly allowance gets no more on that date
than the other dates leave of it. If they alone exceed it, the home gets no more than it had.

**The warning** judges every year that has a stop, locked or not, and no other year. Whichever date
is open, it counts and lists three things apart:

- Planned dates, which have a stop, that are over: opening one would show a home above its allowance.
- Dates with no stops that are over. Both lists have the earliest first, and choosing a date opens it.
- Homes that are over a yearly allowance. One that's over in several years counts once, and its row
  gives each year's excess.

After a change, the warning and the year's figures say that they're checking until they've caught up,
and a drag counts once it's let go. While anything is over, downloading the CSV asks first. The
download waits for the check, and starts it again if the farm changes meanwhile, so it may ask twice.
Saving the farm to a file doesn't ask.

**Turbines' names.** No two turbines have the same name, and names are the same if they differ only
in capitals, in spaces at either end, or in whether an accented letter is one character or two.
Entering another turbine's name is refused. Houses may share names. In a farm that was saved with
such names, the first in the timeline keeps its name. Each later one, in turn, gains " (2)", " (3)"
and so on: the lowest that gives a name no other turbine has.

**A saved farm that can't be read** is kept. While the browser holds its text, the Farm menu offers
it as a file, unchanged. If there are several, it offers each, oldest first.

## The rules

These are proved, for any farm:

- **Two turbines shading one house in the same minute count as one minute,** in a home's flicker
  and in what it would get without stops.
- **A slowing rotor still flickers.** It's only still once it has been off for its whole run-down,
  which may take in several stops that touch. Whether a rotor is turning, slowing or stopped, and
  the minutes in the timeline's bands, follow the same rules.
- **After Propose stops, every home is within its daily allowance** on the open date. It's within
  its yearly one too, unless the other dates alone exceed that. It then gets no more flicker on the
  open date than it had.
- **After Propose the year, every home is within its daily allowance on every date of that year,**
  and within its yearly one.
- **Neither proposal takes a home over a yearly allowance,** or further over one, in any year.
- **Both proposals leave the locked stops alone,** and add no locked ones. They change only the
  stops of their own date or year. Clear unlocked removes just the open date's unlocked stops.
- **If your stops already do all that a proposal has to, it costs no more than they do.** If the
  locked stops are enough, it adds none. That it's cheap in any other case is only tested.
- **The year's figures count each of its dates once, by the rules for one date.** That's each home's
  flicker with the stops and without, its excess and its dates over, and each turbine's time stopped
  and energy, in which a minute that two dates share counts once.
- **The figures for where a house's flicker comes from are right, and add up,** for a date and for a
  year. A turbine has the minutes in which its shadow is on the house and its rotor is moving. The
  turbines' minutes, less the overlap, are the home's total. Making the table's rows from those
  figures is only tested.
- No edit of a farm changes its locked stops, except locking or unlocking one, and removing their
  turbine. Undo, Redo, the Farm menu, a file and another tab replace the whole farm, locks and all.
- Every stop belongs to one of the farm's turbines, so a new turbine has none on any date.
- The minutes that a stop is said to spare a home are those that would flicker without it.
- One turbine's stops for one date never overlap, and that date's energy given up is each turbine's
  power times the minutes of its stops.
- A stop that's drawn or dragged goes to just the minutes that are asked for, if it's unlocked, stays
  within the day and at least a minute long, and nothing is in its way.
- **The CSV never switches a turbine on between stops that touch or overlap,** even across midnight.
  What's proved is each turbine's list of times. Such stops are joined into one, no stop is left out,
  and no minute is added. A time is marked as locked only if all of its stops are, and as unlocked
  only if none is. That the file has every turbine's list, under the right name, is only tested.
- **The warning's check finds just what's over in the years that have a stop.** It has the planned
  dates and those with no stops apart, earliest first, each with just the homes that are over, and by
  how many minutes. It has each home that's over a yearly allowance, with the year and the excess.
- **The CSV is only made from a farm that has had that check.** If anything is over, it needs a yes
  first. That the question is shown, and that the yes is the planner's, is only tested. This proof
  rests on Stet's experimental model of pages.
- **No two turbines of a farm have the same name,** however the farm was made, edited or read. A
  name is only called taken if another turbine has it. If a saved farm's turbines share a name, the
  first keeps it, and nothing else about them changes but the others' names.

The proofs share three gaps:

- **They count whole minutes, and take the shadows as given.** Whether a shadow is on a house in a
  minute is only tested, and so are a turbine's power and which spellings are the same name. A home
  that's just within an allowance by that count can be a little over it by a stopwatch. See
  "Assumptions and limits".
- **They cover the calculations, in site/src/rules.** That the page shows and saves the answers is
  only tested.
- **They don't say that a proposal finishes, or how soon.**

These are checked as the page runs:

- The stops that a proposal's search finds are checked against the allowances. If they fell short,
  the page would use a stop for every shadow, which is proved to leave no flicker.
- A farm that's read from a file or from the browser is refused if a number is out of range, a
  date's stops overlap, or it has stops for a turbine that it lacks. The first version of the page
  let such stops in, so a farm in its format opens without them.
- The warning, the year's figures, the CSV and both proposals are only used if they were worked
  out for the farm as it's saved now.
- A house's table only shows a year's figures if they're for the open year of the farm as it's drawn.
- Drawing, dragging or removing a stop is turned down if it would change a locked one.

The rest is only tested:

- The sun, the shadows' geometry and the power curve. The sun is compared with NREL's published
  example, and the example's shadows with a separate calculation from NOAA's equations.
- That the search ends, and that its stops are cheap. They're the cheapest possible for the example's
  own date, for 150 tiny farms, and for 998 of 1,000 farms of three turbines and three homes, most
  with locked stops. The other two are within 2%. On four dates of a farm of 20 turbines and 40
  homes, no stop can be trimmed by a minute, but a cheaper plan may exist. On 2,000 small
  farms, the bound by which the search skips a trial is never too low.
- That the year's search ends, gives the same farm the same stops, and keeps the allowances by
  itself, cheaply. The example's year costs 501,030 kWh, as its dates' own proposals do, and 637,168
  with 30 hours for each home. On 20 random farms it costs no more than lowering the daily allowances
  until the years fit. A cheaper plan may exist.
- Propose the year's question, both proposals' progress and Cancel, and that a change drops either.
- That neither proposal freezes the page for more than 3 s, and that the same farm gets the same
  stops. The villages below are watched to the end, and three drawn farms of 20 turbines and 40 homes
  for their first seconds.
- That two fingers never change the farm, for each pair of ten kinds of thing that they can land on,
  and that they zoom the plan. That's on an emulated phone.
- That nothing in the details is cut off, and that all of the panel can be reached, with long names
  and many homes, in four windows, with scroll bars and without.
- That the buttons call those functions and store what they return, and that a saved farm reads
  back the same.
- Writing the CSV's rows as text, with their dates, energy and clock, and that "partly" is kept for
  rows that have both kinds of stop.
- That the warning and the year's tab show what was worked out, add it up rightly and catch up with
  each kind of change, and that the CSV's question has the right numbers and date.
- That a house's table has the right rows, writes their figures so that they add up, and follows each
  kind of change, and that it and the table of homes can be reached in a small window and on a phone.
- Which names count as the same, the number that a shared name gains, and that a farm with such
  names keeps its stops.
- Giving back a farm that can't be read.
- The cost of stopping for every shadow, and adding up the year's chart.
- All that the page draws and does: its figures, bands and shadows, dragging, Undo, files and two
  tabs at once.

## Assumptions and limits

It's a sketch, and no substitute for a survey.

- The shadows are the usual worst case: a clear sky, flat ground, no trees, and rotors that face
  the sun. They count while the sun is at least 3° high, out to ten rotor diameters.
- A house is an upright disc of radius 5 m that faces the sun.
- A minute is judged by its middle, and proposals leave no margin. So up to half a minute at each end
  of a shadow isn't counted, which comes to 85 seconds on one date for one of the example's homes.
  With the example's year proposed for 30 hours each, it comes to 20 to 46 minutes a year for a home.
- One wind speed holds all day and on every date, and a typical power curve turns it into power. A
  turbine makes nothing while it slows, and is back at full power as soon as its stop ends.
- Times are on the site's clock, whose offset from UTC you enter. It doesn't change for summer time,
  so whoever runs the turbines has to go by the CSV's Clock column.
- Each date is judged by itself, and its energy is that of its own stops. Under a midnight sun, a
  stop may begin up to ten minutes before its date does. If that overlaps a stop of the date before,
  each date's energy has the shared minutes, and the year's figures and the CSV count them once. The
  year's search doesn't look for such savings. A stop belongs to its date's year, so minutes that
  December 31 shares with January 1 count in both years.
- 20 turbines and 40 homes work well. Larger farms are allowed, and may be slow. Propose stops
  took 76 s with 50 and 150 close together, but the page went on answering.
- A browser holds about nine planned years of 20 turbines and 40 homes. Once it's full, the page says
  that it couldn't save, and a reload loses the changes since. Old years can only be cleared a date at
  a time.
- A browser that's killed may lose the last minute's work.

## How long it takes

slow/villages.mjs and slow/year.mjs measured these on the built site, in Chromium, with one core of a
server for the search. Runs on that server differ by up to a half.

Each village has 40 homes in 8 columns 30 m apart and 5 rows 40 m apart, allowed 30 minutes a day. Its
4.2 MW turbines stand in rows of five to the south, and Propose stops is for 2027-12-01.

| Village | Propose stops | Propose the year |
|-|-:|-:|
| Row: 5 turbines, 500 m apart and 500 m away | 1.3 s | 54 s |
| Row, with 30 hours a year for each home | not timed | 21 s |
| Grid: 20 turbines, 500 m apart and 500 m away | 1.4 s | 52 s |
| Crowded: 20 turbines, 300 m apart and 350 m away | 5.7 s | 79 s |

These farms' homes are scattered:

| Propose the year | No yearly allowances | 30 hours for each home |
|-|-:|-:|
| The example | 3 s | 2 s |
| 20 turbines and 40 homes | 42 s | 22 s |
| The same, all 4.2 MW and 300 m apart | not timed | 59 s |

It's slower with no yearly allowances, since each date then gets the whole of Propose stops' search.
With a year planned for 20 turbines and 40 homes, a key or a drag's move takes 15 to 45 ms, as it did
before there were yearly figures. The warning and the figures catch up in about a second for each year
that has stops. The searches and that check run in workers, except that the page does a date's search
itself, in short steps, if the turbines times the homes come to 100 or fewer.

If the workers' script can't be loaded, the page does all the work itself, and pauses as it goes. It
can then be held up for longer than 3 s. The last check of Crowded's year took 3.1 s, and a step took
6 s with 40 homes in 35 m, ringed by 20 turbines under a midnight sun.

A house's table works out its year once that check is over, also in a worker, which takes about a
second more. Run side by side with the build before it, keys and drags took about the same time. That
was on a busy server, where both builds' proposals took about twice the times above, and at times more.

## The code

- site/src/rules has no vars or views. Start with flicker.stet, and then proposal.stet and day.stet.
  day_search.stet runs search.stet in steps. For a year, go on to ledger.stet, year_proposal.stet and
  year_search.stet. sources.stet splits a home's flicker by turbine. The longer lemmas are in its
  proofs folder.
- site/src/state has the open farm, its history, its audit, both proposals, the playhead and
  the view of the plan.
- site/src/views has the parts of the page, each with its styles and its tests beside it.
- test has scripts for what only the built site shows, which is freezes and scroll bars.

The page uses Stet's look, icons, data table, undo, gestures, dialog, menus, tabs, toasts,
tooltips, shortcuts and file button. It leaves these parts that might have fitted:

- extra/zoomable suits a picture with edges, and would scale the labels too. The plan takes only its
  buttons, and pans with extra/gestures.
- extra/panes fills its parent, but here the timeline is as tall as its rows, and a phone scrolls
  the whole page. Only its divider is used.
- widgets/range_slider can't slide both thumbs together, which is how a zoomed timeline is scrolled.
- extra/data_table isn't used for the warning's lists. The dates are to choose from, always
  earliest first, and each row is a sentence, with no columns to sort.
