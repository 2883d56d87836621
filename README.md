# Turbine Shadow Curfew

When the sun is low, a wind turbine's blades throw flickering shadows through its neighbors'
windows. This page shows a wind farm's planner where those shadows fall on any date. It plans the
stops that keep each home within the flicker it has agreed to, for little lost energy.

It runs in the browser, with no server. It's written in Stet, whose pages are experimental, and it has
only been tried in Chromium.

## Plan a year's stops

Run `stet run --watch`, and open http://127.0.0.1:8080.

1. A first visit shows an example farm on 2027-02-10, and says "4 homes are over their daily
   allowance". If the browser has another farm, choose **Open the example** from the **Farm** menu.
2. Press **Propose stops**. Every home is now within its daily allowance, for 5,022 kWh.
3. Press **Propose the year**, and then **Replace them**. That takes a few seconds.
4. Open the tab **The year 2027**. The year costs 501,030 kWh and 18,090 minutes, and nothing is over.
5. Choose **Download the stops as CSV** from the **Farm** menu. It comes with no question, has 675
   rows below its heading, and begins like this:

       Turbine,Switch off,Switch on,Minutes,Locked,kWh given up,Clock
       T4,2027-01-01 09:49,2027-01-01 10:41,52,no,1074.7,UTC+00:00

For your own farm, add and drag turbines and houses on the plan, and enter each home's allowances in
the two tabs. Scrub the timeline to watch the shadows move. Drag along a turbine's track to draw a
stop, drag a stop's ends to trim it, and click it to lock it or see whom it spares. The Farm menu also
saves the farm to a file. Press `?` for the keys.

## What's proved, checked and tested

### Proved, for any farm

- **Two turbines shading one house in the same minute count as one minute.**
- **A slowing rotor still flickers.** It's only still once it has been off for its whole run-down,
  which may take in several stops that touch. The timeline's bands follow both of these rules.
- **After Propose stops, every home is within its daily allowance** on that date. It's within its
  yearly one too, unless the other dates alone exceed that. It then gets no more flicker than it had.
- **After Propose the year, every home is within both allowances,** all through that year.
- **Neither proposal takes a home over a yearly allowance,** or further over one, in any year.
- **Proposals and Clear unlocked change only the unlocked stops** of their own date or year. No other
  edit changes a locked stop either, except unlocking it or removing its turbine. Undo, Redo, the Farm
  menu, a file and another tab replace the whole farm, locks and all.
- **If your stops already do all that a proposal has to, it costs no more than they do.** If the
  locked stops are enough, it adds none.
- **The figures add up.** A date's energy is each turbine's power times the minutes of its stops, and
  a stop spares a home the minutes that would flicker without it. A year's figures count each of its
  dates once, with stops or without, and a minute that two dates' stops share counts once. A house's
  flicker from each turbine, less the overlap, is its total.
- **The warning finds just what's over, and by how much, in the years that have a stop.** It keeps
  three things apart: dates that have a stop, dates that have none, and homes over a yearly allowance.
- **The CSV is only made from a farm that has had that check,** and needs a yes if anything is over.
  This proof rests on Stet's experimental model of pages.
- **The CSV's times never switch a turbine on between stops that touch or overlap,** even across
  midnight. No stop is left out, and no minute is added. A time is marked as locked only if all of its
  stops are, and as unlocked only if none is.
- **Every stop belongs to one of the farm's turbines,** and a turbine's stops for one date never
  overlap. An unlocked stop goes just where it's drawn or dragged, if it stays within the day and at
  least a minute long, and nothing is in its way.
- **No two turbines have the same name,** and a name is only called taken if another has it. If a
  saved farm's turbines share a name, the first keeps it, and only the others' names change.

The proofs count whole minutes, and take the shadows and the turbines' power as given. They cover the
calculations, and not what the page shows or saves. They don't say that a proposal finishes.

### Checked as it runs

- The stops that a search finds are checked against the allowances. If they fell short, the page
  would use a stop for every shadow, which is proved to leave no flicker.
- A proposal, the warning, the CSV and a year's figures are only used if they were worked out for the
  farm as it's saved now.
- A saved farm is refused if a number is out of range, a date's stops overlap, or it has stops for a
  turbine that it lacks. A farm in the first file format opens without such stops.
- Drawing, dragging or removing a stop is turned down if it would change a locked one.

### Only tested

- The sun is compared with NREL's published example, and the example's shadows with a separate
  calculation from NOAA's equations. The power curve is spot-checked.
- Proposals are cheap, but a cheaper plan may exist. A date's is the cheapest possible for the
  example, for 150 tiny farms, and for 998 of 1,000 small ones, and the other two are within 2%. On 20
  random farms, a year's costs no more than lowering the daily allowances until the year fits.
- Both searches end, keep the allowances by themselves, and always give the same farm the same stops.
- Neither proposal freezes the page for more than 3 s, with 20 turbines and 40 homes. The villages
  below are watched to the end, and three drawn farms for their first seconds.
- All that the page shows, asks and saves is only tested. That includes the tables' rows, the year's
  chart, the cost of stopping for every shadow, the CSV's text, and that its question is really asked.
- Whatever the finer rules below add to these lists is only tested, and fingers only on an emulated
  phone.

## The finer rules

**Editing.** Each date has its own stops. Enter on a piece or a stop goes to its details. Backspace
or Delete removes what's selected without asking, even a turbine that has locked stops, and all of a
turbine's stops go with it. A drag is called off by Escape, or when the window loses the focus.

**Two fingers never change the farm.** When a second lands, anywhere on the page, whatever the first
has dragged goes back, and no finger edits anything until all have lifted. A pinch zooms the plan,
whatever it lands on there, but not the timeline. Like any touch on those two, it does store an entry
that was being typed.

**Undo** takes back the last 200 steps, and opens the date that it changes. It forgets them at a
reload, or when another tab saves, even if that tab only opened another date.

**Proposals** replace stops that were drawn by hand too, as one step for Undo. Propose the year asks
first if the year has any unlocked stops. Each shows its progress and a Cancel, unless it's over at
once, and ignores its button until then. The two can run together, and other dates can be opened
meanwhile. Nothing of a proposal is kept if it's canceled, or if the farm changes here or in another
tab. If it ends during a drag, it waits to see whether that changes the farm.

**The year** is the open date's calendar year. A yearly allowance is in whole hours from 0 to 8784, or
blank for none, and holds for each year separately. A home that gets exactly its allowance is within it.

**The warning** is the same whichever date is open. It lists dates earliest first, and choosing one
opens it. A home that's over in several years counts once, and its row gives each year's excess.

**After a change,** a date's figures follow at once, even in a drag. The warning and a year's figures
say that they're catching up, and only count a drag once it's let go. The CSV waits for them, and
starts again if the farm changes meanwhile, so it may ask twice. Saving to a file doesn't ask.

**A house's details** have a row for each turbine whose shadow reaches it in the open year, in the
timeline's order, even if stops take all that flicker away. A row called "Less overlap" takes off the
minutes that turbines share. If no shadow reaches the house all year, a sentence says so instead. From
a change or a drag's first move until the year has caught up, its column shows "…", the rows stay, and
any turbine that now shades the house on the open date joins them.

**The details** cover less than half the panel, scroll by themselves, and wrap long names. A house's
table only makes them taller if there's spare room. While a stop is selected, the headline stays in
sight. On a phone the details come first, and the page scrolls.

**Turbines' names** are the same if they differ only in capitals, in spaces at either end, or in
whether an accented letter is one character or two. When a saved farm has such names, each after the
first in the timeline gains the lowest of " (2)", " (3)" and so on that's free. Houses may share names.

**The browser keeps one farm,** whose date all tabs share, and asks before replacing one that has work
in it. If a tab has missed another's save, its next edit is dropped, and it shows the newer farm and
says so. A saved farm that can't be read is kept, and the Farm menu offers each such text as a file,
unchanged and oldest first.

**The CSV's** Clock column gives the site's offset to the nearest minute, as in `UTC+05:45`. A name
that a spreadsheet would change or run, such as 02 or E1, has an apostrophe before it, which a program
that reads the file has to take off.

## Assumptions and limits

It's a sketch, and no substitute for a survey.

- The shadows are the usual worst case, with a clear sky, flat ground, no trees, and rotors that face
  the sun. They count while the sun is at least 3° high, out to ten rotor diameters. A house is an
  upright disc of radius 5 m that faces the sun.
- A minute is judged by its middle, and proposals leave no margin, so a home can be a little over by a
  stopwatch. In the example that reaches 85 seconds on one date, and 20 to 46 minutes a year if each
  home is allowed 30 hours.
- One wind speed holds all year, and a typical power curve turns it into power. A turbine makes
  nothing while it slows, and is back at full power as soon as its stop ends.
- Times are on the site's clock, whose offset from UTC you enter. It doesn't change for summer time.
- Under a midnight sun, a stop may begin up to ten minutes before its date does, and overlap a stop of
  the date before. Both dates' own energy then includes the shared minutes. If those are December 31
  and January 1, both years' does too. The year's search doesn't look for such savings.
- A browser holds about nine planned years of 20 turbines and 40 homes. Once it's full, the page says
  that it couldn't save, and a reload loses the changes since. Old years can only be cleared a date at
  a time. A browser that's killed may lose the last minute's work.

## How long it takes

These were measured on the built site, in Chromium, on a server that's at times twice as slow as at others.

| Farm, with 40 homes unless it's the example | Propose stops | Propose the year | The year, with 30 hours a home |
|-|-:|-:|-:|
| The example | at once | 5 s | 4 s |
| Row: 5 turbines, 500 m apart and 500 m from a village | 1.6 s | 70 s | 28 s |
| Grid: 20 turbines, placed in the same way | 2 s | 71 s | not timed |
| Crowded: 20 turbines, 300 m apart and 350 m from a village | 8 s | 106 s | not timed |
| Scattered: 20 turbines, among the homes | not timed | 82 s | 42 s |
| Packed: the same, all 4.2 MW and 300 m apart | not timed | not timed | 104 s |

A year is slower with no yearly allowances, since each date then gets the whole of Propose stops'
search. Farms of these sizes work well. Larger ones are allowed, and may be slow: Propose stops took
78 s for 50 turbines beside 150 homes, though the page went on answering.

With a year planned for 20 turbines and 40 homes, a key takes 35 to 75 ms, and a drag's move 50 to
65 ms. The warning catches up in one or two seconds for each year that has stops, and a house's table
about two seconds after an edit.

The long work runs in workers. If their script can't be loaded, the page does it all itself, and can
then freeze for longer than 3 s. The last check of Crowded's year held it up for 5 s.

## The code

    stet test --scripts                     # runs the tests, in about ten minutes
    stet prove                              # proves the claims
    stet build && node slow/villages.mjs    # times Row, Grid and Crowded, in about five minutes
    stet build && node slow/year.mjs        # times the other farms and editing, in about as long
    stet release                            # writes the site to site/dist

- site/src/rules has the calculations and their claims. Start with flicker.stet, farm_rules.stet and
  day.stet. day_search.stet and year_search.stet suggest stops, and day_proposal.stet and
  year_proposal.stet decide.
- site/src/state has what the page knows. editor.stet changes the farm, planner.stet runs both
  proposals, and answers.stet keeps the slow figures up to date.
- site/src/views has the parts of the page, each with its styles and its tests beside it.
- site/src/testing has the helpers that tests share. The scripts in test check what only the built
  site shows.

The page uses Stet's look, icons, data table, undo, gestures, dialog, menus, tabs, toasts, tooltips,
shortcuts and file button. It leaves these parts that might have fitted:

- extra/zoomable suits a picture with edges, and would scale the labels too. The plan takes only its
  buttons, and pans with extra/gestures.
- extra/panes fills its parent, but here the timeline is as tall as its rows, and a phone scrolls
  the whole page. Only its divider is used.
- widgets/range_slider can't slide both thumbs together, which is how a zoomed timeline is scrolled.
- extra/data_table isn't used for the warning's lists, whose rows are sentences with nothing to sort.
