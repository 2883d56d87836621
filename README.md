# Turbine Shadow Curfew

When the sun is low, a wind turbine's blades throw flickering shadows through its neighbors'
windows. This page shows where those shadows fall on any date, and plans the stops that keep each
home within the minutes it has agreed to, for little lost energy.

    stet run --watch    # serves it at http://127.0.0.1:8080
    stet test           # runs the tests, most of the page's in Chromium
    stet prove          # proves the claims
    stet release        # writes the site to site/dist

It's written in Stet, whose pages are experimental, and it has only been tried in Chromium.

## Using it

It opens on an example farm, with four homes over their allowance.

1. Add and drag turbines and houses on the plan, and enter each home's daily minutes in the table.
2. Pick a date. The chart beside it shows which parts of the year have flicker.
3. Scrub or play the timeline to watch the shadows cross the homes.
4. Press **Propose stops**, or drag along a turbine's track to draw a stop. Drag a stop's ends to
   trim it, and click it to lock it or to see whom it spares.

Each date has its own stops. A proposal replaces all of that date's unlocked stops, even those drawn
by hand, and a locked stop can't be moved or removed until it's unlocked. Removing a turbine removes
all of its stops. Undo takes back any of this. The farm is kept in the browser, and the Farm menu
saves it to a file, or its stops as CSV. Press `?` for the keys.

## The rules

These are proved, for any shadows, allowances and stops:

- **Two turbines shading one house in the same minute count as one minute.**
- **A slowing rotor still flickers.** It's only still once it has been off for its whole run-down,
  which may take in several stops that touch.
- **A proposal keeps every home within its allowance.** What the search finds is checked each time.
  If it fell short, the page would use a stop for every shadow, which is proved to leave no flicker.
- **A proposal leaves the locked stops alone,** and adds no locked ones. Nor can a drag or a removal
  change a locked stop on its track.
- A proposal never costs more than stops that already kept every allowance, and it has no stops of
  its own if the locked ones are enough.
- One turbine's stops never overlap, and the energy given up is each turbine's power times the
  minutes that it's off.

The proofs are of the functions in site/src/rules, for calls that return. They start from the
minutes in which each shadow is on each home, so the rest is only tested:

- Finding those minutes. The sun is compared with NREL's published example, and the example's
  shadows with a separate calculation from NOAA's equations.
- That the search ends, and that its stops are cheap. They match the best possible on 150 tiny
  farms, but on a real one a cheaper plan may exist.
- Passing the farm's turbines, wind and stops to those functions, and storing what they return.
- All that the page shows and does: its figures, bands and shadows, dragging, Undo, files and two
  tabs at once.

## What it assumes

It's a sketch, and no substitute for a survey.

- The shadows are the usual worst case: a clear sky, flat ground, no trees, and rotors that face
  the sun. They count while the sun is at least 3° high, out to ten rotor diameters.
- A house is a ball of radius 5 m, and a minute is judged by its middle.
- One wind speed holds all day and on every date, and a typical power curve turns it into power. A
  turbine makes nothing while it slows, and is back at full power as soon as its stop ends.
- Times are on the site's clock, whose offset from UTC you enter. It doesn't change for summer time.
- Each date is judged by itself. Under a midnight sun, a stop may begin up to ten minutes before
  its date does.

## The code

- site/src/rules has no vars or views. Start with flicker.stet, and then proposal.stet.
- site/src/state has the open farm, its history, the playhead and the view of the plan.
- site/src/views has the parts of the page, each with its styles and its tests beside it.

The page uses Stet's look, icons, data table, undo, gestures, dialog, menus, toasts, tooltips,
shortcuts and file button. It leaves three parts that might have fitted:

- extra/zoomable suits a picture with edges, and would scale the labels too. The plan takes only its
  buttons, and pans with extra/gestures.
- extra/panes fills its parent, but here the timeline is as tall as its rows, and a phone scrolls
  the whole page. Only its divider is used.
- widgets/range_slider can't slide both thumbs together, which is how a zoomed timeline is scrolled.
