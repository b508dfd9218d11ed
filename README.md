# Water Column

A submersible's dive, shown by depth and by time together. The page separates descent, bottom work
and ascent, estimates how far the thermometer lags, and finds the well-mixed layers and the sharp
boundaries between them. It runs in the browser, with no server. It's written in Stet, whose pages
are experimental, and it has only been tried in Chromium.

    stet run --watch    # serves it at http://127.0.0.1:8080
    stet test           # most page tests need Chromium
    stet release        # writes the site to site/dist

## Using it

- Pick one of three simulated dives, whose measurements and notes are invented, or paste your own.
- Scroll or pinch to zoom either chart. Drag the coloured strip to move up and down the column.
- Drag in the profile, click a layer or type two depths to select a band. Every visit to it is
  highlighted on the timeline, and listed with its times and the crew's notes.
- Switch the lag's correction off to see descent and ascent part, or try another lag with the slider.
- Download the layers, the visits, the profile or the record as CSV. Nothing is kept after a reload.

A pasted dive looks like this. The dialog can fill in a longer example.

    time,depth,temperature,salinity,note
    09:00:00,0,18.00,34.60,Leaving the surface
    09:00:05,5,18.00,34.60

Cells are separated by commas, tabs, semicolons or spaces. With a header, in English or Japanese,
the columns may be in any order. Depths are 0 to 12,000 m, and up to 5 m above the surface counts
as 0. A row that can't be used is left out, as is a lone reading whose depth leaps over 50 m at more
than 10 m a second. The dialog says so before the dive is opened.

Times are seconds, times of day, or dates with times. AM or PM may follow an hour from 1 to 12, in
capitals or not, and even in the next cell. 12 AM is midnight and 12 PM is noon. A zone is ignored
if the time has a date, or AM or PM. A row with anything else after its time, such as 午後, is left
out. The page shows times on the 24-hour clock.

## The rules, and what's proved

The claims are in site/src/rules.

**Hovering at one depth never gives it extra weight in a layer's average.** It's proved that each
phase keeps only its first pass through each whole metre, that the metre's water is read from that
pass alone, and that a layer's average is the plain mean of its metres. Descent and ascent are
proved to count equally where a metre has both. Interpolating between readings, and putting those
steps together, are only tested. One test adds hovers to a dive and gets the very same profile.

**Layers stay in depth order without overlapping.** That's proved of every list of layers. The
search for layers isn't proved. What it proposes is checked on every call, and each layer that's
kept is proved to be thick enough, within the chosen spreads, and free of blank metres. That a layer
has no trend, and that the search finds the layers that are there and the boundaries between them,
is only tested. The tests draw level water with edges of any shape, and slopes of any gradient.

**Depths never visited stay blank.** It's proved that a profile has water at a metre only if a
recorded step passed through it, whatever the lag. That visited depths are filled in, which steps
count as gaps, and that the drawing breaks at a blank are only tested.

**Every visit to a selected band is listed once, with its entry and exit times.** It's proved that
each step that touches the band is in exactly one visit, that a visit is one whole stay, and that
its times are those at which the track crosses the band's edges, to the millisecond. Turning the
visits into rows and highlights is only tested.

The phases, the lag's estimate, reading and writing files, and all that's drawn are only tested. The
simulator knows the lag and the layers that it put in, and a test finds them again. Page tests read
back the figures, tables and drawings of a small dive, whose answers were worked out by hand.

## What the brief left open

- **Between readings** the submersible is taken to move steadily, so a thin band is visited even if
  no reading falls in it. Bobbing across a band's edge makes a visit each time.
- **A gap** is a silence of over five times the usual interval, or a jump of over 50 m. Its water is
  blank. A visit that overlaps one is still listed, and says that its times may be estimates.
- **The descent ends** where steady travel to new depths does. Pauses and small climbs don't end it,
  but a long stop within about 5% of the greatest depth counts as the start of bottom work. The
  ascent is found in the same way, backward. Bottom work only fills metres that both of them missed.
- **The lag** is a plain delay of 0 to 60 s: the one that makes descent and ascent agree best. If
  the dive can't show one, the page says why, and the switch stays off until one is chosen with the
  slider. Salinity isn't recomputed. A metre that was passed within the lag of a gap, or of the
  record's end, is blank for that phase.
- **A layer** stays within the chosen spreads of temperature and salinity, and has no trend from top
  to bottom, so a gentle slope isn't cut into layers. Temperatures are used as they were measured,
  with no allowance for pressure. In the whole dive, descent and ascent must also agree on its
  mean, or a step that moved between them would look like a layer. **A boundary** is at most 20 m
  thick.
- **Level water** is listed as one layer, whatever the shape of its edges, if it's thick enough and
  set off above and below: within 20 m the water differs from its mean by more than a spread, or the
  measured water ends. The layer may take in some of a rounded edge.
- **Level enough** means that from highest to lowest, temperature and salinity each vary by at most a
  quarter of their spread, which is 0.005 °C and 0.0025 at the usual settings. That has to be noise
  and not slope, so water that isn't exactly level is passed over if allowing as much noise again
  on each side makes it over half as thick again, or if it lies on one straight slope with the water
  round it, to within the noise. That can lose a layer whose edges are gentle beside its noise.
  Where the noise is as large as a spread, a few metres of a slope can pass for a thin layer, and so
  can readings that were rounded to a spread or more. Choose spreads that are well above both.
- **A scale** has at least two numbers, even on a phone. **A list** says when more of it is below.
- **Hours** keep counting past midnight, as in 25:10:00.

## The code

In site/src, rules/ has the analysis, samples/ the simulator, files/ the CSV, and charts/ the
geometry. None of those has a var or a view. The state is in session, selection, viewport and
opening, and the other files and panels/ are the views.

It uses Stet's look, data_table, gestures, uploads, icons, dialog, tabs, menus and tooltips. These
were left out:

- zoomable magnifies a picture both ways, where these charts zoom one axis and redraw their scales.
- range_slider can't pick single metres out of thousands, so the band has grips and two fields.
- panes doesn't suit a grid that becomes one scrolling column on a phone.
- shortcuts is for a page's commands. The only keys here are a focused chart's, which gestures reads.
