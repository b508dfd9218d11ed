# Water Column

A submersible's dive, shown by depth and by time together. The page separates descent, bottom work
and ascent, estimates how far the thermometer lags, and finds the well-mixed layers and the sharp
boundaries between them. It runs in the browser, with no server. It's written in Stet, whose pages
are experimental, and it has only been tried in Chromium.

    stet run --watch    # serves it at http://127.0.0.1:8080
    stet test           # most page tests need Chromium
    stet release        # writes the site to site/dist

## Using it

- Pick one of three simulated dives, whose measurements and notes are invented, or paste your own.
  A second dive of your own replaces the first, and a reload forgets it. Neither asks first.
- Scroll or pinch to zoom either chart. Drag the coloured strip to move up and down the column.
- Drag in the profile, click a layer or type two depths to select a band. Every visit to it is
  highlighted on the timeline, and listed with its times and the crew's notes.
- Press "Add as layer" to list the selected band with the layers. Its row has a button to remove it.
- Choose "As measured" or "Potential temperature", and have the profile draw salinity or density.
- Switch the lag's correction off to see descent and ascent part, or try another lag with the
  slider.
- Point at either chart to read it out. From the keyboard, select a band of one depth, or download
  the record for a moment's readings.
- Download the layers, the visits, the profile or the record as CSV. Nothing is kept after a reload.

A pasted dive looks like this. The dialog can fill in a longer example.

    time,depth,temperature,salinity,note
    09:00:00,0,18.00,34.60,Leaving the surface
    09:00:05,5,18.00,34.60

A file has to be in UTF-8. Cells are separated by commas, tabs, semicolons or spaces, though between
spaces a date needs a heading of its own. With a header, in English or Japanese, the columns may be
in any order, and others are ignored. Where several have a quantity's name, as temp and temp_qc do,
the one with just the name and its unit is read, and if none has, the dive is refused. So is one
whose header names a well-known other unit, such as feet, 華氏, kPa, days, hhmmss or mm:ss. No list
can be complete, so **a unit that isn't known is taken for the usual one.** Under a plain heading, a
time of digits alone is seconds, so 090059 and 090100 are 41 s apart.

A line that starts with `#` is a comment. But where there's no other header, the last such line
above the readings that names the four quantities in separate cells is the header. A header needn't
have the same separator as the readings. A row of units straight under it, with or without a `#`,
counts as if each unit were in its heading. It takes a known unit to show that a row is one of
units, and after a `#`, half of them have to be known.

A later header that differs from the first refuses the dive, naming its line. One that repeats the
first, apart from capitals and the usual units, is left out. Below readings that have no header, it
has to give the usual order. A later line counts as a header if it names two of the quantities, or
three between spaces, or all four after a `#`. Any other is just a bad row or a comment.

Where there's no depth column, one headed pressure, pres or 圧力 is read as decibars, with 0 at the
surface. So is a depth column whose unit is dbar, db or decibars. It's turned into depth before any
other rule applies, and the dialog says so. Beside a depth in metres, pressure is ignored. Any
heading with "depth" in it is a depth column, so rename a "bottom depth" that's only beside a
pressure.

Depths are 0 to 12,000 m, and up to 5 m above the surface counts as 0. A row that can't be used is
left out, and so is a glitch: up to 20 readings whose depth leaps away from the track, by over 2 m
and at over 10 m a second, and then leaps back. At an end of the record one leap is enough, if the
track beside it has over twice as many readings. The dialog says what's left out before the dive is
opened. A slower or longer glitch is taken for the track.

A note in the last column may have separators in it. One that's quoted may run over several lines,
but the dive is refused if one of them looks like a reading.

Times are seconds, times of day, or dates with times. AM or PM may follow an hour from 1 to 12, in
capitals or not, and even in the next cell. 12 AM is midnight and 12 PM is noon. A zone is ignored
if the time has a date, or AM or PM. A row with anything else after its time, such as 午後, is left
out. A time of day goes on the day that's nearest to the reading before it, and a dive is refused if
that's over 11 hours away, as when AM is typed for PM. A note may have a row of its own, anywhere,
and goes on a day that puts it in the dive. The page shows times on the 24-hour clock.

## Layers added by hand

"Add as layer", on the Visits tab, lists and numbers the selected band with the other layers, in the
table, the profile and the download. It has the band's means and density, and its boundaries follow
the usual rule. It needn't meet the spreads or the thinnest layer's setting, and it's listed even if
descent and ascent disagree. The table marks it "by hand". The download's last column, `by_hand`, is
`yes` for it and empty in every other row.

- **Your layers are remembered** when a setting changes, and their figures follow the lag, the
  choice of temperature and "Measured from". **Opening another dive forgets them, and so does a
  reload. Neither asks first.**
- **A band can't be added** if it's a single depth, has a blank metre, or shares a metre with a
  listed layer, even just an end. The page says which.
- **Where one of yours overlaps one that the search found, the search's stays.** So you can't widen
  a found layer by hand.
- **A layer is set aside** while the settings leave one of its metres blank, or have the search find
  a layer that shares one. It's then out of the table, the profile and the download. The Layers tab
  says why and can remove it, and it comes back when there's room. If you add another in its place
  meanwhile, the earlier one is listed whenever both could be.
- **The search takes no notice of them.** The warning that descent and ascent disagree still counts
  a possible layer that you've added. Yours do count as listed when the tab says how many layers
  potential temperature would add.

## Potential temperature and density

Pressure warms water, so a layer that's really well mixed reads as a slope. Potential temperature
(θ) takes that warming out. A phase's temperature at a metre is corrected for lag, and then
converted with that phase's salinity there and that metre's pressure. The phases are combined after
that. A result below −5 °C is kept.

- **The choice** governs the profile, its readout, the band's figures, and the layers and
  boundaries, with their spreads, means and warnings. The timeline, the lag's tab and the record's
  download stay as measured.
- **Your own dive** opens as measured. The Layers tab then says how many layers potential
  temperature would add, if any: those that share no metre with a listed one. The simulated seas are
  warmed by pressure, and open with potential temperature.
- **Density** is sigma-theta (σθ), in kg/m³ less 1,000. A metre's comes from its potential
  temperature and salinity, whichever temperature is chosen. A layer or a band has the plain mean of
  its measured metres, and a boundary has the lower layer's less the upper's. It has no part in
  finding layers.
- **The layers' download** has `mean_sigma_theta` and `sigma_theta_change`, and its temperature
  headings say when they're potential. **The profile's** has the measured temperatures under either
  choice, and ends with `potential_temperature_c` and `sigma_theta`.

The formulas are Saunders's (1981), Bryden's (1973) and UNESCO's (1981), and they're used for all
the water that a record may hold. There are three limits:

- Pressure and depth are always related as at latitude 35°.
- A record's temperatures are never taken to be potential already.
- The lag is estimated from measured temperatures, under either choice. One dive can't tell a colder
  ascent from a late thermometer.

## The rules, and what's proved

Three gaps apply to every rule below:

- **The proofs start from the record as it was read.** Reading a file, turning pressure into depth,
  and deciding what's a glitch or a gap are only tested. So are splitting the dive into phases and
  estimating the lag. No proof catches a column that was misread.
- **They end at the figures.** That the page uses the chosen dive and settings, and that it draws,
  prints and downloads the answers correctly, is only tested.
- **None says that the page can't stop with an error.**

The claims are in site/src/rules, and in the two files in site/src/panels that make rows.
findings.stet has those that reach from the record to the layers.

**Hovering at one depth never gives it extra weight in a layer's average,** as long as the lag is
right. For any lag, for either temperature, and for descent, ascent or the whole dive, it's proved
that:

- A listed layer's means, and its density, are the plain means of its metres, rounded down to a
  ten-thousandth.
- A phase's measured water at a metre is the salinity when it first got there, and the temperature
  one lag later. Between two readings, each is on the straight line that joins them.
- In the whole dive, descent and ascent count equally where a metre has both. Where it has just one,
  it gets that one's water, and where it has neither, it gets bottom work's.
- What the sensors say during a hover changes no metre's water or density. The exceptions are its
  start, for as long as the lag, and its last reading, which begins the next move. This covers a
  hover that stays in one phase, and less than a metre from a whole metre that it has reached.

That last proof keeps the track, the phases and the lag fixed. It's only tested that adding a hover,
or making it longer, leaves the gaps, the phases, the lag's estimate and the layers as they were. A
long stop near the bottom does change the phases, as described below.

**With a wrong lag, a hover does get extra weight.** Its first moments have to be read, since a late
thermometer is then still reporting the way there. A lag that's too long gives the hover's
temperature to the metres just before it. One that's too short, or switched off, gives it to those
just after. At a metre a second, ten seconds' error is ten metres. It's tested that it reaches no
further, and that a hover which outlasts the lag counts no more for being longer still.

The record can't tell this from a thermometer that's really so late, so the means follow the lag in
use, and nothing is blanked. With the correction off, the lag in use is 0 s. If it differs from the
estimate, the Layers tab gives both. With no estimate there's no warning.

**A metre's potential temperature and density come from its own water and its own depth.** It's
proved that each phase's water is converted by itself, at that metre, before the phases are
combined, and that the metre's density is that of the result. The formulas' arithmetic is only
tested: against their check values, at the ends of the sensors' scales, and term by term on water
that's drawn at random.

**The choice of temperature never changes a metre's density, or which depths are blank.** That's
proved, though that each measured metre can be converted is checked on every call. That the choice
leaves the phases, the lag and the visits alone is only tested. It's proved that the count of layers
that potential temperature would add takes in just those that share no metre with a listed one.

**Layers stay in depth order without overlapping.** That's proved of every list of layers. Each one
that the search found is also thick enough, within the chosen spreads, and free of blank metres. The
search itself isn't proved, so all of this is checked on every call, and a bad answer from it stops
with an error.

**Nothing proves that a layer is found,** or that one has no trend. Those are only tested, on level
water with edges of any shape and on slopes of any gradient. Even perfectly level water can be
missed where a gentle slope adjoins it: see "Level water", below. Of the layers that the search does
find, it's proved that:

- In the whole dive, one is left out only if descent's and ascent's means are more than a spread
  apart, over the metres of it that both measured. Where both measured all of it, such a layer is
  always left out. Where they didn't, the decision is only tested.
- Each one that's left out is counted. Measured from one way alone, none is left out.
- Two neighbours have a boundary just when they're within 20 m, have no blank metre between them,
  and have means that are more than a spread apart. It's listed once, runs from the bottom of one to
  the top of the other, and gives the lower one's means less the upper's.
- The rows that are made for the table and the download have the layers' depths and means, in order,
  and each boundary's depths and changes under its upper layer. A boundary's density is that of the
  row below it less that of the row above. The rows' names and numbers are only tested.

**A layer that's added by hand has the same means and density as a band with its depths.** It's
proved to have the plain means of its metres, and to follow the rules above for order, boundaries
and rows. That the Visits tab gives the same figures for the band is only tested. It's also proved
that:

- Every layer that the search found is still listed, unchanged, and the only others are bands that
  were added. With none added, the list is just the search's.
- An added band is listed, and its row marked, unless it's a single depth, has a blank metre or
  shares a metre with a listed layer. Then it's among those that are set aside.

That the earlier of two overlapping bands is the one listed, and that the page remembers, removes
and forgets them, is only tested.

**A stop or a gap in one way doesn't lose a layer that the two ways agree on, or make one up.**
That's only tested. The tests draw level water and slopes, in either sensor, with the ways any
distance apart and stretches missed by either. Others add stops, noise and edges that moved. Its
limits are under "A stretch that one way missed", below.

**Depths never visited stay blank.** It's proved that a metre has water, or is in a layer or a
boundary, only if the track passed through it outside a gap. A depth glitch that's taken for the
track counts as a visit, so it can fill in water, or a whole layer, where nobody went. With no lag,
the whole dive is proved to fill in every metre that was passed outside a gap. With a lag, a phase
is proved to lose such a metre only if the record is missing one lag after it got there.

**Every visit to a selected band is listed once, with its entry and exit times.** It's proved that
each move from one reading to the next is in exactly one visit if it touches the band, and in none
if it doesn't. A visit is one whole stay, and its times are those at which the track crosses the
band's edges, to the millisecond. The track is a straight line between readings, even across a gap,
where a visit and its times are a guess. Each visit is proved to get one row, with its times and
just the notes that were written during it. The rest of a row is only tested.

**Noise alone gives no lag, a creep isn't a way down or up, and a gentle slope isn't listed.** Those
are only tested, on noise, bottom work and slopes that are drawn at random, and their limits are
under "What the brief left open". It's also only tested that a record reads the same with or without
a `#` before its header, and with its units in the header or under it.

The simulator knows the lag and the layers that it put in, and a test finds them again. Page tests
read back the figures, tables and drawings of a small dive and of a deep one, whose answers were
worked out separately.

**A thermometer that relaxes** toward the water is tested too, though the simulated ones are plain
delays. On the three dives, with time constants of 1 to 30 s, the estimate is within 2%. At a lone
sharp step it's 10 to 18% short. A delay puts an edge back in its place but leaves it rounded, so
layers come out thinner and some are lost: at 6 s the Japan Trench keeps 5 of its 10, and at 30 s
Sagami Bay keeps none. In those tests no layer is made up, and each mean is within 0.01 °C.

## What the brief left open

- **Between readings** the submersible is taken to move steadily, so a thin band is visited even if
  no reading falls in it. Bobbing across a band's edge makes a visit each time.
- **A gap** is a silence of over five times the usual interval, or a jump of over 50 m. Its water is
  blank. A visit that overlaps one is still listed, and says that its times may be estimates. The
  usual interval is taken from steps that gain a new metre, so a hover's readings don't set it.
  Where four steps in a row are all longer than that, the shortest of them is the usual one there.
  A dive that's logged every two minutes may be nearly all gaps, with a blank profile and only dots
  on the timeline. Before a dive with gaps is opened, the dialog counts and explains them.
- **The descent ends** where steady travel to new depths does. Pauses and small climbs don't end it,
  even if a pause sinks by up to 5% of the greatest depth. But a long stop within about 7% of that
  depth counts as the start of bottom work, and so do long stops in a row that are less than that
  apart, in the lower half of a dive. A descent that starts in the upper half covers at least half
  of the way down. The ascent is found in the same way, backward. Bottom work only fills metres that
  both of them missed. It doesn't stand in for one that's missing, as it may be in a vent's plume.
- **A creep isn't travel.** If a record ends in the lower half of its depth, it has an ascent only
  where it climbs over 3 m, at more than a quarter of the descent's usual speed. Otherwise bottom
  work runs to its end. The same goes for the descent of one that starts there, and if it does both,
  the limit is 0.1 m a second. So a real ascent that's slower than that is bottom work until it's
  halfway up, and a creep that gets halfway up is an ascent. Stops count against a climb as they do
  in a whole dive, but one that ends the record counts as at most 30 s. So a quick hop of over about
  10 m is an ascent even if the submersible then stays there.
- **The lag** is a plain delay of 0 to 60 s: the one that makes descent and ascent agree best. If
  the dive can't show one, the page says why, and the switch stays off until one is chosen with the
  slider. Salinity isn't recomputed. A metre is blank for a phase if the moment one lag after
  passing it is in a gap, or past the record's end. A plain delay loses layers with a thermometer
  that relaxes, as described above. Water that rose 10 m during a dive at 0.7 m a second is reported
  as a lag of 7 s, and an ascent that reads colder can pass for a lag too.
- **Noise alone gives no lag.** Both ways have to show the same change within 30 m, of over three
  times the noise near it. The water that they share must also vary by over 0.002 °C, and by over
  ten times the scatter between them. Noise is any rise and fall that takes one reading or up to 4 s
  each way, and is at least 0.0015 °C wherever the temperature turns round at all. So with noise of
  ±0.001 °C, a step of 0.02 °C shows a lag, and a slope of 0.01 °C in 100 m doesn't. A slower drift
  in the thermometer, of over 0.002 °C, is taken for water if it happens to match both ways.
- **A layer** that the search finds stays within the chosen spreads of temperature and salinity, and
  has no trend from top to bottom, so a gentle slope isn't cut into layers. Pressure warms mixed
  water by about 0.012 °C in each 100 m at 5,000 m. So as measured, a layer there that's 50 m thick
  is found, and one of 200 m needs potential temperature. In the whole dive, descent and ascent must
  also agree on its mean, or a step that moved between them would look like a layer.
  **A boundary** is at most 20 m thick, and has a change of more than a spread.
- **A gentle slope** isn't listed, even where it ends at a step. Where nothing sets a possible layer
  off, it's judged with the water beyond, and only its level part is kept. A slope that changes by
  under about 0.0075 °C in all, at the usual spread, has no trend and is a layer. So is a piece that
  changes that little between steps or blank metres, and level water and a short slope that have no
  trend together are one layer. A layer may take in some of a slope that's steeper than half a
  spread in 20 m, as it would an edge.
- **Noise can hide a slope.** At ±0.001 °C, a slope of 0.001 °C in 100 m is still left out, but
  level water that runs into a slope may take in the part that's within the noise. That level water
  is itself left out unless the slope would change across it by more than the noise, and by over a
  tenth of a spread. Beside 0.002 °C in 100 m, that takes 100 m of it, or about 200 m with that
  noise.
- **Level water** is listed as one layer, whatever the shape of its edges, if it's thick enough and
  set off above and below: within 20 m the water differs from its mean by more than a spread, or the
  measured water ends. The layer may take in some of a rounded edge.
- **Level enough** means that from highest to lowest, temperature and salinity each vary by at most
  a quarter of their spread, which is 0.005 °C and 0.0025 at the usual settings. That has to be
  noise and not slope, so water that isn't exactly level is passed over if allowing as much noise
  again on each side makes it over half as thick again, or if it lies on one straight slope with the
  water round it, to within the noise. That can lose a layer whose edges are gentle beside its
  noise. Where the noise is as large as a spread, a few metres of a slope can pass for a thin layer,
  and so can readings that were rounded to a spread or more. Choose spreads that are well above
  both.
- **A stretch that one way missed** has the other's water, so the whole dive's profile has a step at
  each end of it if they read apart. Layers are looked for with those steps taken out. Their spreads
  and means are those of the profile as it is, so a layer may give up some of an edge, and is cut if
  the steps and its noise together are over a spread. One way alone is noisier, and has all of any
  lag or movement of the water. So there a layer may end a few metres from where both would put it,
  and one that's thin or barely level enough may be lost. The steps stay in if taking them out needs
  more than a sensor's whole scale, as it may with salinities from 0 to 50.
- **The two ways disagree** about a layer that one partly missed if their means over the rest are
  more than a spread apart, and they're that far apart on most of the level water that both
  measured, or in over 20 m. It takes three metres in a row to show level water. Such a layer gets
  one warning, and the missed part isn't listed. A disagreement that's over within 10 m of the
  missed stretch is taken for a step that moved.
- **A scale** has at least two numbers, even on a phone. **A list** says when more of it is below.
- **A layer's label** keeps clear of the traces. Where there's no room for all of it, it gives just
  the layer's name or its number, or is left out.
- **Hours** keep counting past midnight, as in 25:10:00.

## The code

In site/src, rules/ has the analysis, samples/ the simulator, files/ the CSV, and charts/ the
geometry. None of those has a var or a view. The state is in session, selection, viewport and
opening, and the other files and panels/ are the views.

It uses Stet's look, data_table, gestures, uploads, icons, dialog, tabs, menus and tooltips. These
were left out:

- zoomable magnifies a picture both ways, where these charts zoom one axis and redraw their scales.
- range_slider can't pick single metres out of thousands, so the band has grips and two fields.
- panes doesn't suit a grid that becomes one scrolling column on a phone.
- shortcuts is for a page's commands. The only keys here are a focused chart's, which gestures
  reads.
