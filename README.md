# Water Column

A submersible measures temperature and salinity all the way down and back. This page shows that
record by depth and by time together, for a scientist who wants to know how the water is layered. It
separates descent, bottom work and ascent, and corrects the thermometer's lag, which makes the two
ways disagree. It then finds the well-mixed layers and the sharp boundaries between them, and lists
every visit to a band of depths with the crew's notes.

## Running it

The page runs in the browser, with no server. It's written in Stet, whose pages are experimental,
and it has only been tried in Chromium.

    stet run --watch    # serves it at http://127.0.0.1:8080
    stet test           # runs the tests, many of which need Chromium
    stet prove          # proves the claims
    stet release        # writes the site to site/dist

## A first dive

The page opens on one of three simulated dives, whose measurements and notes are invented. To open
your own, press **Paste a dive**, and paste a record or choose a file. The dialog can fill in an
example, or you can paste this shorter one:

```
time,depth,temperature,salinity,note
09:00:00,0,18.0,34.6,Leaving the surface
09:00:10,10,18.0,34.6
09:00:20,20,18.0,34.6
09:00:30,30,18.0,34.6
09:00:40,40,18.0,34.4
09:00:50,50,12.0,34.4,A siphonophore
09:01:00,60,12.0,34.4
09:01:10,70,12.0,34.4,On the bottom
09:01:20,70,12.0,34.4
09:01:30,60,12.0,34.4
09:01:40,50,12.0,34.4
09:01:50,40,12.0,34.4
09:02:00,30,12.0,34.6
09:02:10,20,18.0,34.6
09:02:20,10,18.0,34.6
09:02:30,0,18.0,34.6
09:02:40,0,18.0,34.6,Surfaced
```

1. **Open it.** The dialog says "17 readings and 4 notes, over 2 min 40 s and down to 70 m." Press
   **Open dive**. The top of the page gives a descent of 1 min 10 s, 10 s of bottom work and an
   ascent of 1 min 20 s.
2. **Read its lag.** The top of the page also gives a sensor lag of 10.0 s, because each change in
   temperature comes one row after the change in salinity, both going down and coming up. The lag is
   already corrected. Switch off **Correct a lag of 10.0 s** to see descent and ascent part, and
   then switch it on again.
3. **Read its layers.** The **Layers** tab lists two, and the changes across their boundary:

   | Name | Depths | Thickness | Temperature | Salinity | Density σθ |
   |-|-|-|-|-|-|
   | Layer 1 | 0–30 m | 30 m | 18.000 °C | 34.600 | 24.967 |
   | Boundary 1–2 | 30–40 m | 10 m | −6.000 °C | −0.200 | +1.158 |
   | Layer 2 | 40–70 m | 30 m | 12.000 °C | 34.400 | 26.125 |

4. **List a band's visits.** On the **Visits** tab, type 45 and 55 and press **Select band**. The
   band has a mean of 12.000 °C, and two visits, which the timeline highlights:

   | Visit | Entered | Left | Stayed | Crew's notes |
   |-|-|-|-|-|
   | 1 · Descent | 09:00:45 | 09:00:55 | 10 s | 09:00:50 A siphonophore |
   | 2 · Ascent | 09:01:35 | 09:01:45 | 10 s | |

You can also:

- Select a band by dragging in the profile, or by clicking a layer.
- Scroll or pinch to zoom either chart, and drag the coloured strip to move up and down the column.
- Point at either chart to read it out. From the keyboard, select a band of one depth, or download
  the record for a moment's readings.
- Try another lag with the slider on the **Thermometer lag** tab.
- Choose **Potential temperature**, which deep layers need, and have the profile draw density.
- Press **Add as layer** to list a band that the search passed over.
- Download the layers, the visits, the profile or the record as CSV.

## What's proved, and what's only tested

What's proved holds for every dive and every setting. The proofs start from the record as it was
read and end at the figures, and none says that the page can't stop with an error. The claims are in
site/src/rules, where findings.stet has those that reach from the record to the layers.

### Proved

**Hovering at one depth never gives it extra weight in a layer's average,** as long as the lag is
right. See [The lag](#the-lag) for what a wrong one does.

- A listed layer's means and density are the plain means of its metres, rounded down to a
  ten-thousandth.
- A phase's measured water at a metre is the salinity when it first got there, and the temperature
  one lag later. Between two readings, each is on the straight line that joins them.
- In the whole dive, descent and ascent count equally where a metre has both. Where it has just one,
  it gets that one's water, and where it has neither, it gets bottom work's.
- What the sensors say during a hover changes no metre's water or density. The exceptions are its
  start, for as long as the lag, and its last reading, which begins the next move. This keeps the
  track, the phases and the lag fixed, and covers a hover that stays in one phase, less than a metre
  from a whole metre that it has reached.

**Layers stay in depth order without overlapping,** including those that are added by hand.

- Each layer that the search found is thick enough, within the chosen spreads, and free of blank
  metres. The search itself isn't proved, so this and their order are checked on every call, and a
  bad answer stops with an error.
- In the whole dive, a layer that was found is left out only if descent's and ascent's means are
  more than a spread apart, over the metres of it that both measured. Where both measured all of it,
  such a layer is always left out. Each one that's left out is counted. Measured from one way alone,
  none is left out.
- Two neighbours have a boundary just when they're within 20 m, have no blank metre between them,
  and have means that are more than a spread apart. It's listed once, runs from the bottom of one to
  the top of the other, and gives the lower one's means less the upper's.
- Adding layers by hand leaves the search's listed and unchanged, and lists nothing else. An added
  band is listed, and its row marked, unless it's a single depth, has a blank metre or shares a
  metre with a listed layer. Then it's among those that are set aside.
- The rows for the table and the download have the layers' depths and means, in order, and each
  boundary's depths and changes under its upper layer. A boundary's density is that of the row below
  it less that of the row above.

**Depths never visited stay blank.** A metre has water, or is in a layer or a boundary, only if the
track passed through it outside a gap. With no lag, the whole dive fills in every such metre. With a
lag, a phase loses a metre that it passed only if the record is missing one lag after it got there.

**Every visit to a selected band is listed once, with its entry and exit times.** Each move from one
reading to the next is in exactly one visit if it touches the band, and in none if it doesn't. A
visit is one whole stay, and its times are those at which the track crosses the band's edges, to the
millisecond. It gets one row, with its times and just the notes that were written during it.

**A metre's potential temperature and density come from its own water and its own depth.** Each
phase is converted by itself before the phases are combined, and the density is that of the result.
The choice of temperature never changes a metre's density, or which depths are blank, though that
each measured metre can be converted is checked on every call. The count of layers that potential
temperature would add takes in just those that share no metre with a listed one.

### Only tested

Everything else is only tested, including these:

- **Reading a record,** turning pressure into depth, and deciding what's a glitch or a gap. No proof
  catches a column that was misread.
- **Splitting the dive into phases and estimating the lag.** The tests draw noise and bottom work at
  random, and find again the lag and the layers that the simulator put in.
- **That adding a hover,** or making it longer, leaves the gaps, the phases, the lag's estimate and
  the layers as they were, and how far a wrong lag carries one.
- **That a layer is found at all, and that it has no trend.** The tests draw level water with edges
  of any shape, and slopes of any gradient, in either sensor.
- **That a stop or a gap in one way neither loses a layer nor makes one up,** and whether the ways
  disagree about a layer that one partly missed. The tests put the ways any distance apart, and add
  stops, noise and edges that moved.
- **The seawater formulas,** against their check values, at the ends of the sensors' scales, and
  term by term on random water. So is that the choice of temperature leaves the phases, the lag and
  the visits alone.
- **For layers added by hand,** that the Visits tab gives the band the same figures, that the
  earlier of two that overlap is listed, and that the page remembers, removes and forgets them.
- **What the page shows:** that it uses the chosen dive and settings, names and numbers its rows,
  and draws, writes and downloads the answers correctly. Page tests read back the example above, a
  small dive and a deep one.

## The rules

These say what the page does in each case, and where it can go wrong.

### Reading a record

**Cells.** A record is UTF-8 text, whose cells are separated by commas, tabs, semicolons or spaces.
Between spaces, a date needs a heading of its own, and a heading of two words shifts the columns
after it, with no warning. A last number that's cut short is read as it stands.

**Columns.** With no header, they're time, depth, temperature, salinity and note. With one, they may
be in any order, and others are ignored. A heading needs one of these words, in capitals or not:

| Column | Words |
|-|-|
| time | time, timestamp, datetime, elapsed, seconds, 時刻 |
| depth | depth, 深度, 水深 |
| pressure | pressure, pres, 圧力 |
| temperature | temperature, temp, 水温 |
| salinity | salinity, sal, psal, saltiness, 塩分 |
| note | note, notes, comment, comments, メモ, 備考 |

Where several columns have the word, as `temp` and `temp_qc` do, the plain one is read. If none is
plain the dive is refused, except that for the time or the notes, the first is read.

A heading is *plain* if it has just the word, and perhaps one of these spellings of the usual units:
s, sec, m, metres, meters, c, °c, ℃, deg, degc or psu. For a pressure they're dbar, dbars, db,
decibar, decibars and デシバール. So `temp (degC)` is plain, and `temp (celsius)` isn't.

**Units** are seconds, metres or decibars, and °C. A dive is refused if a column that's read names a
well-known other unit, such as feet, 華氏, kPa, days, hhmmss or mm:ss. No list can be complete, so
**a unit that isn't known is taken for the usual one.**

**Headers.** A header needn't have the same separator as the readings.

- A row of units straight under it, with or without a `#`, counts as if each unit were in its
  heading. It takes a known unit to show that a row is one of units, and after a `#`, half of them
  have to be known.
- A later line is a header too if it names two of time, depth, temperature and salinity, or three
  between spaces, or all four after a `#`. It's left out if it repeats the first header, apart from
  capitals and the plain spellings of units, or if there's none and it gives the usual order.
  Otherwise the dive is refused, naming that line.

**Comments.** A line that starts with `#` is dropped without a word, even in a quoted note or when
it's a reading. But where there's no other header, the last such line above the readings that names
those four in separate cells is the header.

**Times** are seconds, times of day, or dates with times.

- Digits alone are seconds, so 090059 and 090100 are 41 s apart. A negative time adds a day to all
  the times.
- AM or PM may follow an hour from 1 to 12, in capitals or not, and even in the next cell. 12 AM is
  midnight and 12 PM is noon. A zone is ignored if the time has a date, or AM or PM, even if the
  zone changes. A row with anything else after its time, such as 午後, is left out.
- A date in its own column is ignored. One without leading zeros, such as 2027/1/8, is refused as a
  time that can't be read.
- A time of day goes on the day that's nearest to the reading before it. A dive is refused if that's
  over 11 hours away, as when AM is typed for PM.

**Depths** are 0 to 12,000 m, and up to 5 m above the surface counts as 0. Where there's no depth
column, a pressure is read as decibars, with 0 at the surface. So is a depth column whose unit is
decibars. It's turned into depth before any other rule applies, and the dialog says so. Beside a
depth in metres, pressure is ignored. Any heading with the word "depth" is a depth column, so rename
a "bottom depth" that's only beside a pressure.

**Bad rows and glitches** are left out, and the dialog says so before the dive is opened. A glitch
is up to 20 readings whose depth leaps away from the track, by over 2 m and at over 10 m a second,
and then leaps back. At an end of the record one leap is enough, if the track beside it has over
twice as many readings. A slower or longer glitch is taken for the track, so it counts as a visit,
and can fill in water or a whole layer where nobody went.

**Notes** are dropped without a word if the header gives them an unknown heading, or none.

- A note in the last column may have separators in it. One that's quoted may run over several lines,
  but the dive is refused if one of them looks like a reading.
- A note may have a row of its own, anywhere, and goes on a day that puts it in the dive.
- Rows that are pasted twice have their notes listed twice.
- With a note on each of 288,000 rows, selecting a band takes over a minute.

### Gaps and visits

**A gap** is a silence of over five times the usual interval, or a jump of over 50 m. Its water is
blank, and the dialog counts and explains the gaps before a dive is opened. The usual interval is
taken from steps that gain a new metre, so a hover's readings don't set it. Where four steps in a
row are all longer than that, the shortest of them is the usual one there. A dive that's logged
every two minutes may be nearly all gaps, with a blank profile and only dots on the timeline.

**Between readings** the submersible is taken to move steadily, even across a gap. So a thin band is
visited even if no reading falls in it, and bobbing across a band's edge makes a visit each time. A
visit that overlaps a gap is still listed, and says that its times may be estimates.

### Descent, bottom work and ascent

**The descent ends** where steady travel to new depths does, and the ascent is found in the same
way, backward.

- Pauses and small climbs don't end it, even if a pause sinks by up to 5% of the greatest depth.
- A long stop within about 7% of that depth starts bottom work. So do long stops in a row that are
  less than that apart, in the lower half of a dive, and so can a last stretch at under a quarter of
  the usual speed.
- A descent that starts in the upper half covers at least half of the way down.
- Time afloat counts as travel, and two dives in a file are read as one.

**A creep isn't travel.** If a record ends in the lower half of its depth, it has an ascent only
where it climbs over 3 m, at more than a quarter of the descent's usual speed. Otherwise bottom work
runs to its end. The same goes for the descent of one that starts there, and if it does both, the
limit is 0.1 m a second.

- A real ascent that's slower than that is bottom work until it's halfway up, and a creep that gets
  halfway up is an ascent.
- Stops count against a climb as they do in a whole dive, but one that ends the record counts as at
  most 30 s. So a quick hop of over about 10 m is an ascent even if the submersible then stays
  there.

**Bottom work doesn't stand in for a way that's missing,** as it may be in a vent's plume. It only
fills metres that both ways missed.

### The lag

**The estimate** is the plain delay, from 0 to 60 s, that makes descent and ascent agree best. It
always comes from measured temperatures. Correcting it reads the thermometer that much later, and
doesn't recompute salinity. A metre is blank for a phase if that later moment is in a gap, or past
the record's end.

**If the dive can't show a lag,** the page says why, and the switch stays off until one is chosen
with the slider. The ways may share too few depths, agree about as well at every lag, or still be
drawing closer at 60 s. Or what they share may be lost in noise:

- Both ways have to show the same change within 30 m, of over three times the noise near it. The
  water that they share must also vary by over 0.002 °C, and by over ten times the scatter between
  them.
- Noise is any rise and fall that takes one reading or up to 4 s each way, and is at least 0.0015 °C
  wherever the temperature turns round at all. So with noise of ±0.001 °C, a step of 0.02 °C shows a
  lag, and a slope of 0.01 °C in 100 m doesn't.
- Brief dips across a sharp step can count as noise, and leave a shallow, sparsely logged dive's lag
  unknown.

**The estimate can be wrong,** with no warning:

- Water that rose 10 m during a dive at 0.7 m a second is reported as a lag of 7 s. An ascent that
  reads colder can pass for a lag too, and so can a slow drift of over 0.002 °C that happens to
  match both ways.
- A thermometer that's ahead shows a lag of 0 s.
- A thermometer may relax toward the water, unlike the simulated ones. In tests on the three dives,
  with time constants of 1 to 30 s, the estimate is within 2%, though at a lone sharp step it's 10
  to 18% short. Its edges stay rounded, so layers come out thinner and some are lost: at 6 s the
  Japan Trench keeps 5 of its 10, and at 30 s Sagami Bay keeps none. No layer is made up in those
  tests, and each mean is within 0.01 °C.

**With a wrong lag, a hover does get extra weight.** A lag that's too long gives the hover's
temperature to the metres just before it. One that's too short gives it to those just after. At a
metre a second, ten seconds' error is ten metres. It reaches no further, and a hover that outlasts
the lag counts no more for being longer still.

The record can't tell this from a thermometer that's really so late, so the means follow the lag in
use, and nothing is blanked. With the correction off, that's 0 s. If there's an estimate and the lag
in use differs from it, the Layers tab gives both.

### Layers

**A layer** is thick enough, has no blank metre, stays within the chosen *spreads* of temperature
and salinity, and has no trend from top to bottom. The usual settings are 10 m, 0.02 °C and 0.01.
Only depths are checked for glitches, so one bad temperature cuts a layer in two.

**The search finds level water that's set off,** whatever the shape of its edges, and lists it as
one layer. Water is *level* if each sensor varies by at most a quarter of its spread, and that's
noise and not slope. It's *set off* if, within 20 m above and below, the water differs from its mean
by more than a spread, or the measured water ends. A layer may take in some of a rounded edge, or of
a slope that's steeper than half a spread in 20 m.

**It leaves out gentle slopes,** even where they end at a step. Where nothing sets a possible layer
off, it's judged with the water beyond, and only its level part is kept. At ±0.001 °C of noise, a
slope of 0.001 °C in 100 m is still left out.

**It can miss a layer:**

- Water that isn't exactly level is passed over if allowing as much noise again on each side makes
  it over half as thick again, or if it lies on one straight slope with the water round it, to
  within the noise. That can lose a layer whose edges are gentle beside its noise.
- Even perfectly level water that runs into a gentle slope is left out, unless the slope would
  change across it by more than the noise, and by over a tenth of a spread. Beside 0.002 °C in
  100 m, that takes 100 m of level water, or about 200 m with noise of ±0.001 °C.

**It can take a slope for a layer:**

- A slope that changes by under about 0.0075 °C in all, at the usual spread, has no trend. Nor has a
  piece that changes that little between steps or blank metres.
- Level water and a short slope are one layer if they have no trend together. Level water may also
  take in the part of a slope that's within the noise.
- Where the noise or the readings' rounding is as large as a spread, a few metres of a slope can
  pass for a thin layer. Choose spreads that are well above both.

**In the whole dive, descent and ascent must agree** on a layer's mean, or a step that moved between
them would look like a layer. One that they disagree about gets a warning in its place.

- If one way partly missed it, they disagree if their means over the rest are more than a spread
  apart, and they're that far apart on most of the level water that both measured, or in over 20 m.
  It takes three metres in a row to show level water. Such a layer gets one warning, and the missed
  part isn't listed.
- A disagreement that's over within 10 m of the missed stretch is taken for a step that moved.

**A stretch that one way missed** has the other's water, so the profile has a false step at each end
of it if the ways read apart. Layers are looked for with those steps taken out.

- A layer's spreads and means are those of the profile as it is. So it may give up some of an edge,
  and is cut if the steps and its noise together are over a spread.
- One way alone is noisier, and has all of any lag or movement of the water. So there a layer may
  end a few metres from where both would put it, and one that's thin or barely level may be lost.
- The steps stay in if taking them out needs more than a sensor's whole scale, as it may with
  salinities from 0 to 50.

### Layers added by hand

**Add as layer,** on the Visits tab, lists and numbers the selected band with the other layers, in
the table, the profile and the download. Depths that were typed don't count until they're selected.
The layer has the band's means and density, and the usual boundaries. It needn't meet the settings,
and it's listed even if descent and ascent disagree. The table marks it "by hand", and has a button
to remove it.

- **A band can't be added** if it's a single depth, has a blank metre, or shares a metre with a
  listed layer, even just an end. The page says which. So you can't widen a layer that was found.
- **Your layers are remembered** when a setting changes, and their figures follow the lag, the
  choice of temperature and "Measured from".
- **A layer is set aside** while the settings leave one of its metres blank, or have the search find
  a layer that shares one. It's then out of the table, the profile and the download. Only the Layers
  tab says so, and can remove it. It comes back when there's room, and if you've added another in
  its place, the earlier one is listed whenever both could be.
- **The search takes no notice of them.** The warning that descent and ascent disagree still counts
  a possible layer that you've added.

### Potential temperature and density

Pressure warms mixed water, by about 0.012 °C in each 100 m at 5,000 m, so that it reads as a slope.
As measured, a layer there that's 50 m thick is found, and one of 200 m isn't. **Potential
temperature** (θ) takes that warming out. A phase's temperature at a metre is corrected for lag, and
then converted with that phase's salinity there and that metre's pressure. A result below −5 °C is
kept.

- **The choice** governs the profile, its readout, the band's figures, and the layers and
  boundaries, with their spreads, means and warnings. The timeline, the lag's tab and the record's
  download stay as measured.
- **Your own dive** opens as measured, and the Layers tab says how many layers potential temperature
  would add, if any. One that overlaps a layer of yours isn't counted. The simulated seas are warmed
  by pressure, and open with potential temperature.
- **Density** is sigma-theta (σθ), in kg/m³ less 1,000. A metre's comes from its potential
  temperature and salinity, and a band has the plain mean of its measured metres. It has no part in
  finding layers.
- **The formulas** are Saunders's (1981), Bryden's (1973) and UNESCO's (1981), and they're used for
  all the water that a record may hold. Pressure and depth are always related as at latitude 35°,
  and a record's temperatures are never taken to be potential already.

### The page and its downloads

- **Nothing is kept after a reload.** Opening another dive forgets the layers that you added, and a
  second dive of your own replaces the first. None of these asks first.
- **The layers' download** has `mean_sigma_theta` and `sigma_theta_change`, and its temperature
  headings say when they're potential. Its last column, `by_hand`, is `yes` for a layer of yours and
  empty in every other row.
- **The profile's download** has the measured temperatures under either choice, and ends with
  `potential_temperature_c` and `sigma_theta`.
- **Times** are shown on the 24-hour clock, and the hours keep counting past midnight, as in
  25:10:00.
- **A scale** has at least two numbers, even on a phone. **A list** says when more of it is below.
- **A layer's label** keeps clear of the traces. Where there's no room for all of it, it gives just
  the layer's name or its number, or is left out.
- **In print,** the ascent's trace covers the descent's where they agree.

## The code

In site/src, rules/ has the analysis, samples/ the simulator, files/ the CSV, and charts/ the
geometry. None of those has a var or a view. The state is in session, selection, viewport and
opening, and the other files and panels/ are the views.

The top of files/reader.stet says how a record is read, and the top of rules/layer_search.stet says
how the search's parts fit together. A test that needs a late thermometer flies one with
rules/flight.tests, through water from rules/seas.tests.

It uses Stet's look, data_table, gestures, uploads, icons, dialog, tabs, menus and tooltips. These
were left out:

- zoomable magnifies a picture both ways, where these charts zoom one axis and redraw their scales.
- range_slider can't pick single metres out of thousands, so the band has grips and two fields.
- panes doesn't suit a grid that becomes one scrolling column on a phone.
- shortcuts is for a page's commands. The only keys here are a focused chart's, which gestures
  reads.
