# Reviews

## 2027-01-09, at a2961a4

I ran the built page in Chromium, and tried:

- 90 random dives with pauses, climbs, noise, gaps and lags, and two bands offered as layers in
  each. The downloaded visits matched a separate model, the layers' means matched the downloaded
  profile, and no layers overlapped.
- Layers by hand: adding, changing the settings, setting aside, double-clicking "Remove", and a
  phone's width.
- About 50 odd records, the ends of each scale, and reopening the record's download.
- 117,000 readings with 10,772 visits, a note on each of 29,000 rows, and the widest spreads on a
  dive to 10,900 m. No step took over 2 s.

Nothing panicked, and no proved rule failed. Every bug is in reading a record. Unless it says
otherwise below, the dialog reports success and warns of nothing.

### Bugs, worst first

**1. A header that starts with `#` is ignored, so the wrong quantities are read.** NumPy's `savetxt`
writes its header this way.

    # time,depth,salinity,temperature
    0,0,34.5,18
    5,5,34.5,18

- Right: 18 °C and salinity 34.5, or a refusal. README.md says that with a header the columns may be
  in any order, and says nothing of `#`.
- Seen: the band 0–5 m has 34.500 °C, salinity 18.000 and density 7.512.
- Under `# time pressure temperature salinity`, 6,020 dbar is read as 6,020 m. Without the `#` it's
  5,894 m. `# time,depth (ft),temp,sal` is read as metres, and isn't refused.

**2. Some well-known other units are read as metres, seconds or °C.**

    時刻,深度（フィート）,水温,塩分
    0,0,18,34.5
    5,15,17,34.5

- Right: a refusal, as `深度（ft）` gets. README.md takes headers in Japanese, and refuses one that
  names "a well-known other unit, such as feet".
- Seen: "down to 15 m". A whole dive to 400 m opens as 1,312 m, and its layer at 110–160 m is listed
  at 361–526 m.
- `depth (foot)`, `depth (centimeters)`, `depth (kilometres)`, `水温（華氏）` and `time (day)` are
  accepted too.
- So is `time (hhmmss)`, whose `090140` is read as that many seconds. In a dive that's logged every
  10 s, a visit of 09:01:40–09:03:20 is listed as 01:02:20–01:05:20.

**3. Between spaces, a heading of two words shifts the columns after it.**

    time depth water temp salinity oxygen
    0 0 18 34.5 5.1
    5 5 18 34.5 5.1

- Right: 18 °C and salinity 34.5, or a refusal, since the header has more cells than any row.
  README.md allows spaces, and its only exception is for dates.
- Seen: the band 0–5 m has 34.500 °C and salinity 5.100, which is the oxygen.

**4. A line that starts with `#` is lost, even inside a quoted note or when it's a reading.**

    time,depth,temp,sal,note
    0,0,18,34.5,"Samples:
    #1 mussel
    #2 clam
    All stowed"
    5,5,17,34.5

- Right: the whole note. README.md says that a quoted note may run over several lines, and that the
  dialog says what's left out.
- Seen: the note is "Samples: All stowed".
- If the note ends at `#2 clam"`, the dive is refused, as "Line 2 has a quotation mark that isn't
  closed".
- Under `note,time,depth,temp,sal`, the row `#1 core taken,5,5,17,34.5` loses both its note and its
  reading.

**5. Of two columns that could be the notes or the time, the first is read.**

    time,depth,temp,sal,note_id,crew notes
    0,0,18,34.5,1,Off
    5,5,17,34.5,2,Jelly

- Right: the notes "Off" and "Jelly", or a refusal. README.md says that where several columns have
  the name and none has just the name, the dive is refused.
- Seen: the crew's notes are "1" and "2".
- Under `bottom time,UTC time,depth,temp,sal`, the rows `0,09:00,0,18,34.5` and `1,09:01,5,17,34.5`
  open as a dive of 1 s. It took a minute.

**6. Rows that are pasted twice have their notes listed twice.**

- Input: `0,0,18,34.5,Off` and `5,5,17,34.5` under a header, and then both again.
- Right: one note, since the dialog says that the repeated lines are left out.
- Seen: "Off" is listed twice at 00:00:00.

### For the owner to decide

README.md names or allows each of these, but they could hurt a user. "The 400 m dive" is the one in
the ticket on adding a layer by hand.

- **Perfectly level water is missed above a gentle slope, and the page's advice is backward.** The
  water falls from 11 to 10 °C at 195–200 m, is just 10 °C down to 260 m, and then cools by
  0.0005 °C a metre. The page says "No water is that well mixed. Try a wider spread". A spread of
  0.05 °C finds nothing either, but 0.01 °C finds 200–265 m.
- **A slow glitch makes up a layer that nobody visited.** Log the 400 m dive every 5 s, and have one
  reading on the floor say 440 m. With no warning, it lists a layer at 400–440 m and two visits to
  420–430 m, and has no bottom work.
- **A date in a column of its own is ignored.** Under `date,time,…`, 08:59 on 9 January is put a
  minute before 09:00 on 8 January. A zone is ignored too, so a record that changes from +09:00 to Z
  is put out of order. Neither gets a warning.
- **A layer that's set aside leaves the download without a word.** In the 400 m dive, add 55–110 m
  under potential temperature, clear the band and choose "As measured". The download lacks her
  layer, and only the Layers tab says so.
- **"Add as layer" ignores the depths that are typed beside it.** With 250–270 m selected, type 300
  and 350 and press it. It adds 250–270 m, and says so.
- **A "bottom depth" beside a pressure is taken for the track.** The 400 m dive then opens as 19
  minutes at 1,500 m.
- **A file that's cut short in its last number is read as it stands.** A salinity of 34.6 that's cut
  to 3 becomes that metre's water.
- **A date without leading zeros is refused,** with "its time can't be read". `2027/1/8 9:00:00` is
  how Japanese spreadsheets often write one.

The owner has already accepted the plain delay and what a wrong lag does. In the 400 m dive, with no
warning in any of these:

- A thermometer that relaxes over 30 s loses both layers.
- Water that rose 10 m before the ascent is reported as a lag of 5.0 s.
- With no ascent there's no estimate. A thermometer that's 6 s late then carries a warm hover at
  130 m into the metres below, and cuts the layer in two.

## 2027-01-09, at d198822

The review above looked mostly at reading a record, so this one looked at the phases, the lag and
the controls. I ran the built page in Chromium, and tried:

- 260 random dives whose phases, lag and layers were known, logged every 0.1 to 5 s, with heave and
  with noisy, rounded or stale depths. Every phase was right to within two minutes. In five dives,
  all with rounded or stale depths, the lag was 1 to 3 s out or unknown, or two layers weren't each
  listed once.
- Dives that are cut short, start on the floor or come two to a file.
- About 2,800 random clicks, drags, pinches and keys, on the three seas and on extreme records.
  Nothing panicked, and no layers overlapped.
- Odd typed depths, sorting, scrolling through 319 visits, windows from 320 px wide, and print
  styles.
- Reopening each sea's download, which gave the same layers, and 20 odd notes.
- Files of up to 17.6 MB and 576,000 readings.

I saw no proved rule fail. The six bugs above aren't fixed yet, and aren't repeated here.

Bugs 1 and 2 use this water, with a salinity of 34.5, a reading every second and no lag. The
submersible goes down to 400 m at a metre a second. The layers are 0–50, 110–160 and 300–400 m.

| Depth (m) | 0 | 50 | 55 | 105 | 110 | 160 | 300 | 400 |
|-|-|-|-|-|-|-|-|-|
| °C | 20 | 20 | 19 | 18.9 | 17 | 17 | 5 | 5 |

### Bugs, worst first

**1. A lag is made up from noise, and moves every layer by tens of metres.**

- Input: five minutes on the floor, then up at a metre a second, with the record ending at 310 m
  (790 s). Add 0.001 × sin(t²) °C to each temperature as noise, with t in seconds.
- Right: an unknown lag and the three layers, as the page gives without the noise. The two ways
  share only level water, and README.md says that if the dive can't show a lag, the page says why
  and the switch stays off.
- Seen: "Sensor lag 34.4 s", which is applied, and layers at 0–15, 76–125 and 266–400 m. There's no
  warning.
- It isn't rare. With random noise of 0.001 °C, speeds of 0.5 to 0.7 m a second, a reading every 1
  to 10 s and 40 or 90 m of ascent, 134 of 160 records got a lag. They ran from 0 to 59.9 s.
- A whole dive can do it too. The 400 m dive, in water that's 13 °C throughout and with the first
  noise, gets 18.5 s.

**2. In a record that ends on the floor, bottom work is called the ascent, and is averaged in.**

- Input: on the floor until 700 s, then creep up a slope to 360 m at 2,700 s, and stay there until
  the record ends at 3,000 s. A plume adds 0.5 °C from 600 to 2,900 s.
- Right: no ascent, the layer at 300–400 m, and 5.000 °C for the band 370–390 m. With the real
  ascent added, the page calls the creep bottom work and gives those figures. README.md says that
  bottom work doesn't stand in for a way that's missing, "as it may be in a vent's plume".
- Seen: "Ascent 38 min 20 s", and 5.250 °C for the band. The layer is left out, as "Descent and
  ascent disagree".
- Or download Sagami Bay's record and keep the rows up to 36,000 s, six minutes before "Leaving the
  bottom". It has an ascent of 52 min 08 s, which takes in "Cold seep, with clams and tube worms",
  and a lag of 6.1 s. The whole record gives 3.5 s.

**3. A second line of headings is dropped, and the numbers under it are misread.** Many data
services put the units on a line of their own.

    time,depth,temp,sal
    s,ft,degC,psu
    0,0,18,34.5
    5,15,17,34.5

- Right: a refusal, as `depth (ft)` gets. README.md refuses a header that names feet or kPa.
- Seen: "down to 15 m". The dialog's only warning is "Line 2 is left out, as its time can't be
  read", which she'd expect of that line. `kPa` under `pressure` is read as decibars in the same
  way.
- Two logs that are pasted together, under `time,depth,temp,sal` and then `time,depth,sal,temp`,
  get the same warning. Water of 18 °C and salinity 34.5 in both is given as 26.250 °C and 26.250.

**4. With a note on every row of a long record, selecting a band freezes the page for over a
minute.** R writes `NA` in each empty cell, and a logger may repeat its last comment.

- Input: eight hours at ten readings a second, to 6,000 m, with three of them on the floor and `NA`
  in the note column. It's 8.9 MB, and the page takes 20.
- Right: a few seconds at most. With that column empty, each step below takes 0.1 s.
- Seen: selecting 5,990–6,000 m takes 72 s, selecting 0–6,000 m takes 78 s, and then one zoom of the
  timeline takes 43 s. At four readings a second they take 10, 24 and 9 s, and at one, under 3 s.

### For the owner to decide

- **One bad temperature cuts a layer in two.** In the 400 m dive, one reading of 0 °C at 130 m gives
  layers at 110–129 and 131–160 m, and 16.833 °C for the band 110–160 m. There's no warning, since
  only depths are checked for glitches.
- **Two dives in one file are read as one.** With the 400 m dive twice, a quarter of an hour at the
  surface between them is listed as "Bottom work". The lag compares one's descent with the other's
  ascent.
- **A steady but slower descent is bottom work.** Go down to 250 m at a metre a second, and on to
  400 m at 0.2 without stopping. The descent ends at 250 m.
- **Waiting at the surface counts as travel.** With half an hour there at each end, the 400 m dive
  has a descent and an ascent of 36 min 40 s each.
- **A thermometer that's ahead of the depth gauge is said to show "no lag".** At 6 s ahead, the
  400 m dive's layer at 110–160 m is listed as 116–154 m, with no warning.
- **One negative time adds a day to all the others.** With the note `-300,,,,Hatch closed`, a visit
  at 0 s is listed at 24:00:00.
- **Notes under `remarks` or `コメント`, or in a last column with no heading, are dropped.** The only
  sign is "0 notes", and README.md doesn't say which headings are read as notes.
- **In print, the ascent's trace covers the descent's where they agree,** and the key's "Both ways
  agree" is white on white.
