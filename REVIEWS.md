# Reviews

## 2027-01-09, at a2961a4

I ran the built page in Chromium, and tried:

- 90 random dives with pauses, climbs, noise, gaps and lags, and two bands offered as layers in
  each. The downloaded visits matched a separate model, the layers' means matched the downloaded
  profile, and no layers overlapped.
- Layers by hand: adding, changing the settings, setting aside, double-clicking "Remove", and a
  phone's width.
- About 50 odd records, the ends of each scale, and reopening the record's download.
- 117,000 readings with 10,772 visits, a note on each of 29,000 rows, and the widest spreads on a
  dive to 10,900 m. No step took over 2 s.

Nothing panicked, and no proved rule failed. Every bug is in reading a record. Unless it says
otherwise below, the dialog reports success and warns of nothing.

### Bugs, worst first

**1. A header that starts with `#` is ignored, so the wrong quantities are read.** NumPy's `savetxt`
writes its header this way.

    # time,depth,salinity,temperature
    0,0,34.5,18
    5,5,34.5,18

- Right: 18 °C and salinity 34.5, or a refusal. README.md says that with a header the columns may be
  in any order, and says nothing of `#`.
- Seen: the band 0–5 m has 34.500 °C, salinity 18.000 and density 7.512.
- Under `# time pressure temperature salinity`, 6,020 dbar is read as 6,020 m. Without the `#` it's
  5,894 m. `# time,depth (ft),temp,sal` is read as metres, and isn't refused.

**2. Some well-known other units are read as metres, seconds or °C.**

    時刻,深度（フィート）,水温,塩分
    0,0,18,34.5
    5,15,17,34.5

- Right: a refusal, as `深度（ft）` gets. README.md takes headers in Japanese, and refuses one that
  names "a well-known other unit, such as feet".
- Seen: "down to 15 m". A whole dive to 400 m opens as 1,312 m, and its layer at 110–160 m is listed
  at 361–526 m.
- `depth (foot)`, `depth (centimeters)`, `depth (kilometres)`, `水温（華氏）` and `time (day)` are
  accepted too.
- So is `time (hhmmss)`, whose `090140` is read as that many seconds. In a dive that's logged every
  10 s, a visit of 09:01:40–09:03:20 is listed as 01:02:20–01:05:20.

**3. Between spaces, a heading of two words shifts the columns after it.**

    time depth water temp salinity oxygen
    0 0 18 34.5 5.1
    5 5 18 34.5 5.1

- Right: 18 °C and salinity 34.5, or a refusal, since the header has more cells than any row.
  README.md allows spaces, and its only exception is for dates.
- Seen: the band 0–5 m has 34.500 °C and salinity 5.100, which is the oxygen.

**4. A line that starts with `#` is lost, even inside a quoted note or when it's a reading.**

    time,depth,temp,sal,note
    0,0,18,34.5,"Samples:
    #1 mussel
    #2 clam
    All stowed"
    5,5,17,34.5

- Right: the whole note. README.md says that a quoted note may run over several lines, and that the
  dialog says what's left out.
- Seen: the note is "Samples: All stowed".
- If the note ends at `#2 clam"`, the dive is refused, as "Line 2 has a quotation mark that isn't
  closed".
- Under `note,time,depth,temp,sal`, the row `#1 core taken,5,5,17,34.5` loses both its note and its
  reading.

**5. Of two columns that could be the notes or the time, the first is read.**

    time,depth,temp,sal,note_id,crew notes
    0,0,18,34.5,1,Off
    5,5,17,34.5,2,Jelly

- Right: the notes "Off" and "Jelly", or a refusal. README.md says that where several columns have
  the name and none has just the name, the dive is refused.
- Seen: the crew's notes are "1" and "2".
- Under `bottom time,UTC time,depth,temp,sal`, the rows `0,09:00,0,18,34.5` and `1,09:01,5,17,34.5`
  open as a dive of 1 s. It took a minute.

**6. Rows that are pasted twice have their notes listed twice.**

- Input: `0,0,18,34.5,Off` and `5,5,17,34.5` under a header, and then both again.
- Right: one note, since the dialog says that the repeated lines are left out.
- Seen: "Off" is listed twice at 00:00:00.

### For the owner to decide

README.md names or allows each of these, but they could hurt a user. "The 400 m dive" is the one in
the ticket on adding a layer by hand.

- **Perfectly level water is missed above a gentle slope, and the page's advice is backward.** The
  water falls from 11 to 10 °C at 195–200 m, is just 10 °C down to 260 m, and then cools by
  0.0005 °C a metre. The page says "No water is that well mixed. Try a wider spread". A spread of
  0.05 °C finds nothing either, but 0.01 °C finds 200–265 m.
- **A slow glitch makes up a layer that nobody visited.** Log the 400 m dive every 5 s, and have one
  reading on the floor say 440 m. With no warning, it lists a layer at 400–440 m and two visits to
  420–430 m, and has no bottom work.
- **A date in a column of its own is ignored.** Under `date,time,…`, 08:59 on 9 January is put a
  minute before 09:00 on 8 January. A zone is ignored too, so a record that changes from +09:00 to Z
  is put out of order. Neither gets a warning.
- **A layer that's set aside leaves the download without a word.** In the 400 m dive, add 55–110 m
  under potential temperature, clear the band and choose "As measured". The download lacks her
  layer, and only the Layers tab says so.
- **"Add as layer" ignores the depths that are typed beside it.** With 250–270 m selected, type 300
  and 350 and press it. It adds 250–270 m, and says so.
- **A "bottom depth" beside a pressure is taken for the track.** The 400 m dive then opens as 19
  minutes at 1,500 m.
- **A file that's cut short in its last number is read as it stands.** A salinity of 34.6 that's cut
  to 3 becomes that metre's water.
- **A date without leading zeros is refused,** with "its time can't be read". `2027/1/8 9:00:00` is
  how Japanese spreadsheets often write one.

The owner has already accepted the plain delay and what a wrong lag does. In the 400 m dive, with no
warning in any of these:

- A thermometer that relaxes over 30 s loses both layers.
- Water that rose 10 m before the ascent is reported as a lag of 5.0 s.
- With no ascent there's no estimate. A thermometer that's 6 s late then carries a warm hover at
  130 m into the metres below, and cuts the layer in two.
