# Reviews

## 8 January 2027, at 95ae8a6

One small bug, in reading a table. No score, suggestion, proposal or offer of free days was wrong
for the springs that had been read. Below, a slash between spaces is a new line, and ⇥ is a tab.
Each case starts from the sample, with blooms of 5 days.

### What was tried

All of it was on the built page, in Chromium.

- About 5,800 random drags, keys, new stays, removals, bookings, tables, proposals, uses of free
  days, undos and reloads. After each, a separate model checked the scores, the best advice, the
  offer of free days, the bookings and where each stay was drawn.
- Best dates against trying all the dates, on 369 small trips at both ends of the season, with
  bookings and returns to a city. All agreed. And 691 tables of 51 springs in six cities all got
  "Best possible", within a second.
- 500 springs, 60 cities and up to 90 stays. A change took about a second, and a search under two.
- About 90 odd dates and tables, files in three encodings, and odd budgets.
- Double clicks, keys during a drag or a dialog, two tabs, a saved plan that was cut short,
  replacing the springs and getting them back, and touch at a phone's width.

### The bug

**A quotation mark in a spring's name loses a spring, or gets the table refused.** README.md says
that the first column holds "the springs' names, whatever they look like", and that a table is taken
whole or not at all.

- Paste `Spring⇥Kyoto / Warm⇥3/30 / "⇥3/20 / "⇥4/2 / Cold⇥4/8`, where `"` is a ditto mark. That's
  four springs, and Kyoto's stay of 4–8 April catches two, so the right answer is 50%, or a refusal.
  The page says "Found 3 springs", with no warning about the fourth, and scores 67%, "2 of 3
  springs". The spring of 20 March is gone, and that of 2 April is named "3/20". Strict CSV reads
  the two marks that way too, so the owner may accept this half.
- Paste `Spring⇥Kyoto⇥Sendai / The "warm" one⇥3/30⇥4/8 / Cold⇥4/8⇥4/18`. It should be 2 springs in 2
  cities, as it is without the marks. The page refuses it: "Line 2 can't be split into cells. Check
  its quotation marks."

### For the owner to decide

These aren't counted as bugs, and most are deliberate, but each could hurt a user.

1. **An extra day can move a train without saying so.** Drag the journey of 23 April to the 27th.
   The first suggestion says only "Hirosaki, arrive a day earlier. Adds 27 Apr", for +5 springs.
   Taking it moves that journey to the 26th. Only pushed stays are mentioned.
2. **Backspace removes a selected stay that's out of sight.** Click Kyoto, scroll down to Best
   dates, type a budget of 4 and click "Find best dates". It's refused. Press Backspace to correct
   it: Kyoto is removed and that's saved, with no message, and the trip rises to 20 of 40. Undo
   brings it back, but only until a reload.
3. **Dates with the day first are misread where they could be either.** `05.04.2027` and `5/4/2027`
   are taken as 4 May. README.md says that the month comes first, but the dialog only gives examples
   and the season that it found, unless a date falls after June.
4. **Numbered names under an unknown heading become a city,** as README.md says.
   `Model,Kyoto,Sendai / 1.1,4/5,4/15 / 1.2,4/6,4/16` gives a city called Model.
5. **A leap year is a day out,** as README.md says. With `Spring,Naha / A,2028-02-25`, the bloom
   ends on 29 February, but a stay on just 1 March catches it.
6. **The free days beside a booked stay aren't used,** which is README.md's open question. With
   Kyoto booked, the offer is 11 days and 26 of 40, not 14 days and 27. The page does say why.
