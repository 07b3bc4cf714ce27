# Reviews

## 8 January 2027, at 95ae8a6

One small bug, in reading a table. No score, suggestion, proposal or offer of free days was wrong
for the springs that had been read. Below, a slash between spaces is a new line, and ⇥ is a tab.
Each case starts from the sample, with blooms of 5 days.

### What was tried

All of it was on the built page, in Chromium.

- About 5,800 random drags, keys, new stays, removals, bookings, tables, proposals, uses of free
  days, undos and reloads. After each, a separate model checked the scores, the best advice, the
  offer of free days, the bookings and where each stay was drawn.
- Best dates against trying all the dates, on 369 small trips at both ends of the season, with
  bookings and returns to a city. All agreed. And 691 tables of 51 springs in six cities all got
  "Best possible", within a second.
- 500 springs, 60 cities and up to 90 stays. A change took about a second, and a search under two.
- About 90 odd dates and tables, files in three encodings, and odd budgets.
- Double clicks, keys during a drag or a dialog, two tabs, a saved plan that was cut short,
  replacing the springs and getting them back, and touch at a phone's width.

### The bug

**A quotation mark in a spring's name loses a spring, or gets the table refused.** README.md says
that the first column holds "the springs' names, whatever they look like", and that a table is taken
whole or not at all.

- Paste `Spring⇥Kyoto / Warm⇥3/30 / "⇥3/20 / "⇥4/2 / Cold⇥4/8`, where `"` is a ditto mark. That's
  four springs, and Kyoto's stay of 4–8 April catches two, so the right answer is 50%, or a refusal.
  The page says "Found 3 springs", with no warning about the fourth, and scores 67%, "2 of 3
  springs". The spring of 20 March is gone, and that of 2 April is named "3/20". Strict CSV reads
  the two marks that way too, so the owner may accept this half.
- Paste `Spring⇥Kyoto⇥Sendai / The "warm" one⇥3/30⇥4/8 / Cold⇥4/8⇥4/18`. It should be 2 springs in 2
  cities, as it is without the marks. The page refuses it: "Line 2 can't be split into cells. Check
  its quotation marks."

### For the owner to decide

These aren't counted as bugs, and most are deliberate, but each could hurt a user.

1. **An extra day can move a train without saying so.** Drag the journey of 23 April to the 27th.
   The first suggestion says only "Hirosaki, arrive a day earlier. Adds 27 Apr", for +5 springs.
   Taking it moves that journey to the 26th. Only pushed stays are mentioned.
2. **Backspace removes a selected stay that's out of sight.** Click Kyoto, scroll down to Best
   dates, type a budget of 4 and click "Find best dates". It's refused. Press Backspace to correct
   it: Kyoto is removed and that's saved, with no message, and the trip rises to 20 of 40. Undo
   brings it back, but only until a reload.
3. **Dates with the day first are misread where they could be either.** `05.04.2027` and `5/4/2027`
   are taken as 4 May. README.md says that the month comes first, but the dialog only gives examples
   and the season that it found, unless a date falls after June.
4. **Numbered names under an unknown heading become a city,** as README.md says.
   `Model,Kyoto,Sendai / 1.1,4/5,4/15 / 1.2,4/6,4/16` gives a city called Model.
5. **A leap year is a day out,** as README.md says. With `Spring,Naha / A,2028-02-25`, the bloom
   ends on 29 February, but a stay on just 1 March catches it.
6. **The free days beside a booked stay aren't used,** which is README.md's open question. With
   Kyoto booked, the offer is 11 days and 26 of 40, not 14 days and 27. The page does say why.

## 9 January 2027, at fef8dd8

One small bug, in Best dates on a bad connection. No score was wrong, and no work was lost. The code
hasn't changed since the review above, so its bug is still open. Cases are written as they are there.

### What was tried

All of it was on the built page, in Chromium, and where the review above didn't look.

- A search whose script fails to load, loads late or loads on a second try, and 40 searches in a row.
- Storage that's full or blocked, and coming back by Back, or to a frozen tab, after another tab has
  changed the plan.
- About 1,370 searches on trips of up to 14 stays, with up to 200 springs, long journeys, bookings,
  returns to a city and routes against the front. Each proposal was taken and scored separately, and
  a separate search tried to improve on it. None crashed or broke a rule, and no "Best possible" was
  beaten. Another 108, with up to 20 cities and 500 springs, measured how good "Best found" is.
- 900 tables built from known answers, with commas, tabs or semicolons, nine styles of date, cities
  in rows, and names with separators, line breaks or markup. Each was read exactly, and came back
  the same through "Edit the current springs".
- Files with 16,384 columns or 65,000 empty rows, with old Mac or mixed line ends, or with the same
  table twice. Pasting onto the page, into the budget and during a drag, and copying the itinerary.
- Sorting and paging "Spring by spring", held keys, Tab order, taps beside a stay or on one that's
  half hidden, two taps on "Take these dates", a width of 320 pixels, and high contrast.

### The bug

**On a slow connection, Best dates answers without searching, and can take over ten seconds.**
README.md says that it "answers within ten seconds", that the same plan and budget get the same
answer unless the device is too slow, and that the search reaches "Best possible" on the sample with
every budget. The first "Find best dates" downloads `assets/worker-jobs-….js`. Open the page in a
new browser profile, from a server that holds back just that file, as a train's Wi-Fi might.

- Hold it for 9 seconds, and ask with a budget of 21. The right answer is "Best possible", with 29 of
  40 springs, or else a message about the connection, as there is when the download fails. The page
  says "Best found" and "The search was cut short", and proposes cutting every stay to its first
  day: 19 → 8 of 40 springs, using 5 of the 21 days. Asking again gives the 29, in 0.1 seconds, but
  nothing tells the user to.
- With the sample's own budget of 22, it says that it "found no dates within 22 days that do better
  than the trip as it is". Asking again gives 30 of 40.
- Hold it for 30 seconds. The page shows "Searching…" for all 30, and then gives that same answer.

A delay of 5 seconds does no harm.

### For the owner to decide

These are new, and aren't counted as bugs.

1. **Just missing a stay adds another on top of it.** Click 5 pixels above Kyoto's bar, at 6 April,
   or tap 3 pixels above it. That isn't the "empty day" that the page speaks of, but she gets a new
   Kyoto stay of 5–7 April, her own is pushed to 9–13 April, and two journeys move. There's no
   message, though Undo puts it back.
2. **A row of averages counts as a spring.** `Spring,Kyoto / A,3/20 / B,4/20 / Mean,4/5` scores 33%,
   where the two real springs give 0%. A 平年値 (normal) column counts too, beside the years under
   地点名. The dialog counts the springs, but doesn't name them.
3. **"Best found" can be well short on a large table,** even with no return to a city. With 500
   generated springs, 10 cities and 13 days, it proposed dates that catch 141, where others catch
   161. It does say that other dates may do better.
4. **A full-width dash is refused.** `４月４日－８日` and `４／４－４／８` aren't taken as dates, though
   both are with a plain `-`, and a Japanese keyboard types them. The message doesn't point to the
   dash.
5. **By Tab, only the last stay's day buttons can be reached,** since tabbing on from a stay selects
   each later one. From Kyoto, the buttons that Tab arrives at are Hakodate's. So no key changes just
   the first day of another stay, which takes a move and then a change of length.
6. **High contrast draws an empty box at the start of every city's row,** which looks like a stay on
   19–20 March.
