# Chasing the Blossom Front

A travel calendar for a cherry blossom observer. Paste in a set of possible springs, drag her stays
and travel days across the season, and see in how many of those springs she catches full bloom.

It's a page with no server, written in Stet. Stet's pages are experimental, and this one has been
tried only in Chromium.

    stet run --watch                    # serves it at http://127.0.0.1:8080
    stet prove --thorough               # proves its claims
    stet test --thorough --scripts      # runs its tests

## Using it

It opens on 40 made-up springs, which aren't a forecast. The plan is saved in the browser.

- **Drag** a stay, either of its ends, a travel day, or the bar for the whole trip. A stay pushes
  what's in its way, and a travel day trades days between the stays that it touches. The arrow keys
  work too, Escape calls off a drag, and the last 100 changes can be undone.
- **Add a stay** by clicking an empty day, or press + beside a city for its likeliest three days.
  From the keyboard, Tab to a city's row, pick the days with the arrow keys and press Enter. A day
  on which she's already in that city selects that stay instead, and no new one is outlined there.
  Enter goes by the middle one of the three days.
- **Remove a stay** with Delete, Backspace or "Remove stay". Those keys, and B, act only while the
  focus is on the selected stay or in its bar under the calendar. The page says what went:
  "Removed Kyoto, 4–8 Apr." Whenever a stay goes or comes back, even by Undo or in another tab, the
  focus isn't handed to another stay or journey. It stays in or just under the calendar.
- **Each blossom is a spring,** with a petal for each city. Pick one to lay it over the calendar.
- **One extra day** and **Shift everything** say what would help most. Click one to take it. The
  shift chart is scaled to its tallest bar, which has its chance above it.
- **Book a stay** by selecting it and ticking "Booked", or pressing B. It then keeps its city and
  its dates until it's unmarked. Only Undo, Redo and starting over can change that.
- **Best dates** takes a budget of up to 181 observing days, and proposes dates for the same stays
  in the same order. Nothing changes until the proposal is taken, which is one step to undo.
- **Use free days,** in the itinerary, stretches her stays out to the journeys on either side, so
  that she observes for longer on the same trains. It's one step to undo.
- **Paste springs** takes CSV, or cells from a spreadsheet:

      Spring, Kyoto, Sendai, Hirosaki
      Warm, 3/30, 4/8, 4/21
      Cold, 4/8 to 4/14, 18 Apr, 5月1日

  A single date is the first day of full bloom, which then lasts as long as you choose at the top of
  the page. The top left cell alone says what the first column is, in upper or lower case. Wholly
  empty rows and columns are left out first.

  | Top left cell | The first column is |
  |-|-|
  | Blank, `Spring`, `Year`, `Member`, `Run`, `Scenario`, `年` or `年度` | The springs' names, whatever they look like |
  | `City`, `Station`, `都市`, `地点` or `地点名` | The cities, each with a row of its own |
  | Anything else | A city, which needs a date in every row |

  So a column of dates under any other heading is a city, even if they were meant as names, such as
  1.1 under `Model`. If such a column has a cell that isn't a date, the table is refused, with a
  hint to put `Spring` or `City` at the top left. A refused table with only one cell in its first
  row is told to separate its columns with commas or tabs.

  A cell that's only a quotation mark, as a ditto mark is, gets the table refused, with the first
  such line. In a cell that doesn't begin with one, a quotation mark is an ordinary character. Any
  other cell that begins with one is quoted, as in CSV, so a name can hold a separator or a line
  break, and `""""` is a name that's one mark. That has two limits:

  - A quoted cell runs on to the mark that closes it, even on a later line. So if a name's opening
    mark is left unclosed, and a later cell ends in one, the rows between become part of that name,
    and those springs are lost with no warning.
  - An opening mark with a separator or a line break right after it is taken for a ditto mark,
    unless it's closed on the same line by a mark that doesn't stand alone. So `", and wet"` is a
    name, but `","` is refused.

## Booked stays

- A booked stay can't be moved, stretched, trimmed or removed. Whatever would push or trim it stops
  there, and the page names it once the drag is let go. A journey that's dragged away from it leaves
  free days.
- A new stay that would push it is refused, and so is a table that lacks its city. Both refusals
  name it. Any other table keeps the bookings.
- No extra day that would change it is suggested, and the whole trip can't be shifted.
- Bookings are saved, and can be undone. A plan that was saved before there were any has none.

## Best dates

- Every stay gets at least a day, and booked stays keep theirs, which count toward the budget. A
  budget that's too small is refused, with the least that would do.
- Each journey keeps its length, and moves as little as the new stays allow.
- Best means the most complete springs, then the most sightings, then the fewest observing days.
- It says "Best possible" only if no dates within the budget do better, and "Best found" if the
  search was cut short. It answers within ten seconds, and the page can be used meanwhile.
- The search stops after a fixed amount of work, so the same plan and budget get the same answer.
  That took up to four seconds in Chromium, with up to 500 springs, 60 cities and 91 stays. A device
  that's too slow for it is stopped after eight seconds, and its "Best found" may vary.
- The search is downloaded when it's first asked for, and a slow connection never changes its dates.
  If the download leaves it no time to finish within nine seconds, the page says that it couldn't be
  loaded, and proposes nothing. A download that ends later changes nothing, and asking again then
  works. Until it ends, Chromium may make a new request wait for that same download.
- Among equal dates it leans toward those that a stay has now. A trip that returns to a city several
  times is harder to search, and more often gets "Best found".
- The budget follows the trip's own number of days until one is typed. A typed one isn't saved.
- If the trip fits the budget and nothing found beats it, nothing is proposed. If it doesn't fit,
  the proposal may score less than the trip.
- Any change to the plan or the budget withdraws the proposal, and Undo doesn't bring it back.

## Using free days

- Free days before a journey go to the stay that she's leaving, and those after it go to the stay
  that she's reaching. No journey changes, and the trip starts and ends on the same days.
- A booked stay isn't stretched. The page says how many free days that leaves, and names each booked
  stay that has any beside it.
- Beside the button are the days that it adds, and the whole trip's score now and after: "Adds 14
  days: 19 → 27 of 40 springs". Like the itinerary, that follows a drag once it's let go.
- It never lowers the score of a stay, a city or the trip. It works even where it gains no spring,
  and the budget in Best dates doesn't limit it.
- If it would add no days, it's disabled, and the page says why.

## What was decided where the brief is silent

- A stay *catches* a spring if she's there on at least one day of full bloom. The trip catches it if
  she sees every city on her route. If she visits a city twice, either stay will do.
- Every spring counts equally. Ties between suggestions go to the most *sightings*, where a sighting
  is one city seen in one spring.
- A row of averages, such as `Mean` or `平年値`, counts as a spring like any other. So does such a
  column, if the cities are in rows. Leave it out of the table if it shouldn't.
- There's at least one travel day between two stays, even two in a row in one city. The page doesn't
  know how far apart cities are. Days that are neither a stay nor travel are free, and she doesn't
  observe on them.
- Adding a stay moves each other stay and journey no further than it has to, and not at all if it
  isn't in the way. The new stay gets a travel day just before it, or just after if it's the first.
  The old journey to the next stay has to come after it, so that's in the way if it was earlier.
- Extra days are suggested and ranked by the whole trip, even where one costs another stay or owes
  its gain to pushing it. A suggestion says how many other stays it moves, and names each that would
  catch fewer springs, in the trip's order: "Sendai falls from 2 to 1 of 2 springs". Then it names
  each journey that it moves, by its present dates and in the same order: "Moves the journey of
  27 Apr a day earlier". The tip on the yellow + names those stays and journeys too.
- The calendar runs from January to June, and has no year and no 29 February. So in a leap year, a
  stay or a bloom that crosses the end of February is a day out. Pasted years are ignored,
  29 February is read as the 28th, and 4/5 and 4-5 are 5 April.
- A cell has to give the first day of full bloom, so 〜4/5 and 3月〜4月 are refused. Two dates need a
  dash, 〜 or "to" between them. Each needs its month, except in a range within one month that's
  written as 4–8 Apr, 4/4-8 or 4月4日〜8日. So 4/8-4 ends before it begins, and is refused. Apr 4-8
  is refused too, since its last number could be a year.
- A table is taken whole or not at all, and may have up to 500 springs and 60 cities. Stays in
  cities that a new table lacks are dropped, after a warning.
- "Start over with the sample" asks first, since it replaces both the springs and the trip. It can
  be undone until a reload, or a change in another tab.
- "Edit the current springs", opening or dropping a file, and pasting a table onto the page all ask
  before they replace what's in the paste box, unless that's blank or the same. Declining any of
  these questions, or Escape, changes nothing and leaves the paste dialog open.
- A trip of more than 20 stays may be slow. With 500 springs, each change takes about a second at
  20 stays, and 7 seconds at 60, as timed in a page test.

## What's proved

These hold for every trip and every set of springs. They're about the answers that the page works
out. Reading a table, turning a gesture into a move and showing the answer are only tested.
The calculations that drag, add, remove or book a stay, or stretch it over free days, are also
proved never to crash. For the rest, including Best dates, that's only tested.

A *drag* here is any move by the pointer, the arrow keys, the day buttons or a suggestion. The
brief's three rules are in [promises.stet](site/src/promises.stet), and the rules for moves are in
[moves.stet](site/src/moves.stet).

- **Whole-trip chances count complete springs.** Once a table has been read, each row becomes just
  one spring, with its own dates in each city. The trip's score is just the number of rows in which
  she sees every city on the route. Catches from different springs are never put together.
- **Each city's score** is the number of rows in which she sees it, and the sightings add those up.
  A spring's list of cities seen, from which its petals are drawn, is right for each city.
- **Travel days never count.** A stay catches a spring just when one of its own days is in full
  bloom, and no trip has a day that's in both a stay and a journey. The itinerary counts just as
  many observing days as her stays have.
- **Lengthening a stay never lowers its score,** even if that pushes other stays. If nothing else
  moves, it doesn't lower the trip's score, the sightings or any city's score. Dragging one of its
  ends out over free days always works unless it's booked, and moves nothing else.
- **A drag goes as far as it's asked, or else as far as it can.** It's stopped only by the season's
  ends, by a booked stay, or where a stay or a journey would have no days left. What it pushes keeps
  its length, and goes no further than it has to. Moving a journey changes only the stays at its
  ends. The pointer can only ask for the days that the calendar shows, so a long move may take
  several drags.
- **A booked stay keeps its city and its dates** through any drag, new stay, removal of another
  stay, new table, proposal or use of free days, and marking one stay changes no other. Undo, Redo
  and starting over can change it. That nothing else on the page can is only tested.
- **Using free days stretches each stay that isn't booked right out to its journeys.** Every journey
  keeps its dates, no travel day becomes an observing day, and the trip starts and ends on the same
  days. It never lowers the score of a stay, a city or the trip.
- **Using free days adds just the days that it offers, and scores just what it says.** There's an
  offer whenever it would add a day, and only then.
- **A proposal keeps to the budget, and scores just what it says,** however early the search is
  stopped. It has the same stays in the same order, and each journey has its length and is as near
  to its old dates as the new stays allow. If the trip fits the budget, a proposal is better as a
  whole, though a stay or a city may score less. If the trip is over a budget that isn't refused,
  there's always a proposal.
- **No dates within the budget beat the "Best possible",** by complete springs, then sightings, then
  fewer days, even if the trip returns to a city. That's for the same stays in the same order, with
  the same bookings and lengths of journey. Changing any of those may do better.
- **The least budget that a refusal gives is exact.** Some dates fit it, and none fit a smaller one.
- **The advice is the best of its kind,** by complete springs and then, in a tie, by sightings. No
  drag of the whole trip beats the shift that's offered, which is the shortest of its equals. Every
  extra day that fits the season and the bookings and would help is found, whatever it pushes, with
  the best first, and the page lists the first three. Each suggestion's score is that of the trip
  once it's taken.
- **A suggested extra day never lowers the trip's score.** It adds one day to one stay, on the date
  that it names, and shortens nothing. If it pushes another stay, it says so, but that stay and its
  city may score less.
- **An extra day names just the journeys that move when it's taken,** each once and in the trip's
  order. Each goes by one day: earlier if she arrives earlier, and later if she leaves later.
  Putting that into words is only tested.
- **An extra day names just the stays that would catch fewer springs,** each once and in the trip's
  order, with its score now and its score afterward.
- **No stay is lost by accident.** Adding a stay loses, reorders and shortens nothing, and removing
  one takes just it and one journey. With a new table, each stay keeps its dates and its city, and
  it's dropped only if the table lacks that city, which is then listed for the warning. That the
  remaining journeys keep their dates is only tested.
- **Adding a stay moves nothing further than it has to.** It takes its place in the route by its
  middle day, and gets one travel day right beside it. With that order and the same lengths, no old
  stay or journey could have moved less.
- **The shortcuts that work all over the page never remove or book a stay,** except as Undo or Redo.
  That Delete, Backspace and B are heard only on the selected stay and in its bar is only tested.
- The stay that's found for a day in a city's row is the one that has her there on that day, and
  none is found on any other day. That a click or Enter then selects it is only tested.
- **Starting over with the sample needs a yes to a question.** What the question says, and the
  questions about the paste box, are only tested.
- The + beside a city picks days that catch as many springs there as any others of that length.
- A chance is within one point of the true share, and is 0% or 100% only if that's exact. For
  the figure that multiplies the cities' chances, that's only tested.

## What's checked as it runs

A plan that's made or loaded has to have a date for every city in every spring, no stay in a city
that it lacks, and a possible trip. A saved one that doesn't is reported, and the sample is shown.

Removing a booked stay, or using a table that lacks its city, is refused by the page, and checked
again by the rule that would do it.

## What's only tested

- Reading a pasted table into rows, with its headings, quotation marks and limits, and turning days
  into dates and back.
- That a new stay is refused only for lack of room, or for a booking. Which booked stay is named as
  being in the way of it, or of a drag.
- That the search reaches "Best possible" on the sample, with every budget, and on 51 springs in six
  cities. Of 2,500 such tables that were generated and tried once by hand, the hardest took a third
  of the work that's allowed. The stop at eight seconds, on a slow device, is untested.
- That a slow download gets the same dates or the message about the connection, within ten seconds.
  [slow_connection.py](test/slow_connection.py) tries that on the built page, in real time, and
  needs Python and Chromium.
- Reading the budget, withdrawing a proposal, and that the page takes the one that it shows.
- That "Use free days" shows its offer and takes just that, why it's disabled, and which bookings
  leave how many days free.
- The order of suggestions, or of days for +, that are equal in every way above. How many stays an
  extra day pushes, when it's any. How many days early or late a spring is.
- All that the page draws and does: which drag or new stay each gesture asks for, its figures and
  charts, a suggestion's gain, the selection, the focus, undo, saving and two open tabs. The
  sample's expected scores were worked out apart from this program.

The scores, drags, advice, free days and page are also compared with a plain version that goes a day
at a time, in [model.tests](site/src/model.tests). Its trips lie at New Year, in April or against
30 June, and its blooms last from 1 to 14 days. The search is compared with trying all the dates,
for up to three stays in a few weeks.

## The code

It's all in site/src. These files have no vars or views:

| Files | What they hold |
|-|-|
| season, forecast, trip, plan, sample | Days, springs, trips, and what's saved |
| score, outcomes, advice, promises | The scores, the suggestions and the brief's rules |
| changes, moves | Moving, stretching, adding and removing, and what each move has to do |
| free_days | Stretching the stays over her free days, and what that gains |
| proposals, search | What may be proposed, and the search for the best dates |
| question, windows, tally, outlook, shares, cuts, translation | How the search rules dates out, and why that's safe |
| pasted, dittos, written_dates | Reading a table |
| chart, itinerary, words | Geometry and wording |

The shared state is in planner, dragging, spotlight and best_dates, and the shortcuts are in
commands. The other files are views, most with a style sheet beside them.

The page uses Stet's look, data table, undo, dialogs, toasts, tooltips, shortcuts, uploads and
icons. It leaves three parts that might seem to fit. extra/sortable puts rows in order, and
widgets/range_slider has one range that can't be moved whole, but stays have dates and push each
other. extra/zoomable pans by dragging, which here moves a stay, so the calendar scrolls instead.
