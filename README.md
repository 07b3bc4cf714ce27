# Chasing the Blossom Front

This page helps a Japanese forecasting team plan a trip for the observer whom they send north to
record cherry trees in full bloom. Nobody knows yet when the trees will bloom, so the team pastes in
a set of possible springs, each with a bloom date for every city. They drag her stays and travel
days across a calendar, and the page shows in how many of those springs she would see every city in
full bloom. It also points out which change would help most.

It runs in the browser with no server, and saves the plan there. It's written in Stet, whose pages
are experimental, and it has been tried only in Chromium.

## Plan a first trip

1. **Start it.** Run `stet run --watch`, and open http://127.0.0.1:8080. The page opens on a sample
   trip and 40 made-up springs, which aren't a forecast.
2. **Paste springs.** Click "Paste springs", and paste this table. Each date is the first day of
   full bloom, which lasts five days unless you change that at the top of the page.

       Spring, Kyoto, Sendai
       Warm, 3/30, 4/8
       Usual, 4/4, 4/13
       Cold, 4/9, 4/19

   The page warns that she'll no longer stay in the sample's other cities. Click "Use these
   springs". That leaves her in Kyoto on 4–8 April and in Sendai on 15–18 April.
3. **Change a stay.** Each stay shows how many springs it catches, which is 1/3 for both. Drag the
   right end of Kyoto's bar a day later, to 9 April. It now shows 2/3, since it meets the cold
   spring too.
4. **Read the score.** The headline still says 33%, "Full bloom in both cities in 1 of 3 springs". A
   spring counts only if she sees every city in it, and in the cold one she leaves Sendai too soon.
5. **Take a suggestion.** "One extra day" now begins with "Sendai, leave a day later", for
   "+1 spring". Click it. She stays until 19 April, and the headline says 67%, "in 2 of 3 springs".

Undo takes back any of these changes.

## What's proved and what's only tested

The scores, the moves and the suggestions are proved right for every trip and every set of springs.
That includes the three rules of [the brief](SPEC.md): whole-trip chances count complete springs,
travel days never count, and lengthening a stay never lowers its score. The proofs are about the
answers that the page works out. Reading a table, turning a gesture into a move, and all that the
page shows and saves are only tested.

The rest of this file has every rule, by subject. **A rule is proved only if it's marked "Proved".**
The others are only tested, or are checked as the page runs where they say so.

    stet prove --thorough               # proves the claims
    stet test --thorough --scripts      # runs the tests, which need Python and Chromium

## Scores

A stay *catches* a spring if she's there on at least one day of full bloom. The trip catches it if
she sees every city on her route, and then it's *complete*. If she visits a city twice, either stay
will do. A *sighting* is one city seen in one spring. Every spring counts equally.

- **Proved:** Once a table has been read, each row becomes just one spring, with its own dates in
  each city. The trip's score is just the number of rows in which she sees every city on the route.
  Catches from different springs are never put together.
- **Proved:** A city's score is the number of rows in which she sees it, and the sightings add those
  up.
- **Proved:** A stay catches a spring just when one of its own days is in full bloom, and no day is
  in both a stay and a journey. The itinerary counts just as many observing days as her stays have.
- **Proved:** Lengthening a stay never lowers its score, even if that pushes other stays. If nothing
  else moves, it doesn't lower the trip's score, the sightings or any city's score.
- **Proved:** A chance is within one point of the true share, and is 0% or 100% only if that's
  exact. For the figure that multiplies the cities' chances, that's only tested.
- Each blossom is a spring, with a petal for each city. Pick one to lay it over the calendar, and to
  see how many days early or late it is. **Proved:** The list of cities seen, from which the petals
  are drawn, is right for each city.

## The calendar and the trip

- The calendar runs from January to June, and has no year and no 29 February. So in a leap year, a
  stay or a bloom that crosses the end of February is a day out.
- There's at least one travel day between two stays, even two in a row in one city. The page doesn't
  know how far apart cities are. Days that are neither a stay nor travel are free, and she doesn't
  observe on them.
- A trip of more than 20 stays may be slow. With 500 springs, each change takes about a second at
  20 stays, and 7 seconds at 60, as timed in a page test.
- **Proved:** The calculations that drag, add, remove or book a stay, or stretch it over free days,
  never crash. For the rest, including Best dates, that's only tested.

### Dragging

Drag a stay, either of its ends, a travel day, or the bar for the whole trip. A stay pushes what's
in its way, and a travel day trades days between the stays that it touches. Escape calls off a drag.
A move by the arrow keys, the day buttons or a suggestion counts as a drag too.

- **Proved:** A drag goes as far as it's asked, or else as far as it can. It's stopped only by the
  season's ends, by a booked stay, or where a stay or a journey would have no days left. What it
  pushes keeps its length, and goes no further than it has to. Moving a journey changes only the
  stays at its ends.
- **Proved:** Dragging an end of a stay out over free days always works unless it's booked, and
  moves nothing else.
- The pointer can only ask for the days that the calendar shows, so a long move may take several
  drags.
- The calendar and the headline follow a drag. The advice, the itinerary with its offer of free
  days, and "Spring by spring" wait until it's let go.

### Adding a stay

Click an empty day, or press + beside a city for its likeliest three days. From the keyboard, Tab to
a city's row, pick the days with the arrow keys and press Enter.

- **Proved:** The + picks days that catch as many springs there as any others of that length. Which
  of equal days it picks is only tested.
- A day on which she's already in that city selects that stay instead, and no new one is outlined
  there. Enter goes by the middle one of the three days. **Proved:** The stay that's found for a day
  is the one that has her there on that day, and none is found on any other day.
- **Proved:** A new stay takes its place in the route by its middle day, and gets one travel day
  just before it, or just after if it's the first. The rest of the trip isn't lost, reordered or
  shortened. With that order and the same lengths, no old stay or journey could have moved less, so
  one that isn't in the way doesn't move.
- The old journey to the next stay has to come after the new stay, so it's in the way if it was
  earlier.
- A new stay is refused only for lack of room in the season, or for a booking.

### Removing a stay

Press Delete, Backspace or "Remove stay". The page says what went: "Removed Kyoto, 4–8 Apr."

- **Proved:** Removing a stay takes just it and one journey.
- Delete and Backspace, like B for booking, act only while the focus is on the selected stay or in
  its bar under the calendar. **Proved:** The shortcuts that work all over the page never remove or
  book a stay, except as Undo or Redo.
- Whenever a stay goes or comes back, even by Undo or in another tab, the focus isn't handed to
  another stay or journey. It stays in or just under the calendar.

## Booked stays

Select a stay and tick "Booked", or press B. It then can't be moved, stretched, trimmed or removed
until it's unmarked.

- **Proved:** A booked stay keeps its city and its dates through any drag, new stay, removal of
  another stay, new table, proposal or use of free days. Marking one stay changes no other.
- Undo, Redo and starting over can change a booked stay, and nothing else on the page can.
- Whatever would push or trim it stops there, and the page names it once the drag is let go. A
  journey that's dragged away from it leaves free days.
- A new stay that would push it is refused, and so is a table that lacks its city. Both refusals
  name it. Removing it, or using such a table, is also checked as the page runs, by the rule that
  would do it.
- No extra day that would change it is suggested, and the whole trip can't be shifted.
- In Best dates, its days count toward the budget.
- "Use free days" doesn't stretch it. The page says how many free days that leaves, and names each
  booked stay that has any beside it.
- Bookings are saved, and can be undone. A plan that was saved before there were any has none.

## Suggestions

"One extra day" and "Shift everything" say what would help most. Click a suggestion to take it. They
are ranked by the whole trip: by complete springs and then, in a tie, by sightings.

- **Proved:** Each suggestion's score is that of the trip once it's taken. The gain that's shown
  from it, and the order of suggestions that are equal in every way given here, are only tested.

### One extra day

- **Proved:** Every extra day that fits the season and the bookings and would help is found, with
  the best first. That's so even where it costs another stay, or owes its gain to pushing one. The
  card lists the first three, and a yellow + marks the best on the calendar, which is only tested.
- **Proved:** A suggested extra day never lowers the trip's score. It adds one day to one stay, on
  the date that it names, and shortens nothing.
- **Proved:** If it pushes another stay it says so, and that stay and its city may score less. How
  many it says that it pushes is only tested.
- **Proved:** It names just the stays that would catch fewer springs, each once and in the trip's
  order, with its score now and its score afterward.
- **Proved:** It names just the journeys that would move, each once and in the trip's order. Each
  goes by one day: earlier if she arrives earlier, and later if she leaves later.
- The card words the stays first, as in "Sendai falls from 2 to 1 of 2 springs". Then come the
  journeys, by their present dates: "Moves the journey of 27 Apr a day earlier". The tip on the
  yellow + names the same stays and journeys.

### Shift everything

- **Proved:** No drag of the whole trip beats the shift that's offered, which is the shortest of its
  equals.
- The chart of shifts is scaled to its tallest bar, which has its chance above it.

## Best dates

"Best dates" takes a budget of up to 181 observing days, and proposes new dates for the stays. Best
means the most complete springs, then the most sightings, then the fewest observing days. Nothing
changes until the proposal is taken, which is one step to undo.

- The budget follows the trip's own number of days until one is typed. A typed one isn't saved.
- Every stay gets at least a day. A budget that's too small is refused, with the least that would
  do. **Proved:** That least budget is exact. Some dates fit it, and none fit a smaller one.
- **Proved:** A proposal keeps to the budget, and scores just what it says, however early the search
  is stopped. It has the same stays in the same order, and each journey has its length and is as
  near to its old dates as the new stays allow.
- **Proved:** If the trip fits the budget, only something better as a whole is proposed, though a
  stay or a city may score less. If the trip is over a budget that isn't refused, there's always a
  proposal, which may score less than the trip.
- **Proved:** No dates within the budget beat the "Best possible", even if the trip returns to a
  city. That's for the same stays in the same order, with the same bookings and lengths of journey.
  Changing any of those may do better.
- It says "Best found" if the search was cut short. That's more common for a trip that returns to a
  city several times. It reaches "Best possible" on the sample, with every budget, and on 51 springs
  in six cities. Of 2,500 such tables that were generated and tried once by hand, the hardest took a
  third of the work that's allowed.
- Among equal dates it leans toward those that a stay has now.
- Any change to the plan or the budget withdraws the proposal, and Undo doesn't bring it back.

It answers within ten seconds, and the page can be used meanwhile.

- The search stops after a fixed amount of work, so the same plan and budget get the same answer.
  That took up to four seconds in Chromium, with up to 500 springs, 60 cities and 91 stays. A device
  that's too slow for it is stopped after eight seconds, and its "Best found" may vary. That stop is
  untested.
- The search is downloaded when it's first asked for, and a slow connection never changes its dates.
  If the download leaves it no time to finish within nine seconds, the page says that it couldn't be
  loaded, and proposes nothing. A download that ends later changes nothing, and asking again then
  works. Until it ends, Chromium may make a new request wait for that same download.

## Using free days

"Use free days", in the itinerary, stretches her stays so that she observes for longer on the same
trains. It's one step to undo.

- **Proved:** Each stay that isn't booked is stretched right out to its journeys. So free days
  before a journey go to the stay that she's leaving, and those after it to the stay that she's
  reaching. Every journey keeps its dates, no travel day becomes an observing day, and the trip
  starts and ends on the same days.
- **Proved:** It never lowers the score of a stay, a city or the trip.
- **Proved:** It adds just the days that it offers, and scores just what it says. There's an offer
  whenever it would add a day, and only then.
- The offer is beside the button, with the whole trip's score now and after: "Adds 14 days: 19 → 27
  of 40 springs". If it would add no days, the button is disabled, and the page says why.
- It works even where it gains no spring, and the budget in Best dates doesn't limit it.

## Tables of springs

"Paste springs" takes CSV, or cells from a spreadsheet.

- A table is taken whole or not at all, and may have up to 500 springs and 60 cities.
- **Proved:** With a new table, each stay keeps its dates and its city. It's dropped only if the
  table lacks that city, which is then listed for the warning. That the remaining journeys keep
  their dates is only tested.
- A row of averages, such as `Mean` or `平年値`, counts as a spring like any other. So does such a
  column, if the cities are in rows. Leave it out of the table if it shouldn't.
- "Edit the current springs", opening or dropping a file, and pasting a table onto the page all ask
  before they replace what's in the paste box, unless that's blank or the same. Declining, or
  Escape, changes nothing and leaves the paste dialog open.

### Headings

Wholly empty rows and columns are left out first. Then the top left cell alone says what the first
column is, in upper or lower case.

| Top left cell | The first column is |
|-|-|
| Blank, `Spring`, `Year`, `Member`, `Run`, `Scenario`, `年` or `年度` | The springs' names, whatever they look like |
| `City`, `Station`, `都市`, `地点` or `地点名` | The cities, each with a row of its own |
| Anything else | A city, which needs a date in every row |

So a column of dates under any other heading is a city, even if they were meant as names, such as
1.1 under `Model`. If such a column has a cell that isn't a date, the table is refused, with a hint
to put `Spring` or `City` at the top left. A refused table with only one cell in its first row is
told to separate its columns with commas or tabs.

### Dates

- A cell is a date, such as 3/30, 18 Apr or 5月1日, or a range, such as 4/8 to 4/14. A single date is
  the first day of full bloom, which then lasts as long as you choose at the top of the page.
- Years are ignored, 29 February is read as the 28th, and 4/5 and 4-5 are 5 April.
- A cell has to give the first day of full bloom, so 〜4/5 and 3月〜4月 are refused.
- Two dates need a dash, 〜 or "to" between them. Each needs its month, except in a range within one
  month that's written as 4–8 Apr, 4/4-8 or 4月4日〜8日. So 4/8-4 ends before it begins, and is
  refused. Apr 4-8 is refused too, since its last number could be a year.

### Quotation marks

A cell that's only a quotation mark, as a ditto mark is, gets the table refused, with the first such
line. In a cell that doesn't begin with one, a quotation mark is an ordinary character. Any other
cell that begins with one is quoted, as in CSV, so a name can hold a separator or a line break, and
`""""` is a name that's one mark. That has two limits:

- A quoted cell runs on to the mark that closes it, even on a later line. So if a name's opening
  mark is left unclosed, and a later cell ends in one, the rows between become part of that name,
  and those springs are lost with no warning.
- An opening mark with a separator or a line break right after it is taken for a ditto mark, unless
  it's closed on the same line by a mark that doesn't stand alone. So `", and wet"` is a name, but
  `","` is refused.

## Saving, undoing and starting over

- The plan is saved in the browser, and other open tabs follow it. The last 100 changes can be
  undone, until a reload or a change in another tab.
- A plan has to have a date for every city in every spring, no stay in a city that it lacks, and a
  possible trip. That's checked as the page runs, whenever a plan is made or loaded. A saved one
  that fails is reported, and the sample is shown.
- "Start over with the sample", in the paste dialog, replaces both the springs and the trip, and can
  be undone like any change. **Proved:** It needs a yes to a question first. What the question says
  is only tested, and so is that declining it, or Escape, changes nothing and leaves the dialog
  open.

## The code

It's all in site/src. These files have no vars or views:

| Files | What they hold |
|-|-|
| season, forecast, trip, plan, sample | Days, springs, trips, and what's saved |
| score, outcomes | The scores, in all and for each spring |
| changes, new_stays | Moving, stretching, adding, removing and booking, and the best days for a new stay |
| advice, side_effects | The best shift and extra days, and what an extra day does to the rest of the trip |
| free_days | Stretching the stays over her free days, and what that gains |
| proposals, search, timed_search | What may be proposed, the search for the best dates, and its time limits |
| question, windows, tally, outlook, shares, cuts | How the search rules dates out |
| promises, moves, translation | Nothing that runs: the brief's rules, what each move has to do, and why the search overlooks no trip |
| pasted, dittos, written_dates | Reading a table |
| chart, itinerary, words | Geometry and wording |

These have the page's state and views, and most of the views have a style sheet beside them:

| Files | What they hold |
|-|-|
| planner, dragging, spotlight, best_dates | The shared state: the plan and its history, the drag, the spring on show, and the proposal |
| commands | The keyboard's shortcuts |
| app, toolbar, help, paste_dialog | The page as a whole, its controls and its dialogs |
| calendar, lanes, blocks, inspector | The calendar, its rows, its stays and journeys, and the bar under it |
| summary, flower, suggestions | The headline, the blossoms and the cards of advice |
| best_dates_panel, itinerary_panel, springs_table | The panels below the calendar |

The page uses Stet's look, data table, undo, dialogs, toasts, tooltips, shortcuts, uploads and
icons. It leaves three parts that might seem to fit. extra/sortable puts rows in order, and
widgets/range_slider has one range that can't be moved whole, but stays have dates and push each
other. extra/zoomable pans by dragging, which here moves a stay, so the calendar scrolls instead.

### The tests

A file's tests are beside it, and what they share is in helpers.tests and page_helpers.tests. The
sample's expected scores were worked out apart from this program. The first trip above is a test in
[app.tests](site/src/app.tests).

The scores, drags, advice and free days are also compared with a plain version that goes a day at a
time, in [model.tests](site/src/model.tests), and so is the page, in
[whole_page.tests](site/src/whole_page.tests). The trips for that lie at New Year, in April or
against 30 June, and the blooms last from 1 to 14 days. The search is compared with trying all the
dates, for up to three stays in a few weeks.
[slow_connection.py](test/slow_connection.py) tries slow downloads on the built page, in real time.
