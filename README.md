# Chasing the Blossom Front

A travel calendar for a cherry blossom observer. Paste in a set of possible springs, drag her stays
and travel days across the season, and see in how many of those springs she catches full bloom.

It's a page with no server, written in Stet. Stet's pages are experimental, and this one has been
tried only in Chromium.

    stet run --watch                    # serves it at http://127.0.0.1:8080
    stet prove --thorough               # proves its claims
    stet test --thorough --scripts      # runs its tests

## Using it

It opens on 40 made-up springs, which aren't a forecast. The plan is saved in the browser.

- **Drag** a stay, either of its ends, a travel day, or the bar for the whole trip. A stay pushes
  what's in its way, and a travel day trades days between the stays that it touches. The arrow keys
  work too, Escape calls off a drag, and the last 100 changes can be undone.
- **Add a stay** by clicking an empty day, or press + beside a city for its likeliest three days.
- **Each blossom is a spring,** with a petal for each city. Pick one to lay it over the calendar.
- **One extra day** and **Shift everything** say what would help most. Click one to take it.
- **Paste springs** takes CSV, or cells from a spreadsheet:

      Spring, Kyoto, Sendai, Hirosaki
      Warm, 3/30, 4/8, 4/21
      Cold, 4/8 to 4/14, 18 Apr, 5月1日

  A single date is the first day of full bloom, which then lasts as long as you choose at the top of
  the page. If the cities are in rows, put `City` in the top left cell. The springs needn't have
  names. If theirs look like dates, as 1-2 and 0.5 do, put `Spring` there.

## What was decided where the brief is silent

- A stay *catches* a spring if she's there on at least one day of full bloom. The trip catches it if
  she sees every city on her route. If she visits a city twice, either stay will do.
- Every spring counts equally. Ties between suggestions go to the most *sightings*, where a sighting
  is one city seen in one spring.
- There's at least one travel day between two stays. The page doesn't know how far apart cities are.
  Days that are neither a stay nor travel are free, and she doesn't observe on them.
- An extra day may push other stays along. Its suggestion says so, and counts the effect.
- The calendar runs from January to June and has no year. Pasted years are ignored, 29 February is
  read as the 28th, and 4/5 is 5 April.
- A table is taken whole or not at all, and may have up to 500 springs and 60 cities. Stays in cities
  that a new table lacks are dropped, after a warning.

## What's proved

These hold for every trip and every set of springs, whenever the calculation returns an answer.
The brief's three rules are in [promises.stet](site/src/promises.stet).

- **Whole-trip chances count complete springs.** The trip's score is just the number of springs in
  which she sees every city on the route. Catches from different springs are never put together.
- **Travel days never count.** A stay catches a spring just when one of its own days is in full
  bloom, and no trip has a day that's in both a stay and a journey.
- **Lengthening a stay never lowers its score,** nor the trip's if nothing else moves. Moving one of
  its ends out over free days always works, and moves nothing else.
- **The advice is the best of its kind.** No shift within the season beats the one that's found.
  Every extra day that would help is found, with the best first. Each suggestion's score is that of
  the trip it would make.
- A chance is within one point of the true share, and is 0% or 100% only if that's exact.

## What's only tested

- Reading a pasted table, turning its dates into each spring's blooms, and carrying stays over to it.
- Counting sightings, pushing other stays along (as an extra day may), moving a journey, and adding
  or removing a stay. Whatever those do, it's proved that the trip's days don't overlap.
- All that the page draws and does: its figures and charts, dragging, undo, saving and two open tabs.
  The sample's expected scores were worked out apart from this program.

## The code

It's all in site/src. These files have no vars or views:

| Files | What they hold |
|-|-|
| season, forecast, trip, plan, sample | Days, springs, trips, and what's saved |
| score, outcomes, advice, promises | The scores, the suggestions and the brief's rules |
| changes | Moving, stretching, adding and removing |
| pasted, written_dates | Reading a table |
| chart, itinerary, words | Geometry and wording |

The shared state is in planner, dragging and spotlight, and the shortcuts are in commands. The other
files are views, most with a style sheet beside them.

The page uses Stet's look, data table, undo, dialogs, toasts, tooltips, shortcuts, uploads and icons.
It leaves three parts that might seem to fit. extra/sortable puts rows in order, and
widgets/range_slider has one range that can't be moved whole, but stays have dates and push each
other. extra/zoomable pans by dragging, which here moves a stay, so the calendar scrolls instead.
