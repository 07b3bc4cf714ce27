// The dialog in which a table of springs is pasted, checked and taken.
import icons { Icon }
import uploads
import widgets/dialog
import widgets/toasts
import ./forecast { Forecast, bloom_season }
import ./pasted { Unreadable }
import ./planner
import ./sample { sample_plan }
import ./trip { Stay }
import ./words

const problems_listed = 4

const example = """
  Spring, Kyoto, Sendai, Hirosaki
  Warm, 3/30, 4/8, 4/21
  Usual, 4/4, 4/13, 4/26
  Cold, 4/8 to 4/14, 4/18, 5/1
  """

type Reading = nothing | good(Forecast) | bad(Unreadable)

pub var is_open = false

// The draft outlasts the dialog, so that closing it by mistake loses nothing.
var draft = ""
var file_problem: Text? = none

live reading = read(@draft)

live lost_bookings = if @reading is :good(forecast) {
  planner.plan.bookings_missing_from(forecast)
} else {
  List<Stay>()
}

fn read(text: Str) -> Reading {
  if text.is_blank() { return :nothing }
  :good(pasted.read_forecast(text, planner.forecast.bloom_days) catch unreadable {
    return :bad(unreadable)
  })
}

pub fn open() { (@is_open, @file_problem) = (true, none) }

// A table that's pasted anywhere on the page lands in the dialog.
pub fn catch_paste(event: TextEvent) {
  if @is_open or event.text.lines().size < 2 { return }
  event.prevent_default()
  open()
  offer_draft(event.text)
}

fn set_draft(text: Str) { (@draft, @file_problem) = (text, none) }

// Nothing can bring back what was in the box, so all but typing in it comes this way.
action offer_draft(text: Text) {
  restart if running

  // The box shows either kind of line break in the same way.
  is_same = text.replace("\r\n", "\n") == @draft.replace("\r\n", "\n")
  if @draft.is_blank() or is_same { return set_draft(text) }

  is_agreed = await dialog.confirm(
    "Replace what's in the box?",
    detail: "The text that's there now will be lost.",
    accept: "Replace",
    decline: "Keep mine",
    is_destructive: true,
  )
  if is_agreed { set_draft(text) }
}

action open_file(file: File) {
  restart if running

  if await Files.read_text(file) is some(text) {
    offer_draft(text)
  } else {
    @file_problem =
      "That file isn't UTF-8 text. Save it as “CSV UTF-8”, or copy its cells and paste them here."
  }
}

fn take_springs() {
  :good(forecast) = @reading else return
  if not @lost_bookings.is_empty() { return }
  planner.set_plan(planner.plan.with_forecast(forecast))
  (@is_open, @draft) = (false, "")
  toasts.show("The trip is now scored against {contents(forecast)}.", kind: :success)
}

action ask_to_start_over() {
  skip if running

  is_agreed = await dialog.confirm(
    "Start over with the sample?",
    detail: "Your springs and your trip will both be replaced. Undo brings them back, until the page is reloaded.",
    accept: "Start over",
    decline: "Keep mine",
    is_destructive: true,
  )
  if is_agreed { start_over() }
}

fn start_over() {
  planner.set_plan(sample_plan)
  @is_open = false
  toasts.show("The sample is back. Undo returns to your plan.")
}

fn contents(forecast: Forecast) -> Text {
  "{forecast.rows.size.with_noun("spring", "springs")} in {forecast.cities.size.with_noun("city", "cities")}"
}

pub view PasteDialog() {
  <dialog.AlertDialog
    class="paste"
    role="dialog"
    aria-label="Paste springs"
    on.close={@is_open = false}
  >
    <form on.submit={take_springs()}>
      <h2>"Paste springs"</h2>
      <p class="muted">
        "Give each city a column and each possible spring a row. A cell is the first day of full bloom, or its first and last. Cells copied from a spreadsheet work too."
      </p>
      <uploads.DropZone on.files={if value.first() is some(file) { open_file(file) }}>
        <textarea
          aria-label="Table of springs"
          placeholder={example}
          spellcheck="false"
          wrap="off"
          autofocus
          value={@draft}
          on.input={set_draft(value)}
        ></textarea>
      </uploads.DropZone>
      <Sources/>
      <div class="verdict" role="status"><Verdict/></div>
      <footer>
        <button type="button" on.click={@is_open = false}>"Cancel"</button>
        <button
          class="primary"
          disabled={@reading is not :good(_) or not @lost_bookings.is_empty()}
        >
          "Use these springs"
        </button>
      </footer>
    </form>
  </dialog.AlertDialog>
}

view Sources() {
  <div class="row sources">
    <uploads.FileButton
      class="small"
      accept=".csv,.tsv,.txt"
      multiple={false}
      on.files={for file in value { open_file(file) }}
    >
      <Icon name={icons.file_up}/>"Open a file"
    </uploads.FileButton>
    <button
      type="button"
      class="small"
      on.click={offer_draft(pasted.write_forecast(planner.forecast))}
    >
      <Icon name={icons.pencil}/>"Edit the current springs"
    </button>
    if planner.plan != sample_plan {
      <button type="button" class="small ghost end" on.click={ask_to_start_over()}>
        "Start over with the sample"
      </button>
    }
  </div>
}

view Verdict() {
  if @file_problem is some(problem) { <p class="danger">{problem}</p> }
  match @reading {
    :nothing => <p class="muted">
      "Write dates as 3/28, 28 Mar, 2027-03-28 or 3月28日. Years are ignored."
    </p>
    :good(forecast) => <Preview forecast={forecast}/>
    :bad(unreadable) => <Refusal unreadable={unreadable}/>
  }
}

view Refusal(unreadable: Unreadable) {
  problems = unreadable.problems

  <ul class="danger">
    for i, problem in problems[..min(problems.size, problems_listed)] key i { <li>{problem}</li> }
    if problems.size > problems_listed { <li>"And {problems.size - problems_listed} more."</li> }
  </ul>
  for i, hint in unreadable.hints key i { <p>{hint}</p> }
}

view Preview(forecast: Forecast) {
  dropped = planner.plan.cities_missing_from(forecast)

  <p>
    <b class="success">"Found {contents(forecast)}"</b>
    ", in bloom {bloom_season(forecast.springs()).label()}: {words.listed(forecast.cities)}."
  </p>
  if not @lost_bookings.is_empty() {
    <p class="danger">
      "This table can't be used, since it lacks a city where a stay is booked: {planner.bookings_text(@lost_bookings)}. Add the city, or unmark the stay."
    </p>
  } else if not dropped.is_empty() {
    <p class="warning">
      "There are no dates for {words.listed(dropped)}, so she'll no longer stay there."
    </p>
  }
}
