import widgets/dialog
import widgets/toasts
import widgets/tooltips
import ./best_dates_panel { BestDatesPanel }
import ./calendar { Calendar }
import ./commands
import ./help { HelpDialog }
import ./inspector { Inspector }
import ./itinerary_panel { ItineraryPanel }
import ./paste_dialog { PasteDialog }
import ./planner
import ./springs_table { SpringsTable }
import ./suggestions { ExtraDayCard, ShiftCard }
import ./summary { Summary }
import ./toolbar { Toolbar }

// Undo doesn't outlast a reload, so nothing on the page starts over without a yes.
claim before paste_dialog.start_over() { dialog.confirm returned true }

view Page() {
  <main on.keydown={commands.press(event)} on.paste={paste_dialog.catch_paste(event)}>
    <header class="masthead">
      <hgroup>
        <h1>"Chasing the Blossom Front"</h1>
        <p>
          "Plan one trip north, and try it in every spring that might come."
          if planner.is_sample { " " <span class="badge primary">"Made-up sample"</span> }
        </p>
      </hgroup>
      <Toolbar/>
    </header>
    if planner.is_unreadable {
      <p class="alert warning" role="alert">
        "The plan that was saved in this browser can't be read, so this is the sample."
      </p>
    }
    <div class="cards">
      <Summary/>
      <ExtraDayCard/>
      <ShiftCard/>
    </div>
    <section class="panel planner" aria-label="Calendar">
      <Calendar/>
      <Inspector/>
    </section>
    <BestDatesPanel/>
    <div class="details">
      <ItineraryPanel/>
      <SpringsTable/>
    </div>
    if paste_dialog.is_open { <PasteDialog/> }
    if help.is_open { <HelpDialog/> }
    <dialog.ConfirmDialog/>
    <toasts.ToastList/>
    <tooltips.Tooltips/>
  </main>
}
