// How the scores are counted, and the keys.
import widgets/dialog
import widgets/shortcuts
import ./commands

pub var is_open = false

pub fn open() { @is_open = true }

pub view HelpDialog() {
  <dialog.Dialog class="help" aria-label="How it works" on.close={@is_open = false}>
    <header>
      <h2>"How it works"</h2>
      <button class="small" on.click={@is_open = false}>"Close"</button>
    </header>
    <ul>
      <li>
        <b>"A stay catches a spring"</b>
        " if she's in that city on at least one day of full bloom. Every spring counts equally."
      </li>
      <li>
        <b>"The whole trip catches a spring"</b>
        " if she sees every city on her route in that same spring."
      </li>
      <li>
        <b>"Travel days and free days never count."</b>
        " There's at least one travel day between stays."
      </li>
      <li>
        <b>"A longer stay never scores less."</b>
        " But if it pushes other stays along, their scores can change."
      </li>
      <li>
        <b>"A sighting"</b>
        " is one city seen in one spring. Sightings break ties between suggestions."
      </li>
      <li>
        <b>"A booked stay"</b>
        " keeps its dates until it's unmarked. Whatever would push it stops there."
      </li>
      <li>
        <b>"The best dates"</b>
        " catch the most springs, then make the most sightings, and then take the fewest days."
      </li>
      <li>
        <b>"Use free days,"</b>
        " in the itinerary, stretches each stay that isn't booked out to the journeys on either side. No journey moves, and no score falls."
      </li>
    </ul>
    <h3>"Keys"</h3>
    <p>
      "On a stay or a travel day, "
      <kbd>"←"</kbd>
      " and "
      <kbd>"→"</kbd>
      " move it. With "
      <kbd>"Shift"</kbd>
      ", they change its length. In a city's row, they pick days, and "
      <kbd>"Enter"</kbd>
      " adds a stay there, or selects the one that she has."
    </p>
    <shortcuts.Sheet commands={commands.commands}/>
    <p>"While the focus is on the selected stay, or in its bar under the calendar:"</p>
    <shortcuts.Sheet commands={commands.stay_commands}/>
  </dialog.Dialog>
}
