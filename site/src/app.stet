import icons { Icon }
import widgets/toasts
import widgets/tooltips
import ./calendar { Calendar }
import ./commands
import ./inspector { Inspector }
import ./planner
import ./suggestions { ExtraDayCard, ShiftCard }
import ./summary { Summary }

view Page() {
  <main on.keydown={commands.press(event)}>
    <header class="masthead">
      <hgroup>
        <h1>"Chasing the Blossom Front"</h1>
        <p>"Plan one trip north, and see how it fares in every spring that might come."</p>
      </hgroup>
      <div class="row">
        <button
          class="ghost icon"
          aria-label="Undo"
          data-tip="Undo"
          disabled={not planner.can_undo}
          on.click={planner.undo()}
        >
          <Icon name={icons.undo_2}/>
        </button>
        <button
          class="ghost icon"
          aria-label="Redo"
          data-tip="Redo"
          disabled={not planner.can_redo}
          on.click={planner.redo()}
        >
          <Icon name={icons.redo_2}/>
        </button>
      </div>
    </header>
    <div class="cards">
      <Summary/>
      <ExtraDayCard/>
      <ShiftCard/>
    </div>
    <section class="panel planner" aria-label="Calendar">
      <Calendar/>
      <Inspector/>
    </section>
    <toasts.ToastList/>
    <tooltips.Tooltips/>
  </main>
}
