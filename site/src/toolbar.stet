// The controls at the top of the page.
import icons { Icon }
import ./forecast { BloomDays, max_bloom_days }
import ./paste_dialog
import ./planner

pub view Toolbar() {
  <div class="row toolbar">
    if planner.forecast.rows.any(row => row.blooms.any(bloom => bloom.last is none)) {
      <BloomLength/>
    }
    <div class="tools">
      <button
        class="ghost icon"
        aria-label="Undo"
        data-tip="Undo"
        disabled={not planner.can_undo}
        on.click={planner.undo()}
      >
        <Icon name={icons.undo_2}/>
      </button>
      <button
        class="ghost icon"
        aria-label="Redo"
        data-tip="Redo"
        disabled={not planner.can_redo}
        on.click={planner.redo()}
      >
        <Icon name={icons.redo_2}/>
      </button>
    </div>
    <button class="primary" on.click={paste_dialog.open()}>
      <Icon name={icons.clipboard_paste}/>"Paste springs"
    </button>
  </div>
}

view BloomLength() {
  <label class="bloom-length">
    "Full bloom lasts"
    <select
      value={Int(planner.forecast.bloom_days)}
      on.change={if BloomDays.of(value) is some(days) { planner.set_bloom_days(days) }}
    >
      for days in 1..=max_bloom_days {
        <option value="{days}">{days.with_noun("day", "days")}</option>
      }
    </select>
  </label>
}
