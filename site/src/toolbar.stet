// The controls at the top of the page.
import icons { Icon }
import ./forecast { BloomDays, max_bloom_days }
import ./help
import ./paste_dialog
import ./planner

pub view Toolbar() {
  <div class="row toolbar">
    if planner.forecast.rows.any(row => row.blooms.any(bloom => bloom.last is none)) {
      <BloomLength/>
    }
    <div class="tools">
      <Tool label="Undo" disabled={not planner.can_undo} on.click={planner.undo()}>
        <Icon name={icons.undo_2}/>
      </Tool>
      <Tool label="Redo" disabled={not planner.can_redo} on.click={planner.redo()}>
        <Icon name={icons.redo_2}/>
      </Tool>
      <Tool label="How it works" on.click={help.open()}>
        <Icon name={icons.circle_question_mark}/>
      </Tool>
    </div>
    <button class="primary" on.click={paste_dialog.open()}>
      <Icon name={icons.clipboard_paste}/>"Paste springs"
    </button>
  </div>
}

view Tool(label: Str, children: view(), ...button) {
  <button class="ghost icon" aria-label={label} data-tip={label} ...>children()</button>
}

view BloomLength() {
  <label class="bloom-length">
    "Full bloom lasts"
    <select
      value={Int(planner.forecast.bloom_days)}
      on.change={if BloomDays.of(value) is some(days) { planner.set_bloom_days(days) }}
    >
      for days in 1..=max_bloom_days {
        <option value="{days}">{days.with_noun("day", "days")}</option>
      }
    </select>
  </label>
}
