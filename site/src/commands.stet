// The keyboard's shortcuts.
import widgets/shortcuts { Command }
import ./dragging
import ./help
import ./planner
import ./spotlight

pub type Action = undo | redo | remove | book | earlier_spring | later_spring | escape | help

pub const commands: List<Command<Action>> = [
  Command { id: Action.undo, label: "Undo", keys: "mod+z" },
  Command { id: Action.redo, label: "Redo", keys: "mod+shift+z" },
  Command { id: Action.remove, label: "Remove the selected stay", keys: "delete" },
  Command { id: Action.book, label: "Mark the selected stay as booked, or unmark it", keys: "b" },
  Command { id: Action.earlier_spring, label: "Show an earlier spring", keys: "[" },
  Command { id: Action.later_spring, label: "Show a later spring", keys: "]" },
  Command { id: Action.escape, label: "Call off a drag, or clear the selection", keys: "escape" },
  Command { id: Action.help, label: "Show this help", keys: "?" },
]

var listener = shortcuts.Listener()

pub fn press(event: KeyEvent) {
  // These keys are heard all over the page, where a stay that's selected may be out of sight.
  claim planner.remove_stay never called and planner.toggle_booked never called

  // This is the key that a Mac calls Delete.
  if event.key == "Backspace" and not event.in_text_field { return remove_selected_stay() }
  chosen = @listener.press(event, commands) else return
  match chosen {
    :undo => planner.undo()
    :redo => planner.redo()
    :remove => remove_selected_stay()
    :book => if selected_stay() is some(at) { planner.toggle_booked(at) }
    :earlier_spring => spotlight.step(-1)
    :later_spring => spotlight.step(1)
    :escape => back_out()
    :help => help.open()
  }
}

fn remove_selected_stay() {
  if selected_stay() is some(at) { planner.remove_stay(at) }
}

fn selected_stay() -> Size? {
  at = try planner.selected
  if planner.trip.blocks[at].activity == :travel { none } else { at }
}

fn back_out() {
  if dragging.is_dragging { return dragging.cancel() }
  planner.select(none)
  spotlight.clear()
}
