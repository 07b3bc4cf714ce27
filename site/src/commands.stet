// The keyboard's shortcuts.
import widgets/shortcuts { Command }
import ./dragging
import ./help
import ./planner
import ./spotlight

pub type Action = undo | redo | earlier_spring | later_spring | escape | help

pub const commands: List<Command<Action>> = [
  Command { id: Action.undo, label: "Undo", keys: "mod+z" },
  Command { id: Action.redo, label: "Redo", keys: "mod+shift+z" },
  Command { id: Action.earlier_spring, label: "Show an earlier spring", keys: "[" },
  Command { id: Action.later_spring, label: "Show a later spring", keys: "]" },
  Command { id: Action.escape, label: "Call off a drag, or clear the selection", keys: "escape" },
  Command { id: Action.help, label: "Show this help", keys: "?" },
]

pub type StayAction = remove | book

pub const stay_commands: List<Command<StayAction>> = [
  Command { id: StayAction.remove, label: "Remove it", keys: "delete" },
  Command { id: StayAction.book, label: "Mark it as booked, or unmark it", keys: "b" },
]

var listener = shortcuts.Listener()

pub fn press(event: KeyEvent) {
  // These keys are heard all over the page, where a stay that's selected may be out of sight.
  // So apart from Undo and Redo, they make no change to the plan.
  claim planner.remove_stay never called and planner.toggle_booked never called
  claim planner.set_plan never called

  chosen = @listener.press(event, commands) else return
  match chosen {
    :undo => planner.undo()
    :redo => planner.redo()
    :earlier_spring => spotlight.step(-1)
    :later_spring => spotlight.step(1)
    :escape => back_out()
    :help => help.open()
  }
}

// For a key that's pressed on the block at this position, or in its bar under the calendar.
pub fn press_on_block(at: Size, event: KeyEvent) {
  if planner.selected != at or planner.trip.blocks[at].activity == :travel { return }

  // This is the key that a Mac calls Delete.
  if event.key == "Backspace" { return planner.remove_stay(at) }
  chosen = @listener.press(event, stay_commands) else return
  match chosen {
    :remove => planner.remove_stay(at)
    :book => planner.toggle_booked(at)
  }
}

fn back_out() {
  if dragging.is_dragging { return dragging.cancel() }
  planner.select(none)
  spotlight.clear()
}
