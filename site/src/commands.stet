// The keyboard's shortcuts.
import widgets/shortcuts { Command }
import ./brush { Tool, Width }
import ./editor
import ./grid { Group }
import ./painting
import ./saving
import ./stroke

pub type Action = choose_tool(Tool) | choose_width(Width) | undo | redo | drop_stroke

var listener = shortcuts.Listener()

pub live all = Group.all.map(group => Command {
  id: Action.choose_tool(:spray(group)),
  label: "Spray {saving.finished.labels.group(group)}",
  keys: "{Int(group) + 1}",
}) + fixed_commands

const fixed_commands: List<Command<Action>> = [
  Command { id: :choose_tool(:erase), label: "Erase people", keys: "e" },
  Command { id: :choose_tool(:survey(:full)), label: "Survey all of them", keys: "s" },
  Command { id: :choose_tool(:survey(:half)), label: "Survey half", keys: "h" },
  Command { id: :choose_tool(:survey(:nobody)), label: "Survey none of them", keys: "n" },
  Command { id: :choose_width(:fine), label: "Fine brush", keys: "f" },
  Command { id: :choose_width(:medium), label: "Medium brush", keys: "m" },
  Command { id: :choose_width(:broad), label: "Broad brush", keys: "b" },
  Command { id: :undo, label: "Undo", keys: "mod+z" },
  Command { id: :redo, label: "Redo", keys: "mod+shift+z" },
  Command { id: :drop_stroke, label: "Drop the stroke under way", keys: "escape" },
]

pub fn take_key(event: KeyEvent) {
  chosen = @listener.press(event, @all) else return
  match chosen {
    :choose_tool(tool) => painting.choose_tool(tool)
    :choose_width(width) => painting.choose_width(width)
    :undo => editor.undo_step()
    :redo => editor.redo_step()
    :drop_stroke => stroke.drop()
  }
}
