// The keyboard's shortcuts.
import widgets/shortcuts { Command }
import ../lab
import ../tools { Tool }

type Action = pick_up(Tool) | undo | release_or_refill | pause | fast_forward

const commands = Tool.all.map(command_for) + [
  Command { id: Action.undo, label: "Undo", keys: "mod+z" },
  Command { id: Action.release_or_refill, label: "Release or refill", keys: "r" },
  Command { id: Action.pause, label: "Pause", keys: "p" },
  Command { id: Action.fast_forward, label: "Fast forward", keys: "f" },
]

var listener = shortcuts.Listener()

pub fn key_for(tool: Tool) -> Text { "{Int(tool) + 1}" }

fn command_for(tool: Tool) -> Command<Action> {
  Command { id: Action.pick_up(tool), label: tool.title, keys: key_for(tool) }
}

pub fn press(key: KeyEvent) {
  chosen = @listener.press(key, commands) else return
  if key.repeat { return }
  match chosen {
    :pick_up(tool) => lab.pick_up(tool)
    :undo => lab.undo()
    :release_or_refill => lab.release_or_refill()
    :pause => lab.toggle_pause()
    :fast_forward => lab.toggle_speed()
  }
}
