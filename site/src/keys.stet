// The keyboard's shortcuts.
import widgets/shortcuts { Command, Listener }
import ./dialogs/modal
import ./playback { Speed }

pub type Action = toggle_clock | set_speed(Speed) | help

pub const commands: List<Command<Action>> = [
  Command { id: :toggle_clock, label: "Start or pause", keys: "p" },
  Command { id: :set_speed(:slow), label: "Slow", keys: "1" },
  Command { id: :set_speed(:usual), label: "Usual speed", keys: "2" },
  Command { id: :set_speed(:fast), label: "Fast", keys: "3" },
  Command { id: :help, label: "Help", keys: "?" },
]

var listener = Listener()

pub fn press(event: KeyEvent) {
  chosen = @listener.press(event, commands) else return
  match chosen {
    :toggle_clock => playback.toggle_clock()
    :set_speed(speed) => playback.set_speed(speed)
    :help => modal.open(:help)
  }
}
