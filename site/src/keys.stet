// The keyboard's shortcuts, which work whenever the clock is showing.
import widgets/shortcuts { Command }
import ./game

type Shortcut = pause | speed(Int)

var listener = shortcuts.Listener()

live commands: List<Command<Shortcut>> = [
  Command { id: Shortcut.pause, label: "Pause or play", keys: "p" },
  Command { id: Shortcut.speed(1), label: "Normal speed", keys: "1" },
  Command { id: Shortcut.speed(2), label: "Double speed", keys: "2" },
  Command { id: Shortcut.speed(4), label: "Top speed", keys: "4" },
]

pub fn press(event: KeyEvent) {
  if game.phase == :morning { return }
  match @listener.press(event, @commands) {
    some(:pause) => game.toggle_pause()
    some(:speed(speed)) => game.set_speed(speed)
    none => return
  }
}
