// The keyboard's shortcuts, which work whenever the clock is showing.
import widgets/shortcuts { Command }
import ./state/following
import ./state/game
import ./state/playback

type Shortcut = pause | speed(Int) | next_person | previous_person

var listener = shortcuts.Listener()

live commands: List<Command<Shortcut>> = [
  Command { id: Shortcut.pause, label: "Pause or play", keys: "p" },
  Command { id: Shortcut.speed(1), label: "Normal speed", keys: "1" },
  Command { id: Shortcut.speed(2), label: "Double speed", keys: "2" },
  Command { id: Shortcut.speed(4), label: "Top speed", keys: "4" },
  Command { id: Shortcut.next_person, label: "Follow the next person", keys: "n" },
  Command { id: Shortcut.previous_person, label: "Go back a person", keys: "b" },
]

pub fn press(event: KeyEvent) {
  if game.is_morning { return }
  match @listener.press(event, @commands) {
    some(:pause) => playback.toggle_pause()
    some(:speed(speed)) => playback.set_speed(speed)
    some(:next_person) => following.follow_next(is_leftward: false)
    some(:previous_person) => following.follow_next(is_leftward: true)
    none => return
  }
}
