// The keyboard. One list feeds both the keys and the sheet that explains them.
import widgets/shortcuts { Command }
import ./game
import ./speaker

pub type Move = open_gate | close_gate | diesel | heaters | towel | pause | mute

pub const commands: List<Command<Move>> = [
  Command { id: :open_gate, label: "Open the gate a little", keys: "right" },
  Command { id: :close_gate, label: "Close the gate a little", keys: "left" },
  Command { id: :diesel, label: "Start or stop the diesel", keys: "d" },
  Command { id: :heaters, label: "Postpone the heaters, or let them heat", keys: "h" },
  Command { id: :towel, label: "Cover or uncover the meters", keys: "t" },
  Command { id: :mute, label: "Mute or unmute", keys: "m" },
  Command { id: :pause, label: "Pause, or carry on", keys: "p" },
]

var listener = shortcuts.Listener()

pub fn press(event: KeyEvent) {
  if game.phase != :playing { return }
  move = @listener.press(event, commands) else return
  match move {
    :open_gate => game.open_gate()
    :close_gate => game.close_gate()
    // Holding a key keeps winding the gate, but mustn't rattle a switch.
    _ if event.repeat => {}
    :diesel => game.give(:switch_diesel)
    :heaters => game.give(:switch_heaters)
    :towel => game.move_towel()
    :mute => speaker.mute_or_unmute()
    :pause => game.pause()
  }
}
