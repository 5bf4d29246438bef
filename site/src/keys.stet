// The keyboard. One list feeds both the keys and the sheet that explains them.
import widgets/shortcuts { Command }
import ./game { Phase }
import ./speaker

pub type Move = open_gate | close_gate | diesel | heaters | towel | pause | mute

pub const commands: List<Command<Move>> = [
  Command { id: :open_gate, label: "Open the gate a little", keys: "right" },
  Command { id: :close_gate, label: "Close the gate a little", keys: "left" },
  Command { id: :diesel, label: "Start or stop the diesel", keys: "d" },
  Command { id: :heaters, label: "Postpone the heaters, or let them heat", keys: "h" },
  Command { id: :towel, label: "Cover or uncover the meters", keys: "t" },
  Command { id: :mute, label: "Mute or unmute", keys: "m" },
  Command { id: :pause, label: "Pause, or carry on", keys: "p" },
]

var listener = shortcuts.Listener()

table works_on(phase: Phase, move: Move) -> Bool {
  :playing | _      => true
  :paused  | :pause => true
  _        | :mute  => true
  _        | _      => false
}

// A key that doesn't work on this screen is left to the browser, so the arrows can still scroll.
pub fn press(event: KeyEvent) {
  move = @listener.press(event, commands.filter(it => works_on(game.phase, it.id))) else return
  match move {
    :open_gate => game.open_gate()
    :close_gate => game.close_gate()
    // Holding a key keeps winding the gate, but mustn't rattle a switch.
    _ if event.repeat => {}
    :diesel => game.give(:switch_diesel)
    :heaters => game.give(:switch_heaters)
    :towel => game.move_towel()
    :mute => speaker.mute_or_unmute()
    :pause if game.phase == :paused => speaker.carry_on()
    :pause => game.pause()
  }
}
