// The keyboard. One list feeds both the keys of play and the sheet that explains them.
import widgets/shortcuts { Command }
import ./game { Phase }
import ./moment
import ./rules/protection { Street }
import ./speaker

// This is all that a key can do. Only the first five are moves.
pub type Shortcut =
  | open_gate
  | close_gate
  | diesel
  | heaters
  | put_back(Street)
  | towel
  | pause
  | mute
  | earlier
  | later
  | listen

pub const commands: List<Command<Shortcut>> = [
  Command { id: :open_gate, label: "Open the gate a little", keys: "right" },
  Command { id: :close_gate, label: "Close the gate a little", keys: "left" },
  Command { id: :diesel, label: "Start or stop the diesel", keys: "d" },
  Command { id: :heaters, label: "Postpone the heaters, or let them heat", keys: "h" },
  Command { id: :towel, label: "Cover or uncover the meters", keys: "t" },
  Command { id: :mute, label: "Mute or unmute", keys: "m" },
  Command { id: :pause, label: "Pause, or carry on", keys: "p" },
] + Street.all.map(put_back_command)

// A street's key is its number on the notice.
pub fn put_back_command(street: Street) -> Command<Shortcut> {
  Command { id: :put_back(street), label: "Put back {street.title}", keys: "{Int(street) + 1}" }
}

const report_commands: List<Command<Shortcut>> = [
  Command { id: :earlier, label: "Look ten seconds earlier", keys: "left" },
  Command { id: :later, label: "Look ten seconds later", keys: "right" },
  Command { id: :listen, label: "Listen from here, or stop", keys: "l" },
]

var listener = shortcuts.Listener()

// This is the screen that was up when the latest key went down.
var pressed_on = Phase.welcome

table works_on(phase: Phase, shortcut: Shortcut) -> Bool {
  :report  | :earlier or :later or :listen => true
  _        | :earlier or :later or :listen => false
  :playing | _                             => true
  :paused  | :pause                        => true
  _        | :mute                         => true
  _        | _                             => false
}

// A key that doesn't work on this screen is left to the browser, so the arrows can still scroll.
pub fn press(event: KeyEvent) {
  if not event.repeat { @pressed_on = game.phase }
  working = (commands + report_commands).filter(it => works_on(game.phase, it.id))
  shortcut = @listener.press(event, working) else return
  match shortcut {
    :open_gate => game.open_gate()
    :close_gate => game.close_gate()
    // An arrow that was winding the gate at eight o'clock mustn't carry the moment off.
    :earlier | :later if @pressed_on != :report => {}
    :earlier => moment.look_at(moment.second - moment.step)
    :later => moment.look_at(moment.second + moment.step)
    // Holding a key keeps winding the gate, but mustn't rattle a switch.
    _ if event.repeat => {}
    :diesel => game.make_move(:switch_diesel)
    :heaters => game.make_move(:switch_heaters)
    :put_back(street) => game.make_move(:put_back(street))
    :towel => game.lift_or_lower_the_towel()
    :listen => moment.listen_or_stop()
    :mute => speaker.mute_or_unmute()
    :pause if game.phase == :paused => game.carry_on()
    :pause => game.pause()
  }
}
