// The keyboard's way to make each move.
import widgets/shortcuts { Command }
import ../game
import ../rules/notebook { carried_news }
import ../rules/tower { Column }
import ../rules/week { Move }
import ../words/messages { message }
import ./controls

pub const seat_commands: List<Command<Move>> = [
  Command { id: Move.work(:lower), label: "Lower the seat", keys: "down" },
  Command { id: Move.work(:linger), label: "Linger", keys: "l" },
  Command { id: Move.work(:tap), label: "Tap", keys: "t" },
  Command { id: Move.work(:gossip), label: "Gossip", keys: "g" },
  Command { id: Move.go_home, label: "Go home", keys: "h" },
]

var listener = shortcuts.Listener()

fn commands() -> List<Command<Move>> {
  var all = copy seat_commands
  for column in Column.all {
    all.push(Command { id: Move.drop(column), label: "Column {column.letter}", keys: column.name })
  }

  for i, item in carried_news(game.week) {
    label = message(game.week, item.news)
    all.push(Command { id: Move.work(:write(item.news)), label, keys: "{i + 1}" })
  }

  all.filter(command => game.week.allows(command.id))
}

pub fn press(event: KeyEvent) {
  move = @listener.press(event, commands()) else return

  // A key that's held a little too long would otherwise spend the whole morning.
  if event.repeat { return }
  if move == :go_home { controls.go_home() } else { game.play(move) }
}
