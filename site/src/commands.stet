// The keyboard's commands.
import widgets/shortcuts { Command, Keys }
import ./address
import ./coach
import ./current
import ./dialogs
import ./easel
import ./edits { Brush }
import ./game
import ./grid { Direction }
import ./navigation
import ./sounds
import ./workshop

pub type Order =
  | step(Direction)
  | undo
  | redo
  | restart
  | hint
  | playback
  | mute
  | next_room
  | previous_room
  | choose(Brush)
  | trial
  | check
  | open(dialogs.Kind)

// The commands that the help sheet lists.
pub const listed: List<Command<Order>> = [
  Command { id: :undo, label: "Undo", keys: "z" },
  Command { id: :redo, label: "Redo", keys: "y" },
  Command { id: :restart, label: "Restart the room", keys: "r" },
  Command { id: :hint, label: "Show the next push", keys: "h" },
  Command { id: :playback, label: "Watch the solution", keys: "v" },
  Command { id: :next_room, label: "Next room", keys: "n" },
  Command { id: :previous_room, label: "Previous room", keys: "p" },
  Command { id: :open(:picker), label: "List the rooms", keys: "l" },
  Command { id: :mute, label: "Sound on or off", keys: "m" },
]

const unlisted: List<Command<Order>> = [
  Command { id: :step(:up), label: "Move up", keys: "up" },
  Command { id: :step(:left), label: "Move left", keys: "left" },
  Command { id: :step(:down), label: "Move down", keys: "down" },
  Command { id: :step(:right), label: "Move right", keys: "right" },
  Command { id: :step(:up), label: "Move up", keys: "w" },
  Command { id: :step(:left), label: "Move left", keys: "a" },
  Command { id: :step(:down), label: "Move down", keys: "s" },
  Command { id: :step(:right), label: "Move right", keys: "d" },
  Command { id: :undo, label: "Undo", keys: "mod+z" },
  Command { id: :redo, label: "Redo", keys: "mod+shift+z" },
  Command { id: :open(:help), label: "How to play", keys: "?" },
]

// The workshop's own commands.
pub const for_drafts: List<Command<Order>> = [
  Command { id: :trial, label: "Try the draft, or go back", keys: "t" },
  Command { id: :check, label: "Check the draft", keys: "c" },
]

const brushes = Brush.all.map(brush => Command {
  id: Order.choose(brush),
  label: brush.label,
  keys: Keys.of("{brush.digit()}") else panic("a digit is a key"),
})

var listener = shortcuts.Listener()

pub fn press(event: KeyEvent) {
  extras = if address.place is :workshop | :trial { for_drafts + brushes } else { [] }
  order = @listener.press(event, listed + unlisted + extras) else return
  match order {
    :next_room => navigation.go_to_next()
    :previous_room => navigation.go_to_previous()
    :open(dialog) => dialogs.open(dialog)
    :mute => sounds.toggle()
    _ if address.place == :workshop => obey_in_workshop(order)

    // A room that has been left is out of sight, so it mustn't be played.
    _ if current.is_on_screen => obey_in_room(order)
    else => return
  }
}

fn obey_in_workshop(order: Order) {
  match order {
    :step(direction) => easel.aim(direction)
    :choose(brush) => easel.take_up(brush)
    :trial => navigation.begin_trial()
    :check => workshop.check()
    :undo => workshop.undo()
    :redo => workshop.redo()
    else => return
  }
}

fn obey_in_room(order: Order) {
  match order {
    :step(direction) => game.obey(:walk([direction]))
    :undo => game.obey(:undo)
    :redo => game.obey(:redo)
    :restart => game.obey(:restart)
    :trial => navigation.end_trial()
    :hint => coach.ask()
    :playback => game.toggle_playback()
    else => return
  }
}
