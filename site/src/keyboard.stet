// Keyboard shortcuts.
import widgets/shortcuts { Command }
import ./game
import ./rules/pose { Joint }

pub type Action = click(Joint) | peek | take_back | turn(degrees: F64)

pub const commands: List<Command<Action>> = [
  Command { id: :click(:spine), label: "Bend the spine", keys: "1" },
  Command { id: :click(:left_elbow), label: "Bend the left elbow", keys: "2" },
  Command { id: :click(:right_elbow), label: "Bend the right elbow", keys: "3" },
  Command { id: :click(:left_hip), label: "Bend the left hip", keys: "4" },
  Command { id: :click(:right_hip), label: "Bend the right hip", keys: "5" },
  Command { id: :click(:left_knee), label: "Bend the left knee", keys: "6" },
  Command { id: :click(:right_knee), label: "Bend the right knee", keys: "7" },
  Command { id: :peek, label: "Drop the curtain, or peek", keys: "p" },
  Command { id: :take_back, label: "Undo", keys: "mod+z" },
  Command { id: :turn(-20.0), label: "Turn the mannequin left", keys: "a" },
  Command { id: :turn(20.0), label: "Turn the mannequin right", keys: "d" },
]

var listener = shortcuts.Listener()

pub fn press(event: KeyEvent) {
  chosen = @listener.press(event, commands) else return

  // A key that's held down would otherwise use up every peek.
  if event.repeat and chosen is not :turn(_) { return }
  match chosen {
    :click(joint) => game.click(joint)
    :peek => if game.round.phase == :studying { game.start_building() } else { game.peek() }
    :take_back => game.take_back()
    :turn(degrees) => game.turn(degrees)
  }
}
