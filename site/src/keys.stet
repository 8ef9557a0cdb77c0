// Keyboard shortcuts.
import widgets/shortcuts { Command, Listener }
import ./play

pub type Shortcut = add_to(story: Size) | put_down

pub const commands: List<Command<Shortcut>> = [
  Command { id: :add_to(0), label: "Add your card to the left story", keys: "1" },
  Command { id: :add_to(1), label: "Add it to the center story", keys: "2" },
  Command { id: :add_to(2), label: "Add it to the right story", keys: "3" },
  Command { id: :put_down, label: "Put it down", keys: "escape" },
]

var listener = Listener()

pub fn press(event: KeyEvent) {
  match @listener.press(event, commands) {
    some(:add_to(story)) => play.add_to(story)
    some(:put_down) => play.put_down()
    none => {}
  }
}
