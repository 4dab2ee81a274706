// The keyboard's shortcuts.
import widgets/shortcuts { Command }
import ./session
import ./timeline { Step }

pub type Action = step(Step) | start_over | hint | put_down

pub const all: List<Command<Action>> = [
  Command { id: :step(:back), label: "Back", keys: "left" },
  Command { id: :step(:forward), label: "Forward", keys: "right" },
  Command { id: :step(:undo), label: "Undo", keys: "u" },
  Command { id: :step(:redo), label: "Redo", keys: "y" },
  Command { id: :start_over, label: "Start over", keys: "r" },
  Command { id: :hint, label: "Hint", keys: "h" },
  Command { id: :put_down, label: "Put a piece down, or skip the trades", keys: "escape" },
]

var listener = shortcuts.Listener()

pub fn press(event: KeyEvent) {
  pressed = @listener.press(event, all) else return
  session.forget_bad_link()
  match pressed {
    :step(step) => session.take_step(step)
    :start_over => session.start_over()
    :hint => session.ask_for_hint()
    :put_down => {
      session.put_down()
      session.skip_trades()
    }
  }
}
