// The keyboard shortcuts, so that the interview can be run during a call.
import widgets/shortcuts { Command }
import ./asking
import ./desk
import ./interview { Unknown }
import ./report { Finding, Handle }

pub const put_off_keys = "d"

type Move = answer(Handle, Finding) | put_off(Unknown) | undo | redo

var listener = shortcuts.Listener()

pub fn press(stroke: KeyEvent) {
  // A key that's held down would answer one question after another.
  if stroke.repeat { return }
  move = @listener.press(stroke, commands()) else return
  match move {
    :answer(handle, finding) => desk.store_finding(handle, finding)
    :put_off(unknown) => desk.put_off_question(unknown)
    :undo => desk.step_back()
    :redo => desk.step_forward()
  }
}

fn commands() -> List<Command<Move>> {
  var all: List<Command<Move>> = [
    Command { id: :undo, label: "Undo", keys: "mod+z" },
    Command { id: :redo, label: "Redo", keys: "mod+shift+z" },
  ]
  question = desk.agenda.first() else return all
  report = desk.current(question.handle) else return all
  all.push(Command {
    id: :put_off(question.unknown()),
    label: "Don't know yet",
    keys: put_off_keys,
  })

  for choice in asking.choices(question.topic, report) {
    all.push(Command {
      id: :answer(report.handle(), choice.finding),
      label: choice.label,
      keys: choice.keys,
    })
  }

  all
}
