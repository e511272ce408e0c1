// The top of the page: what it's for, and the commands that apply to the whole incident.
import icons { Icon }
import widgets/dialog
import ../desk
import ../incident { Incident }

pub view Masthead() {
  <header>
    <hgroup>
      <h1><Icon name={icons.siren}/>"How serious is this incident?"</h1>
      <p>
        if desk.is_drill {
          <span class="badge primary">"Drill"</span>
          " Several teams at Tiffin, a made-up food app, report trouble at once. You're in charge."
        } else {
          "Reports are matched against the customers of Tiffin, a made-up food app."
        }
      </p>
    </hgroup>
    <div class="commands">
      <button
        class="ghost icon"
        aria-label="Undo"
        data-tip="Undo"
        data-tip-keys="Ctrl+Z"
        disabled={not desk.can_undo}
        on.click={desk.step_back()}
      >
        <Icon name={icons.undo_2}/>
      </button>
      <button
        class="ghost icon"
        aria-label="Redo"
        data-tip="Redo"
        data-tip-keys="Ctrl+Shift+Z"
        disabled={not desk.can_redo}
        on.click={desk.step_forward()}
      >
        <Icon name={icons.redo_2}/>
      </button>
      <button class="ghost" on.click={if await may_replace() { desk.run_drill() }}>
        if desk.is_drill { "Restart the drill" } else { "Run the drill" }
      </button>
      <button on.click={if await may_replace() { desk.start_over(Incident()) }}>
        "New incident"
      </button>
    </div>
  </header>
  if desk.is_unreadable {
    <p class="alert warning" role="alert">
      "The saved incident couldn't be read, so this is the drill."
    </p>
  }
}

fn may_replace() -> Bool {
  not desk.has_work
    or await dialog.confirm(
      "Put this incident away?",
      detail: "Its reports and answers will be cleared.",
      accept: "Clear it",
      is_destructive: true,
    )
}
