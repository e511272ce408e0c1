// The interview: the next question, what each answer would lead to, and what comes after it.
import icons { Icon }
import widgets/shortcuts
import ../asking { Choice }
import ../clock
import ../desk
import ../impact
import ../incident { with_finding }
import ../interview { Question }
import ../keys
import ../peak
import ../report { Finding, Report }
import ../severity { level }
import ./editor
import ./time_field { TimeEntry, TimeField }

pub view Interview() {
  <section id="interview" class="panel" aria-label="Interview" tabindex="-1">
    if desk.agenda.first() is some(question) and desk.current(question.handle) is some(report) {
      <Asking question={question} report={report}/>
      if desk.agenda.size > 1 {
        <ComingUp questions={desk.agenda[1..min(4, desk.agenda.size)]}/>
      }
    } else {
      <Finished/>
    }
  </section>
}

view Asking(question: Question, report: Report) {
  live topic = question.topic
  live shows_blocked =
    @topic is :part(part) and asking.decides_blocked(part, report.handle(), desk.reports)

  <header>
    <h2>"Ask next"</h2>
    <span class="muted">{desk.open_questions.size.with_noun("unknown", "unknowns")}</span>
  </header>
  <div class="asking" aria-live="polite">
    <p class="source">
      <b>{report.title()}</b>
      if not report.summary.is_blank() { " reported: “{report.summary}”" }
    </p>
    <h3>{asking.prompt(@topic, report)}</h3>
    <p class="reason">{asking.reason(@topic, report, question.stake)}</p>
  </div>
  <div class="choices">
    // Yes and No keep the focus from one part to the next, whatever their tense.
    for choice in asking.choices(@topic, report) key (choice.keys, @topic is :part(_)) {
      <Answer choice={choice} report={report} shows_blocked={@shows_blocked}/>
    }
    if @topic == :start {
      <ExactStart key={report.handle()} report={report}/>
    }
    <button
      class="choice unsure"
      aria-label="Don't know yet"
      on.click={if event.click_count < 2 { desk.put_off_question(question.unknown()) }}
    >
      <shortcuts.KeyCaps keys={keys.put_off_keys}/>
      <b>"Don't know yet"</b>
      <span class="outcome">"It stays in the range"</span>
    </button>
  </div>
}

// The second click of a double click is ignored, or it would answer a question that's still unread.
view Answer(choice: Choice, report: Report, shows_blocked: Bool) {
  live after = with_finding(desk.reports, report.handle(), choice.finding)

  <button
    class="choice"
    aria-label={choice.label}
    on.click={if event.click_count < 2 { desk.store_finding(report.handle(), choice.finding) }}
  >
    <shortcuts.KeyCaps keys={choice.keys}/>
    <b>{choice.label}</b>
    if report.is_fixed_everywhere() {
      <OutcomeOnRecord finding={choice.finding} after={@after}/>
    } else {
      <OutcomeNow finding={choice.finding} after={@after} shows_blocked={shows_blocked}/>
    }
  </button>
}

view OutcomeNow(finding: Finding, after: [Report], shows_blocked: Bool) {
  live severity = level(after, :possible, clock.now)

  <span class="outcome">
    match finding {
      :part(_, _) => {
        "{impact.range(after, :affected).text()} affected"
        if shows_blocked {
          " " <span>"{impact.range(after, :blocked).text()} blocked"</span>
        }
      }
      :workaround(_) => "{impact.range(after, :blocked).text()} blocked"
      :start(start) => if start is some(minute) { {clock.show(minute, clock.now)} }
    }
  </span>
  <span class="severity-tag" data-severity={@severity.name}>{@severity.label}</span>
}

view OutcomeOnRecord(finding: Finding, after: [Report]) {
  live worst = peak.so_far(after, :possible, clock.now).severity
  live confirmed = peak.so_far(after, :confirmed, clock.now).severity
  live severity = level(after, :possible, clock.now)

  <span class="outcome">
    if finding is :start(some(minute)) { <span>{clock.show(minute, clock.now)}</span> " " }
    "{impact.total_range(after).text()} in total"
    if @confirmed != @worst { " " <span>"{@confirmed.label} confirmed"</span> }

    // A fixed failure can still lengthen the wait of customers whom another one harms.
    if @severity != level(desk.reports, :possible, clock.now) {
      " " <span>"{@severity.label} now"</span>
    }
  </span>
  <span class="severity-tag" data-severity={@worst.name}>"Peak {@worst.label}"</span>
}

view ExactStart(report: Report) {
  var entry = TimeEntry(:start, report)

  <TimeField report={report} entry={edit @entry}/>
}

view ComingUp(questions: [Question]) {
  <div class="coming-up">
    <p><span>"Other unknowns"</span><span>"Customers at stake"</span></p>
    <ol>
      for question in questions key (question.handle, question.topic) {
        report = desk.current(question.handle) else continue
        <li>
          <span>
            <b>{report.title()}</b>
            " {asking.prompt(question.topic, report)}"
          </span>
          <span class="number">{question.stake.with_commas()}</span>
        </li>
      }
    </ol>
  </div>
}

view Finished() {
  live left = desk.open_questions.size

  <div class="finished">
    if desk.reports.is_empty() {
      <Icon name={icons.megaphone}/>
      <h2>"Who is reporting trouble?"</h2>
      <p>
        "Add each team's report, however vague. You'll be asked about the largest unknown first."
      </p>
      <button class="primary" on.click={editor.start_adding()}>"Add the first report"</button>
    } else if @left > 0 {
      <Icon name={icons.hourglass}/>
      <h2>"{@left.with_noun("question is", "questions are")} still open"</h2>
      <p>"What nobody could answer stays in the range, and is taken at its worst."</p>
      <button class="primary" on.click={if event.click_count < 2 { desk.ask_again() }}>
        "Ask again"
      </button>
    } else {
      <Icon name={icons.clipboard_check}/>
      <h2>"There's nothing left to ask"</h2>
      <p>"The count is settled for these reports. If a team finds more, edit its report."</p>
    }
  </div>
}
