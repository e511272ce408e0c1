// The dialogs in which a report is added, and in which any of its answers can be changed.
import widgets/dialog
import ../clock
import ../customers { Region }
import ../desk
import ../impact
import ../report {
  Answer, Handle, Part, Report, Workaround, feature_parts, region_parts, version_parts,
}
import ../severity { level }
import ./time_field { Occasion, TimeEntry, TimeField, occasions, order_of_use }
import ./warnings { Warnings }

type Open = nothing | adding | editing(Handle)

var shown = Open.nothing

pub fn start_adding() { @shown = :adding }

pub fn open(handle: Handle) {
  desk.end_typing()
  @shown = :editing(handle)
}

fn close() { @shown = :nothing }

// Another tab may withdraw or replace the report that's being edited here.
task close_when_gone {
  run while @shown is :editing(handle) and desk.current(handle) is none

  close()
}

pub view ReportDialogs() {
  match @shown {
    :nothing => {}
    :adding => <NewReport/>
    :editing(handle) => if desk.current(handle) is some(report) {
      <Editor key={handle} report={report}/>
    }
  }
}

view NewReport() {
  var team = ""
  var summary = ""

  <dialog.Dialog aria-label="New report" on.close={close()}>
    <form
      on.submit={if not @team.is_blank() { open(desk.add_report(@team.trim(), @summary.trim())) }}
    >
      <h2>"New report"</h2>
      <label>
        "Team" <input autofocus placeholder="Payments" value={edit @team}/>
      </label>
      <label>
        "What they see"
        <input placeholder="Card payments time out." value={edit @summary}/>
      </label>
      <p class="muted">
        "Every answer starts as unknown, so the report counts at its worst until you narrow it down."
      </p>
      <footer>
        <button type="button" on.click={close()}>"Cancel"</button>
        <button class="primary" disabled={@team.is_blank()}>"Add report"</button>
      </footer>
    </form>
  </dialog.Dialog>
}

// Each answer takes effect as it's given, so that its effect on the verdict can be seen. Only a
// time waits, for its own button or Done, since one that's half typed can look like a real time.
view Editor(report: Report) {
  var entries = Map.of(occasions, it => (it, TimeEntry(it, report)))

  fn finish() {
    for occasion in order_of_use(@entries[:start], report) {
      // Each time that's used moves the limits of the next, and `report` is only what was drawn.
      current = desk.current(report.handle()) else break
      if not @entries[occasion].is_pending or not occasion.applies_to(current) { continue }
      at = @entries[occasion].take_time(current, clock.now) else {
        Window.scroll_into_view(id_of(occasion))
        return
      }

      occasion.record(report.handle(), at)
    }

    close()
  }

  <dialog.Sheet side={:right} class="editor" aria-label="Edit report" on.close={close()}>
    <Summary handle={report.handle()} on.done={finish()}/>
    <div class="notes">
      <label>
        "Team"
        <input value={report.team} on.input={desk.write(report.handle(), :team, value)}/>
      </label>
      <label>
        "What they see"
        <input value={report.summary} on.input={desk.write(report.handle(), :summary, value)}/>
      </label>
    </div>
    <p class="scope">
      "“Working” means that it never failed in this report. A recovery is a fix, which you mark below. "
      "Answer for this failure alone. “Working” here doesn't overrule another team's report."
    </p>
    <Parts noun="features" parts={feature_parts} report={report}/>
    <Parts noun="regions" parts={region_parts} report={report}/>
    <Parts noun="versions" parts={version_parts} report={report}/>
    <Start report={report} entry={edit @entries[:start]}/>
    <WorkaroundFields report={report} entry={edit @entries[:workaround]}/>
    <section class="fixes">
      <div class="heading">
        <h3>"Is it fixed?"</h3>
        <span class="muted">"A failure that returns is a new report."</span>
      </div>
      if Occasion.fix_everywhere.applies_to(report) {
        <div id={id_of(:fix_everywhere)} class="fix">
          <span class="heading">
            if report.has_fix() { "Everywhere else" } else { "Everywhere" }
          </span>
          <TimeField report={report} entry={edit @entries[:fix_everywhere]}/>
        </div>
      }
      for region in Region.all {
        if report.needs_fix(region) or report.fixes.has(region) {
          <RegionFix region={region} report={report} entry={edit @entries[:fix(region)]}/>
        }
      }
    </section>
    <button class="ghost danger withdraw" on.click={withdraw(report.handle())}>
      "Withdraw this report"
    </button>
  </dialog.Sheet>
}

fn id_of(occasion: Occasion) -> HtmlName {
  match occasion {
    :start => "start"
    :workaround => "workaround"
    :fix(region) => "fix-{region.name}"
    :fix_everywhere => "fix-everywhere"
  }
}

fn withdraw(handle: Handle) {
  desk.withdraw(handle)
  close()
}

// The sheet covers the verdict, so this repeats it.
view Summary(handle: Handle, on.done) {
  live severity = level(desk.reports, :possible, clock.now)

  // After a fix, "in all" would be taken for the record's total.
  live scope = if desk.reports.any(report => report.has_fix()) { "now" } else { "in all" }

  <div class="summary">
    if desk.is_resolved {
      <span class="severity-tag resolved">"Resolved"</span>
    } else {
      <span class="severity-tag" data-severity={@severity.name}>{@severity.label}</span>
    }
    <span class="total">"{impact.range(desk.reports, :affected).text()} affected {@scope}"</span>
    <button class="primary small" on.click={on.done()}>"Done"</button>
    <Warnings editing={handle}/>
  </div>
}

table answer_label(answer: Answer) -> Str {
  :failing => "Failing"
  :unknown => "Unknown"
  :working => "Working"
}

view Parts(noun: Str, parts: [Part], report: Report) {
  live has_unknowns = parts.any(part => report.answer(part) == :unknown)

  <section>
    <div class="heading">
      <h3>"Which {noun}?"</h3>
      <span class="muted">"The rest are"</span>
      for answer in [Answer.failing, Answer.working] {
        <button
          class="link"
          aria-label="The rest of the {noun} are {answer.name}"
          disabled={not @has_unknowns}
          on.click={desk.record_rest(report.handle(), parts, answer)}
        >
          {answer.name}
        </button>
      }
    </div>
    for part in parts key part {
      <div class="line">
        <span>{part.label()}</span>
        <div class="segmented" role="group" aria-label={part.label()}>
          for answer in Answer.all {
            <button
              data-answer={answer.name}
              aria-label="{part.label()} is {answer.name}"
              aria-pressed={report.answer(part) == answer}
              on.click={desk.record(report.handle(), :part(part, answer))}
            >
              {answer_label(answer)}
            </button>
          }
        </div>
      </div>
    }
  </section>
}

view Start(report: Report, edit entry: TimeEntry) {
  // This also drops a time that was typed before it, or Done would bring that back.
  fn mark_unknown() {
    @entry = TimeEntry(:start, report)
    desk.record(report.handle(), :start(none))
  }

  <section id={id_of(:start)}>
    <div class="heading">
      <h3>"Since when?"</h3>
      if report.started_at is some(start) {
        <span class="start">{clock.show(start, clock.now)}</span>
        <button class="link" on.click={mark_unknown()}>"Mark as unknown"</button>
      } else {
        <span class="start muted">"Unknown"</span>
      }
    </div>
    <TimeField report={report} entry={edit @entry}/>
  </section>
}

table workaround_label(workaround: Workaround) -> Str {
  :unavailable => "None"
  :unknown     => "Unknown"
  :available   => "Available"
}

view WorkaroundFields(report: Report, edit entry: TimeEntry) {
  fn take_back_time() {
    @entry = TimeEntry(:workaround, report)
    desk.record_remedy(report.handle(), :workaround_found(none))
  }

  <section id={id_of(:workaround)}>
    <div class="line">
      <h3>"Any workaround?"</h3>
      <div class="segmented" role="group" aria-label="Workaround">
        for workaround in Workaround.all {
          <button
            data-answer={workaround.name}
            aria-label="Workaround: {workaround_label(workaround)}"
            aria-pressed={report.workaround == workaround}
            on.click={desk.record(report.handle(), :workaround(workaround))}
          >
            {workaround_label(workaround)}
          </button>
        }
      </div>
    </div>
    if report.workaround == :available {
      <label>
        "What customers should do"
        <input
          aria-label="What customers should do"
          value={report.advice}
          on.input={desk.write(report.handle(), :advice, value)}
        />
        <small>"This goes into the public message word for word."</small>
      </label>
      <div class="heading">
        if report.workaround_at is some(found) {
          <span class="found">"There was none until {clock.show(found, clock.now)}."</span>
          <button class="link" on.click={take_back_time()}>"It was always there"</button>
        } else {
          <span class="found muted">"It was always there, unless you say when it was found."</span>
        }
      </div>
      <TimeField report={report} entry={edit @entry}/>
    }
  </section>
}

view RegionFix(region: Region, report: Report, edit entry: TimeEntry) {
  fn take_back() {
    @entry = TimeEntry(:fix(region), report)
    desk.record_remedy(report.handle(), :fix(region, none))
  }

  <div id={id_of(:fix(region))} class="fix">
    <div class="heading">
      <span class="state">
        {region.label}
        if report.fixed_at(region) is some(at) {
          ": " <b class="success">"fixed at {clock.show(at, clock.now)}"</b>
        } else if report.fixes.has(region) {
          ": its fix is ignored while it's marked as working"
        }
      </span>
      if report.fixes.has(region) {
        <button
          class="link"
          aria-label="Take back the fix in {region.label}"
          on.click={take_back()}
        >
          "Take back"
        </button>
      }
    </div>
    if Occasion.fix(region).applies_to(report) { <TimeField report={report} entry={edit @entry}/> }
  </div>
}
