// The dialogs in which a report is added, and in which any of its answers can be changed.
import widgets/dialog
import ../clock
import ../customers { Region }
import ../desk
import ../impact
import ../report { Answer, Handle, PartList, Report, Workaround }
import ../severity { level }
import ../timing { Occasion, occasions }
import ./time_field { TimeEntry, TimeField, use_typed_times }
import ./warnings { Warnings }

type Open = nothing | adding | editing(Handle)

var shown = Open.nothing

pub fn start_adding() { @shown = :adding }

pub fn open(handle: Handle) {
  desk.end_typing()
  @shown = :editing(handle)
}

fn close() { @shown = :nothing }

// Another tab may withdraw or replace the report that's being edited here.
task close_when_gone {
  run while @shown is :editing(handle) and desk.current(handle) is none

  close()
}

pub view ReportDialogs() {
  match @shown {
    :nothing => {}
    :adding => <NewReport/>
    :editing(handle) => if desk.current(handle) is some(report) {
      <Editor key={handle} report={report}/>
    }
  }
}

view NewReport() {
  var team = ""
  var summary = ""

  <dialog.Dialog aria-label="New report" on.close={close()}>
    <form
      on.submit={if not @team.is_blank() { open(desk.add_report(@team.trim(), @summary.trim())) }}
    >
      <h2>"New report"</h2>
      <label>
        "Team" <input autofocus placeholder="Payments" value={edit @team}/>
      </label>
      <label>
        "What they see"
        <input placeholder="Card payments time out." value={edit @summary}/>
      </label>
      <p class="muted">
        "Every answer starts as unknown, so the report counts at its worst until you narrow it down."
      </p>
      <footer>
        <button type="button" on.click={close()}>"Cancel"</button>
        <button class="primary" disabled={@team.is_blank()}>"Add report"</button>
      </footer>
    </form>
  </dialog.Dialog>
}

// Each answer takes effect as it's given, so that its effect on the verdict can be seen. Only a
// time waits, for its own button or Done, since one that's half typed can look like a real time.
view Editor(report: Report) {
  var entries = Map.of(occasions, it => (it, TimeEntry(it, report)))

  fn finish() {
    // The compiler won't lend a var to code that changes the desk, so this lends a copy.
    var typed = copy @entries
    refused = use_typed_times(edit typed, report)
    @entries = typed
    if refused is some(occasion) { Window.scroll_into_view(id_of(occasion)) } else { close() }
  }

  <dialog.Sheet side={:right} class="editor" aria-label="Edit report" on.close={close()}>
    <Summary handle={report.handle()} on.done={finish()}/>
    <div class="notes">
      <label>
        "Team"
        <input value={report.team} on.input={desk.write(report.handle(), :team, value)}/>
      </label>
      <label>
        "What they see"
        <input value={report.summary} on.input={desk.write(report.handle(), :summary, value)}/>
      </label>
    </div>
    <p class="scope">
      "“Working” means that it never failed in this report. A recovery is a fix, which you mark below. "
      "Answer for this failure alone. “Working” here doesn't overrule another team's report."
    </p>
    for list in PartList.all { <Parts list={list} report={report}/> }
    <Start report={report} entry={edit @entries[:start]}/>
    <WorkaroundFields report={report} entry={edit @entries[:workaround]}/>
    <Fixes report={report} entries={edit @entries}/>
    <button class="ghost danger withdraw" on.click={withdraw(report.handle())}>
      "Withdraw this report"
    </button>
  </dialog.Sheet>
}

fn id_of(occasion: Occasion) -> HtmlName {
  match occasion {
    :start => "start"
    :workaround => "workaround"
    :fix(region) => "fix-{region.name}"
    :fix_everywhere => "fix-everywhere"
  }
}

fn withdraw(handle: Handle) {
  desk.withdraw(handle)
  close()
}

// The sheet covers the verdict, so this repeats it.
view Summary(handle: Handle, on.done) {
  live severity = level(desk.reports, :possible, clock.now)

  // After a fix, "in all" would be taken for the record's total.
  live scope = if desk.reports.any(report => report.has_fix()) { "now" } else { "in all" }

  <div class="summary">
    if desk.is_resolved {
      <span class="severity-tag resolved">"Resolved"</span>
    } else {
      <span class="severity-tag" data-severity={@severity.name}>{@severity.label}</span>
    }
    <span class="total">"{impact.range(desk.reports, :affected).text()} affected {@scope}"</span>
    <button class="primary small" on.click={on.done()}>"Done"</button>
    <Warnings editing={handle}/>
  </div>
}

table answer_label(answer: Answer) -> Str {
  :failing => "Failing"
  :unknown => "Unknown"
  :working => "Working"
}

view Parts(list: PartList, report: Report) {
  live has_unknowns = list.parts.any(part => report.answer(part) == :unknown)

  <section>
    <div class="heading">
      <h3>"Which {list.name}?"</h3>
      <span class="muted">"The rest are"</span>
      for answer in [Answer.failing, Answer.working] {
        <button
          class="link"
          aria-label="The rest of the {list.name} are {answer.name}"
          disabled={not @has_unknowns}
          on.click={desk.fill_in_rest(report.handle(), list.parts, answer)}
        >
          {answer.name}
        </button>
      }
    </div>
    for part in list.parts key part {
      <div class="line">
        <span>{part.label()}</span>
        <div class="segmented" role="group" aria-label={part.label()}>
          for answer in Answer.all {
            <button
              data-answer={answer.name}
              aria-label="{part.label()} is {answer.name}"
              aria-pressed={report.answer(part) == answer}
              on.click={desk.store_finding(report.handle(), :part(part, answer))}
            >
              {answer_label(answer)}
            </button>
          }
        </div>
      </div>
    }
  </section>
}

view Start(report: Report, edit entry: TimeEntry) {
  <section id={id_of(:start)}>
    <div class="heading">
      <h3>"Since when?"</h3>
      if report.started_at is some(start) {
        <span class="start">{clock.show(start, clock.now)}</span>
        <TakeBack report={report} entry={edit @entry}>"Mark as unknown"</TakeBack>
      } else {
        <span class="start muted">"Unknown"</span>
      }
    </div>
    <TimeField report={report} entry={edit @entry}/>
  </section>
}

table workaround_label(workaround: Workaround) -> Str {
  :unavailable => "None"
  :unknown     => "Unknown"
  :available   => "Available"
}

view WorkaroundFields(report: Report, edit entry: TimeEntry) {
  <section id={id_of(:workaround)}>
    <div class="line">
      <h3>"Any workaround?"</h3>
      <div class="segmented" role="group" aria-label="Workaround">
        for workaround in Workaround.all {
          <button
            data-answer={workaround.name}
            aria-label="Workaround: {workaround_label(workaround)}"
            aria-pressed={report.workaround == workaround}
            on.click={desk.store_finding(report.handle(), :workaround(workaround))}
          >
            {workaround_label(workaround)}
          </button>
        }
      </div>
    </div>
    if report.workaround == :available {
      <label>
        "What customers should do"
        <input
          aria-label="What customers should do"
          value={report.advice}
          on.input={desk.write(report.handle(), :advice, value)}
        />
        <small>"This goes into the public message word for word."</small>
      </label>
      <div class="heading">
        if report.workaround_at is some(found) {
          <span class="found">"There was none until {clock.show(found, clock.now)}."</span>
          <TakeBack report={report} entry={edit @entry}>"It was always there"</TakeBack>
        } else {
          <span class="found muted">"It was always there, unless you say when it was found."</span>
        }
      </div>
      <TimeField report={report} entry={edit @entry}/>
    }
  </section>
}

view Fixes(report: Report, edit entries: Map<Occasion, TimeEntry>) {
  <section class="fixes">
    <div class="heading">
      <h3>"Is it fixed?"</h3>
      <span class="muted">"A failure that returns is a new report."</span>
    </div>
    if Occasion.fix_everywhere.applies_to(report) {
      <div id={id_of(:fix_everywhere)} class="fix">
        <span class="heading">
          if report.has_fix() { "Everywhere else" } else { "Everywhere" }
        </span>
        <TimeField report={report} entry={edit @entries[:fix_everywhere]}/>
      </div>
    }
    for region in Region.all {
      if report.needs_fix(region) or report.fixes.has(region) {
        <RegionFix region={region} report={report} entry={edit @entries[:fix(region)]}/>
      }
    }
  </section>
}

view RegionFix(region: Region, report: Report, edit entry: TimeEntry) {
  <div id={id_of(:fix(region))} class="fix">
    <div class="heading">
      <span class="state">
        {region.label}
        if report.fixed_at(region) is some(at) {
          ": " <b class="success">"fixed at {clock.show(at, clock.now)}"</b>
        } else if report.fixes.has(region) {
          ": its fix is ignored while it's marked as working"
        }
      </span>
      if report.fixes.has(region) {
        <TakeBack
          report={report}
          entry={edit @entry}
          aria-label="Take back the fix in {region.label}"
        >
          "Take back"
        </TakeBack>
      }
    </div>
    if Occasion.fix(region).applies_to(report) { <TimeField report={report} entry={edit @entry}/> }
  </div>
}

// Takes back the time that's in use. It also drops one that's typed, or Done would bring that back.
view TakeBack(report: Report, edit entry: TimeEntry, children: view(), ...button) {
  fn take_back() {
    occasion = @entry.occasion
    @entry = TimeEntry(occasion, report)
    desk.store_time(report.handle(), occasion, none)
  }

  <button class="link" on.click={take_back()} ...>children()</button>
}
