// What each team has said so far, and how their reports overlap.
import icons { Icon }
import ../clock
import ../customers { Region }
import ../desk
import ../impact
import ../report { PartList, Report }
import ./editor

pub view Reports() {
  <section id="reports" class="panel" aria-label="Reports" tabindex="-1">
    <header>
      <h2>"Reports"</h2>
      <button class="small" on.click={editor.start_adding()}>
        <Icon name={icons.plus}/>"Add a report"
      </button>
    </header>
    <Overlap/>
    if desk.reports.is_empty() { <p class="muted">"No team has reported anything yet."</p> }
    for report in desk.reports { <ReportCard report={report}/> }
  </section>
}

view Overlap() {
  live separately = desk.reports.sum(report => impact.count([report], :affected, :confirmed))
  live together = impact.count(desk.reports, :affected, :confirmed)

  if @separately > @together {
    <p class="overlap">
      "Adding up what each team has confirmed gives "
      <s>{@separately.with_commas()}</s>
      ". But {impact.count_shared(desk.reports).with_commas()} customers are hit by more than one failure, and counting each of them once gives "
      <b>{@together.with_commas()}</b>
      "."
    </p>
  }
}

view ReportCard(report: Report) {
  live affected = impact.range([report], :affected)

  <article id="report-{report.id}">
    <header>
      <h3>{report.title()}</h3>
      <span class="reach">
        if report.is_ruled_out() {
          "Ruled out"
        } else if report.is_fixed_everywhere() {
          "Fixed. {impact.total_range([report]).text()} were affected"
        } else {
          "{@affected.text()} affected"
        }
      </span>
      <button
        class="small ghost"
        aria-label="Edit {report.title()}"
        on.click={editor.open(report.handle())}
      >
        <Icon name={icons.pencil}/>
        "Edit"
      </button>
    </header>
    if not report.summary.is_blank() { <p class="summary">{report.summary}</p> }
    <dl>
      for list in PartList.all { <Chips list={list} report={report}/> }
      <dt>"Details"</dt>
      <dd class="circumstances">
        if report.started_at is some(start) {
          <span class="chip">"Since {clock.show(start, clock.now)}"</span>
        } else {
          <span class="chip" data-answer="unknown">"Start unknown"</span>
        }
        match report.workaround {
          :available => <span class="chip">
            "Has a workaround"
            if report.workaround_at is some(found) { ", found at {clock.show(found, clock.now)}" }
          </span>
          :unknown => <span class="chip" data-answer="unknown">"Workaround unknown"</span>
          :unavailable => <span class="chip" data-answer="failing">"No workaround"</span>
        }
      </dd>
      if report.has_fix() {
        <dt>"Fixed"</dt>
        <dd>
          for region in Region.all {
            at = report.fixed_at(region) else continue
            <span class="chip fixed">"{region.label} at {clock.show(at, clock.now)}"</span>
          }
        </dd>
      }
    </dl>
  </article>
}

view Chips(list: PartList, report: Report) {
  <dt>{list.label}</dt>
  <dd>
    for part in list.parts key part {
      answer = report.answer(part)
      <span class="chip part" data-answer={answer.name} title="{part.label()}: {answer.name}">
        match answer {
          :failing => <Icon name={icons.x}/>
          :unknown => <Icon name={icons.circle_question_mark}/>
          :working => <Icon name={icons.check}/>
        }
        <span class="name">{part.label()}</span>
        <span class="sr-only">{answer.name}</span>
      </span>
    }
  </dd>
}
