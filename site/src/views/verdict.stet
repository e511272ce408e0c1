// The three answers that the person in charge has to give: how bad, how many, and until when.
import ../clock
import ../customers { customer_total }
import ../desk
import ../escalation
import ../impact { Range }
import ../report { Bound }
import ../severity { Severity, deciding_rule, level }
import ../words

pub view Verdict() {
  live assigned = level(desk.reports, :possible, clock.now)
  live lead = if desk.is_resolved {
    "Resolved · "
  } else if @assigned == :clear {
    ""
  } else {
    "{@assigned.label} · "
  }

  <title>"{@lead}How serious is this incident?"</title>
  <section class="verdict" data-severity={@assigned.name} aria-label="Verdict">
    <SeverityPanel assigned={@assigned}/>
    <CustomersPanel/>
    <EscalationPanel assigned={@assigned}/>
  </section>
}

view SeverityPanel(assigned: Severity) {
  live confirmed = level(desk.reports, :confirmed, clock.now)
  live rule = deciding_rule(desk.reports, :possible, clock.now)

  <div id="severity" class="lead" class.resolved={desk.is_resolved}>
    <h2>
      if @confirmed == assigned { "Severity" } else { "Treat it as" }
    </h2>
    <p class="figure" role="status">
      <strong>
        if desk.is_resolved { "Resolved" } else { {assigned.label} }
      </strong>
      " "
      <span>
        if desk.is_resolved { "Peak {desk.record.peak.label}" } else { {assigned.meaning} }
      </span>
    </p>
    if desk.is_resolved {
      <p>"No report reaches any customer now."</p>
      <p class="reason">"The peak: {desk.about_peak}"</p>
    } else {
      <p>{assigned.response}</p>
    }
    if @rule is some(rule) {
      <p class="reason">
        if @confirmed == assigned {
          "Confirmed: {(deciding_rule(desk.reports, :confirmed, clock.now) else rule).text()}."
        } else {
          "Not ruled out: {rule.text()}. "
          <b>
            if @confirmed == :clear {
              "No impact is confirmed yet."
            } else {
              "{@confirmed.label} is confirmed."
            }
          </b>
        }
      </p>
    }
  </div>
}

view CustomersPanel() {
  live affected = impact.range(desk.reports, :affected)
  live blocked = impact.range(desk.reports, :blocked)

  <div id="customers">
    <h2>"Customers affected"</h2>
    <p class="figure"><strong>{@affected.text()}</strong></p>
    <div class="meters">
      <Meter label="Affected" range={@affected} kind="affected"/>
      <Meter label="Blocked" range={@blocked} kind="blocked"/>
    </div>
    <p class="reason">
      "Out of {customer_total.with_commas()}. Blocked from ordering, with no workaround: "
      <b>{@blocked.text()}</b>
      "."
    </p>
  </div>
}

// The solid part is confirmed, and the hatched part hasn't been ruled out.
view Meter(label: Str, range: Range, kind: Literal) {
  <span aria-hidden="true">{label}</span>
  <div class="meter" data-kind={kind} aria-hidden="true">
    <div class="upper" style.width="{share(range.upper)}%"></div>
    <div class="lower" style.width="{share(range.lower)}%"></div>
  </div>
}

fn share(customers: Int) -> F64 { F64(customers * 100) / F64(customer_total) }

view EscalationPanel(assigned: Severity) {
  live rise = escalation.next(desk.reports, :possible, clock.now)

  <div id="escalation">
    if @rise is some(rise) {
      <h2>"Rises to {rise.to.label} at"</h2>
      <p class="figure">
        <strong>{clock.show(rise.at, clock.now)}</strong>
        " "
        <span>"in {words.duration(rise.at - clock.now)}"</span>
      </p>
    } else {
      <h2>"Escalation"</h2>
      <p class="figure">
        <strong>
          if assigned == :sev1 { "At the top" } else { "None is due" }
        </strong>
      </p>
    }
    <div class="meters">
      <Forecast label="Treat as" bound={:possible}/>
      <Forecast label="Confirmed" bound={:confirmed}/>
    </div>
    <p class="reason">
      if @rise is some(rise) and deciding_rule(desk.reports, :possible, rise.at) is some(rule) {
        "Unless it's fixed or ruled out, we then assume {rule.text()}."
      } else if assigned == :sev1 {
        "There's no higher level."
      } else {
        "Time alone won't raise it, but a new finding could."
      }
    </p>
  </div>
}

// The forecast looks a little further ahead than the longest wait in the rules.
const forecast_minutes = 180

view Forecast(label: Str, bound: Bound) {
  live current = level(desk.reports, bound, clock.now)
  live rise = escalation.next(desk.reports, bound, clock.now)

  <span>{label}</span>
  <div class="forecast" data-bound={bound.name}>
    if @rise is some(rise) {
      <span
        data-severity={@current.name}
        style.width="{(rise.at - clock.now) * 100 / forecast_minutes}%"
      >
        {@current.label}
      </span>
      <span data-severity={rise.to.name}>
        "{rise.to.label} at {clock.show(rise.at, clock.now)}"
      </span>
    } else {
      <span data-severity={@current.name}>{@current.label}</span>
    }
  </div>
}
