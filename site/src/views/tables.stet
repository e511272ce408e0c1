// The customer breakdown and the severity rules, as they stand for this incident.
import fields
import extra/data_table { column }
import ../clock
import ../customers { Group, groups }
import ../desk
import ../impact { Range }
import ../report { Report }
import ../severity { Rule, Severity, rules }

data GroupRow { region: Text, version: Text, features: Text, customers: Int, standing: Text }
pub GroupRow is fields.Fields

pub view GroupTable() {
  live columns = [
    column("region", "Region", filter: true, width: 110),
    column("version", "App", filter: true, width: 66),
    column("features", "Features they use"),
    column("customers", "Customers", width: 104, numeric: true),
    column("standing", "Standing", filter: true, width: 130),
  ]
  live rows = groups.map(group => group_row(group, desk.reports))
  live table = data_table.table(
    @rows,
    row => "{row.region} {row.version} {row.features}",
    @columns,
    is_paged: false,
  )

  // As in a dialog, keys stay here. N for North America would otherwise answer "No, it's working".
  <div class="filters" tabindex="-1" on.keydown={event.stop_propagation()}>
    for field in ["region", "version", "standing"] {
      <data_table.Filter table={@table} field={field}/>
    }
    <span class="sum">
      "{@table.matching_rows().sum(row => row.customers).with_commas()} customers"
    </span>
  </div>
  <data_table.Table table={@table} label="Customer groups" cards={false} class="groups">
    view cell(row, field) {
      if field == "customers" {
        {row.customers.with_commas()}
      } else {
        {@table.cell_text(row, field)}
      }
    }
  </data_table.Table>
}

fn group_row(group: Group, reports: [Report]) -> GroupRow {
  GroupRow {
    region: group.region.label,
    version: group.version.label,
    features: group.habit.text(),
    customers: group.customers,
    standing: impact.standing(reports, group).label,
  }
}

data RuleRow { severity: Severity, rule: Text, needs: Text, has: Text, state: RuleState }
pub RuleRow is fields.Fields

table RuleState | label: Str       | tone: Literal {
  confirmed     | "Confirmed"      | "danger"
  possible      | "Not ruled out"  | "warning"
  waiting       | "Possible later" | "primary"
  unmet         | "Not met"        | "muted"
}

pub view RuleTable() {
  live columns = [
    column("severity", "Level", sortable: false),
    column("rule", "Rule", sortable: false),
    column("needs", "Needs", sortable: false, numeric: true),
    column("has", "Has now", sortable: false, numeric: true),
    column("state", "State", sortable: false),
  ]
  live rows = rules.map(rule => rule_row(rule, desk.reports, clock.now))
  live table = data_table.table(@rows, row => row.rule, @columns)

  <data_table.Table table={@table} label="Severity rules" cards={false} class="rules">
    view cell(row, field) {
      match field {
        "severity" => <span class="severity-tag" data-severity={row.severity.name}>
          {row.severity.label}
        </span>
        "state" => <span class={row.state.tone}>{row.state.label}</span>
        else => "{@table.cell_text(row, field)}"
      }
    }
  </data_table.Table>
  <p class="note">
    "The worst rule that isn't ruled out sets the severity. A customer is blocked when Sign-in or Checkout fails for them with no workaround."
  </p>
}

fn rule_row(rule: Rule, reports: [Report], now: Int) -> RuleRow {
  counted = Range {
    lower: rule.customers_counted(reports, :confirmed, now),
    upper: rule.customers_counted(reports, :possible, now),
  }

  RuleRow {
    severity: rule.severity,
    rule: rule.text(),
    needs: rule.customers.with_commas(),
    has: counted.text(),
    state: state_of(rule, reports, now),
  }
}

fn state_of(rule: Rule, reports: [Report], now: Int) -> RuleState {
  if rule.is_met(reports, :confirmed, now) { return :confirmed }
  if rule.is_met(reports, :possible, now) { return :possible }
  if impact.count(reports, rule.harm, :possible) >= rule.customers { :waiting } else { :unmet }
}
