// Every customer on one picture, by region and app version.
import ../customers { Group, Region, Version, groups }
import ../desk
import ../impact { Standing }
import ../interview

pub const customers_per_dot = 200
const dots_per_row = 16
const dot_pitch = 10

// Each group's dots are whole, so the picture is exact.
expect groups.all(group => group.customers % customers_per_dot == 0)

pub view DotMap() {
  <div class="map">
    <span></span>
    for version in Version.all { <b class="version">"App {version.label}"</b> }
    for region in Region.all {
      <b class="region">{region.label}</b>
      for version in Version.all { <Cell region={region} version={version}/> }
    }
  </div>
  <Legend/>
}

view Cell(region: Region, version: Version) {
  live members = groups.filter(group => group.region == region and group.version == version)
  live affected = impact.range_among(@members, desk.reports, :affected)
  live height = dots_in(@members).ceil_div(dots_per_row) * dot_pitch

  <div class="cell" id="in-{region.name}-{version.name}">
    <svg
      viewBox="0 0 {dots_per_row * dot_pitch} {@height}"
      role="img"
      aria-label="Affected in {region.label} on {version.label}"
    >
      for i, group in @members key i { <Dots group={group} first={dots_in(@members[..i])}/> }
    </svg>
    <small class.none={@affected.upper == 0}>{@affected.text()}</small>
  </div>
}

fn dots_in(members: [Group]) -> Int { members.sum(group => group.customers) / customers_per_dot }

view Dots(group: Group, first: Int) {
  live standing = impact.standing(desk.reports, group)

  <g data-standing={@standing.name} class.asked={is_asked_about(group)}>
    <title>
      "{group.customers.with_commas()} customers ({group.habit.text()}): {@standing.label}"
    </title>
    for dot in first..first + dots_in([group]) {
      <circle
        cx={dot % dots_per_row * dot_pitch + dot_pitch / 2}
        cy={dot / dots_per_row * dot_pitch + dot_pitch / 2}
        r="3.4"
      />
    }
  </g>
}

fn is_asked_about(group: Group) -> Bool {
  question = desk.agenda.first() else return false
  report = desk.current(question.handle) else return false
  interview.is_at_stake(group, report, question.topic, desk.reports)
}

view Legend() {
  <ul class="legend">
    for standing in Standing.all {
      customers = customers_who_are(standing)
      if customers == 0 and standing is :recovered | :recovered_if_hit { continue }
      <li>
        <svg viewBox="0 0 10 10" aria-hidden="true" data-standing={standing.name}>
          <circle cx="5" cy="5" r="3.4"/>
        </svg>
        if standing == :affected { "Others affected " } else { "{standing.label} " }
        <b>{customers.with_commas()}</b>
      </li>
    }
    if not desk.agenda.is_empty() {
      <li class="muted">
        <svg viewBox="0 0 10 10" aria-hidden="true" class="asked" data-standing="in_doubt">
          <circle cx="5" cy="5" r="3.4"/>
        </svg>
        "At stake in this question"
      </li>
    }
  </ul>
}

fn customers_who_are(standing: Standing) -> Int {
  groups
    .filter(group => impact.standing(desk.reports, group) == standing)
    .sum(group => group.customers)
}
