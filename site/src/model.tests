// Compares the counts, the severity, the escalation time and the stakes with a slow, plain model.
import ./customers { Feature, Group, Region, Version, groups, relies_on }
import ./escalation
import ./impact
import ./interview { stake }
import ./peak
import ./report { Answer, Bound, Part, Report, all_parts }
import ./samples { Sketch, Story, noon, report_of, reports_of }
import ./severity { level }

// How long one group has been affected and blocked at noon, in minutes.
data Suffering { customers: Int, affected: Int? = none, blocked: Int? = none }

// This settles every unknown at its best or at its worst, and then marks each group that's hit.
fn suffering(sketches: [Sketch], is_worst: Bool) -> List<Suffering> {
  var marks = groups.map(group => Suffering { customers: group.customers })
  for sketch in sketches {
    is_down = sketch.answers.map(it => it == :failing or (it == :unknown and is_worst))
    is_stuck = sketch.workaround == :unavailable or (sketch.workaround == :unknown and is_worst)
    age = sketch.reported_ago
      + (sketch.lead.map(it => Int(it)) else if is_worst { 10_000 } else { 0 })
    for i, group in groups {
      if not is_down[5 + Int(group.region)] or not is_down[9 + Int(group.version)] { continue }
      for feature in Feature.all {
        if not is_down[Int(feature)] or not relies_on(group.habit, feature) { continue }
        marks[i].affected = max(age, marks[i].affected else 0)
        if is_stuck and feature is :sign_in | :checkout {
          marks[i].blocked = max(age, marks[i].blocked else 0)
        }
      }
    }
  }

  marks
}

fn affected_for(marks: [Suffering], minutes: Int) -> Int {
  marks.filter(it => it.affected is some(age) and age >= minutes).sum(it => it.customers)
}

fn blocked_for(marks: [Suffering], minutes: Int) -> Int {
  marks.filter(it => it.blocked is some(age) and age >= minutes).sum(it => it.customers)
}

// The severity's label at this many minutes past noon.
fn label_after(marks: [Suffering], minutes: Int) -> Text {
  (affected, long_affected) = (affected_for(marks, 0), affected_for(marks, 120 - minutes))
  (blocked, long_blocked) = (blocked_for(marks, 0), blocked_for(marks, 60 - minutes))
  if blocked >= 50_000 or long_blocked >= 20_000 or long_affected >= 100_000 { return "SEV-1" }
  if blocked >= 10_000 or long_blocked >= 2000 or affected >= 50_000 or long_affected >= 20_000 {
    return "SEV-2"
  }

  if blocked > 0 or affected >= 10_000 or long_affected >= 2000 { return "SEV-3" }
  if affected > 0 { "SEV-4" } else { "None" }
}

test "three reports give what the plain model does" (sketches: [Sketch; 3], bound: Bound) {
  set_time_limit(120s)
  reports = sketches.map(sketch => report_of(sketch))
  marks = suffering(sketches, bound == :possible)
  expect impact.count(reports, :affected, bound) == affected_for(marks, 0)
  expect impact.count(reports, :blocked, bound) == blocked_for(marks, 0)

  labels = List.filled_by(130, minutes => label_after(marks, minutes))
  expect level(reports, bound, noon).label == labels[0]
  rise = escalation.next(reports, bound, noon)
  expect rise.map(it => it.at - noon)
    == labels.find_where(label => label != labels[0]).map(it => Int(it))
}

// The customers for whom this answer could decide whether the first report harms them, in a way
// that no report is confirmed to. It decides the most when the other unknowns are at their worst,
// except that a second failing feature would hide the first.
fn decided_by(asked: Int, sketches: [Sketch]) -> Int {
  var sketch = copy sketches[0]
  for i in 0..5 {
    if asked < 5 and sketch.answers[i] == :unknown { sketch.answers[i] = :working }
  }

  sketch.answers[asked] = :failing
  yes = suffering([sketch], true)
  sketch.answers[asked] = :working
  no = suffering([sketch], true)

  var total = 0
  for i, sure in suffering(sketches, false) {
    decides_affected = sure.affected is none and yes[i].affected != no[i].affected
    decides_blocked = sure.blocked is none and yes[i].blocked != no[i].blocked
    if decides_affected or decides_blocked { total += sure.customers }
  }

  total
}

test "a part's stake is the customers whom the plain model says it could decide" (
  sketches: [Sketch; 3],
) {
  set_time_limit(120s)
  reports = sketches.map(sketch => report_of(sketch))
  for i, part in all_parts {
    if sketches[0].answers[i] != :unknown { continue }
    expect stake(reports[0], :part(part), reports) == decided_by(i, sketches)
  }
}

// The rest of this file replays an incident a minute at a time. It begins so long before any known
// start that a failure whose start is unknown has outlasted every wait by then.
const dawn = noon - 250
const dusk = noon + 130

// The first and last minutes in which one report harms one group.
data Stretch { first: Int, last_affected: Int, last_blocked: Int }

fn is_down(report: Report, part: Part, is_worst: Bool) -> Bool {
  report.answers[part] == :failing or (report.answers[part] == :unknown and is_worst)
}

fn stretch_of(report: Report, group: Group, is_worst: Bool) -> Stretch? {
  if not is_down(report, :region(group.region), is_worst) { return none }
  if not is_down(report, :version(group.version), is_worst) { return none }
  lost =
    Feature.all.filter(it => relies_on(group.habit, it) and is_down(report, :feature(it), is_worst))
  if lost.is_empty() { return none }

  fix = report.fixes.get(group.region).map(it => Int(it)) else dusk
  eased: Int = match report.workaround {
    :unavailable => dusk
    :unknown => if is_worst { dusk } else { 0 }
    :available => report.workaround_at else 0
  }

  Stretch {
    first: report.started_at else if is_worst { dawn } else { report.reported_at },
    last_affected: fix,
    last_blocked: if lost.has(:sign_in) or lost.has(:checkout) { min(fix, eased) } else { 0 },
  }
}

// How long the group has suffered at each minute from dawn to noon, counting harm that ends then.
fn replay(group: Group, stretches: [Stretch]) -> List<Suffering> {
  var marks = List<Suffering>(), affected = 0, blocked = 0
  for minute in dawn..=noon {
    var last_affected = 0, last_blocked = 0
    for it in stretches {
      if it.first > minute { continue }
      last_affected = max(last_affected, it.last_affected)
      last_blocked = max(last_blocked, it.last_blocked)
    }

    marks.push(Suffering {
      customers: group.customers,
      affected: if minute <= last_affected { affected } else { none },
      blocked: if minute <= last_blocked { blocked } else { none },
    })

    affected = if minute < last_affected { affected + 1 } else { 0 }
    blocked = if minute < last_blocked { blocked + 1 } else { 0 }
  }

  marks
}

fn remaining(reports: [Report], is_worst: Bool) -> List<Suffering> {
  groups.map(group => {
    stretches = reports.filter_map(report => stretch_of(report, group, is_worst))
    var mark = replay(group, stretches)[noon - dawn]
    if not stretches.any(it => it.last_affected == dusk) { mark.affected = none }
    if not stretches.any(it => it.last_blocked == dusk) { mark.blocked = none }
    mark
  })
}

test "reports with fixes and workaround times give what a replay does" (
  stories: [Story; 5],
  bound: Bound,
) {
  set_time_limit(120s)
  reports = reports_of(stories)
  marks = remaining(reports, bound == :possible)
  expect impact.count(reports, :affected, bound) == affected_for(marks, 0)
  expect impact.count(reports, :blocked, bound) == blocked_for(marks, 0)
  expect impact.total(reports, bound)
    == groups
      .filter(group => reports.any(it => stretch_of(it, group, bound == :possible) is not none))
      .sum(group => group.customers)

  for rule in severity.rules {
    expect rule.customers_counted(reports, bound, noon) == match rule.harm {
      :affected => affected_for(marks, rule.minutes)
      :blocked => blocked_for(marks, rule.minutes)
    }
  }

  labels = List.filled_by(130, minutes => label_after(marks, minutes))
  expect level(reports, bound, noon).label == labels[0]
  expect escalation.next(reports, bound, noon).map(it => it.at - noon)
    == labels.find_where(label => label != labels[0]).map(it => Int(it))
}

// With no start, it's sure to have begun by the first time that the report gives for anything.
fn surely_begun(report: Report) -> Report {
  var first = min(report.reported_at, report.workaround_at else noon)
  for _, at in report.fixes { first = min(first, at) }
  Report { ..report, started_at: report.started_at else first }
}

test "the peak is the worst minute of a replay" (stories: [Story; 4], bound: Bound) {
  set_time_limit(120s)
  reports = reports_of(stories[..each(1, 2, 4)])
  replayed = if bound == :confirmed { reports.map(it => surely_begun(it)) } else { reports }
  replays = groups.map(
    group => replay(group, replayed.filter_map(it => stretch_of(it, group, bound == :possible)))
  )
  labels = List.filled_by(noon - dawn + 1, at => label_after(replays.map(it => it[at]), 0))
  worst = labels.filter(label => label != "None").min()
  found = peak.so_far(reports, bound, noon)
  expect found.severity.label == (worst else "None")

  // The other peak may have been reached before dawn.
  if bound == :confirmed {
    expect found.at.map(at => Int(at) - dawn)
      == labels.find_where(it => worst == it).map(at => Int(at))
  }
}

test "a fixed region has no more at stake than a working one" (stories: [Story; 3]) {
  set_time_limit(120s)
  reports = reports_of(stories)
  var working = copy reports
  for i, report in reports {
    for region, _ in report.fixes { working[i].answers[:region(region)] = :working }
    working[i].fixes = Map()
  }

  for question in interview.open_questions(reports) {
    expect question.stake == stake(working[question.handle.id - 1], question.topic, working)
  }
}
