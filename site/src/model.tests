// Compares the counts, the severity, the escalation time and the stakes with a slow, plain model.
import ./customers { Feature, Region, Version, groups, relies_on }
import ./escalation
import ./impact
import ./interview { stake }
import ./report { Answer, Bound, feature_parts, region_parts, version_parts }
import ./samples { Sketch, noon, report_of }
import ./severity { level }

// How long one group has been affected and blocked at noon, in minutes.
data Suffering { customers: Int, affected: Int? = none, blocked: Int? = none }

// This settles every unknown at its best or at its worst, and then marks each group that's hit.
fn suffering(sketches: [Sketch], is_worst: Bool) -> List<Suffering> {
  var marks = groups.map(group => Suffering { customers: group.customers })
  for sketch in sketches {
    is_down = sketch.answers.map(it => it == :failing or (it == :unknown and is_worst))
    is_stuck = sketch.workaround == :unavailable or (sketch.workaround == :unknown and is_worst)
    age = sketch.reported_ago
      + (sketch.lead.map(it => Int(it)) else if is_worst { 10_000 } else { 0 })
    for i, group in groups {
      if not is_down[5 + Int(group.region)] or not is_down[9 + Int(group.version)] { continue }
      for feature in Feature.all {
        if not is_down[Int(feature)] or not relies_on(group.habit, feature) { continue }
        marks[i].affected = max(age, marks[i].affected else 0)
        if is_stuck and feature is :sign_in | :checkout {
          marks[i].blocked = max(age, marks[i].blocked else 0)
        }
      }
    }
  }

  marks
}

fn affected_for(marks: [Suffering], minutes: Int) -> Int {
  marks.filter(it => it.affected is some(age) and age >= minutes).sum(it => it.customers)
}

fn blocked_for(marks: [Suffering], minutes: Int) -> Int {
  marks.filter(it => it.blocked is some(age) and age >= minutes).sum(it => it.customers)
}

// The severity's label at this many minutes past noon.
fn label_after(marks: [Suffering], minutes: Int) -> Text {
  (affected, long_affected) = (affected_for(marks, 0), affected_for(marks, 120 - minutes))
  (blocked, long_blocked) = (blocked_for(marks, 0), blocked_for(marks, 60 - minutes))
  if blocked >= 50_000 or long_blocked >= 20_000 or long_affected >= 100_000 { return "SEV-1" }
  if blocked >= 10_000 or long_blocked >= 2000 or affected >= 50_000 or long_affected >= 20_000 {
    return "SEV-2"
  }

  if blocked > 0 or affected >= 10_000 or long_affected >= 2000 { return "SEV-3" }
  if affected > 0 { "SEV-4" } else { "None" }
}

test "three reports give what the plain model does" (sketches: [Sketch; 3], bound: Bound) {
  set_time_limit(120s)
  reports = sketches.map(sketch => report_of(sketch))
  marks = suffering(sketches, bound == :possible)
  expect impact.count(reports, :affected, bound) == affected_for(marks, 0)
  expect impact.count(reports, :blocked, bound) == blocked_for(marks, 0)

  labels = List.filled_by(130, minutes => label_after(marks, minutes))
  expect level(reports, bound, noon).label == labels[0]
  rise = escalation.next(reports, bound, noon)
  expect rise.map(it => it.at - noon)
    == labels.find_where(label => label != labels[0]).map(it => Int(it))
}

// The customers for whom this answer could decide whether the first report harms them, in a way
// that no report is confirmed to. It decides the most when the other unknowns are at their worst,
// except that a second failing feature would hide the first.
fn decided_by(asked: Int, sketches: [Sketch]) -> Int {
  var sketch = copy sketches[0]
  for i in 0..5 {
    if asked < 5 and sketch.answers[i] == :unknown { sketch.answers[i] = :working }
  }

  sketch.answers[asked] = :failing
  yes = suffering([sketch], true)
  sketch.answers[asked] = :working
  no = suffering([sketch], true)

  var total = 0
  for i, sure in suffering(sketches, false) {
    decides_affected = sure.affected is none and yes[i].affected != no[i].affected
    decides_blocked = sure.blocked is none and yes[i].blocked != no[i].blocked
    if decides_affected or decides_blocked { total += sure.customers }
  }

  total
}

test "a part's stake is the customers whom the plain model says it could decide" (
  sketches: [Sketch; 3],
) {
  set_time_limit(120s)
  reports = sketches.map(sketch => report_of(sketch))
  for i, part in feature_parts + region_parts + version_parts {
    if sketches[0].answers[i] != :unknown { continue }
    expect stake(reports[0], :part(part), reports) == decided_by(i, sketches)
  }
}
