import ./customers { groups, relies_on }
import ./escalation
import ./impact { was_ever_hit }
import ./incident { Incident }
import ./interview { agenda, open_questions }
import ./report { Harm }
import ./samples { Sketch, Story, blank, fixed, long_outage, noon, report_of, reports_of }

test "any interview comes to an end, on one figure within the first range" (
  sketches: [Sketch; 2],
  picks: [u8; 30],
) {
  set_time_limit(120s)
  first = [report_of(sketches[0]), Report { ..report_of(sketches[1]), id: 2 }]
  var incident = Incident.drill(first)

  // Each report has 15 unknowns at most, and one that had to be asked twice would be left over.
  for pick in picks {
    question = agenda(open_questions(incident.reports), incident.put_off).first() else break
    report = incident.current(question.handle) else panic("asked about no report")
    offered = choices(question.topic, report)
    incident.store_finding(report.handle(), offered[Int(pick) % offered.size].finding)
  }

  expect open_questions(incident.reports).is_empty()
  for harm in Harm.all {
    (before, after) = (impact.range(first, harm), impact.range(incident.reports, harm))
    expect before.lower <= after.lower
      and after.lower == after.upper
      and after.upper <= before.upper
  }

  expect escalation.next(incident.reports, :possible, noon)
    == escalation.next(incident.reports, :confirmed, noon)
}

const partly_fixed: Report = fixed(blank(), :latin_america, noon)

test "only a question with nobody at stake is said not to narrow the count" {
  topic = Topic.part(:region(:europe))
  report = each(blank(), partly_fixed)
  expect reason(topic, report, 200) == "It bears on 200 customers who are still in doubt."
  expect reason(topic, report, 0).starts_with("It won't narrow the count")
}

test "a fix adds the record to a part's reason, when nobody is at stake" {
  topic = Topic.part(:region(:europe))
  expect reason(topic, blank(), 0)
    == "It won't narrow the count, but it may change the severity or the message."
  expect reason(topic, partly_fixed, 0)
    == "It won't narrow the count now, but it may change the record, the severity or the message."
}

test "the workaround and the start say what's assumed, while any region is unfixed" {
  (topic, stake, why) = each(
    (
      Topic.workaround,
      200,
      "200 customers are hit by this, and are taken to be blocked until we know.",
    ),
    (Topic.workaround, 0, "Until we know, we assume that there's none."),
    (Topic.start, 200, "200 customers are hit by this. Until we know, we assume it's been hours."),
    (Topic.start, 0, "Until we know, we assume it's been hours."),
  )
  expect reason(topic, each(blank(), partly_fixed), stake) == why
}

test "once a report is fixed everywhere, every question is for the record" (topic: Topic) {
  expect reason(topic, fixed(long_outage, :europe, noon), 0)
    == "This is fixed, but the answer may change the record."
}

test "each start that's offered is taken, wherever the fixes and the workaround are" (
  story: Story,
) {
  report = reports_of([story])[0].updated(:start(none))
  for choice in choices(:start, report) {
    expect Finding.start(report.updated(choice.finding).started_at) == choice.finding
  }
}

test "a question is in the past just when “no” would erase harm that has ended" (story: Story) {
  report = reports_of([story])[0]
  ended = groups.filter(it => report.fixes.has(it.region) and was_ever_hit([report], it, :possible))
  for question in open_questions([report]) {
    topic = question.topic
    :part(part) = topic else continue

    // Another feature may have hit the same customers, and hide what this one did to them.
    erases = match part {
      :feature(feature) => ended.any(it => relies_on(it.habit, feature))
      else =>
        ended.any(it => not was_ever_hit([report.updated(:part(part, :working))], it, :possible))
    }

    expect prompt(topic, report).starts_with(if erases { "Did it ever " } else { "Is it " })
    expect choices(topic, report).map(it => (it.label, it.keys, it.finding)) == [
      (if erases { "Yes, it did" } else { "Yes, it's failing" }, "y", :part(part, :failing)),
      (if erases { "No, it never did" } else { "No, it's working" }, "n", :part(part, :working)),
    ]
  }
}
