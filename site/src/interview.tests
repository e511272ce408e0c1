import ./customers { Version }
import ./incident { with_finding }
import ./report { Answer, Harm }
import ./samples { blank, outage, unsure_of }

const checkout: Report = outage([:checkout], [:europe], [:v8_2])

fn stakes(reports: [Report]) -> List<(Int, Topic, Int)> {
  open_questions(reports).map(it => (it.about.report_id, it.about.topic, it.stake))
}

test "the largest unknown comes first, whichever report it's in" {
  first = unsure_of(unsure_of(checkout, :region(:latin_america)), :version(:v8_1))
  second = unsure_of(Report { ..outage([:chat], [], [:v8_0]), id: 2 }, :region(:north_america))
  expect stakes([second, first]) == [
    (1, :part(:version(:v8_1)), 15_000 + 3800),
    (1, :part(:region(:latin_america)), 2600 + 3800),
    (2, :part(:region(:north_america)), 3600),
  ]
}

test "customers whom another report has confirmed aren't at stake" {
  unsure = unsure_of(checkout, :version(:v8_1))
  search = Report { ..outage([:search], [:europe], Version.all), id: 2 }

  // Of those who use checkout, only the regulars don't search.
  expect stakes([unsure, search]) == [(1, :part(:version(:v8_1)), 6400)]
}

test "a feature's stake leaves out those who use one that's known to fail" {
  unsure = unsure_of(unsure_of(checkout, :feature(:search)), :version(:v8_1))
  expect stakes([unsure])
    == [(1, :part(:version(:v8_1)), 15_000 + 3400), (1, :part(:feature(:search)), 3600 + 3400)]
}

test "the workaround and the start are asked about too" {
  report = Report { ..checkout, workaround: :unknown, started_at: none }
  expect stakes([report]) == [(1, :workaround, 14_600), (1, :start, 14_600)]
  expect stakes([report, Report { ..checkout, id: 2 }])
    == [(1, :start, 14_600), (1, :workaround, 0)]
}

test "a blank report has a question for everything, and a full one has none" {
  expect open_questions([blank()]).size == 5 + 4 + 4 + 2
  expect stakes([blank()])[0] == (1, :part(:feature(:tracking)), 145_200)
  expect open_questions([checkout]).is_empty()
}

test "nothing is asked about a report that has been ruled out" {
  expect open_questions([unsure_of(outage([:checkout], [], [:v8_2]), :feature(:search))]).is_empty()
}

test "no answer moves either end of either range by more than its stake" (
  first: Report,
  second: Report,
  harm: Harm,
) {
  reports = [Report { ..first, id: 1 }, Report { ..second, id: 2 }]
  before = impact.range(reports, harm)
  question = open_questions(reports).last_where(it => it.about.topic is :part(_)) else return
  :part(part) = question.about.topic else return
  answered = with_finding(reports, question.about.report_id, :part(part, each(Answer.all)))
  after = impact.range(answered, harm)
  expect after.lower - before.lower <= question.stake
    and before.upper - after.upper <= question.stake
}
