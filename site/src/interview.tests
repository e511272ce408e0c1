import ./customers { Version }
import ./incident { with_finding }
import ./report { Answer, Workaround }
import ./samples { blank, noon, outage, unsure_of }
import ./severity { level }

const checkout: Report = outage([:checkout], [:europe], [:v8_2])

fn stakes(reports: [Report]) -> List<(Int, Topic, Int)> {
  open_questions(reports).map(it => (it.handle.id, it.topic, it.stake))
}

test "the largest unknown comes first, whichever report it's in" {
  first = unsure_of(unsure_of(checkout, :region(:latin_america)), :version(:v8_1))
  second = unsure_of(Report { ..outage([:chat], [], [:v8_0]), id: 2 }, :region(:north_america))
  expect stakes([second, first]) == [
    (1, :part(:version(:v8_1)), 15_000 + 3800),
    (1, :part(:region(:latin_america)), 2600 + 3800),
    (2, :part(:region(:north_america)), 3600),
  ]
}

test "customers aren't at stake for a harm that another report has confirmed" {
  unsure = unsure_of(checkout, :version(:v8_1))
  search = Report { ..outage([:search], [:europe], Version.all), id: 2 }
  sign_in = Report { ..outage([:sign_in], [:europe], Version.all), id: 3 }
  topic = Topic.part(:version(:v8_1))

  // Of those who use checkout, only the regulars don't search, but any of them may be blocked.
  expect stakes([Report { ..unsure, workaround: :available }, search]) == [(1, topic, 6400)]
  expect stakes([unsure, search]) == [(1, topic, 15_000)]

  // The newcomers and the devotees are already blocked from signing in.
  expect stakes([unsure, search, sign_in]) == [(1, topic, 6400 + 4800)]
}

test "a customer who is in doubt in both ways counts once" {
  search = Report { ..outage([:search], [:north_america], Version.all), id: 2 }
  reports = [unsure_of(outage([:checkout], [], Version.all), :region(:north_america)), search]
  expect impact.range(reports, :affected).text() == "41,600 to 64,000"
  expect stakes(reports) == [(1, :part(:region(:north_america)), 51_600)]
}

test "an essential feature puts its users at stake, unless the other one already fails for them" {
  sign_in = Part.feature(:sign_in)
  search = unsure_of(outage([:search], [:europe], Version.all), sign_in)
  expect stakes([search]) == [(1, :part(sign_in), 21_200)]

  // Only the browsers sign in and don't check out, whether or not the workaround is known.
  workaround = each(Workaround.unavailable, Workaround.unknown)
  both = Report { ..search.updated(:part(:feature(:checkout), :failing)), workaround }
  expect stake(both, :part(sign_in), [both]) == 10_600
}

test "a feature's stake leaves out those who use one that's known to fail" {
  unsure = unsure_of(unsure_of(checkout, :feature(:search)), :version(:v8_1))
  expect stakes([unsure])
    == [(1, :part(:version(:v8_1)), 15_000 + 3400), (1, :part(:feature(:search)), 3600 + 3400)]
}

test "the workaround and the start are asked about too" {
  report = Report { ..checkout, workaround: :unknown, started_at: none }
  expect stakes([report]) == [(1, :workaround, 14_600), (1, :start, 14_600)]
  expect stakes([report, Report { ..checkout, id: 2 }])
    == [(1, :start, 14_600), (1, :workaround, 0)]
}

test "a blank report has a question for everything, and a full one has none" {
  expect open_questions([blank()]).size == 5 + 4 + 4 + 2
  expect stakes([blank()])[0] == (1, :part(:feature(:tracking)), 145_200)
  expect open_questions([checkout]).is_empty()
}

test "nothing is asked about a report that has been ruled out" {
  expect open_questions([unsure_of(outage([:checkout], [], [:v8_2]), :feature(:search))]).is_empty()
}

test "no answer moves either end of either range by more than its stake" (
  first: Report,
  second: Report,
  harm: Harm,
) {
  reports = [Report { ..first, id: 1 }, Report { ..second, id: 2 }]
  before = impact.range(reports, harm)
  question = open_questions(reports).last_where(it => it.topic is :part(_)) else return
  :part(part) = question.topic else return
  answered = with_finding(reports, question.handle, :part(part, each(Answer.all)))
  after = impact.range(answered, harm)
  expect after.lower - before.lower <= question.stake
    and before.upper - after.upper <= question.stake
}

test "an answer that only lengthens a wait can move the severity with nothing at stake" {
  recent = outage([:checkout], [:europe], Version.all)
  older = Report { ..unsure_of(recent, :region(:europe)), id: 2, started_at: noon - 70 }
  expect stakes([recent, older]) == [(2, :part(:region(:europe)), 0)]
  answered = with_finding([recent, older], older.handle(), :part(:region(:europe), :working))
  expect level([recent, older], :possible, noon) == :sev1
  expect level(answered, :possible, noon) == :sev2
}
