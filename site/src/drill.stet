// The made-up incident that the page opens with: three teams report trouble at once.
import ./incident { Incident }
import ./report { Answer, Minute, Part, Report }

pub fn starting_at(now: Minute, token: Int) -> Incident {
  reports = [payments(now), identity(now), discovery(now)]
  Incident.drill(reports.map(report => Report { ..report, token }))
}

fn payments(now: Minute) -> Report {
  Report {
    id: 1,
    team: "Payments",
    summary: "Card payments time out at the last step.",
    reported_at: before(now, 9),
    started_at: before(now, 25),
    answers: answers(failing: [:feature(:checkout), :region(:europe), :version(:v8_2)], working: [
      :feature(:sign_in), :feature(:search), :feature(:chat),
      :region(:north_america), :region(:latin_america),
      :version(:v8_0), :version(:v7_9),
    ]),
  }
}

fn identity(now: Minute) -> Report {
  Report {
    id: 2,
    team: "Identity",
    summary: "One-time sign-in codes aren't arriving.",
    reported_at: before(now, 6),
    started_at: before(now, 40),
    workaround: :available,
    advice: "Sign in with your password instead of a code.",
    answers: answers(
      failing: [
        :feature(:sign_in),
        :region(:europe), :region(:latin_america),
        :version(:v8_2), :version(:v8_1),
      ],
      working: [
        :feature(:checkout), :feature(:search), :feature(:tracking), :feature(:chat),
        :region(:asia_pacific),
        :version(:v7_9),
      ],
    ),
  }
}

fn discovery(now: Minute) -> Report {
  Report {
    id: 3,
    team: "Discovery",
    summary: "Restaurant searches come back empty.",
    reported_at: before(now, 2),
    answers: answers(
      failing: [:feature(:search), :region(:europe), :region(:asia_pacific), :version(:v8_2)],
      working: [
        :feature(:sign_in), :feature(:checkout), :feature(:tracking), :feature(:chat),
        :region(:north_america),
        :version(:v8_1), :version(:v8_0),
      ],
    ),
  }
}

fn answers(failing: [Part] = [], working: [Part] = []) -> Map<Part, Answer> {
  var given = Map<Part, Answer>()
  for part in failing { given[part] = :failing }
  for part in working { given[part] = :working }
  given
}

fn before(now: Minute, minutes: u16) -> Minute { max(0, now - minutes) }
