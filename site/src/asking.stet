// The words of each question, and the answers that it offers.
import ./impact
import ./incident { with_finding }
import ./interview { Topic, is_open, topic_of }
import ./report { Finding, Handle, Part, Report, Sign }
import ./words

pub data Choice { label: Text, finding: Finding, keys: Text }

// An answer covers the whole life of the report. So where some of the harm is over, "it's working"
// would be true today, and would erase that harm.
fn is_about_the_past(part: Part, report: Report) -> Bool {
  if part is :region(region) { report.fixed_at(region) is not none } else { report.has_fix() }
}

pub fn prompt(topic: Topic, report: Report) -> Text {
  is_past = topic is :part(part) and is_about_the_past(part, report)
  match topic {
    :part(:feature(feature)) if is_past => "Did it ever break {feature.label}?"
    :part(:region(region)) if is_past => "Did it ever fail in {region.label}?"
    :part(:version(version)) if is_past => "Did it ever fail on app version {version.label}?"
    :part(:feature(feature)) => "Is it breaking {feature.label}?"
    :part(:region(region)) => "Is it failing in {region.label}?"
    :part(:version(version)) => "Is it failing on app version {version.label}?"
    :workaround => "Is there a workaround?"
    :start => "When did it begin?"
  }
}

// Says why the question matters. A stake leaves out the customers who have recovered, but the
// record doesn't.
pub fn reason(topic: Topic, report: Report, stake: Int) -> Text {
  customers = "{stake.with_commas()} customers"
  match topic {
    _ if report.is_fixed_everywhere() => "This is fixed, but the answer may change the record."
    :part(_) if stake > 0 => "It bears on {customers} who are still in doubt."
    :part(_) if report.has_fix() =>
      "It won't narrow the count now, but it may change the record, the severity or the message."
    :part(_) => "It won't narrow the count, but it may change the severity or the message."
    :workaround if stake > 0 =>
      "{customers} are hit by this, and are taken to be blocked until we know."
    :workaround => "Until we know, we assume that there's none."
    :start if stake > 0 => "{customers} are hit by this. Until we know, we assume it's been hours."
    :start => "Until we know, we assume it's been hours."
  }
}

pub fn choices(topic: Topic, report: Report) -> List<Choice> {
  // Every question can be answered, and each choice settles the question that was asked.
  claim result.size >= 2
  claim every choice in result {
    topic_of(choice.finding) == topic and not is_open(report.updated(choice.finding), topic)
  }

  match topic {
    :part(part) => part_choices(part, report)
    :workaround => [
      Choice { label: "Yes, there is one", finding: :workaround(:available), keys: "y" },
      Choice { label: "No, there's none", finding: :workaround(:unavailable), keys: "n" },
    ]
    :start => start_choices(report)
  }
}

fn part_choices(part: Part, report: Report) -> List<Choice> {
  (yes, no) = if is_about_the_past(part, report) {
    ("Yes, it did", "No, it never did")
  } else {
    ("Yes, it's failing", "No, it's working")
  }

  [
    Choice { label: yes, finding: :part(part, :failing), keys: "y" },
    Choice { label: no, finding: :part(part, :working), keys: "n" },
  ]
}

// Whether Yes and No would lead to different blocked ranges.
pub fn decides_blocked(part: Part, handle: Handle, reports: [Report]) -> Bool {
  yes = with_finding(reports, handle, :part(part, :failing))
  no = with_finding(reports, handle, :part(part, :working))
  impact.range(yes, :blocked) != impact.range(no, :blocked)
}

table words_for(sign: Sign) -> (Str, Str) {
  :report     => ("As it was reported", "the report")
  :workaround => ("As the workaround was found", "the workaround")
  :fix(_)     => ("As it was fixed", "the fix")
}

// These count back from the latest start that the report can have, so that none is turned down.
fn start_choices(report: Report) -> List<Choice> {
  (sign, latest) = report.first_sign()
  (at_once, noun) = words_for(sign)
  var offered = List<Choice>()
  for i, lead in [0, 15, 60] {
    label: Text = if lead == 0 { at_once } else { "{words.duration(lead)} before {noun}" }
    start = max(0, latest - lead)
    offered.push(Choice { label, finding: :start(start), keys: "{i + 1}" })
  }

  offered
}
