// Which question to ask next.
import ./customers { Feature, Group, groups }
import ./impact { is_still_hit }
import ./report { Finding, Handle, Harm, Part, Report, all_parts }

pub type Topic = part(Part) | workaround | start

// A question as it's saved once it has been put off.
pub data Unknown { report_id: Int, topic: Topic }

// The stake is the number of customers whom the answer could tell us more about.
pub data Question { handle: Handle, topic: Topic, stake: Int }

pub fn Question.unknown(self) -> Unknown { Unknown { report_id: @handle.id, topic: @topic } }

// This is also the order in which questions with equal stakes are asked.
const topics: List<Topic> =
  all_parts.map(part => Topic.part(part)) + [Topic.workaround, Topic.start]

proof fn every_topic_is_listed(topic: Topic) { claim topics.has(topic) }

pub fn topic_of(finding: Finding) -> Topic {
  match finding {
    :part(part, _) => :part(part)
    :workaround(_) => :workaround
    :start(_) => :start
  }
}

fn is_unknown(report: Report, topic: Topic) -> Bool {
  match topic {
    :part(part) => report.answer(part) == :unknown
    :workaround => report.workaround == :unknown
    :start => report.started_at is none
  }
}

// The report stands, and nobody has given this answer for it.
pub spec fn is_open(report: Report, topic: Topic) -> Bool {
  not report.is_ruled_out() and match topic {
    :part(part) => report.answer(part) is not :failing | :working
    :workaround => report.workaround is not :available | :unavailable
    :start => report.started_at is none
  }
}

pub spec fn asks_about(questions: [Question], handle: Handle, topic: Topic) -> Bool {
  any question in questions { question.handle == handle and question.topic == topic }
}

pub spec fn is_question_on(question: Question, report: Report, reports: [Report]) -> Bool {
  question.handle == report.handle()
    and is_open(report, question.topic)
    and question.stake == stake(report, question.topic, reports)
}

// The unknowns of all the reports that could still reach someone, with the largest first.
pub fn open_questions(reports: [Report]) -> List<Question> {
  // Every unknown of a report that stands gets a question, and nothing else does.
  claim every report in reports {
    every topic: Topic {
      if is_open(report, topic) { asks_about(result, report.handle(), topic) }
    }
  }

  claim every question in result {
    any report in reports { is_question_on(question, report, reports) }
  }

  claim every later in 0..result.size {
    every earlier in 0..later { result[earlier].stake >= result[later].stake }
  }

  reports.flat_map(report => questions_on(report, reports)).sorted_by(question => -question.stake)
}

// The questions to ask now. One that has been put off is still unknown, and still widens the range.
pub fn agenda(open: [Question], put_off: [Unknown]) -> List<Question> {
  claim every question: Question {
    result.has(question) == (open.has(question) and not put_off.has(question.unknown()))
  }

  open.filter(question => not put_off.has(question.unknown()))
}

// No question that's waiting to be asked has more at stake than the one that's asked next.
pub proof fn largest_is_asked_first(reports: [Report], put_off: [Unknown]) {
  spec open = open_questions(reports)
  claim every question in open {
    put_off.has(question.unknown())
      or agenda(open, put_off).first() is some(next) and next.stake >= question.stake
  }
}

fn questions_on(report: Report, reports: [Report]) -> List<Question> {
  claim every topic: Topic {
    if is_open(report, topic) { asks_about(result, report.handle(), topic) }
  }

  claim every question in result { is_question_on(question, report, reports) }

  prove every topic: Topic { topics.has(topic) } by { every_topic_is_listed(topic) }
  if report.is_ruled_out() { return [] }
  topics.filter(topic => is_unknown(report, topic)).map(topic => {
    Question { handle: report.handle(), topic, stake: stake(report, topic, reports) }
  })
}

pub fn stake(report: Report, topic: Topic, reports: [Report]) -> Int {
  groups.sum(group => if is_at_stake(group, report, topic, reports) { group.customers } else { 0 })
}

// A part puts at stake the customers who, because of it, may or may not be affected, or may or may
// not be blocked. The workaround and the start put at stake those who are confirmed to be hit,
// since we don't know how badly or for how long.
pub fn is_at_stake(group: Group, report: Report, topic: Topic, reports: [Report]) -> Bool {
  match topic {
    :part(part) => is_in_doubt(group, :affected, part, report, reports)
      or is_in_doubt(group, :blocked, part, report, reports)
    :workaround => report.still_hits(group, :affected, :confirmed)
      and report.still_hits(group, :blocked, :possible)
      and not is_still_hit(reports, group, :blocked, :confirmed)
    :start => report.still_hits(group, :affected, :confirmed)
  }
}

fn is_in_doubt(group: Group, harm: Harm, part: Part, report: Report, reports: [Report]) -> Bool {
  depends_on(group, harm, part, report)
    and report.still_hits(group, harm, :possible)
    and not is_still_hit(reports, group, harm, :confirmed)
}

fn depends_on(group: Group, harm: Harm, part: Part, report: Report) -> Bool {
  match part {
    :region(region) => group.region == region
    :version(version) => group.version == version
    // Once a feature that could do this harm is known to fail, the others add nothing to it. That
    // holds even while the workaround is unknown.
    :feature(feature) => report.breaks(feature, group, harm, :possible)
      and not Feature.all.any(other => {
        report.breaks(other, group, harm, :possible) and report.covers(:feature(other), :confirmed)
      })
  }
}
