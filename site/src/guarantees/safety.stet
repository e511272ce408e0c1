// What would hurt the people who rely on the verdict, whatever the rules may say.
import ../customers { Group, groups }
import ../impact { count, is_hit }
import ../report { Report }
import ../severity { level, rules }

// A report that's dropped from the interview and the message can't be reaching anyone.
pub proof fn ruled_out_reaches_nobody(report: Report, group: Group) {
  require report.is_ruled_out()

  claim not report.hits(group, :affected, :possible)
}

// The page never says that there's no severity while some customer may be affected.
pub proof fn nobody_is_overlooked(reports: [Report], now: Int) {
  require count(reports, :affected, :possible) > 0

  claim level(reports, :possible, now) != :clear
}
