import ./remedy { remedied }
import ./samples { Ago, Story, fixed, long_outage, noon, reports_of }

test "a time is refused just when it wouldn't be stored" (story: Story, ago: Ago) {
  report = reports_of([story])[0]
  at: Minute = noon - ago.minutes + each(-1, 0, 1)
  is_stored = [
    report.updated(:start(at)).started_at == at,
    remedied(report, :workaround_found(at), noon).workaround_at == at,
    remedied(report, :fix(:europe, at), noon).fixes.get(:europe) == at,
  ]
  expect is_stored == [Occasion.start, :workaround, :fix(:europe)].map(
    it => refusal(it, moment_of(at), report, noon) is none
  )
}

test "a start is used last just if moving a fix could make room for it" {
  report = fixed(Report { ..long_outage, reported_at: noon - 10 }, :europe, noon - 20)
  (ago, is_last) = each((20, false), (19, true), (10, true), (9, false))
  order = order_of_use(moment_of(noon - ago), report)
  expect order.find(:start) == if is_last { occasions.size - 1 } else { 0 }
  expect order.filter(it => it != :start) == occasions[1..]
  expect order_of_use(none, report) == occasions
}
