# How serious is this incident?

Three product teams report trouble at once, and you have to say how bad it is. This page interviews
you about their reports, and matches the answers against the 200,000 customers of Tiffin, a made-up
food delivery app. It gives a range of affected customers, a severity, the time at which that
severity will rise, and a draft status message.

It's written in Stet, whose pages are experimental and have been tried mostly in Chromium. It has no
server, and keeps the incident in your browser.

    stet run --watch    # serves it at http://127.0.0.1:8080, and needs Node 22.15 or later
    stet test           # runs the tests
    stet prove          # proves the claims

## Using it

The page opens on a drill. **New incident** starts an empty one.

- **Answer the question on the left.** It's the unknown with the most customers at stake, and the
  map rings them. Each answer shows what it would lead to, with the blocked range if Yes and No
  would differ on it. The keys are Y, N, D for "don't know yet", 1 to 3 for a start, and Ctrl+Z to
  undo. They do nothing in a dialog, a field or a table's filters.
- **Add or edit a report** to give many answers at once, or to take one back.
- **Mark a report fixed** in its editor, in one region or everywhere. Withdraw it only if it should
  never have counted.
- **Look at Severity rules** to see why the severity is what it is, and copy the message when you're
  ready.
- **Copy the record** for a handover. It has the total, the peak and a timeline.

## Following an incident to its end

- **A fix** ends a report's harm in one region. "Everywhere" means each unfixed region that isn't
  marked as working. Its time is now unless you type one. It may be before the report, as far back
  as the minute when the failure began, and can't be after now. Marking, changing or taking back a
  fix is one step of Undo. Answers never add or remove one. A fix on a working region is ignored,
  and counts again if that answer changes.
- **Fixes have two limits.** They go by region alone, and not by feature or version. So a mended
  feature or version stays marked as failing: "Working" means that it never failed in this report,
  as the editor says. And a failure that returns is a new report, since taking a fix back says that
  it never ended.
- **An available workaround can have the time it was found,** within a fix's limits. Until then
  there was none, and without a time it was always there. Like the advice, the time is kept but
  ignored while the workaround isn't marked as available.
- **A start can't be moved past a fix or a workaround time.** That goes for an ignored one too,
  since it may count again. The reason names the time that's in the way.
- **While the start is unknown,** a fix or a workaround may have any time from 1970 up to now, and
  **Mark as unknown** keeps those that were given. The interview then offers starts that count back
  from the earliest of them, if that's before the report.
- **The confirmed peak takes an unknown start to be the latest that the page accepts.** That's the
  earliest of the report, its fixes and its workaround time, even one that's ignored. The confirmed
  severity now and its escalation count an unknown start from the report, since a fix never raises
  them. Neither time is given as a start in the timeline or the message.
- **Counts, severities, escalation and stakes** cover only the harm that remains. But a customer's
  wait runs from the start of their unbroken harm of that kind, through fixed failures too. Harm
  that begins in the minute when another ends continues it.
- **The map** shows as "Recovered" those who were confirmed to be hit and can't be any longer. Those
  who only may have been are "Recovered, if hit", and never "Not hit".
- **The incident is resolved** when some report isn't ruled out, nobody may still be affected, and
  no report contradicts itself. The headline then reads "Resolved", with the peak beside it.
- **The total** is the range of customers affected at any time, each counted once.
- **The peak** is the worst severity at any minute so far, both not ruled out and confirmed, with
  the time when the confirmed one was first reached. It's worked out from the answers as they stand,
  and harm still counts in the minute when it ends.
- **The timeline** has the known starts, reports, workaround times and fixes of the reports that
  aren't ruled out, earliest first. A report keeps the time when it came in, so a fix can come
  before it. Within a minute it follows the order of the reports, and a report's fixes share a line.
- **Unknowns are still asked after a fix.** A fixed region gets "Did it ever…?", and so do the
  features and versions of a report with a fix that isn't ignored. The answers are then "Yes, it
  did" and "No, it never did", with the usual keys and effects. For a report that's fixed
  everywhere, every answer shows the total and the peak that it would lead to, and the severity now
  if it would change it.
- **In the message,** a report with a fix names only its unfixed failing regions, and its paragraph
  goes if there are none. After those paragraphs, each report that isn't ruled out says that its
  failing features are working again in its fixed failing regions. That's left out while any report
  may still have one of those features failing in one of those regions. Once resolved, the message
  says so, and ends with the total's lower end. If that's zero, it has no ending.
- **The time of "working again"** is the latest fix, in the regions that the paragraph names, of any
  report that may have broken one of its features there on one of its versions. If it names no
  version, any version counts. False alarms and ignored fixes don't count.
- **A report that contradicts itself holds back "working again",** as it holds back "Resolved". One
  of its answers is wrong, so for "working again" and its time, each list that's all working is read
  as unknown. With Checkout failing and every region working, it may be about Europe, so the message
  doesn't say that Checkout is working again there. If it has a fix in Europe, that then counts, and
  may give the time. The report still counts nobody, and gets no paragraph of its own.
- **If the clock is set back,** a fix or a workaround that it hasn't reached again still stands. The
  peak then covers the minutes up to the clock's, and all the harm that remains.

## Choices that the brief left open

- **The severity to act on is the worst that hasn't been ruled out.** It's the headline, and the
  confirmed severity is shown beside it. So a new report, in which everything is unknown, counts as
  SEV-1 until it's narrowed down, and giving a start may lower the headline.
- **An unknown workaround counts as none, and an unknown start as long ago.** Giving a recent start
  can therefore lower the severity to act on, since it rules out a long outage. It never lowers the
  confirmed one, which counts an unknown start from the time of the report.
- **A report is one failure.** It hits the customers who use any of its features, in any of its
  regions, on any of its versions, and it has one start and one workaround. "Working" in one report
  doesn't overrule "failing" in another.
- **A report contradicts itself** when anything in it is marked as failing, while all its features,
  all its regions or all its versions are marked as working. It's still ruled out and counts nobody,
  but a warning above the severity says so, and has a button that opens its editor. The warnings
  stay in sight as the page scrolls, and scroll in their own box if they'd fill over a third of the
  window. Every editor repeats them, and they never enter the message. A ruled-out report with
  nothing marked as failing is a false alarm, and gets none.
- **A customer is blocked** when Sign-in or Checkout fails for them with no workaround. The rules
  count blocked and affected customers, and each customer has a wait of their own for each.
- **Withdrawing a report means that it never counted,** so waits are worked out without it. If one
  failure has blocked customers for 70 minutes and another for 20, withdrawing the first leaves them
  with a wait of 20.
- **A drill that nobody has touched isn't saved,** so a reload starts it again.
- **A question's stake** is a number of customers. For a feature, a region or a version, it's those
  who, because of it, may or may not be affected, or may or may not be blocked, each counted once. A
  customer is in doubt of being blocked when this report may block them, and no report is confirmed
  to. A feature bears on that only if it's Sign-in or Checkout, they use it, and this report doesn't
  already have the other one failing for them. For a workaround, the stake is those whom the report
  is confirmed to hit and who may or may not be blocked. For a start, it's all whom it's confirmed
  to hit.
- **A stake doesn't count waits.** An answer that only changes how long customers have waited can
  move the severity with nothing at stake. That happens when one report is confirmed to harm them,
  and an older one may have done so too.
- **A start that's typed in the editor** is set by **Use this time** or by **Done**, as one step of
  Undo. If it's refused, the editor stays open and shows why. Escape, a click outside the editor and
  **Mark as unknown** drop it. A field that hasn't been typed in sets nothing, so **Use this time**
  is off until then. It follows the report's start, even from another tab, but a typed time stays.
- **A fix's or a workaround's time** has the same kind of field, so **Done** uses one that you've
  typed, or stays open if it's refused. An untyped one shows the present minute, and only its own
  button uses that. If you've typed several, each is a step of Undo, and a region's own time comes
  before "everywhere". A typed start comes first, unless a fix or a workaround time is in its way.
  Then it comes last, so that **Done** can move both.
- **A typed time belongs to its report.** When that report has gone, its editor closes and drops its
  typed times, and so does the interview's field for a start, whatever takes its place. Another
  tab's edit to the same report keeps them. Restarting the drill makes new reports, but the drill
  that the page opens on is the same one in every tab. Each report has a random token for this. One
  that an older build saved has none, and is known by its id and the minute when it came in.
- **Times** are in your zone on the page, with the year if it isn't this one. The message and the
  copied record give UTC and the whole date. A start can't be later than its report, a fix or a
  workaround time, or before 1970. When the clocks go back, a typed time that comes twice is taken
  as the earlier one.

## The rules, and what's proved

These are proved for any reports, at any time. The claims are in site/src/guarantees/, and on the
functions that they're about.

1. **A customer hit by several failures is counted once.** A count is exactly the customers whom at
   least one report still harms, so it's never more than all the customers. A blocked customer is
   always among the affected.
2. **An unknown answer widens the range, and is never read as healthy.** However the unknowns turn
   out, the counts and the severity stay within the range that was given. An unknown feature, region
   or version gives the same upper count and severity to act on as a failing one.
3. **Harm always gives a severity.** There's a severity to act on if anyone may be affected, and a
   confirmed one if anyone is confirmed to be. Otherwise there's none. The worst rule that's met
   sets it, and a rule counts just the customers who have waited long enough. Anyone blocked
   makes it SEV-3 or worse.
4. **Confirming more damage never lowers the severity,** whether it's the confirmed one or the one
   to act on. That covers marking something or "the rest" as failing, finding that there's no
   workaround, moving a known start earlier, adding a report, and time passing. Giving a start that
   was unknown never lowers the confirmed one, or the confirmed peak.
5. **The public message states only confirmed facts, word for word.** A paragraph on a failure gives
   one report's failing features, unfixed failing regions and failing versions, and its start and
   workaround if they're known. Every report that isn't ruled out and has a failing feature gets
   one, until its fixes take it away. Your advice on a workaround appears as you typed it, less any
   spaces around it. A paragraph on what's working again gives one report's fixed failing regions,
   and the latest fix of any report that may have had that failure. Until the incident is resolved,
   the message ends with the lower count, if that isn't zero, and says whether there may be more.
6. **The escalation time is exact.** The severity rises at that minute and not before, and if no
   time is given, time alone never raises it.
7. **Every unknown gets a question,** unless its report is ruled out. A report is ruled out just
   when it can't have reached anyone. Nothing else is asked. Of the questions that aren't put off,
   the largest stake comes first. Each answer that's offered settles its question, and none widens
   the range. When there's nothing left to ask, each count is one number, and the two severities
   agree, now and later.
8. **A stake limits what an answer can change.** Answering a question about a feature, a region or a
   version moves neither end of the affected or the blocked range by more than its stake. That stake
   is never more than the two ranges' widths together. It sets no limit on the severity.
9. **An edit changes only what it's about.** No two reports share an id. An answer changes that one
   answer, and giving it again leaves the report as it was. "The rest are failing / working" fills
   in just the unknowns of that list in that report. Typing a note changes no count, severity,
   question or stake. Withdrawing a report leaves the others as they were, and "Don't know yet"
   changes no report.
10. **No failure is ruled out in silence.** A report with something marked as failing counts in the
    range, or is fixed everywhere and still in the total, or gets a warning. Only a report that
    contradicts itself gets one, and the warning names the lists that are all marked as working.
11. **The all-clear is true.** A resolved incident has nobody who may be affected, no severity and no
    warning. If the message says that a feature is working again in a region, no report may still
    have it failing there, on any version. Nor may any report have had it failing after the time
    that's given, in the regions and on the versions named. Both go for a report that contradicts
    itself too. Nobody whom the map shows as recovered may still be hit.
12. **A new fix never raises a severity or changes the total,** and no answer adds or removes a fix.
    It can raise the confirmed peak, since with an unknown start, an early fix shows that the
    failure had begun by then.
13. **A time is stored as you gave it, or changes nothing.** A fix or a workaround time is stored if
    it's neither before a known start nor after now, and the rest of that report stays as it was.
    Otherwise the report doesn't change. A start that's after the report, a fix or a workaround time
    changes nothing either. A time goes only to the report whose id and token come with it, and
    changes nothing if that report has gone.

**Where the proofs stop.** These parts aren't proved, and rest on tests alone:

- **The total and the peak.** Rules 1 to 4 are about the harm that remains, but for rule 4's last
  words. So neither the peak nor the number in a resolved message, "At least … customers were
  affected", is proved to be right.
- **That the all-clear comes when it's due.** The proofs would allow "Resolved" or "working again"
  to be held back for no reason, or a fix time to come from a report that isn't about that failure.
- **That a time comes with the id and token of the report that it was typed for,** and that a report
  which takes that one's place has another token.
- **The page around the rules.** That includes reading a typed time in your zone, the order in which
  Done uses times, saving them, and showing warnings and reasons.

The proofs take the customer breakdown, the labels, the severity rules and the calendar as given.
They don't show that the page never hangs or stops with an error.

## What's checked as it runs

A saved incident is checked each time that it's read. If two of its reports share an id, or one began
after it was reported, or has a fix or a workaround time before its start, the page says that it
couldn't be read and shows the drill. An older build also does that if a fix or a workaround time is
before its report.

## What's only tested

- The customer breakdown and the thresholds of the severity rules. These are compared with answers
  worked out by hand, and the thresholds with a plain model on generated reports
  (site/src/model.tests).
- The peak and its time, which are compared with a replay of generated incidents, a minute at a time.
  Generated incidents also test that it's never below the severity now, that a fix at the present
  minute leaves it, that answers keep it within its range, that more damage never lowers it, and
  that the confirmed one is that of the latest starts that the page accepts.
- The total's size, which answers only narrow and damage never lowers, the timeline,
  and the record's words.
- The exact size of each stake. For a feature, a region or a version, it's compared with the plain
  model too.
- The number of customers that reports share, the date in the message, and that two reports which
  say the same get one paragraph.
- That each "working again" comes when it's due, with just the right time. That's compared with a
  plain model, on generated reports that often contradict themselves.
- That a typed time goes when its report is replaced, by each way that there is to replace one.
- The words of the questions and their tense, and that each button gives the answer that it names.
- That an incident which was saved before fixes could be early opens as it did.
- Undo, saving, the clock, the fields for times, and that notes are kept whole.
- All that the page draws and does. Page tests read back the figures, the map, the tables and the
  message, and try undo, reloading, two tabs at once, the keys and a phone's width.

## The code

In site/src, the rules are plain functions: `customers`, `report`, `remedy`, `impact`, `severity`,
`escalation`, `incident`, `interview`, `contradiction`, `resolution`, `facts`, `message`, `spell`,
`peak` and `record`, which are best read in that order. `desk` and `clock` hold the state, and views/ draws it.

The page uses Stet's look, data tables, undo, dialogs, tabs, toasts, tooltips, shortcuts and icons.
It leaves out widgets/relative_time, because the countdown has to be to the minute and to follow the
same clock as the severity. The map is a picture and not a data table, and the Customer groups tab
has its figures as one. The timeline is a plain list, since its lines are sentences in a fixed order.
