# How serious is this incident?

Three product teams report trouble at once, and you have to say how bad it is. This page interviews
you about their reports, and matches the answers against the 200,000 customers of Tiffin, a made-up
food delivery app. It gives a range of affected customers, a severity, the time at which that
severity will rise, and a draft status message. It has no server, and keeps the incident in your
browser.

## Running it

The page is written in Stet, whose pages are experimental and have been tried mostly in Chromium.

    stet run --watch    # serves it at http://127.0.0.1:8080, and needs Node 22.15 or later
    stet test           # runs the tests
    stet prove          # proves the claims

## An example

The page opens on the drill, a practice incident with reports from Payments, Identity and Discovery.
If you've used the page before, press **Restart the drill** or **Run the drill**. The times below
are for 9:00 UTC on 1 March 2027, and yours will follow your clock.

1. **Read the top of the page.** It says to treat the incident as SEV-2, that 39,400 to 110,400
   customers are affected, and that it rises to SEV-1 at 9:35 AM. The count is a range because ten
   answers are still unknown.
2. **Answer the question under Ask next.** It asks Payments "Is it failing on app version 8.1?"
   Press **Yes, it's failing**, and the range narrows to 50,600 to 110,400.
3. **Mark a fix.** Under Reports, press **Edit** beside Payments. Press **Mark fixed** in the row
   "Everywhere", and then **Done**. Now 34,200 to 72,800 customers are affected, and the escalation
   reads "None is due".
4. **Press Copy message.** You get this:

> We are investigating reports of a problem with Tiffin.
>
> Sign-in is failing for customers in Europe and Latin America on app versions 8.2 and 8.1. This
> began at about 08:20 UTC on 1 March 2027. Workaround: Sign in with your password instead of a
> code.
>
> Search is failing for customers in Europe and Asia-Pacific on app version 8.2.
>
> Checkout is working again for customers in Europe on app versions 8.2 and 8.1. This was fixed at
> about 09:00 UTC on 1 March 2027.
>
> At least 34,200 customers are affected, and we are checking for others.

For an incident of your own, press **New incident** and add each team's report. Its editor lets you
give many answers at once, or take one back. When you hand over, press **Copy record**.

## The rules

### Reports

- **A report is one failure.** It has three lists, of features, regions and app versions, and marks
  each item as failing, working or unknown. It hits the customers who use any of its failing
  features, in any of its failing regions, on any of its failing versions. It also has one start,
  which is when it began, and one workaround. In a new report, all of these are unknown.
- **"Working" means that it never failed in this report.** It doesn't overrule another report.
- **A report is ruled out** when one of its lists is all working, and it then counts nobody. If
  nothing in it is failing, it's a **false alarm**.
- **A report contradicts itself** when it's ruled out though something in it is failing, so that one
  of its answers must be wrong. A warning above the severity says so, and has a button that opens
  its editor. Warnings stay in sight as the page scrolls, and scroll in their own box if they'd fill
  over a third of the window. Every editor repeats them.
- **Withdrawing a report means that it never counted,** so every figure is worked out without it.

### Fixes and workarounds

- **A fix ends a failure in one region.** "Everywhere" means each unfixed region that isn't
  marked as working. Answers never add or remove a fix. Taking one back says that the failure never
  ended, so a failure that returns is a new report.
- **A fix on a working region is ignored.** It's kept, and counts again if that answer changes.
- **An available workaround can have advice for customers, and the time when it was found.** Until
  that time there was none, and without a time it was always there. Both are kept but ignored while
  the workaround isn't marked as available.

### Counts and severity

- **A customer is affected** while a report hits them and has no fix in their region. They're also
  **blocked** if Sign-in or Checkout fails for them with no workaround. These are the two kinds of
  harm, and each count has a customer once.
- **Each count is a range.** Its lower end has only what's **confirmed**, and its upper end has all
  that isn't ruled out. So the upper end takes an unknown item as failing, an unknown workaround as
  none, and an unknown start as long ago.
- **A customer's wait** runs from the start of their own unbroken harm of one kind, through fixed
  failures too. Harm that begins in the minute when another ends continues it.
- **The severity** runs from SEV-4 up to SEV-1. Each level has thresholds, such as 10% of customers
  blocked for an hour, and the worst that's met sets it. They count only customers who are still
  harmed. The Severity rules tab lists them, and shows which are met.
- **The severity to act on** is the worst that isn't ruled out. It's the headline, with the
  confirmed severity beside it. So a new report counts as SEV-1 until it's narrowed down, and giving
  a recent start may lower the headline. The confirmed severity counts an unknown start from the
  time of the report.
- **The escalation time** is when a severity will rise if nothing changes but the clock.
- **The map** shows as "Recovered" those who were confirmed to be hit and can't be any longer. Those
  who only may have been are "Recovered, if hit", and never "Not hit".

### Times

- **A start** can't be later than its report, or than any of that report's fixes or its workaround
  time. That goes for an ignored time too, since it may count again. The earliest of these is the
  report's **latest start**, and a refusal names the one that's in the way.
- **A fix or a workaround time** can't be before a known start or after now, and may be before the
  report. **Mark as unknown** on the start keeps those that were given. No time can be before 1970.
- **A typed time waits for its own button or for Done.** If it's refused, the editor stays open and
  shows why. Escape, a click outside the editor, or taking back that field's time drops it.
- **A field that hasn't been typed in** follows the report, even from another tab, and Done leaves
  it alone. **Use this time** is off until a start is typed. A new fix or workaround time shows the
  present minute, which its own button uses.
- **Done uses several typed times in order.** A region's own time comes before "Everywhere". The
  start comes first, unless a fix or a workaround time is in its way. Then it comes last, so that
  Done can move both. A start that's after the report is refused before any other time is used.
- **A typed time belongs to its report.** Another tab's edit to that report keeps it. When the
  report has gone, its editor closes and the time is dropped, whatever takes its place. The same
  goes for a start that's typed in the interview.
- **The page shows times in your zone,** with the year if it isn't this one. The message and the
  copied record give UTC and the whole date.
- **If the clock is set back,** a fix or a workaround that it hasn't reached again still stands.

### The end of an incident, and its record

- **The incident is resolved** when some report isn't ruled out, nobody may still be affected, and
  no report contradicts itself.
- **The total** is the range of customers affected at any time, each counted once.
- **The peak** is the worst severity at any minute so far, going by the answers as they stand. The
  page gives the one that isn't ruled out, the confirmed one, and when that was first reached. Harm
  still counts in the minute when it ends, and all the harm that remains counts even if the clock is
  set back. A resolved incident's headline reads "Resolved", with the peak beside it.
- **The confirmed peak counts an unknown start from the report's latest start.** That may be earlier
  than the confirmed severity counts from, since a fix must never raise the severity. Neither time
  is ever given as the start.
- **The timeline** has the known starts, reports, workaround times and fixes of the reports that
  aren't ruled out, earliest first. Within a minute it follows the order of the reports, and a
  report's fixes share a line.
- **The record** is the total, the peak and the timeline.

### The interview

- **A question's stake** is the number of customers whom its answer could tell us more about, each
  counted once. It covers only the harm that remains. The largest stake is asked first, and the map
  rings those customers.
  - For a feature, a region or a version, it's those who, because of it, may or may not be affected,
    or may or may not be blocked. Blocking is in doubt when this report may block a customer, and no
    report is confirmed to. A feature bears on that only if it's Sign-in or Checkout, they use it,
    and this report doesn't already have the other one failing for them.
  - For a workaround, it's those whom the report is confirmed to hit, and whose blocking is in
    doubt.
  - For a start, it's all whom the report is confirmed to hit.
- **Each answer shows what it would lead to,** with the blocked range if Yes and No would differ on
  it. For a report that's fixed everywhere, it shows the total and the peak, and the severity now if
  that would change.
- **"Don't know yet" puts a question off,** and its unknown stays in the range.
- **The starts on offer** count back from the report's latest start.
- **Unknowns are still asked after a fix.** A fixed region gets "Did it ever…?", and so do the
  features and versions of a report with a fix that isn't ignored. The answers are then "Yes, it
  did" and "No, it never did", with the usual effects.
- **The keys** are Y, N, D for "Don't know yet", 1 to 3 for a start, and Ctrl+Z to undo. They do
  nothing in a dialog, a field or a table's filters.

### The message

- **It has only confirmed facts,** and never a warning. Reports that say the same share a paragraph,
  and one that's ruled out gets none.
- **A report with a failing feature gets a paragraph on its failure.** That gives its failing
  features, unfixed failing regions and failing versions, and its start and workaround if they're
  known. Your advice appears as you typed it, less any spaces around it. Once the report has a fix,
  the paragraph goes if no failing region is left.
- **After those, each report says that its failing features are "working again"** in its fixed
  failing regions. That's left out while any report may still have one of those features failing in
  one of those regions.
- **The time of "working again"** is the latest fix, in the regions that the paragraph names, of any
  report that may have broken one of its features there on one of its versions. If it names no
  version, any version counts. False alarms and ignored fixes don't count.
- **In a report that contradicts itself, each all-working list is read as unknown** for "working
  again" and its time. With Checkout failing and every region working, it may be about Europe, so it
  holds back "working again" there. If it has a fix in Europe, that counts, and may give the time.
- **The message ends with the lower count,** if that isn't zero, and says whether there may be more.
  Once the incident is resolved, it opens by saying so, and ends with the total's lower end. If
  that's zero, it has no ending.

### Saving and Undo

- **Every change is saved, and tabs share one incident.** The drill that the page opens on isn't
  saved until you touch it, so a reload starts it again. It's the same drill in every tab, while
  restarting it makes new reports.
- **Giving, changing or taking back a time is one step of Undo.** If Done uses several, each is a
  step.
- **A saved incident is checked each time that it's read.** If two reports share an id, or one began
  after it was reported, or has a fix or a workaround time before its start, the page says that it
  couldn't be read and shows the drill. An older build also does that if a fix or a workaround time
  is before its report.

## Known limits

- The copied record doesn't say what's still failing, or that a report contradicts itself.
- "Yes, there is one" means that the workaround was always there, until it's given a time. That can
  understate the peak.
- A region's "Mark fixed" doesn't use a time that was typed for "Everywhere".
- A restarted drill is saved and ages, even if you do nothing else.
- A fix can't be given by feature or version. Marking a mended one as working erases its harm from
  the total and the peak.
- A region that goes from working to failing gets its ignored fix back, so the incident can stay
  resolved. Add a new report for a new failure.
- If two reports of one failure disagree on the workaround, the message gives both, with no warning.
- A stake doesn't count waits, so a question that decides the severity can come last. That happens
  when one report is confirmed to harm some customers, and an older one may have done so too.
- While the start is unknown, a fix in a mistyped earlier year is accepted.
- When the clocks go back, a typed time that comes twice is taken as the earlier one.
- Done uses a fix's field that you changed and put back. It can miss one that you typed over with
  the very time on show, such as 9:00.
- A two-digit year empties its field, and is refused as "Give both a date and a time."
- The page can't bring back an incident that couldn't be read, and your next change replaces it.
- A warning moves the editor's rows as it comes and goes. In a short window, it can also cover the
  reason why Done refused a time.
- At some window widths, the "Confirmed" bar cuts off an escalation time that has a date.
- In high contrast mode, a chosen "Working" or "Unknown" in the editor is hard to read.

## What's proved

These hold for any reports, at any time. The claims are in site/src/guarantees/, and on the
functions that they're about. They take the customer breakdown, the labels, the thresholds and the
calendar as given, and they don't show that the page never hangs or stops with an error.

1. **A customer hit by several failures is counted once.** A count is exactly the customers whom at
   least one report still harms, so it's never more than all the customers. A blocked customer is
   always among the affected.
2. **An unknown answer widens the range, and is never read as healthy.** However the unknowns turn
   out, the counts and the severity stay within the range that was given. An unknown feature, region
   or version gives the same upper count and severity to act on as a failing one.
3. **Harm always gives a severity.** There's a severity to act on just when someone may be affected,
   and a confirmed one just when someone is confirmed to be. The worst threshold that's met sets it,
   and each counts just the customers who have waited long enough. Anyone blocked makes it SEV-3 or
   worse.
4. **Confirming more damage never lowers either severity.** That covers marking something or "the
   rest" as failing, finding that there's no workaround, moving a known start earlier, adding a
   report, and time passing. Giving a start that was unknown never lowers the confirmed severity, or
   the confirmed peak.
5. **The message states only confirmed facts, word for word.** Each paragraph on a failure has just
   what one report has confirmed, and every report that's due one gets it. Each "working again" has
   just one report's failing features, fixed failing regions and failing versions. Until the
   incident is resolved, the ending has the lower count, and says rightly whether there may be more.
6. **The escalation time is exact.** The severity rises at that minute and not before, and if no
   time is given, time alone never raises it.
7. **Every unknown gets a question, unless its report is ruled out,** and nothing else is asked. A
   report is ruled out just when it can't have reached anyone. Of the questions that aren't put off,
   the largest stake comes first. Each answer on offer settles its question, and none widens the
   range. With nothing left to ask, each count is one number, and the two severities agree, now and
   later.
8. **A stake limits what an answer can change.** An answer about a feature, a region or a version
   moves neither end of the affected or the blocked range by more than its stake. That stake is
   never more than the two ranges' widths together.
9. **An edit changes only what it's about.** No two reports share an id. An answer changes that one
   answer, and giving it again leaves the report as it was. "The rest are failing / working" fills
   in just the unknowns of that list in that report. Typing a team, a summary or advice changes no
   count, severity, question or stake. Withdrawing a report leaves the others as they were, and
   "Don't know yet" changes no report.
10. **No failure is ruled out in silence.** A report with something failing counts in the range, or
    is fixed everywhere and still in the total, or gets a warning. Only a report that contradicts
    itself gets one, and the warning names its all-working lists.
11. **"Resolved" and "working again" are true.** A resolved incident has nobody who may be affected,
    no severity and no warning. If a feature is said to be working again in a region, no report may
    still have it failing there, on any version. Nor may any have had it failing after the time
    that's given, in the regions and on the versions named. Both go for a report that contradicts
    itself too. Nobody whom the map shows as recovered may still be hit.
12. **A new fix never raises a severity or changes the total,** and no answer adds or removes a fix.
    It can raise the confirmed peak, by showing that an unknown start was earlier.
13. **A time is stored as you gave it, or changes nothing.** One that's within its limits is stored,
    and the rest of that report stays as it was. It goes only to the report that it's sent to, and
    changes nothing if that report has gone.

## What's only tested

- **The customer breakdown and the thresholds** are compared with answers worked out by hand. The
  thresholds are also compared with a plain model, on generated reports.
- **The sizes of the total and the peak, and the peak's time,** are compared with a replay of
  generated incidents, a minute at a time. That covers the number in a resolved message. Other tests
  check that answers only narrow both, that damage never lowers them, and that a fix at the present
  minute leaves them. They also check that the peak is never below the severity now, and that the
  confirmed one is that of the latest starts.
- **That "Resolved" and "working again" come when they're due** isn't proved, and nor is it that a
  fix time comes from a report about that failure. "Working again" and its time are compared with a
  plain model, on generated reports that often contradict themselves.
- **The exact size of each stake** is tested, against the plain model for a feature, a region or a
  version.
- **Typed times** are tested for how they're read in your zone, why they're refused, the order in
  which Done uses them, and that they're sent to the report that they were typed for. The tests try
  each way for another report to take its place.
- **The words** of the questions, the timeline and the record are tested. So are the date in the
  message, the shared paragraphs, and the number of customers that reports share.
- **Saving, Undo and the clock** are tested, as is opening an incident from an older build.
- **All that the page draws and does** rests on page tests. They run the example above, read back
  the figures, the map, the tables, the warnings and the message, and try each button, long notes,
  reloading, two tabs at once, the keys and a phone's width.

## The code

The code is in site/src. The rules are plain functions, which are best read in this order.

| Files | What they hold |
|-|-|
| `customers`, `report` | The customer breakdown, and one report with its three lists |
| `remedy`, `timing` | Storing a fix or a workaround time, and the rules for typed times |
| `impact`, `severity`, `escalation` | The counts, the thresholds, and when the severity rises |
| `interview`, `asking` | Which question comes next, and its words and answers |
| `incident`, `drill` | All the reports and every change to them, and the practice incident |
| `contradiction`, `resolution` | Reports that contradict themselves, and when harm is over |
| `facts`, `message`, `words` | What may be made public, its wording, and small pieces of English |
| `spell`, `peak`, `record` | Stretches of harm, the peak, and the record |

`desk` and `clock` hold the state, and `keys` has the shortcuts. `app` lays out the page from
views/, and guarantees/ has the proofs that span several files.

Ids are reused, so code names a report by its `Handle`, which adds a random token. A report that an
older build saved has no token, and the minute when it came in stands in. Only a put-off question is
saved with a bare id.

A file's tests are beside it, so a page test goes with the view that it's about. For instance,
"working again" is in views/status.tests, and typed times are in views/time_field.tests. Saving and
Undo are in desk.tests. samples.tests and pages.tests have the shared reports and helpers, and
model.tests has the plain model and the replay. Keep a model or a `spec fn` apart from the code that
it checks, however alike they look.

The page uses Stet's look, data tables, undo, dialogs, tabs, toasts, tooltips, shortcuts and icons.
It leaves out widgets/relative_time, because the countdown has to be to the minute and to follow the
same clock as the severity. The map is a picture and not a data table, and the Customer groups tab
has its figures as one. The timeline is a plain list, since its lines are sentences in a fixed
order.
