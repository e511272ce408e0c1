# How serious is this incident?

Three product teams report trouble at once, and you have to say how bad it is. This page interviews
you about their reports, and matches the answers against the 200,000 customers of Tiffin, a made-up
food delivery app. It gives a range of affected customers, a severity, the time at which that
severity will rise, and a draft status message.

It's written in Stet, whose pages are experimental and have been tried mostly in Chromium. It has no
server, and keeps the incident in your browser.

    stet run --watch    # serves it at http://127.0.0.1:8080, and needs Node 22.15 or later
    stet test           # runs the tests
    stet prove          # proves the claims

## Using it

The page opens on a drill. **New incident** starts an empty one.

- **Answer the question on the left.** It's the unknown with the most customers at stake, and the
  map rings them. Each answer shows what it would lead to. The keys are Y, N, D for "don't know
  yet", 1 to 3 for a start, and Ctrl+Z to undo.
- **Add or edit a report** to give many answers at once, or to take one back. When a failure has
  been fixed, withdraw its report.
- **Look at Severity rules** to see why the severity is what it is, and copy the message when you're
  ready.

## Choices that the brief left open

- **The severity to act on is the worst that hasn't been ruled out.** The confirmed severity is
  shown beside it. So a new report, in which everything is unknown, counts as SEV-1 until it's
  narrowed down.
- **An unknown workaround counts as none, and an unknown start as long ago.** Giving a recent start
  can therefore lower the severity to act on, since it rules out a long outage. It never lowers the
  confirmed one, which counts an unknown start from the time of the report.
- **A report is one failure.** It hits the customers who use any of its features, in any of its
  regions, on any of its versions, and it has one start and one workaround. "Working" in one report
  doesn't overrule "failing" in another.
- **A customer is blocked** when Sign-in or Checkout fails for them with no workaround. The rules
  count blocked and affected customers, and each customer's wait runs from the first failure that
  harmed them in that way.
- **A question's stake** is the customers who are in doubt because of it. For a start or a
  workaround, it's those confirmed to be hit whose wait, or whose being blocked, is in doubt.
- **Times** are in your zone on the page, and in UTC in the message.

## The rules, and what's proved

These are proved for any reports, at any time. Most of the claims are in site/src/guarantees/.

1. **A customer hit by several failures is counted once.** The count for two sets of reports is
   their two counts less the customers that they share, and never exceeds the whole breakdown.
2. **An unknown answer widens the range, and is never read as healthy.** However the unknowns turn
   out, the counts and the severity stay within the range that was given. An unknown feature, region
   or version gives the same upper count and severity to act on as a failing one. With no unknowns,
   the range closes. While anyone may be affected, there's a severity.
3. **Confirming more damage never lowers the severity,** whether it's the confirmed one or the one
   to act on. That covers marking something as failing, finding that there's no workaround, moving a
   known start earlier, adding a report, and time passing.
4. **The public message is given only confirmed facts.** Each failure that's passed to it has just
   the features, regions and versions that one report marks as failing, with that report's start and
   workaround. Its number of customers is the lower count. Putting those facts into English is only
   tested, and the advice that you type for a workaround is published as you typed it.
5. **The escalation time is exact.** The severity rises at that minute and not before, and if no
   time is given, time alone never raises it.
6. **Of the questions that are waiting, one with the largest stake is asked first.** Listing the
   questions and working out their stakes is only tested.

## What's only tested

- Which customers a report hits, and the thresholds of the severity rules. These are compared with
  answers worked out by hand, and with a plain model on generated reports (site/src/model.tests).
- All that the page draws and does. Page tests read back the figures, the map, the tables and the
  message, and try undo, reloading, two tabs at once, the keys and a phone's width.

## The code

In site/src, the rules are plain functions: `customers`, `report`, `impact`, `severity`,
`escalation`, `incident`, `interview`, `facts` and `message`, which are best read in that order.
`desk` and `clock` hold the state, and views/ draws it.

The page uses Stet's look, data tables, undo, dialogs, tabs, toasts, tooltips, shortcuts and icons.
It leaves out widgets/relative_time, because the countdown has to be to the minute and to follow the
same clock as the severity. The map is a picture and not a data table, and the Customer groups tab
has its figures as one.
