# Reviews

## 9 January 2027, at 420ec95

I drove the built page in Chromium, with a real pointer and keys. On 400 random incidents with
unknowns, workarounds and early fixes, the counts, the total, both severities, both escalation times
and the peak all matched a model that I wrote separately. I also tried double clicks at four window
sizes, half-typed times, odd years, three time zones, both clock changes, a clock set back, two
tabs, clearing an incident and getting it back, full and damaged storage, and markup in notes. With
300 reports, the page loads in 1.4 s and takes a key in 0.5 s.

Below, it's 9:00 UTC on 1 March 2027 unless a case says otherwise. "Payments" came in at 9:00, and
has had Checkout failing in Europe on all versions since 7:50, with no workaround. All else in it is
working.

### Bugs, worst first

1. **Some reports that contradict themselves don't hold back "working again".**
   - Input: mark Payments fixed at 8:40. Add Orders, with Checkout failing, the other features
     working and all versions failing. Then press "The rest of the regions are working".
   - Right: the message has only its opening and "We are still working out who is affected", as in
     the ticket's case 7. README.md says that a report that contradicts itself holds back "working
     again", as it holds back "Resolved". One of Orders' answers is wrong, and it may be Europe.
   - Seen: the page warns that Orders contradicts itself, and holds back "Resolved". But the public
     message says "Checkout is working again for customers in Europe on all app versions." It does
     so too if Orders has Europe failing and every feature working. The ticket's words "as it does
     now" could mean that the owner wants only the case of the versions. If so, README.md's rule is
     too wide.
2. **A typed fix lands on another incident's report.**
   - Input: save an incident whose first report is Orders. Open its editor, and type 8:40 for
     "Everywhere". In a second tab, press Run the drill and Clear it. Press Done in the first tab.
   - Right: no report is marked fixed. The time was typed for Orders, which is gone, and the editor
     does close when another tab withdraws its report.
   - Seen: the editor stays open and keeps the typed time, and Done marks the drill's Payments as
     fixed in Europe and Asia-Pacific at 8:40, with no warning.
3. **Done drops a typed fix that's the same as the time on show, on the hour.**
   - Input: at 9:00, open Payments' editor. Tab to the hour of "Everywhere", type the keys 9, 0, 0
     and A, and press Done.
   - Right: it's fixed at 9:00, since README.md says that Done uses a time that you've typed. The
     same keys work at 9:05, and 0, 9, 0, 0, A works at 9:00.
   - Seen: the editor closes without a word, and there's no fix. If the minute turns first, the
     field changes to 9:01, and Mark fixed stores that.
4. **A two-digit year wipes the field, and gets the wrong reason.**
   - Input: type 03/01/27, 08:40 AM as Payments' fix, and press Done.
   - Right: it's refused with the reason, which for 1969 is "That's too long ago. Check the year."
   - Seen: the date and the time are both erased, and the reason is "Give both a date and a time."
     A notice adds "This page has changed, and your text may not have been saved."

### For the owner to decide

README.md allows each of these, but each could hurt someone.

- **Should a region that starts failing bring back its ignored fix?** Payments has Asia-Pacific
  unknown. I mark it fixed everywhere at 8:40, and answer that Asia-Pacific is working. Later I mark
  Asia-Pacific as failing. The headline stays "Resolved", and the message now says that Checkout is
  working again there. A new report is the way to say this, but only a hint in the editor says so.
- **Should the hour that comes twice be asked about?** In New York on 7 November 2027, it's the
  second 1:45. A failure began at the first 1:10, and I type 1:30 for a fix 15 minutes ago. The
  message gives 05:30 UTC for 06:30, and the peak is SEV-2 for what was SEV-1. If it began at the
  second 1:10, then 1:30 is refused with "It began at 1:10 AM, so this can't be earlier."
- **Should the interview ask when a workaround was found?** With Payments' workaround unknown, "Yes,
  there is one" takes the peak from SEV-1 to "SEV-3 Confirmed", and there's nothing left to ask. If
  it was found only now, 41,800 customers were blocked for 70 minutes, and the record hides that.
- **Should the message give a fix time at which the feature was still failing?** Payments was fixed
  at 8:40, and Orders had the same failure from 8:30 to 8:55. The message says "working again"
  twice, in the same words, fixed at 08:40 and at 08:55. For customers, the first time is untrue.
- **Should a very old fix be queried while the start is unknown?** With 2026 typed for 2027, the fix
  is accepted, and the message says that it was fixed on 1 March 2026.
- **Should an incident that can't be read be offered back?** The page warns and shows the drill, but
  one key then saves the drill in its place, and the warning goes. The old text is kept in the
  browser's storage, where the page can't reach it. README.md says that a rollback leads here too.
- **README.md's open question** stands as it's described. The headline was SEV-1 in its example, and
  only the confirmed severity was low, at SEV-2.

## 9 January 2027, second review, at f6d0759

The code hasn't changed since the review above, so I looked where it didn't, again in Chromium. I
answered 200 random incidents to their end by the keys. At each of the 1,515 steps, the question,
the stakes, the map's figures, the timeline and the message matched a model of my own, and each
answer led to what it had shown. The model holds back "working again" as the page does today, so it
says nothing new on bug 1 above. Undo, Redo and a reload came back right on 40 of those incidents.

I found nothing wrong with held keys, keys after the focus is lost in a dialog, double taps, an
input method, the clipboard, the tables' filters, a hidden or frozen tab, the Back button, four
browser languages, dark mode, or a change of zone while the page is open. I saw no wrong count or
severity, and the bugs below are all smaller than those above. The time and "Payments" are as above.

### Bugs, worst first

1. **A warning hides the reason why Done refused a time.**
   - Input: in a window of 1366 by 650, edit the drill's Discovery, and mark 8.2 and 7.9 as working,
     so that it contradicts itself. Edit Identity, type 8:58 as its start, scroll to the editor's
     end, and press Done.
   - Right: "It was reported at 8:54 AM, so it can't have begun later" comes into sight. README.md
     says that the editor stays open and shows why.
   - Seen: the field and its reason are both behind the warning, and Done seems dead, even when
     pressed again. Only scrolling up shows them. It's the same at 1300 by 700 and at 390 by 660,
     but not at 1920 by 950.
2. **The confirmed severity's time is cut off when it falls on the next day.**
   - Input: open the drill at 23:00, in a window that's 880 wide.
   - Right: the "Confirmed" bar reads "SEV-2 at Mar 2, 12:35 AM". That time is given nowhere else.
   - Seen: it reads "SEV-2 at Mar 2, 12:3". At 320 and 960 wide it loses only the "M". On 31
     December at 23:40, 900 wide, it reads "SEV-2 at Jan 1, 2028," with no time at all.
3. **In high contrast, the editor's chosen answers can hardly be read.**
   - Input: turn on forced colors (I used Chromium's emulation), and edit the drill's Payments.
   - Right: the chosen answer is as easy to read as the others, which is what that setting is for.
   - Seen: a chosen "Working" is dark green on dark blue, and a chosen "Unknown" is brown on it.
4. **A restarted drill ages, though nobody has touched it.**
   - Input: press Restart the drill at 9:00, do nothing else, and reload at 10:00.
   - Right: it starts again at SEV-2. README.md says that a drill that nobody has touched isn't
     saved, so a reload starts it again. If restarting counts as touching, README.md should say so.
   - Seen: it's the 9:00 drill, and is SEV-1.

### For the owner to decide

README.md allows each of these, but each could hurt someone. The first two matter most.

- **Should the page ask "Did it fail?" once a failure has ended?** Payments has North America
  unknown, and is fixed everywhere at 8:40. The page asks "Is it failing in North America?" It did
  fail there, but the true answer today is "No, it's working". That gives a total of 41,800 for
  93,400, and a peak of SEV-2 for SEV-1. A fix by version has the same trap, since there's no other
  way to enter one. I mark 8.2 and 8.1 as working once they're mended, and then fix the rest at
  9:00. The public message says "At least 12,200 customers were affected", for 41,800, and the peak
  drops from SEV-1 to SEV-2.
- **Should the copied record say what's still open?** Payments is fixed at 8:40, and Orders has
  Checkout failing in North America with every version working. The page warns, and holds back
  "Resolved". The copied record has no word of Orders, and reads just like a finished incident's.
  If Payments instead failed in both regions and is fixed only in Europe, the record's one sign
  that 51,600 are still blocked at SEV-1 is a missing line, since it never names North America.
- **Should a fix's field that's put back as it was count as typed?** I click in "Everywhere", press
  Down and then Up, and press Done. Payments is fixed at 9:00, and the message says that the problem
  is resolved. Emptying the field makes Done refuse, so only leaving without Done drops it.
- **Should a region's Mark fixed drop a time that's typed for "Everywhere"?** For Payments, these
  two fields mean the same. I type 8:40 in the upper one, and press the lower one's button. It's
  fixed at 9:00, the 8:40 goes without a word, and the peak is a SEV-1 that never happened.
- **Should the editor's rows move when a warning comes or goes?** To correct Payments' region, I
  press Working for Europe, which brings a warning and moves the rows down by two. A click where
  Asia-Pacific's Failing was then marks North America. The warning goes and the rows move back, so
  the pointer rests on Asia-Pacific again, while the message names North America.
- **Should the message give two teams' opposite answers?** Payments has the workaround "Pay with
  cash.", and Orders has the same failure with none. Two paragraphs open in the same words. One ends
  "Workaround: Pay with cash.", and the next "There is no workaround yet." There's no warning.
- **Should a question that decides the severity come last?** Payments has Europe unknown, and Orders
  has had Checkout failing there since 8:50. Payments' Europe decides between SEV-1 and SEV-2, but
  its stake is 0. It was asked after a question on Support chat for 1,400 customers.
