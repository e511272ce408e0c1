# Reviews

## 9 January 2027, at 420ec95

I drove the built page in Chromium, with a real pointer and keys. On 400 random incidents with
unknowns, workarounds and early fixes, the counts, the total, both severities, both escalation times
and the peak all matched a model that I wrote separately. I also tried double clicks at four window
sizes, half-typed times, odd years, three time zones, both clock changes, a clock set back, two
tabs, clearing an incident and getting it back, full and damaged storage, and markup in notes. With
300 reports, the page loads in 1.4 s and takes a key in 0.5 s.

Below, it's 9:00 UTC on 1 March 2027 unless a case says otherwise. "Payments" came in at 9:00, and
has had Checkout failing in Europe on all versions since 7:50, with no workaround. All else in it is
working.

### Bugs, worst first

1. **Some reports that contradict themselves don't hold back "working again".**
   - Input: mark Payments fixed at 8:40. Add Orders, with Checkout failing, the other features
     working and all versions failing. Then press "The rest of the regions are working".
   - Right: the message has only its opening and "We are still working out who is affected", as in
     the ticket's case 7. README.md says that a report that contradicts itself holds back "working
     again", as it holds back "Resolved". One of Orders' answers is wrong, and it may be Europe.
   - Seen: the page warns that Orders contradicts itself, and holds back "Resolved". But the public
     message says "Checkout is working again for customers in Europe on all app versions." It does
     so too if Orders has Europe failing and every feature working. The ticket's words "as it does
     now" could mean that the owner wants only the case of the versions. If so, README.md's rule is
     too wide.
2. **A typed fix lands on another incident's report.**
   - Input: save an incident whose first report is Orders. Open its editor, and type 8:40 for
     "Everywhere". In a second tab, press Run the drill and Clear it. Press Done in the first tab.
   - Right: no report is marked fixed. The time was typed for Orders, which is gone, and the editor
     does close when another tab withdraws its report.
   - Seen: the editor stays open and keeps the typed time, and Done marks the drill's Payments as
     fixed in Europe and Asia-Pacific at 8:40, with no warning.
3. **Done drops a typed fix that's the same as the time on show, on the hour.**
   - Input: at 9:00, open Payments' editor. Tab to the hour of "Everywhere", type the keys 9, 0, 0
     and A, and press Done.
   - Right: it's fixed at 9:00, since README.md says that Done uses a time that you've typed. The
     same keys work at 9:05, and 0, 9, 0, 0, A works at 9:00.
   - Seen: the editor closes without a word, and there's no fix. If the minute turns first, the
     field changes to 9:01, and Mark fixed stores that.
4. **A two-digit year wipes the field, and gets the wrong reason.**
   - Input: type 03/01/27, 08:40 AM as Payments' fix, and press Done.
   - Right: it's refused with the reason, which for 1969 is "That's too long ago. Check the year."
   - Seen: the date and the time are both erased, and the reason is "Give both a date and a time."
     A notice adds "This page has changed, and your text may not have been saved."

### For the owner to decide

README.md allows each of these, but each could hurt someone.

- **Should a region that starts failing bring back its ignored fix?** Payments has Asia-Pacific
  unknown. I mark it fixed everywhere at 8:40, and answer that Asia-Pacific is working. Later I mark
  Asia-Pacific as failing. The headline stays "Resolved", and the message now says that Checkout is
  working again there. A new report is the way to say this, but only a hint in the editor says so.
- **Should the hour that comes twice be asked about?** In New York on 7 November 2027, it's the
  second 1:45. A failure began at the first 1:10, and I type 1:30 for a fix 15 minutes ago. The
  message gives 05:30 UTC for 06:30, and the peak is SEV-2 for what was SEV-1. If it began at the
  second 1:10, then 1:30 is refused with "It began at 1:10 AM, so this can't be earlier."
- **Should the interview ask when a workaround was found?** With Payments' workaround unknown, "Yes,
  there is one" takes the peak from SEV-1 to "SEV-3 Confirmed", and there's nothing left to ask. If
  it was found only now, 41,800 customers were blocked for 70 minutes, and the record hides that.
- **Should the message give a fix time at which the feature was still failing?** Payments was fixed
  at 8:40, and Orders had the same failure from 8:30 to 8:55. The message says "working again"
  twice, in the same words, fixed at 08:40 and at 08:55. For customers, the first time is untrue.
- **Should a very old fix be queried while the start is unknown?** With 2026 typed for 2027, the fix
  is accepted, and the message says that it was fixed on 1 March 2026.
- **Should an incident that can't be read be offered back?** The page warns and shows the drill, but
  one key then saves the drill in its place, and the warning goes. The old text is kept in the
  browser's storage, where the page can't reach it. README.md says that a rollback leads here too.
- **README.md's open question** stands as it's described. The headline was SEV-1 in its example, and
  only the confirmed severity was low, at SEV-2.
