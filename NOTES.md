# Notes

## Open questions
None.

## Rules that must always hold
README.md says how and where each is checked, under the same number.

1. Every minute of the stay is classified exactly once. However many hatches are open, its counted
   and deducted parts add up to exactly one minute.
2. Overlapping excuses are never deducted twice.
3. The term `excuses` matters only once the allowance has run out, so a ship that completes before
   then gets the same sheet under all three values. Under `end` or `end except breakdown`, later
   rain changes nothing. The exception never counts more time than `end`, or less than `continue`.
4. Each deduction names its diary entry and term, and both really allow it.
5. Nobody is given a figure that rests on a contradiction that the agent hasn't settled.
6. Entering the other party's version never changes ours.
7. What the server has confirmed is never lost, and only someone with a sheet's key can reach it.
8. A stoppage whose answer is `worked` is never deducted where it overlaps a WORK entry, whatever
   else is in the diary.
9. Entering a stoppage never increases the counted time.
10. A day's rate is either refused, or is one or more digits, then perhaps a point and one or two
    digits, and is taken at just that amount.
11. A stoppage that lies wholly at closed hatches never changes the counted time or the money.
12. A version's allowance comes from its own cargo alone, with each hatch counted once.
13. No sheet deducts for a stoppage that runs outside the stay without saying so.
14. ANSWER never reverses an answer without saying so.
15. Removing and then restoring an entry leaves their version as it was, answers included.

## Other rules
### Counting
- Times are on the port's own clock, in whole minutes, with no clock changes. 24:00 ends a day.
- An entry includes its first minute and not its last, so entries that only touch don't overlap.
- Any part of a stoppage outside the stay isn't counted or deducted.
- Notice runs by the clock, even through rain or a holiday.
- Sundays and Poya days aren't excused by themselves. The agent enters them as holidays.
- Work before readiness, or on a holiday, isn't a contradiction, and counts only at the hatches
  worked. But where a stoppage is upheld there was no work, so a holiday, the notice and the wait
  for readiness are still excused there.
- The allowance, even one from the cargo, holds from the arrival and decides when excuses end. The
  minute in which it runs out keeps its excuses, and they end with the next, even the wait for a
  hatch that isn't ready yet. An excuse that has ended doesn't hide a breakdown that it overlaps,
  even if it's larger or was entered first.

### The sheet
- The early bonus is paid on the allowance that wasn't used, and not on the calendar time gained.
- Half a cent is rounded up, once, on the total. `despatch half` is rounded down to a cent a day.
- The sheet shows time to a hundredth of a minute, but prices it unrounded.
- A hatch's closing begins a new stretch only if something is being deducted.
- The `Check` lines go by that version's own stay, in the order of the entries, with a beginning
  before an end.

### Questions and answers
- Missing cargo is asked about after missing readiness, and before a missing completion.
- An arrival, readiness, LOADED or completion is asked about with one clashing entry at a time. So a
  second entry that clashes with it may be confirmed with no question. SHEET and QUESTIONS ask about
  it once the first is settled. Repeating one of those four exactly is harmless.
- Work after a hatch's LOADED is a clash even at the last hatch, which stays open. A later readiness
  or stoppage isn't one.
- An overlap that comes too late to hold up the sheet is still asked about. A breakdown's isn't too
  late under `end except breakdown` or `continue`, even if the term `breakdown` allows nothing.
- A first answer gets no warning, and nor does a repeated one, even if it now covers more work.

### Their version
- Entry numbers are shared by both versions, and never used again. So an entry that they added is
  gone once it's removed, and so is their answer about it.
- An answer that's given in their version stays their own, even if it's the same as ours. It can't
  be withdrawn and doesn't follow our later answers, and REMOVE in our version says that they
  disputed its stoppage.

### Connections and limits
- A pause belongs to one connection. A refused entry doesn't cause one, so the lines after it are
  still entered, each with a number one lower than it would have had.
- A wrong key closes the connection. So does an unknown command before a sheet is open, a line over
  1,024 bytes, a failed save, or 30 minutes of silence.
- A last line with no ending gets no reply after silence or at a shutdown. One that's well over
  1,024 bytes is refused as too long.
- A ship has up to 16 hatches, and a name or remark up to 120 bytes.
- One address may start 200 sheets at once, and then 200 more spread over each day, counted afresh
  after a restart. A NEW that's refused doesn't count.
- A lost key can't be recovered. A deleted sheet can't be opened, but its text may stay in the data
  folder for up to a day.
