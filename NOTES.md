# Notes

## Open questions
None.

## Rules that must always hold
1. Every minute of the stay is classified exactly once.
2. Overlapping excuses are never deducted twice.
3. When the terms say that excuses end once the allowance runs out, later rain changes nothing. That
   goes for `end except breakdown` too.
4. Each deduction names its diary entry and term, and both really allow it.
5. Nobody is given a figure that rests on a contradiction that the agent hasn't settled.
6. Entering the other party's version never changes ours.
7. What the server has confirmed is never lost, and only someone with a sheet's key can reach it.
8. A stoppage whose answer is `worked` is never deducted where it overlaps a WORK entry, whatever
   else is in the diary.
9. Entering a stoppage never increases the counted time.
10. A day's rate is either refused, or is one or more digits, then perhaps a point and one or two
    digits, and is taken at just that amount.
11. A stoppage that lies wholly at closed hatches never changes the counted time or the money.
12. However many hatches are open, a minute's counted and deducted parts add up to exactly one
    minute.
13. A version's allowance comes from its own cargo alone, with each hatch counted once.
14. `excuses end except breakdown` never counts more time than `end` does, or less than `continue`.
15. A ship that completes before its allowance runs out gets the same sheet under all three values
    of `excuses`.
16. No sheet deducts for a stoppage that runs outside the stay without saying so.
17. ANSWER never reverses an answer without saying so.
18. Removing and then restoring an entry leaves their version as it was, answers included.

## Other rules
- Times are on the port's own clock, in whole minutes, with no clock changes. 24:00 ends a day.
- An entry includes its first minute and not its last, so entries that only touch don't overlap.
- The stay runs from ARRIVED to COMPLETED. Any part of a stoppage outside it isn't counted or
  deducted. SHEET's `Check` lines go by that version's own stay, in the order of the entries, with a
  beginning before an end.
- Notice runs by the clock, even through rain or a holiday.
- Work before readiness, or on a holiday, isn't a contradiction. It counts only at the hatches worked.
- Sundays and Poya days aren't excused by themselves. The agent enters them as holidays.
- A hatch with no LOADED finishes at COMPLETED. So while there is one, every hatch that has a LOADED
  closes at that time, even the latest of them.
- A hatch's closing begins a new stretch on the sheet only if something is being deducted.
- Missing cargo is asked about after missing readiness, and before a missing completion.
- Work after a hatch's LOADED is a clash even at the last hatch, which stays open. A later readiness
  or stoppage isn't one.
- An allowance from the cargo holds from the arrival, and decides when excuses end.
- Of overlapping excuses, only the largest is deducted, so two half excuses at one hatch excuse
  half. Of equal ones, the sheet names the one that was entered first.
- Under `excuses end`, all of them end, even the wait for a hatch that isn't ready yet. Under
  `end except breakdown`, all but a breakdown's do.
- An excuse that has ended doesn't hide a breakdown that it overlaps, even if it's larger or was
  entered first.
- The minute in which the allowance runs out keeps its excuses. They end with the next minute.
- The early bonus is paid on the allowance that wasn't used, and not on the calendar time gained.
- Half a cent is rounded up, once, on the total. `despatch half` is rounded down to a cent a day.
- The sheet shows time to a hundredth of a minute, but prices it unrounded.
- An answer covers all the work that overlaps that stoppage, and only where they overlap. To answer
  differently for two parts, enter the stoppage in two parts. More work raises the question again.
- A first answer gets no warning, and nor does a repeated one, even if it now covers more work.
- Where a stoppage is upheld, a holiday isn't used and there was no early work. So a holiday, the
  notice and the wait for readiness are still excused there.
- An arrival, readiness, LOADED or completion is asked about with one clashing entry at a time. So a
  second entry that clashes with it may be confirmed with no question. SHEET and QUESTIONS ask about
  it once the first is settled.
- An overlap that begins after excuses have ended is asked about, but doesn't hold up the sheet.
  Under `end except breakdown`, a breakdown's does hold it up, whatever the term `breakdown` allows,
  as it does under `continue`.
- Entries that can't both be true, such as two arrivals or work after completion, are settled by
  removing one. Repeating an arrival, readiness, LOADED or completion exactly is harmless.
- The other party disputes events, and not terms.
- Their version follows our later entries, removals and answers, except where they've differed.
- An answer that's given in their version is their own, even if it's the same as ours. It doesn't
  follow our later answers, and REMOVE in our version says that they disputed its stoppage.
- Only an entry of ours can be restored. One that they added is gone once it's removed, and so is
  their answer about it.
- Entry numbers are shared by both versions, and never used again.
- A connection begins in our version, and NEW and OPEN return to it.
- A pause belongs to one connection. A refused entry doesn't cause one, so the lines after it are
  still entered, each with a number one lower than it would have had.
- A wrong key closes the connection. So does an unknown command before a sheet is open, a line over
  1,024 bytes, a failed save, or 30 minutes of silence.
- A line with no ending gets its `ERR` only when the sender closes its side, and not after silence
  or at a shutdown. One that's well over 1,024 bytes is refused as too long instead.
- A ship has up to 16 hatches, each side up to 500 entries, and a name or remark up to 120 bytes. A
  day's rate is at most 1,000,000,000.
- The server is for an office's own network, which strangers can't reach. So anyone may start a
  sheet, with no password, and sheets never expire.
- The server holds up to 100,000 sheets, and one address may start 200 at once, and then 200 more
  spread over each day (counted afresh after a restart). A NEW that's refused doesn't count.
- Sheets stay until they're deleted, and a lost key can't be recovered. A deleted sheet can't be
  opened, but its text may stay in the data folder for up to a day.
