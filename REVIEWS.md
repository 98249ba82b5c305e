# Reviews

## 2027-01-09, at 7261dab
**No bug found.** Three things below are for the owner to decide.

### What was tried, on the built server
- 2,500 random dialogues, with both versions, removals, answers, cargo and all three values of
  `excuses`, against a minute-by-minute model written for this review. About 9,000 replies to each
  of SHEET and COMPARE agreed with it on who gets a sheet, the stretches, the deductions and the money.
- Malformed dates, lengths and rates, Sinhala and Tamil names, control characters, bad UTF-8, and a
  stay from the year 0000 to 9999 at the highest rate. Nothing panicked or was misread.
- 1,000 entries at 16 hatches. SHEET and COMPARE each took under 0.1 s.
- Eight agents on one sheet, with the server killed and restarted. None of 1,716 confirmed entries
  was lost or shared a number.
- Data saved by three earlier releases, after a kill and after a clean stop. The replies were the same.
- A failing write, full memory, and a data folder replaced in use. Each gave `ERR down`, and the
  refused entry wasn't kept. A linked folder works, and a second server on it is refused.
- Each data file removed or cut short. The server kept everything or refused to start, but for one
  case: with its journal cut in half after a kill, it starts without the later changes, and logs that.

Not tried: the 30 minutes of silence, and that a deleted sheet's text is gone within a day.

### For the owner to decide
NOTES.md allows each of these, but each can give an agent the wrong money. Each begins with this
dialogue, which makes E1 to E6 and a late charge of USD 20,000.00:

    NEW MV Mahaweli
    TERMS working 4 1d 24000
    TERM notice 0m
    TERM excuses end except breakdown
    ARRIVED 2027-02-01 06:00
    READY all 2027-02-01 06:00
    STOP breakdown 1 2027-02-01 08:00 12:00
    STOP breakdown 2 2027-02-02 12:00 24:00
    STOP strike all 2027-02-03 02:00 04:00
    COMPLETED 2027-02-03 06:00

1. **Correcting a stoppage that they dispute makes them accept it.** The only way to correct an entry
   is to remove it and enter it again, and their version takes every new entry of ours.

       DISPUTE
       REMOVE E4
       STOP breakdown 2 2027-02-02 12:00 16:00
       OURS
       REMOVE E4
       STOP breakdown 2 2027-02-02 12:00 24:00 # crane 2

   Before the last two lines, which only add a remark, COMPARE has their version USD 2,000.00 better
   for the owner. After them it ends `OK Both versions come to the same.`, though they still say that
   the breakdown ended at 16:00. Neither reply warns of it. Should removing a disputed entry say so?

2. **After a refused entry, a pasted REMOVE or ANSWER reaches the wrong entry.** Paste these:

       STOP rain all 2027-02-01 9:00 10:00
       STOP rain all 2027-02-01 13:00 14:00
       STOP rain all 2027-02-01 16:00 22:00
       REMOVE E8
       SHEET

   The first gets `ERR syntax`, so E8 is the six hours' rain and not the one hour's. The reply is just
   `OK Removed E8.`, and the charge is USD 19,000.00. With `09:00` it's USD 13,250.00. Entering the
   refused line again doesn't bring the rain back. Should a refused entry pause the sheet, or REMOVE
   show what it took out?

3. **A stoppage that runs far past the completion isn't asked about.** Mistype the month of its end:

       STOP rain all 2027-02-01 22:00 2027-03-02 02:00

   With no WORK entry for it to overlap, QUESTIONS has none. The rain excuses the rest of the stay,
   and SHEET gives an early bonus of USD 4,500.00. With `2027-02-02` it's a late charge of
   USD 16,000.00. The sheet shows the rain's deductions, but not that it ends 27 days after the ship
   completed. Should it say when a stoppage runs outside the stay?

## 2027-01-09, a second review, at d954fcf
**No bug found.** This one looked where the first didn't. The first one's three questions are still
open, and there are three more below.

### What was tried, on the built server unless it says otherwise
- Silence. A connection closes after 30 minutes, even in the middle of a line, and still works after
  29.5. A line that's typed a key at a time is taken.
- Erasure. A deleted sheet's text was gone after a restart, within about a minute for a 15 MB store,
  and after an upgrade. In simulated time it was gone within a day on a quiet server, and also with
  a power cut every four hours, the clock set back a month, or ten hours of full disk.
- Going back to the release before `end except breakdown`. It refuses to start, and nothing is lost.
- Memory filled at a 40 MB limit. SHEET, REMOVE and DELETE still work, all 5,180 finished sheets
  gave the right charge after a kill, and deleting sheets makes room again.
- DELETE while four agents write in both versions, 100 times. The sheet never came back.
- 1,000 entries in which every stoppage overlaps every spell of work, all answered twice. No change
  took 0.05 s, SHEET and COMPARE took under 0.2 s, and COMPARE was the same after a kill.
- The replies to DIARY, SHEET, COMPARE, TERMS, QUESTIONS and HELP, piped back in. The sheet was unchanged.
- Files with CRLF, tabs, a byte order mark, Latin-1, no-break spaces or Sinhala joiners. Each line was
  read rightly or refused. A client that never reads doesn't hold up another, and half a line at
  shutdown isn't run.

### For the owner to decide
Neither SPEC.md nor NOTES.md rules these out, but each can give the wrong money with no warning.
Each begins with the first review's dialogue, whose late charge is USD 20,000.00.

4. **RESTORE doesn't bring back their answer.** They say that the rain stopped the work, and we don't:

       WORK all 2027-02-01 13:00 20:00
       STOP rain all 2027-02-01 14:00 18:00
       ANSWER E8 worked
       DISPUTE
       ANSWER E8 stopped
       REMOVE E8
       RESTORE E8

   Before the last two lines, COMPARE has their version USD 4,000.00 better for the charterer. After
   them it ends `OK Both versions come to the same.`, and QUESTIONS has none. So an agent who undoes
   a slip, or tries their version without the rain, has them accept our answer. The claims intend
   it, and it's also how their answer can be withdrawn, but neither README.md nor NOTES.md says so.
   Should RESTORE keep their answer, or say that they now have ours?

5. **ANSWER replaces an earlier answer without saying so,** and may not answer the question that was
   asked. COMPARE asks about their version even when the agent is in ours:

       STOP rain all 2027-02-01 14:00 18:00
       WORK all 2027-02-01 13:00 16:00
       ANSWER E7 stopped
       DISPUTE
       WORK all 2027-02-01 16:00 18:00
       OURS
       COMPARE
       ANSWER E7 worked

   COMPARE's question ends `ANSWER E7 worked or stopped.`, and its last line says to settle that in
   their version. Typed without a DISPUTE, the answer reverses ours, and our own charge goes from
   USD 16,000.00 to USD 18,000.00. The reply is just `OK The work stands where it overlaps E7.`
   Likewise, if a second clerk enters more work and answers `stopped` while the first is still being
   asked, the first one's `worked` overrules it, even for the work that they never saw. Should the
   reply name the work that it covers, and the answer that it replaces?

6. **A file's last line is dropped if it has no line ending,** as some editors save it. Send the
   dialogue from a file that ends with this line and no newline, and then close the sending side:

       STOP rain all 2027-02-01 14:00 18:00

   Every reply is `OK`, the last being for E6. The rain isn't entered, so the charge stays at
   USD 20,000.00, where with the newline it's USD 16,000.00. It's right not to run a line that may
   have been cut short, and README.md says to look when there's no reply. Should it get an `ERR`?
