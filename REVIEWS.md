# Reviews

## 2027-01-09, at 7261dab
**No bug found.** Three things below are for the owner to decide.

### What was tried, on the built server
- 2,500 random dialogues, with both versions, removals, answers, cargo and all three values of
  `excuses`, against a minute-by-minute model written for this review. About 9,000 replies to each
  of SHEET and COMPARE agreed with it on who gets a sheet, the stretches, the deductions and the money.
- Malformed dates, lengths and rates, Sinhala and Tamil names, control characters, bad UTF-8, and a
  stay from the year 0000 to 9999 at the highest rate. Nothing panicked or was misread.
- 1,000 entries at 16 hatches. SHEET and COMPARE each took under 0.1 s.
- Eight agents on one sheet, with the server killed and restarted. None of 1,716 confirmed entries
  was lost or shared a number.
- Data saved by three earlier releases, after a kill and after a clean stop. The replies were the same.
- A failing write, full memory, and a data folder replaced in use. Each gave `ERR down`, and the
  refused entry wasn't kept. A linked folder works, and a second server on it is refused.
- Each data file removed or cut short. The server kept everything or refused to start, but for one
  case: with its journal cut in half after a kill, it starts without the later changes, and logs that.

Not tried: the 30 minutes of silence, and that a deleted sheet's text is gone within a day.

### For the owner to decide
NOTES.md allows each of these, but each can give an agent the wrong money. Each begins with this
dialogue, which makes E1 to E6 and a late charge of USD 20,000.00:

    NEW MV Mahaweli
    TERMS working 4 1d 24000
    TERM notice 0m
    TERM excuses end except breakdown
    ARRIVED 2027-02-01 06:00
    READY all 2027-02-01 06:00
    STOP breakdown 1 2027-02-01 08:00 12:00
    STOP breakdown 2 2027-02-02 12:00 24:00
    STOP strike all 2027-02-03 02:00 04:00
    COMPLETED 2027-02-03 06:00

1. **Correcting a stoppage that they dispute makes them accept it.** The only way to correct an entry
   is to remove it and enter it again, and their version takes every new entry of ours.

       DISPUTE
       REMOVE E4
       STOP breakdown 2 2027-02-02 12:00 16:00
       OURS
       REMOVE E4
       STOP breakdown 2 2027-02-02 12:00 24:00 # crane 2

   Before the last two lines, which only add a remark, COMPARE has their version USD 2,000.00 better
   for the owner. After them it ends `OK Both versions come to the same.`, though they still say that
   the breakdown ended at 16:00. Neither reply warns of it. Should removing a disputed entry say so?

2. **After a refused entry, a pasted REMOVE or ANSWER reaches the wrong entry.** Paste these:

       STOP rain all 2027-02-01 9:00 10:00
       STOP rain all 2027-02-01 13:00 14:00
       STOP rain all 2027-02-01 16:00 22:00
       REMOVE E8
       SHEET

   The first gets `ERR syntax`, so E8 is the six hours' rain and not the one hour's. The reply is just
   `OK Removed E8.`, and the charge is USD 19,000.00. With `09:00` it's USD 13,250.00. Entering the
   refused line again doesn't bring the rain back. Should a refused entry pause the sheet, or REMOVE
   show what it took out?

3. **A stoppage that runs far past the completion isn't asked about.** Mistype the month of its end:

       STOP rain all 2027-02-01 22:00 2027-03-02 02:00

   With no WORK entry for it to overlap, QUESTIONS has none. The rain excuses the rest of the stay,
   and SHEET gives an early bonus of USD 4,500.00. With `2027-02-02` it's a late charge of
   USD 16,000.00. The sheet shows the rain's deductions, but not that it ends 27 days after the ship
   completed. Should it say when a stoppage runs outside the stay?
