# Port Delay Time Sheet

This is a TCP server for a ship's agent, who has to work out who pays when loading takes more or
less time than the contract allows. The agent selects the contract's terms and enters the port
diary. The server asks about contradictions, and divides the stay into counted, partly counted and
excused stretches. It then gives the late charge (demurrage) or the early bonus (despatch), and can
price the other party's version of events too.

## Running it
Build the server and start it:

    stet build
    tmp/main --listen 127.0.0.1:7400 --data data

Then connect from another terminal with any line client, such as `nc 127.0.0.1 7400`. Sheets are
saved in the data folder, and anyone who has a sheet's key can read, change or delete it.

**The server must not face the internet.** It's for an office's own network, which strangers can't
reach. It has no password, and the connection isn't encrypted. It holds up to 100,000 sheets, which
never expire and are all kept in memory, so anyone who can connect can fill it.

## An example
Type or paste this. The ship has two hatches and 24 hours to load, and a day late costs 24,000.

    NEW MV Serendib
    TERMS working 2 24h 24000
    TERM breakdown excused 50%
    ARRIVED 2027-01-04 06:00
    READY all 2027-01-04 08:00
    WORK all 2027-01-04 14:00 24:00
    STOP holiday all 2027-01-05 00:00 12:00 # port closed
    STOP rain all 2027-01-05 10:00 14:00
    STOP breakdown 2 2027-01-05 13:00 18:00 # crane 2
    WORK 1 2027-01-05 13:30 18:00
    WORK all 2027-01-05 18:00 2027-01-06 09:00
    STOP rain all 2027-01-06 09:00 11:00
    WORK all 2027-01-06 11:00 15:00
    COMPLETED 2027-01-06 15:00

The entries are numbered from E1. The server asks whether the work in E7 went on during the rain in
E5, so answer, and ask for the sheet:

    ANSWER E5 worked
    SHEET

The sheet ends like this:

```
  2027-01-05 13:30 to 2027-01-05 14:00 partly 15m of 30m, total 10h15m
    less 15m: E5 under term rain, 100% at hatch 2
  2027-01-05 14:00 to 2027-01-05 18:00 partly 3h of 4h, total 13h15m
    less 1h: E6 under term breakdown, 50% at hatch 2
  2027-01-05 18:00 to 2027-01-06 04:45 counted 10h45m of 10h45m, total 1d
  The allowance has run out.
  2027-01-06 04:45 to 2027-01-06 15:00 counted 10h15m of 10h15m, total 1d10h15m
  Nothing is deducted for E9.
  Counted 1d10h15m of 1d allowed: 10h15m late at USD 24,000.00 a day.
OK Late charge USD 10,250.00, which the charterer pays.
```

The other party says that it also rained for six hours that night:

    DISPUTE
    STOP rain all 2027-01-05 19:00 2027-01-06 01:00
    ANSWER E12 stopped
    COMPARE

That costs eight hours, since the next morning's rain then falls within the allowance too. The
comparison ends like this:

```
  2027-01-05 19:00 to 2027-01-06 01:00 we count 6h, they count 0m
    theirs: E12 under term rain, 100% at hatch 1,2
  2027-01-06 09:00 to 2027-01-06 11:00 we count 2h, they count 0m
    ours: the allowance has run out
    theirs: E9 under term rain, 100% at hatch 1,2
  Ours: Counted 1d10h15m of 1d allowed: 10h15m late at USD 24,000.00 a day.
    Late charge USD 10,250.00, which the charterer pays.
  Theirs: Counted 1d2h15m of 1d allowed: 2h15m late at USD 24,000.00 a day.
    Late charge USD 2,250.00, which the charterer pays.
OK Their version is USD 8,000.00 better for the charterer.
```

## The dialogue
A request is one line, in either case. A reply is any number of indented lines, and then one that
begins with `OK`, or with `ERR` and a code. A question's line begins with `ASK`. A refused request
changes nothing that's saved, but after `ERR down` or no reply, look before you send it again.

End a file's last line too. One with no line ending may have been cut short, so it isn't run. Unless
it's blank, it gets `ERR syntax` once you close the sending side.

| Request | What it does |
|-|-|
| `NEW vessel`, `OPEN key`, `DELETE key` | Starts a sheet and gives its key, returns to one, or deletes one |
| `TERMS form hatches allowance demurrage` | Selects the terms afresh. `TERMS` alone shows them |
| `TERM name value` | Amends one term, at any time |
| `ARRIVED date time`, `COMPLETED date time` | Begin and end the stay |
| `READY hatches date time` | Gives notice of readiness. Hatches are `all`, `2` or `1,3,4` |
| `WORK hatches date time [date] time` | Records loading |
| `STOP cause hatches date time [date] time` | Records `rain`, `holiday`, `breakdown`, `strike` or `other`, which no term excuses |
| `LOADED hatch tonnes date time` | Says that one hatch finished then, holding that cargo |
| `DIARY`, `REMOVE entry` | Show the entries, and take one out. An entry may end with `# a remark` |
| `QUESTIONS`, `ANSWER entry worked\|stopped` | List the gaps and contradictions, and say whether work went on during a stoppage |
| `SHEET` | Counts the time and says who pays, or else asks what's unsettled |
| `DISPUTE`, `OURS` | Turn the diary's commands and `SHEET` to the other party's version, and back |
| `RESTORE entry` | Puts back an entry of ours that their version leaves out |
| `COMPARE` | Prices both versions, and shows where they differ |
| `RESUME` | Carries on after a pause |
| `HELP`, `QUIT` | List the commands, and end the dialogue |

An unknown command pauses the open sheet, and so does a refused `NEW`, `OPEN`, `DISPUTE` or `OURS`,
since the lines pasted after it may be meant for another sheet or version. Requests about that sheet
are then refused until you enter `RESUME`, or `OPEN` it again.

NOTES.md has the finer rules and the limits.

## The terms
`TERMS` begins from a form. The form `running` excuses breakdowns, `weather` rain too, and `working`
holidays and strikes too. `TERM` then amends any of these:

| Term | Values | At first |
|-|-|-|
| `hatches`, `allowance`, `demurrage` | A count, a length such as `72h` or `1d6h30m` or a loading rate, and a day's rate | As selected |
| `despatch` | A day's rate, or `half` of demurrage | `half` |
| `currency` | Three letters | `USD` |
| `notice` | How long after a hatch is ready its time begins to count | `6h` |
| `rain`, `holiday`, `breakdown`, `strike` | `counts`, `excused`, or as in `excused 50%` | By the form |
| `early-work`, `holiday-work` | Whether work before the notice has run, or on a holiday, `counts` or is `excused` | `counts` |
| `excuses` | Whether they `end`, `continue` or `end except breakdown` once the allowance runs out | `end` |

**A day's rate** is digits, and then perhaps a point and one or two digits, as in `24000` or
`24000.50`, up to `1000000000`. Anything else is refused, including `24,000` and `24.000`.

**`excuses end except breakdown`** is like `end`, but a `STOP breakdown` is still deducted once the
allowance has run out. It takes off what the term `breakdown` allows. No other cause may follow
`except`.

**Time before a hatch is ready** is always excused, under the term `readiness`, unless it's early
work that counts.

**Where excuses overlap** at a hatch, only the largest is deducted, so two half excuses excuse half.
Of equal ones, the sheet names the one that was entered first.

## Cargo, and hatches that finish
`LOADED 2 2500t 2027-01-05 06:00` says that hatch 2 finished then, holding 2,500 tonnes. Tonnes are
digits, perhaps a point and one to three digits, and then `t`, above 0 and up to `100000t`. Commas
are refused. **A point is always a decimal point, so `7.500t` is seven and a half tonnes.**

A hatch is open from the arrival until it finishes, which is at its `LOADED`, or at `COMPLETED` if
it has none. The hatch or hatches that finish last stay open until `COMPLETED`. Each minute is shared
equally among the open hatches, and nothing is deducted at a closed one. So a breakdown at a full
hatch takes off nothing, and one at the only open hatch takes off all of its time:

```
    less 4h: E9 under term breakdown, 100% at hatch 4, with 1 of 4 hatches open
```

In `TERMS` or `TERM allowance`, the allowance may be a loading rate, in whole tonnes a day from 1 to
1000000. The time is rounded up to a whole minute, and `SHEET` begins by showing the calculation.

| Rate | What's divided by it | The sheet begins |
|-|-|-|
| `6000t` | The whole cargo | `Allowance 2d: 12000t at 6000t a day.` |
| `2000t/workable` | The largest hatch's cargo ("per workable hatch") | `Allowance 2d12h: 5000t in the largest hatch at 2000t a day.` |

**Leave a hatch that takes no cargo out of `hatches`,** since `0t` is refused. The loaded hatches are
then numbered from 1. So a ship that loads only its hatches 2, 3 and 5 has `hatches 3`, and the diary
calls them 1, 2 and 3.

## Questions and answers
A diary gets a sheet if all of these are true. Otherwise `SHEET` asks about what's unsettled.
- It has an arrival, a later completion, and a readiness for every hatch, with one time for each.
- All readiness, work and `LOADED` entries lie between the arrival and the completion.
- No hatch has two `LOADED` entries that differ, or work that ends after its `LOADED`.
- With a loading rate, every hatch has a `LOADED`.
- Wherever work overlaps a stoppage other than a holiday, there's an answer, or that stoppage's
  excuse has ended with the allowance. A breakdown's doesn't under `end except breakdown`.

Where two entries can't both be true, `REMOVE` one. Where a stoppage overlaps work, `ANSWER` says
which stands. An answer covers all the work that overlaps the stoppage when it's given, and only
where they overlap, so more work raises the question again. To answer differently for two parts of a
stoppage, enter it in two parts.

A stoppage that you answer `worked` excuses nothing at a hatch and minute that has a `WORK` entry.
Another stoppage that you answer `stopped` there is deducted under its own term, if it has one.

Where there's no `WORK` entry, a stoppage still excuses, whatever the answer, since the diary can't
tell how hard it rained in a gap in the work. So if you worked through a drizzle, but left a gap for
a wait for cargo, that gap is deducted as rain. To have it count, enter the work across the wait and
answer `stopped` about the wait, or enter the rain in parts that leave the wait out.

An `ANSWER` that reverses an earlier one warns you, and lists all the work that it now covers:

```
  This replaces ANSWER E7 stopped, and covers the work in E8, E9.
```

**A stoppage that runs outside the stay** isn't asked about, and is priced as it was entered. But if
`SHEET` deducts anything for it, it warns you just before the `Counted` line. `COMPARE` doesn't, and
a wrong date within the stay isn't noticed.

```
  Check E7: it ends 26d20h after the completion.
```

## Their version
The other party disputes events, and not terms. `DISPUTE` turns to their version, and `OURS`, `NEW`
or `OPEN` returns to ours. Their version has our entries, even those that we enter later, except the
ones that you `REMOVE` there. It also has those that you enter there, and each side may have up to
500 of its own. With a loading rate, each version gets its allowance from its own cargo.

**They follow our answer** about a stoppage until they give their own, which gets the warning above
if it reverses ours. To agree with us again, they answer as we did. While they leave the stoppage
out, their answer is kept, but neither `DIARY` nor `COMPARE` shows it. `RESTORE` brings it back, for
just the work that it covered before.

**An `ANSWER` goes to the version that you're in.** So when `COMPARE` asks about the other one, its
last line adds `Enter DISPUTE.` or `Enter OURS.`

**They take every new entry of ours,** since nobody can tell that it replaces an old one. So if you
correct an entry that they had left out, or given their own answer about, their objection goes with
the old entry. `REMOVE` in our version then warns you:

```
  They disputed E4. Their version will take whatever you enter in its place.
```

To keep their objection, enter the correction and then `DISPUTE`. There, `REMOVE` the new entry, or
give their `ANSWER` about it again.

## What's proved
These limits apply to every rule below:
- Reading a typed line is only tested, except for a day's rate and a hatch's tonnes.
- A version's time and money are proved as they're worked out. Printing them is only tested, and so
  is comparing the two versions, including the amount between them and whom it favors.
- The proofs don't rule out a crash, and they trust the store to keep what it's given.
- They leave out a failing disk and full memory. Either can refuse a change, with `ERR down`, and
  other people's sheets can fill the memory long before there are 100,000.

**Rates.** A word is read as a day's rate just if it has the form above and is at most
1,000,000,000. `TERMS`, `TERM demurrage` and `TERM despatch` take it at just the amount that's
written.

**Tonnes.** A word is read as a hatch's cargo just if it has the form and range above, and at just
the amount that's written. That doesn't cover a loading rate, such as `6000t` a day.

**The allowance** is the length, or the whole or the largest hatch's cargo divided by the loading
rate and rounded up, with each hatch counted once. Two versions that agree on what each hatch holds
get the same allowance, whatever else they say.

**The count,** for any diary and terms that get a sheet:
- Every minute of the stay is in exactly one stretch, the stretches are in order, and the counted
  time is the same as counting minute by minute.
- Hatches close just as described above. One is always open, and none is closed while it's worked.
- The open hatches share each minute equally, and its counted and deducted parts add up to exactly
  one minute.
- Nothing is deducted at a closed hatch, and entering a stoppage that lies wholly at closed hatches
  doesn't change the counted time or the money.
- At each open hatch and minute, only the largest excuse in force is deducted, and of equal ones,
  the one entered first. None is missed. Once the allowance has run out, none is in force under
  `end`, and only a breakdown's under `end except breakdown`.
- Each deduction names an entry that's in the diary, and is just what the term it names allows.
- A stoppage that was answered `worked` is never deducted at a hatch and minute that has a `WORK`
  entry, whatever else is in the diary.
- When excuses end with the allowance, entering a stoppage that begins after it has run out doesn't
  change the counted time or the money, or take the sheet away, even if it contradicts the work.
  Under `end except breakdown`, that's so of any stoppage but a breakdown.
- No added stoppage ever increases the counted time.
- `end except breakdown` never counts more time than `end` does, or less than `continue` does.
- A ship whose sheet has it complete before its allowance runs out gets one under the other two
  values too, with the same counted time and money. That its lines are the same is only tested.
- The charge or bonus is the rate times the time over or under the allowance, to the nearest cent.

**Which diaries get a sheet.** One does if all of these are true, and not otherwise:
- It has an arrival, a later completion, and a readiness for every hatch, with one time for each.
- All readiness, work and `LOADED` entries lie between the arrival and the completion.
- No hatch has two `LOADED` entries that differ, or work that ends after its `LOADED`.
- With a loading rate, every hatch has a `LOADED`.
- Wherever work overlaps a stoppage other than a holiday, there's an answer, or that stoppage's
  excuse has ended with the allowance. A breakdown's doesn't under `end except breakdown`.

**The questions.** A diary that gets no sheet gets at least one. What a question says is missing
really is, and two entries that it says clash are in the diary and can't both be true. A question
about a stoppage lists just the work that overlaps it, and is asked only while some has no answer.
The list that's made for `QUESTIONS` names every hatch that has no readiness, and with a loading
rate, every one that has no `LOADED`.

**The figures on the sheet's lines,** before they're rounded and worded:
- A stretch has one "less" for each of its deductions, with just the hatches where it's made and the
  time that it takes off. Those and the counted time add up to the whole stretch. If it has any
  deduction, its number of open hatches is right for each of its minutes.
- Each running total is the time counted since the arrival. A stretch is `counted` just if all of it
  counts, and `excused` just if none does.
- The allowance is marked as run out once, at the first stretch that begins with none of it left.
- The closing words have the charterer pay a charge, and the owner a bonus.

**The warnings:**
- For each stoppage that a sheet deducts anything for, its lines say by how much it begins before the
  arrival, or ends after the completion. The wording of that length, the order of those lines, and
  that there are no others, are only tested.
- A command gets a warning just if it reverses an answer in either version, or takes out an entry of
  ours that they had left out or given their own answer about. What the warning says is only tested.
  So is reading the sheet as it was just before the command, and putting the warning in the reply.

**The commands that change a sheet:**
- Each does what it says, and leaves the other entries, answers and terms alone. One that's refused
  changes nothing.
- On an open sheet that isn't paused, a well-written command is refused just if:
  - it needs terms, and none have been selected;
  - it would leave an entry at a hatch that the ship doesn't have, or a side with over 500 entries;
  - it changes the terms from their version;
  - it removes an entry that this version doesn't have;
  - it restores from our version, or anything but an entry of ours that they've left out; or
  - it answers about a holiday, or about anything but a stoppage that overlaps work.
- `TERM` changes just the term that it names. An entry's number is higher than any before it.
- An answer covers just the work that overlapped its stoppage, in that version, when it was given.
- Their version has our entries, without those they leave out and with those they add. It has their
  answer about a stoppage, or else ours, and none about one that they leave out. A command applied to
  it never changes ours, or the terms.
- An answer of their own is kept until they give another, or its stoppage is gone from both versions.
  Removing an entry of ours from their version, and then restoring it, leaves all as it was.

**Sheets and keys:**
- A request reaches only the sheet whose key it gives, or the one that's open. That's the one that
  the connection last started, or opened by its key. A change goes to the version that it last
  turned to, which is ours after `NEW` or `OPEN`.
- A connection reaches a sheet that it has paused only by `RESUME`, or by giving its key.
- The server has room for a new sheet just if it has fewer than 100,000. An address's own limit on
  new sheets is only tested.
- A change to one sheet leaves all the others as they were, and is confirmed only after it has been
  made and the store has said that it's saved.
- What a request gets from the store, even a refusal, doesn't depend on any other sheet, except that
  `NEW` tells whether the server is full. This says nothing of how long a reply takes.

## What's only tested
- The rest of parsing, what each form excuses, and the loop that reads a connection's lines, pauses
  the sheet after a refusal, refuses a last line with no ending, and closes the connection.
- Choosing the version to show, the rounding, wording and layout of replies, the list of stoppages
  with no deduction, and finding where the versions differ and by how much. The text of `SHEET` and
  `COMPARE` is checked against a plain model on generated diaries.
- Which questions an entry's reply asks, the order of questions, and which version `COMPARE` says
  to turn to.
- That a sheet saved by an earlier release opens with the same terms and entries.
- That each sheet gets its own key, nothing else opens it, and it's never saved or logged.
- That the replies as they're sent don't depend on another sheet.
- That confirmed changes survive a power failure, and confirmed entries a failing disk too.
- Size and load: test/run.py runs the largest diaries through the built server, uses up an
  address's 200 new sheets, and fills the server with 100,000 empty ones.

The ranges of times, rates, hatches and names are checked at run time, as each is read.
