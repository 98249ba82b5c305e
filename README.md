# Port Delay Time Sheet

This is a TCP server for a ship's agent, who has to work out who pays when loading takes more or
less time than the contract allows. The agent selects the contract's terms and enters the port
diary. The server asks about contradictions, and divides the stay into counted, partly counted and
excused stretches. It then gives the late charge (demurrage) or the early bonus (despatch), and can
price the other party's version of events too.

## Running it
Build the server and start it:

    stet build
    tmp/main --listen 127.0.0.1:7400 --data data

Then connect from another terminal with any line client, such as `nc 127.0.0.1 7400`. Sheets are
saved in the data folder, and anyone who has a sheet's key can read, change or delete it.

**The server must not face the internet.** It's for an office's own network, which strangers can't
reach. It has no password, and the connection isn't encrypted. It holds up to 100,000 sheets, which
never expire and are all kept in memory, so anyone who can connect can fill it. The memory may run
out long before there are that many.

## An example
Type or paste this. The ship has two hatches and 24 hours to load, and a day late costs 24,000.

    NEW MV Serendib
    TERMS working 2 24h 24000
    TERM breakdown excused 50%
    ARRIVED 2027-01-04 06:00
    READY all 2027-01-04 08:00
    WORK all 2027-01-04 14:00 24:00
    STOP holiday all 2027-01-05 00:00 12:00 # port closed
    STOP rain all 2027-01-05 10:00 14:00
    STOP breakdown 2 2027-01-05 13:00 18:00 # crane 2
    WORK 1 2027-01-05 13:30 18:00
    WORK all 2027-01-05 18:00 2027-01-06 09:00
    STOP rain all 2027-01-06 09:00 11:00
    WORK all 2027-01-06 11:00 15:00
    COMPLETED 2027-01-06 15:00

The entries are numbered from E1. The server asks whether the work in E7 went on during the rain in
E5, so answer, and ask for the sheet:

    ANSWER E5 worked
    SHEET

The sheet ends like this:

```
  2027-01-05 13:30 to 2027-01-05 14:00 partly 15m of 30m, total 10h15m
    less 15m: E5 under term rain, 100% at hatch 2
  2027-01-05 14:00 to 2027-01-05 18:00 partly 3h of 4h, total 13h15m
    less 1h: E6 under term breakdown, 50% at hatch 2
  2027-01-05 18:00 to 2027-01-06 04:45 counted 10h45m of 10h45m, total 1d
  The allowance has run out.
  2027-01-06 04:45 to 2027-01-06 15:00 counted 10h15m of 10h15m, total 1d10h15m
  Nothing is deducted for E9.
  Counted 1d10h15m of 1d allowed: 10h15m late at USD 24,000.00 a day.
OK Late charge USD 10,250.00, which the charterer pays.
```

The other party says that it also rained for six hours that night:

    DISPUTE
    STOP rain all 2027-01-05 19:00 2027-01-06 01:00
    ANSWER E12 stopped
    COMPARE

That costs eight hours, since the next morning's rain then falls within the allowance too. The
comparison ends like this:

```
  2027-01-05 19:00 to 2027-01-06 01:00 we count 6h, they count 0m
    theirs: E12 under term rain, 100% at hatch 1,2
  2027-01-06 09:00 to 2027-01-06 11:00 we count 2h, they count 0m
    ours: the allowance has run out
    theirs: E9 under term rain, 100% at hatch 1,2
  Ours: Counted 1d10h15m of 1d allowed: 10h15m late at USD 24,000.00 a day.
    Late charge USD 10,250.00, which the charterer pays.
  Theirs: Counted 1d2h15m of 1d allowed: 2h15m late at USD 24,000.00 a day.
    Late charge USD 2,250.00, which the charterer pays.
OK Their version is USD 8,000.00 better for the charterer.
```

## The dialogue
A request is one line, in either case. A reply is any number of indented lines, and then one that
begins with `OK`, or with `ERR` and a code. A question's line begins with `ASK`. A refused request
changes nothing that's saved, but after `ERR down` or no reply, look before you send it again.

End a file's last line too. One with no line ending may have been cut short, so it isn't run. Unless
it's blank, it gets `ERR syntax` once you close the sending side.

| Request | What it does |
|-|-|
| `NEW vessel`, `OPEN key`, `DELETE key` | Starts a sheet and gives its key, returns to one, or deletes one |
| `TERMS form hatches allowance demurrage` | Selects the terms afresh. `TERMS` alone shows them |
| `TERM name value` | Amends one term, at any time |
| `ARRIVED date time`, `COMPLETED date time` | Begin and end the stay |
| `READY hatches date time` | Gives notice of readiness. Hatches are `all`, `2` or `1,3,4` |
| `WORK hatches date time [date] time` | Records loading |
| `STOP cause hatches date time [date] time` | Records `rain`, `holiday`, `breakdown`, `strike` or `other`, which no term excuses |
| `LOADED hatch tonnes date time` | Says that one hatch finished then, holding that cargo |
| `DIARY`, `REMOVE entry` | Show the entries, and take one out. An entry may end with `# a remark` |
| `QUESTIONS`, `ANSWER entry worked\|stopped` | List the gaps and contradictions, and say whether work went on during a stoppage |
| `SHEET` | Counts the time and says who pays, or else asks what's unsettled |
| `DISPUTE`, `OURS` | Turn the diary's commands and `SHEET` to the other party's version, and back |
| `RESTORE entry` | Puts back an entry of ours that their version leaves out |
| `COMPARE` | Prices both versions, and shows where they differ |
| `RESUME` | Carries on after a pause |
| `HELP`, `QUIT` | List the commands, and end the dialogue |

An unknown command pauses the open sheet, and so does a refused `NEW`, `OPEN`, `DISPUTE` or `OURS`,
since the lines pasted after it may be meant for another sheet or version. Requests about that sheet
are then refused until you enter `RESUME`, or `OPEN` it again.

NOTES.md has the finer rules and the limits.

## The terms
`TERMS` begins from a form. The form `running` excuses breakdowns, `weather` rain too, and `working`
holidays and strikes too. `TERM` then amends any of these:

| Term | Values | At first |
|-|-|-|
| `hatches`, `allowance`, `demurrage` | A count, a length such as `72h` or `1d6h30m` or a loading rate, and a day's rate | As selected |
| `despatch` | A day's rate, or `half` of demurrage | `half` |
| `currency` | Three letters | `USD` |
| `notice` | How long after a hatch is ready its time begins to count | `6h` |
| `rain`, `holiday`, `breakdown`, `strike` | `counts`, `excused`, or as in `excused 50%` | By the form |
| `early-work`, `holiday-work` | Whether work before the notice has run, or on a holiday, `counts` or is `excused` | `counts` |
| `excuses` | Whether they `end`, `continue` or `end except breakdown` once the allowance runs out | `end` |

**A day's rate** is digits, and then perhaps a point and one or two digits, as in `24000` or
`24000.50`, up to `1000000000`. Anything else is refused, including `24,000` and `24.000`.

**`excuses end except breakdown`** is like `end`, but a `STOP breakdown` is still deducted once the
allowance has run out. It takes off what the term `breakdown` allows. No other cause may follow
`except`.

**Time before a hatch is ready** is always excused, under the term `readiness`, unless it's early
work that counts.

**Where excuses overlap** at a hatch, only the largest is deducted, so two half excuses excuse half.
Of equal ones, the sheet names the one that was entered first.

## Cargo, and hatches that finish
`LOADED 2 2500t 2027-01-05 06:00` says that hatch 2 finished then, holding 2,500 tonnes. Tonnes are
digits, perhaps a point and one to three digits, and then `t`, above 0 and up to `100000t`. Commas
are refused. **A point is always a decimal point, so `7.500t` is seven and a half tonnes.**

A hatch is open from the arrival until it finishes, which is at its `LOADED`, or at `COMPLETED` if
it has none. The hatch or hatches that finish last stay open until `COMPLETED`. Each minute is
shared equally among the open hatches, and nothing is deducted at a closed one. So a breakdown at a
full hatch takes off nothing, and one at the only open hatch takes off all of its time:

```
    less 4h: E9 under term breakdown, 100% at hatch 4, with 1 of 4 hatches open
```

In `TERMS` or `TERM allowance`, the allowance may be a loading rate, in whole tonnes a day from 1 to
1000000. The time is rounded up to a whole minute, and `SHEET` begins by showing the calculation.

| Rate | What's divided by it | The sheet begins |
|-|-|-|
| `6000t` | The whole cargo | `Allowance 2d: 12000t at 6000t a day.` |
| `2000t/workable` | The largest hatch's cargo ("per workable hatch") | `Allowance 2d12h: 5000t in the largest hatch at 2000t a day.` |

**Leave a hatch that takes no cargo out of `hatches`,** since `0t` is refused. The loaded hatches
are then numbered from 1. So a ship that loads only its hatches 2, 3 and 5 has `hatches 3`, and the
diary calls them 1, 2 and 3.

## Questions and answers
A diary gets a sheet if all of these are true. Otherwise `SHEET` asks about what's unsettled.
- It has an arrival, a later completion, and a readiness for every hatch, with one time for each.
- All readiness, work and `LOADED` entries lie between the arrival and the completion.
- No hatch has two `LOADED` entries that differ, or work that ends after its `LOADED`.
- With a loading rate, every hatch has a `LOADED`.
- Wherever work overlaps a stoppage other than a holiday, there's an answer, or that stoppage's
  excuse has ended with the allowance. A breakdown's doesn't under `end except breakdown`.

Where two entries can't both be true, `REMOVE` one. Where a stoppage overlaps work, `ANSWER` says
which stands. An answer covers all the work that overlaps the stoppage when it's given, and only
where they overlap, so more work raises the question again. To answer differently for two parts of a
stoppage, enter it in two parts.

A stoppage that you answer `worked` excuses nothing at a hatch and minute that has a `WORK` entry.
Another stoppage that you answer `stopped` there is deducted under its own term, if it has one.

Where there's no `WORK` entry, a stoppage still excuses, whatever the answer, since the diary can't
tell how hard it rained in a gap in the work. So if you worked through a drizzle, but left a gap for
a wait for cargo, that gap is deducted as rain. To have it count, enter the work across the wait and
answer `stopped` about the wait, or enter the rain in parts that leave the wait out.

An `ANSWER` that reverses an earlier one warns you, and lists all the work that it now covers:

```
  This replaces ANSWER E7 stopped, and covers the work in E8, E9.
```

**A stoppage that runs outside the stay** isn't asked about, and is priced as it was entered. But if
`SHEET` deducts anything for it, it warns you just before the `Counted` line. `COMPARE` doesn't, and
a wrong date within the stay isn't noticed.

```
  Check E7: it ends 26d20h after the completion.
```

## Their version
The other party disputes events, and not terms. `DISPUTE` turns to their version, and `OURS`, `NEW`
or `OPEN` returns to ours. Their version has our entries, even those that we enter later, except the
ones that you `REMOVE` there. It also has those that you enter there, and each side may have up to
500 of its own. With a loading rate, each version gets its allowance from its own cargo.

**They follow our answer** about a stoppage until they give their own, which gets the warning above
if it reverses ours. To agree with us again, they answer as we did. While they leave the stoppage
out, their answer is kept, but neither `DIARY` nor `COMPARE` shows it. `RESTORE` brings it back, for
just the work that it covered before.

**An `ANSWER` goes to the version that you're in.** So when `COMPARE` asks about the other one, its
last line adds `Enter DISPUTE.` or `Enter OURS.`

**They take every new entry of ours,** since nobody can tell that it replaces an old one. So if you
correct an entry that they had left out, or given their own answer about, their objection goes with
the old entry. `REMOVE` in our version then warns you:

```
  They disputed E4. Their version will take whatever you enter in its place.
```

To keep their objection, enter the correction and then `DISPUTE`. There, `REMOVE` the new entry, or
give their `ANSWER` about it again.

## What's proved
The proofs are about the time and money as they're worked out, and not as they're typed or printed.
They don't rule out a crash, and they trust the store to keep what it's given. They leave out a
failing disk and full memory, either of which can refuse a change with `ERR down`.

This much is proved of each rule in NOTES.md. In src/, its claims are marked with its number.

1. Every minute of the stay is in exactly one stretch, in order, and the counted time is the same as
   counting minute by minute. The open hatches share each minute equally, and its counted and
   deducted parts add up to one minute (stretches.stet, guarantees/minutes.stet).
2. At each open hatch and minute, just the largest excuse in force is deducted, or the first of
   equals (stay.stet, rows.stet).
3. Once the allowance has run out, `end` deducts nothing, and `end except breakdown` only a
   breakdown. A stoppage that begins after its excuse has ended doesn't take the sheet away, or
   change the time or the money. The exception counts no more than `end` and no less than
   `continue`. A ship that has a sheet and is in time has one under all three, with the same time
   and money (guarantees/excuses.stet, guarantees/stoppages.stet).
4. Each deduction names an entry in the diary, and is just what its term allows (stay.stet).
5. A diary gets a sheet just if it meets the conditions under "Questions and answers" (sheet.stet).
6. A command applied to their version never changes ours, or the terms (port_call.stet).
7. A change is confirmed only after the store has said that it's saved. A request reaches only the
   sheet whose key it gives, or the connection's own, and a paused one only by `RESUME` or its key.
   What it gets from the store doesn't depend on another sheet, except that `NEW` tells whether the
   server is full (talk.stet, main.stet, proved_runs/privacy.stet).
8. A stoppage that was answered `worked` is never deducted over work (guarantees/stoppages.stet).
9. No added stoppage increases the counted time (guarantees/stoppages.stet).
10. A word is read as a day's rate just if it has the form and range above, and the terms take it at
    just that amount (terms_syntax.stet).
11. Adding a stoppage that lies wholly at closed hatches changes neither the counted time nor the
    money (guarantees/stoppages.stet).
12. The allowance is worked out as described above, with each hatch counted once, so two versions
    that agree on the cargo get the same one (allowance.stet, guarantees/loads.stet).
13. A sheet has a `Check` line for each end of a deducted stoppage that lies outside the stay
    (sheet_text.stet).
14. A warning is made just if a command reverses an answer, or removes an entry of ours that they
    disputed (replies.stet).
15. Removing an entry of ours from their version, and then restoring it, leaves all as it was
    (proved_runs/restore.stet).

These are proved too:
- The charge or bonus is the rate times the time over or under the allowance, to the nearest cent.
  The closing words have the charterer pay a charge, and the owner a bonus.
- Before they're rounded, the figures on a sheet's lines are right: each "less" and its hatches, the
  number that are open, each running total, each stretch's kind, and where the allowance runs out.
- Tonnes in a `LOADED` are read just as described, and hatches close just as described. One is
  always open, and none is closed while it's worked.
- A diary with no sheet gets a question, and each question is about a real gap or contradiction. The
  list that's made for `QUESTIONS` names every hatch that lacks a readiness, or cargo that a loading
  rate needs.
- A command that changes a sheet does what it says, in the connection's current version, and leaves
  the other entries, answers, terms and sheets alone. A refused one changes nothing.
- On a sheet that isn't paused, a well-written command is refused just if it needs terms that aren't
  there, changes them from their version, would leave an entry at a hatch that the ship lacks, would
  give a side over 500 entries, or names an entry that it can't remove, restore or answer about.
- Their version has just the entries and answers described above. An answer of their own lasts until
  they give another, or its stoppage is gone from both versions.
- The server has room for a new sheet just if it has fewer than 100,000, memory permitting.

## What's only tested
Tests, and no proofs, cover these:
- **Reading what's typed,** apart from a day's rate and a `LOADED`'s tonnes. The ranges of times,
  rates, hatches and names are checked as each is read.
- **The forms,** and which stoppages each of them excuses.
- **A connection's loop,** which reads its lines, pauses the sheet after a refusal, refuses a last
  line with no ending, and closes it.
- **The replies:** their rounding, wording, order and layout, which version they show, and which
  questions an entry's reply asks.
- **The sheet's text,** which is checked against a plain model on generated diaries. That covers the
  stoppages with no deduction, the length in a `Check` line, that there are no other such lines, and
  that a ship that's in time has the same lines however excuses end.
- **The comparison,** by the same model: where the versions differ, the amount between them and whom
  it favors. Other tests cover which version it says to turn to.
- **The warnings:** what they say, that they go by the sheet as it was just before the command, and
  that they reach the reply.
- **Keys:** that each sheet gets its own, that nothing else opens it, and that it's never saved or
  logged. The replies as they're sent don't depend on another sheet, though their timing may.
- **Saving:** that confirmed changes survive a power failure, that confirmed entries survive a
  failing disk, and that a sheet saved by an earlier release opens as it was.
- **Size and load.** test/run.py runs the largest diaries through the built server, uses up an
  address's 200 new sheets, and fills the server with 100,000 empty ones.

To check all of this, run `stet prove --thorough` and then `stet test --thorough --scripts`.
AGENTS.md is a guide to the source.
