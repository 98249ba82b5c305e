# Port Delay Time Sheet

A TCP server that turns a ship's port diary into counted loading time (laytime). An agent selects
the contract's terms and enters the diary. The server asks about contradictions, divides the stay
into counted, partly counted and excused stretches, and gives the late charge (demurrage) or the
early bonus (despatch). Dispute mode prices the other party's version of events.

    stet build
    tmp/main --listen 127.0.0.1:7400 --data data

Connect with any line client, such as `nc 127.0.0.1 7400`. Sheets are saved in the data folder, and
anyone who has a sheet's key can read, change or delete it. The connection isn't encrypted, so use a
tunnel across a network that you don't trust.

## An example
Type or paste this. The ship has two hatches and 24 hours to load, and a day late costs 24,000.

    NEW MV Serendib
    TERMS working 2 24h 24000
    TERM breakdown excused 50%
    ARRIVED 2027-01-04 06:00
    READY all 2027-01-04 08:00
    WORK all 2027-01-04 14:00 24:00
    STOP holiday all 2027-01-05 00:00 12:00 # port closed
    STOP rain all 2027-01-05 10:00 14:00
    STOP breakdown 2 2027-01-05 13:00 18:00 # crane 2
    WORK 1 2027-01-05 13:30 18:00
    WORK all 2027-01-05 18:00 2027-01-06 09:00
    STOP rain all 2027-01-06 09:00 11:00
    WORK all 2027-01-06 11:00 15:00
    COMPLETED 2027-01-06 15:00

The entries are numbered from E1. The server asks whether the work in E7 went on during the rain in
E5, so answer, and ask for the sheet:

    ANSWER E5 worked
    SHEET

It ends like this:

```
  2027-01-05 13:30 to 2027-01-05 14:00 partly 15m of 30m, total 10h15m
    less 15m: E5 under term rain, 100% at hatch 2
  2027-01-05 14:00 to 2027-01-05 18:00 partly 3h of 4h, total 13h15m
    less 1h: E6 under term breakdown, 50% at hatch 2
  2027-01-05 18:00 to 2027-01-06 04:45 counted 10h45m of 10h45m, total 1d
  The allowance has run out.
  2027-01-06 04:45 to 2027-01-06 15:00 counted 10h15m of 10h15m, total 1d10h15m
  Nothing is deducted for E9.
  Counted 1d10h15m of 1d allowed: 10h15m late at USD 24,000.00 a day.
OK Late charge USD 10,250.00, which the charterer pays.
```

The other party says that it also rained for six hours that night:

    DISPUTE
    STOP rain all 2027-01-05 19:00 2027-01-06 01:00
    ANSWER E12 stopped
    COMPARE

That costs eight hours, since the next morning's rain then falls within the allowance too:

```
  2027-01-05 19:00 to 2027-01-06 01:00 we count 6h, they count 0m
    theirs: E12 under term rain, 100% at hatch 1,2
  2027-01-06 09:00 to 2027-01-06 11:00 we count 2h, they count 0m
    ours: the allowance has run out
    theirs: E9 under term rain, 100% at hatch 1,2
  Ours: Counted 1d10h15m of 1d allowed: 10h15m late at USD 24,000.00 a day.
    Late charge USD 10,250.00, which the charterer pays.
  Theirs: Counted 1d2h15m of 1d allowed: 2h15m late at USD 24,000.00 a day.
    Late charge USD 2,250.00, which the charterer pays.
OK Their version is USD 8,000.00 better for the charterer.
```

## The dialogue
A request is one line, in either case. A reply is any number of indented lines, and then one that
begins with `OK`, or with `ERR` and a code. A question's line begins with `ASK`. A refused request
changes nothing that's saved, but after `ERR down` or no reply, look before you send it again.

| Request | What it does |
|-|-|
| `NEW vessel`, `OPEN key`, `DELETE key` | Starts a sheet and gives its key, returns to one, or deletes one |
| `TERMS form hatches allowance demurrage` | Selects the terms afresh. `TERMS` alone shows them |
| `TERM name value` | Amends one term, at any time |
| `ARRIVED date time`, `COMPLETED date time` | Begin and end the stay |
| `READY hatches date time` | Gives notice of readiness. Hatches are `all`, `2` or `1,3,4` |
| `WORK hatches date time [date] time` | Records loading |
| `STOP cause hatches date time [date] time` | Records `rain`, `holiday`, `breakdown`, `strike` or `other`, which always counts |
| `DIARY`, `REMOVE entry` | Show the entries, and take one out. An entry may end with `# a remark` |
| `QUESTIONS`, `ANSWER entry worked\|stopped` | List the gaps and contradictions, and say whether work went on during a stoppage |
| `SHEET` | Counts the time and says who pays, or else asks what's unsettled |
| `DISPUTE`, `OURS` | Turn the diary's commands and `SHEET` to the other party's version, and back |
| `RESTORE entry` | Puts back an entry of ours that was removed from their version |
| `COMPARE` | Prices both versions, and shows where they differ |
| `HELP`, `QUIT` | |

The form `running` excuses breakdowns, `weather` rain too, and `working` holidays and strikes too.

| Term | Values | At first |
|-|-|-|
| `hatches`, `allowance`, `demurrage` | A count, a length such as `72h` or `1d6h30m`, and a day's rate | As selected |
| `despatch` | A day's rate, or `half` of demurrage | `half` |
| `currency` | Three letters | `USD` |
| `notice` | How long after a hatch is ready its time begins to count | `6h` |
| `rain`, `holiday`, `breakdown`, `strike` | `counts`, `excused`, or as in `excused 50%` | By the form |
| `early-work`, `holiday-work` | Whether work before the notice has run, or on a holiday, `counts` or is `excused` | `counts` |
| `excuses` | Whether they `end` or `continue` once the allowance runs out | `end` |

Time before a hatch is ready is always excused, under the term `readiness`, unless it's early work
that counts. NOTES.md has the finer rules and the limits.

## What's proved
These hold for any diary and terms that get a sheet.
- Every minute of the stay is in exactly one stretch, and the counted time is the same as counting
  minute by minute.
- At each hatch and minute, only the largest excuse in force is deducted. None is missed, and none
  is deducted after excuses have ended.
- Each deduction names an entry that's in the diary, and is just what the term it names allows.
- When excuses end with the allowance, a stoppage that begins after it has run out doesn't change
  the counted time. No added stoppage ever increases it.
- The charge or bonus is the rate times the time over or under the allowance, to the nearest cent.
- There's no figure while work and a stoppage overlap without an answer, unless that's after
  excuses have ended.
- A command applied to the other party's version never changes our diary or the terms.

## What's only tested
Parsing, the wording and layout of replies, recording answers, finding gaps and entries that clash,
that a sound diary does get a sheet, building and comparing the other party's version, which version
a connection is in, keys, and that confirmed entries survive crashes and a failing disk. The count
is also tested against a plain model, and test/run.py runs the largest diaries through the built
server.
