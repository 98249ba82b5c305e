# Notes

## Open questions about the spec
SPEC.md is a short brief. These are the choices that move money, for the owner to confirm.

- **What does a stoppage at one hatch excuse?** That hatch's equal share of the ship's time, even if
  the hatch had finished loading. Some contracts weigh hatches by their cargo.
- **Which of two overlapping excuses is deducted?** The one that excuses more. They never add up,
  so two half excuses at one hatch excuse half.
- **When excuses end with the allowance, which ones end?** All of them, even the wait for a hatch
  that isn't ready yet, and even a breakdown of the ship's own gear.
- **What is the early bonus paid on?** The allowance that wasn't used ("working time saved"), and
  not the calendar time that the ship gained.
- **Are Sundays and Poya days excused by themselves?** No. Each deduction has to name a diary entry,
  so the agent enters them as holidays.
- **Can the other party dispute the terms?** No, only the events.

## Rules that must always hold
1. Every minute of the stay is classified exactly once.
2. Overlapping excuses are never deducted twice.
3. When the terms say that excuses end once the allowance runs out, later rain changes nothing.
4. Each deduction names its diary entry and term, and both really allow it.
5. Nobody is given a figure that rests on a contradiction that the agent hasn't settled.
6. Entering the other party's version never changes ours.
7. What the server has confirmed is never lost, and only someone with a sheet's key can reach it.

## Other rules
