// Turns counted time into money.
import ./clock { minutes_per_day }
import ./definitions/figures { is_nearest }
import ./shares { shares_per_minute }
import ./terms { DailyRate, Money, Terms }

// What the charterer owes the owner for that many shares allowed and counted. It's positive for a
// late charge, and negative for an early bonus. It's rounded just once, to the nearest cent.
pub fn balance(agreed: Terms, allowed: Int, counted: Int) -> Money {
  spec late = counted - allowed
  spec day = 1_440 * shares_per_minute
  spec bonus_rate = agreed.despatch?.units else (agreed.demurrage.units / 2)
  claim if late >= 0 { is_nearest(result.units, agreed.demurrage.units * late, day) }
  claim if late < 0 { is_nearest(-result.units, bonus_rate * -late, day) }

  // A ship that's in time never costs the charterer anything, and a late one never earns a bonus.
  claim if late <= 0 { result <= 0 }
  claim if late >= 0 { result >= 0 }

  over = counted - allowed
  if over >= 0 { return worth(agreed.demurrage, over) }
  -worth(agreed.despatch_rate(), -over)
}

fn worth(rate: DailyRate, shares: Int) -> Money {
  cents = rate.units.mul_div(shares, minutes_per_day * shares_per_minute, :half_up)
    else panic("the highest rate for the whole calendar fits in an Int")
  Money.units(cents)
}
