// Turns counted time into money.
import ./clock { minutes_per_day }
import ./terms { DailyRate, Money, Terms }

// What the charterer owes the owner for that many counted shares. It's positive for a late charge,
// and negative for an early bonus. It's rounded just once, to the nearest cent.
pub fn balance(agreed: Terms, counted: Int) -> Money {
  over = counted - agreed.allowed_shares()
  shares_per_day = minutes_per_day * agreed.shares_per_minute()
  if over >= 0 { return worth(agreed.demurrage, over, shares_per_day) }
  -worth(agreed.despatch_rate(), -over, shares_per_day)
}

fn worth(rate: DailyRate, shares: Int, shares_per_day: Int) -> Money {
  cents = rate.units.mul_div(shares, shares_per_day, :half_up)
    else panic("the highest rate for the whole calendar fits in an Int")
  Money.units(cents)
}
