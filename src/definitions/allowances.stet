// What a version's cargo allows under the terms. Only claims use this.
import ../diary { Diary }
import ../terms { Terms }
import ./soundness { has_load }

pub spec fn has_allowance(agreed: Terms, diary: Diary) -> Bool {
  agreed.allowance is :length(_) or every hatch in 1..=agreed.hatches { has_load(diary, hatch) }
}

// In minutes.
pub spec fn allowance_for(agreed: Terms, diary: Diary) -> Int {
  match agreed.allowance {
    :length(minutes) => minutes
    :whole(rate) => (1_440 * whole_cargo(diary, agreed.hatches)).ceil_div(1_000 * rate)
    :workable(rate) => (1_440 * largest_cargo(diary, agreed.hatches)).ceil_div(1_000 * rate)
  }
}

pub spec fn kilograms_in(diary: Diary, hatch: Int) -> Int {
  if diary.load(hatch) is some(load) { load.cargo.units } else { 0 }
}

// The kilograms in hatches 1 to `hatch`, with each counted once.
pub spec fn whole_cargo(diary: Diary, hatch: Int) -> Int {
  if hatch <= 0 { 0 } else { whole_cargo(diary, hatch - 1) + kilograms_in(diary, hatch) }
}

pub spec fn largest_cargo(diary: Diary, hatch: Int) -> Int {
  if hatch <= 0 {
    0
  } else {
    max(largest_cargo(diary, hatch - 1), kilograms_in(diary, hatch))
  }
}
