// Works out how long one version of events is allowed for loading.
import ./cargo { Tonnes }
import ./clock { minutes_per_day }
import ./definitions/allowances { allowance_for, has_allowance, largest_cargo, whole_cargo }
import ./definitions/soundness { has_load }
import ./diary { Diary }
import ./terms { Allowance, Hatch, LoadingRate, Terms }

pub data Tally { whole: Tonnes, largest: Tonnes }

// Returns none unless every hatch has a LOADED.
pub fn tally(diary: Diary, hatches: Hatch) -> Tally? {
  claim (result is not none) == every hatch in 1..=hatches { has_load(diary, hatch) }
  claim if result is some(found) {
    found.whole.units == whole_cargo(diary, hatches)
      and found.largest.units == largest_cargo(diary, hatches)
  }

  var whole: Tonnes = 0, largest: Tonnes = 0
  for hatch in 1..hatches + 1 {
    load = try diary.load(hatch)
    whole += load.cargo
    largest = max(largest, load.cargo)
  }

  Tally { whole, largest }
}

// Returns none if a loading rate needs cargo that hasn't been entered.
pub fn allowed_length(agreed: Terms, diary: Diary) -> Allowance? {
  // Rule 12: It comes from this diary's cargo alone, with each hatch counted once.
  claim (result is not none) == has_allowance(agreed, diary)
  claim if result is some(length) { length == allowance_for(agreed, diary) }

  match agreed.allowance {
    :length(length) => length
    :whole(rate) => time_to_load((try tally(diary, agreed.hatches)).whole, rate)
    :workable(rate) => time_to_load((try tally(diary, agreed.hatches)).largest, rate)
  }
}

// Even the heaviest ship at the slowest rate takes less than the longest length.
fn time_to_load(cargo: Tonnes, rate: LoadingRate) -> Allowance {
  (cargo.units * minutes_per_day).ceil_div(Tonnes(rate).units)
}
