// Facts about two diaries that agree on the cargo, which other proofs build on.
import ../clock { Minute }
import ../definitions/allowances { kilograms_in, largest_cargo, whole_cargo }
import ../definitions/reading { closing_of }
import ../diary { Diary }

pub proof fn equal_cargoes_add_up_alike(one: Diary, other: Diary, last: Int) {
  require every hatch in 1..=last { kilograms_in(one, hatch) == kilograms_in(other, hatch) }
  claim whole_cargo(one, last) == whole_cargo(other, last)
  claim largest_cargo(one, last) == largest_cargo(other, last)
  decreases max(last, 0)

  if last > 0 { equal_cargoes_add_up_alike(one, other, last - 1) }
}

pub proof fn equal_loads_close_alike(
  one: Diary,
  other: Diary,
  hatches: Int,
  hatch: Int,
  completion: Minute,
) {
  require every loaded: Int { one.load(loaded) == other.load(loaded) }
  claim closing_of(one, hatches, hatch, completion) == closing_of(other, hatches, hatch, completion)
}
