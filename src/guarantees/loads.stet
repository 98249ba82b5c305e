// What the LOADED entries can and can't do to the sheet.
import ../cargo { Cargo }
import ../definitions/counting { is_open, is_within }
import ../definitions/reading { is_read_from }
import ../definitions/soundness { is_coherent }
import ../diary { Diary }
import ../lemmas/two_diaries { equal_cargoes_add_up_alike }
import ../sheet { settle }
import ../stay { Stay }
import ../terms { Terms }

// Rule 12: Two versions that agree on what each hatch holds get the same allowance, however often
// they say it, in whatever order, and whatever else they say.
pub proof fn only_cargo_sets_the_allowance(agreed: Terms, one: Diary, other: Diary) {
  require have_same_cargo(one, other)
  claim if settle(agreed, one) returns first and settle(agreed, other) returns second {
    first.allowed == second.allowed
  }

  if is_coherent(one, agreed.hatches) and is_coherent(other, agreed.hatches) {
    equal_cargoes_add_up_alike(one, other, agreed.hatches)
  }
}

spec fn have_same_cargo(one: Diary, other: Diary) -> Bool {
  has_cargo_of(one, other) and has_cargo_of(other, one)
}

spec fn has_cargo_of(one: Diary, other: Diary) -> Bool {
  every entry in other.entries {
    if entry.event is :loaded(load) { holds(one, load.hatch, load.cargo) }
  }
}

spec fn holds(diary: Diary, hatch: Int, cargo: Cargo) -> Bool {
  any entry in diary.entries {
    entry.event is :loaded(load) and load.hatch == hatch and load.cargo == cargo
  }
}

// No hatch is closed before a LOADED says that it has finished, or while it's being worked.
pub proof fn only_a_finished_hatch_is_closed(
  stay: Stay,
  agreed: Terms,
  diary: Diary,
  hatch: Int,
  minute: Int,
) {
  require is_read_from(stay, agreed, diary), is_coherent(diary, agreed.hatches)
  require 1 <= hatch <= agreed.hatches, minute < stay.to
  claim if not is_open(stay, hatch, minute) {
    any entry in diary.entries {
      entry.event is :loaded(load) and load.hatch == hatch and load.at <= minute
    }
  }

  claim every entry in diary.entries {
    if entry.event is :work(spell) and is_within(spell, hatch, minute) {
      is_open(stay, hatch, minute)
    }
  }
}
