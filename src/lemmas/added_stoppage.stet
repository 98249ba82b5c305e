// Facts about what an added stoppage leaves as it was, which other proofs build on.
import ../definitions/additions { Addition, is_addition }
import ../definitions/counting { outlasts, when_late }
import ../definitions/soundness { ends_with_allowance }
import ./two_diaries { equal_cargoes_add_up_alike, equal_loads_close_alike }
import ./two_stays { are_alike, differ_only_within, keeps_excuses }

proof fn keeps_the_loads(it: Addition) {
  require is_addition(it)
  claim are_alike(it.original_stay, it.extended_stay)

  // The added entry is a stoppage, so each lookup of another kind finds what it did.
  prove every hatch: Int { it.extended.load(hatch) == it.original.load(hatch) }
  prove it.extended.arrival() == it.original.arrival()
  prove it.extended.completion() == it.original.completion()

  equal_cargoes_add_up_alike(it.original, it.extended, it.agreed.hatches)
  prove every index in 0..it.agreed.hatches {
    it.extended_stay.closings[index] == it.original_stay.closings[index]
  } by {
    equal_loads_close_alike(
      it.original,
      it.extended,
      it.agreed.hatches,
      index + 1,
      it.original_stay.to,
    )
  }
}

pub proof fn keeps_the_stay(it: Addition) {
  require is_addition(it)
  claim are_alike(it.original_stay, it.extended_stay)
  claim keeps_excuses(it.original_stay, it.extended_stay, it.original_stay.to)
  claim if it.added.event is :stoppage(_, stopped) {
    keeps_excuses(it.original_stay, it.extended_stay, stopped.from)
      and keeps_excuses(it.extended_stay, it.original_stay, stopped.from)
  }

  claim if it.added.event is :stoppage(_, stopped) {
    differ_only_within(it.original_stay, it.extended_stay, stopped)
  }

  spec original = it.original_stay
  spec extended = it.extended_stay
  keeps_the_loads(it)
  prove every excuse in original.excuses { extended.excuses.has(excuse) }
  prove every spell in original.work { extended.work.has(spell) }
  prove every spell in extended.work { original.work.has(spell) }
  prove every spell in original.halts { extended.halts.has(spell) }
  prove every spell in extended.halts {
    original.halts.has(spell) or it.added.event is :stoppage(_, stopped) and spell == stopped
  }

  prove every excuse in extended.excuses {
    original.excuses.has(excuse)
      or it.added.event is :stoppage(_, stopped) and excuse.spell == stopped
  }
}

// The added stoppage doesn't last, and can't affect a breakdown, even if it's upheld against work.
pub proof fn keeps_what_lasts(it: Addition, end: Int) {
  require is_addition(it), ends_with_allowance(it.added, it.agreed.excuses_term)
  claim keeps_excuses(when_late(it.original_stay), when_late(it.extended_stay), end)
  claim keeps_excuses(when_late(it.extended_stay), when_late(it.original_stay), end)

  spec original = it.original_stay
  spec extended = it.extended_stay
  keeps_the_loads(it)
  prove every excuse in original.excuses { extended.excuses.has(excuse) }
  prove every spell in original.work { extended.work.has(spell) }
  prove every spell in extended.work { original.work.has(spell) }
  prove every excuse in extended.excuses {
    if outlasts(excuse.deduction.term, it.agreed.excuses_term) {
      original.excuses.has(excuse) and excuse.lapses is not :in_real_work
    }
  }
}
