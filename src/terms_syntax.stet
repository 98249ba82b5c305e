// Parses the arguments of TERMS and TERM.
import ./clock { Length }
import ./decimals { read_units }
import ./definitions/numbers { rate_in }
import ./refusal { Refusal, refusal }
import ./terms {
  Allowance, AllowanceTerm, Amendment, Currency, DailyRate, Form, Hatch, LoadingRate, Money,
  Percent, Terms,
}

pub fn parse_terms(form: Str, hatches: Str, allowance: Str, demurrage: Str) -> Terms {
  claim if succeeds {
    rate_in(demurrage) == result.demurrage.units and result.despatch is none
  }

  chosen = Form.from_name(form) else fail refusal(:syntax, "A form is running, weather or working.")
  chosen.terms(parse_hatch_count(hatches), parse_allowance(allowance), parse_rate(demurrage))
}

pub fn parse_amendment(words: [Str]) -> Amendment {
  claim if succeeds and words is ["demurrage", word] {
    result is :demurrage(rate) and rate_in(word) == rate.units
  }

  claim if succeeds and words is ["despatch", word] and word != "half" {
    result is :despatch(some(rate)) and rate_in(word) == rate.units
  }

  // No other words set a rate.
  claim if succeeds and result is :demurrage(_) { words is ["demurrage", _] }
  claim if succeeds and result is :despatch(some(_)) {
    words is ["despatch", word] and word != "half"
  }

  match words {
    ["hatches", count] => :hatches(parse_hatch_count(count))
    ["allowance", word] => :allowance(parse_allowance(word))
    ["demurrage", rate] => :demurrage(parse_rate(rate))
    ["despatch", "half"] => :despatch(none)
    ["despatch", rate] => :despatch(parse_rate(rate))
    ["currency", code] => :currency(parse_currency(code))
    ["notice", length] => :notice(parse_length(length))
    ["early-work", "counts" | "excused"] => :early_work_counts(words[1] == "counts")
    ["holiday-work", "counts" | "excused"] => :holiday_work_counts(words[1] == "counts")
    ["excuses", "end"] => :excuses_term(:end)
    ["excuses", "end", "except", "breakdown"] => :excuses_term(:end_except_breakdown)
    ["excuses", "continue"] => :excuses_term(:go_on)
    ["rain", ..] => :rain(parse_excused(words[1..]))
    ["holiday", ..] => :holiday(parse_excused(words[1..]))
    ["breakdown", ..] => :breakdown(parse_excused(words[1..]))
    ["strike", ..] => :strike(parse_excused(words[1..]))
    else => fail refusal(:syntax, "That isn't a term and its value. HELP lists them.")
  }
}

fn parse_hatch_count(word: Str) -> Hatch {
  if word.parse_digits(10) is some(number) and Hatch.of(number) is some(count) { return count }
  fail refusal(:syntax, "A ship has from 1 to {terms.max_hatches} hatches.")
}

fn parse_length(word: Str) -> Length {
  clock.parse_length(word) else fail refusal(:syntax, "Write a length as 72h, or 1d6h30m.")
}

fn parse_allowance(word: Str) -> AllowanceTerm {
  match word.cut('t') {
    (_, none) => :length(parse_allowed_length(word))
    (tonnes, some("")) => :whole(parse_loading_rate(tonnes))
    (tonnes, some("/workable")) => :workable(parse_loading_rate(tonnes))
    else => fail bad_loading_rate()
  }
}

fn parse_allowed_length(word: Str) -> Allowance {
  Allowance.of(parse_length(word)) else fail refusal(:syntax, "The allowance can't be nothing.")
}

fn parse_loading_rate(digits: Str) -> LoadingRate {
  tonnes = digits.parse_digits(10) else fail bad_loading_rate()
  LoadingRate.of(tonnes) else fail bad_loading_rate()
}

fn bad_loading_rate() -> Refusal {
  refusal(
    :syntax,
    "Write a loading rate as 6000t or 2000t/workable, in whole tonnes from 1 to 1000000.",
  )
}

fn parse_rate(word: Str) -> DailyRate {
  // Rule 10: A rate is refused, or else is plainly written and taken at that amount.
  claim if rate_in(word) is some(cents) { succeeds and result.units == cents } else { fails }

  read_rate(word)
    else fail refusal(:syntax, "Write a day's rate as 12000 or 12000.50, up to 1000000000.")
}

fn read_rate(word: Str) -> DailyRate? { DailyRate.of(Money.units(try read_units(word, 2))) }

fn parse_currency(word: Str) -> Currency {
  Currency.of(word.upper_ascii()) else fail refusal(:syntax, "A currency is three letters.")
}

fn parse_excused(words: [Str]) -> Percent {
  percent = match words {
    ["counts"] => some(Percent(0))
    ["excused"] => some(Percent(100))
    ["excused", share] => read_percent(share)
    else => none
  }

  percent else fail refusal(:syntax, "A stoppage's term is counts, excused, or as in excused 50%.")
}

fn read_percent(word: Str) -> Percent? {
  Percent.of(try (try word.strip_suffix("%")).parse_digits(10))
}
