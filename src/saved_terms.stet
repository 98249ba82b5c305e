// How the terms are saved, and how those that earlier releases saved are brought up to date.
part of terms

pub Terms is store.Row {
  version = 3
  excuses_term as "excuses"

  fn upgrade(take old: TermsV2) -> Terms {
    Terms {
      hatches: old.hatches,
      allowance: old.allowance,
      demurrage: old.demurrage,
      despatch: old.despatch,
      currency: old.currency,
      notice: old.notice,
      early_work_counts: old.early_work_counts,
      holiday_work_counts: old.holiday_work_counts,
      excuses_term: if old.excuses_end { :end } else { :go_on },
      rain: old.rain,
      holiday: old.holiday,
      breakdown: old.breakdown,
      strike: old.strike,
    }
  }
}

// The terms as they were saved when excuses could only all end, or all continue.
data TermsV2 {
  hatches: Hatch,
  allowance: AllowanceTerm,
  demurrage: DailyRate,
  despatch: DailyRate? = none,
  currency: Currency = "USD",
  notice: Length = 360,
  early_work_counts: Bool = true,
  holiday_work_counts: Bool = true,
  excuses_end: Bool = true,
  rain: Percent,
  holiday: Percent,
  breakdown: Percent,
  strike: Percent,
}

pub TermsV2 is store.Row {
  version = 2

  fn upgrade(take old: TermsV1) -> TermsV2 {
    TermsV2 {
      hatches: old.hatches,
      allowance: :length(old.allowance),
      demurrage: old.demurrage,
      despatch: old.despatch,
      currency: old.currency,
      notice: old.notice,
      early_work_counts: old.early_work_counts,
      holiday_work_counts: old.holiday_work_counts,
      excuses_end: old.excuses_end,
      rain: old.rain,
      holiday: old.holiday,
      breakdown: old.breakdown,
      strike: old.strike,
    }
  }
}

// The terms as they were saved when an allowance could only be a length.
data TermsV1 {
  hatches: Hatch,
  allowance: Allowance,
  demurrage: DailyRate,
  despatch: DailyRate? = none,
  currency: Currency = "USD",
  notice: Length = 360,
  early_work_counts: Bool = true,
  holiday_work_counts: Bool = true,
  excuses_end: Bool = true,
  rain: Percent,
  holiday: Percent,
  breakdown: Percent,
  strike: Percent,
}

pub TermsV1 is store.Row
