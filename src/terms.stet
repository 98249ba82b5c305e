// The contract's terms: how long loading may take, what excuses a delay, and what time costs.
import server/store
import ./clock { Length, length_text }

part saved_terms

pub const max_hatches = 16

pub type Hatch = Int where 1 <= it <= max_hatches
pub type Percent = Int where 0 <= it <= 100
pub type Allowance = Length where it > 0
pub type LoadingRate = Int where 1 <= it <= 1_000_000  // In tonnes a day.
pub type Money = Decimal(2)
pub type DailyRate = Money where 0 <= it <= 1_000_000_000
pub type Currency = Text where it.size == 3 and it.bytes.all(c => c is 'A'..='Z')

// How long loading may take. A loading rate applies to the whole cargo, or if it's "per workable
// hatch", to the largest hatch's.
pub type AllowanceTerm = length(Allowance) | whole(LoadingRate) | workable(LoadingRate)

fn AllowanceTerm.text(self) -> Text {
  match self {
    :length(length) => length_text(length)
    :whole(rate) => "{rate}t"
    :workable(rate) => "{rate}t/workable"
  }
}

// Why loading stopped. No term excuses `other`, such as a wait for cargo.
pub type Cause = rain | holiday | breakdown | strike | other

// What becomes of the excuses once the allowance runs out.
pub type ExcusesTerm = end | go_on | end_except_breakdown

fn ExcusesTerm.text(self) -> Text {
  match self {
    :end => "end"
    :go_on => "continue"
    :end_except_breakdown => "end except breakdown"
  }
}

// The standard sets of terms, with the percentage of each stoppage that they excuse.
pub table Form | rain: Percent | holiday: Percent | breakdown: Percent | strike: Percent {
  running      | 0             | 0                | 100                | 0
  weather      | 100           | 0                | 100                | 0
  working      | 100           | 100              | 100                | 100
}

pub data Terms {
  hatches: Hatch,
  allowance: AllowanceTerm,
  demurrage: DailyRate,         // The late charge.
  despatch: DailyRate? = none,  // The early bonus, or none for the customary half of demurrage.
  currency: Currency = "USD",
  notice: Length = 360,  // How long after a hatch is ready its time begins to count.
  early_work_counts: Bool = true,
  holiday_work_counts: Bool = true,
  excuses_term: ExcusesTerm = :end,
  rain: Percent,
  holiday: Percent,
  breakdown: Percent,
  strike: Percent,
}

pub fn Form.terms(self, hatches: Hatch, allowance: AllowanceTerm, demurrage: DailyRate) -> Terms {
  Terms {
    hatches,
    allowance,
    demurrage,
    rain: @rain,
    holiday: @holiday,
    breakdown: @breakdown,
    strike: @strike,
  }
}

pub fn Terms.excused_percent(self, cause: Cause) -> Percent {
  match cause {
    :rain => @rain
    :holiday => @holiday
    :breakdown => @breakdown
    :strike => @strike
    :other => 0
  }
}

pub fn Terms.despatch_rate(self) -> DailyRate { @despatch else @demurrage.div(2, :down) }

// A new value for one term.
pub type Amendment =
  | hatches(Hatch)
  | allowance(AllowanceTerm)
  | demurrage(DailyRate)
  | despatch(DailyRate?)
  | currency(Currency)
  | notice(Length)
  | early_work_counts(Bool)
  | holiday_work_counts(Bool)
  | excuses_term(ExcusesTerm)
  | rain(Percent)
  | holiday(Percent)
  | breakdown(Percent)
  | strike(Percent)

pub fn Terms.amended(self, amendment: Amendment) -> Terms {
  // A term changes just if it's the one that's named.
  claim result.hatches == if amendment is :hatches(given) { given } else { @hatches }
  claim result.allowance == if amendment is :allowance(given) { given } else { @allowance }
  claim result.demurrage == if amendment is :demurrage(given) { given } else { @demurrage }
  claim result.despatch == if amendment is :despatch(given) { given } else { @despatch }
  claim result.currency == if amendment is :currency(given) { given } else { @currency }
  claim result.notice == if amendment is :notice(given) { given } else { @notice }
  claim result.early_work_counts
    == if amendment is :early_work_counts(given) { given } else { @early_work_counts }
  claim result.holiday_work_counts
    == if amendment is :holiday_work_counts(given) { given } else { @holiday_work_counts }
  claim result.excuses_term == if amendment is :excuses_term(given) { given } else { @excuses_term }
  claim result.rain == if amendment is :rain(given) { given } else { @rain }
  claim result.holiday == if amendment is :holiday(given) { given } else { @holiday }
  claim result.breakdown == if amendment is :breakdown(given) { given } else { @breakdown }
  claim result.strike == if amendment is :strike(given) { given } else { @strike }

  match amendment {
    :hatches(hatches) => Terms { ..self, hatches }
    :allowance(allowance) => Terms { ..self, allowance }
    :demurrage(demurrage) => Terms { ..self, demurrage }
    :despatch(despatch) => Terms { ..self, despatch }
    :currency(currency) => Terms { ..self, currency }
    :notice(notice) => Terms { ..self, notice }
    :early_work_counts(early_work_counts) => Terms { ..self, early_work_counts }
    :holiday_work_counts(holiday_work_counts) => Terms { ..self, holiday_work_counts }
    :excuses_term(excuses_term) => Terms { ..self, excuses_term }
    :rain(rain) => Terms { ..self, rain }
    :holiday(holiday) => Terms { ..self, holiday }
    :breakdown(breakdown) => Terms { ..self, breakdown }
    :strike(strike) => Terms { ..self, strike }
  }
}

// Each term as it's written after TERM.
pub fn Terms.lines(self) -> List<Text> {
  despatch = if @despatch is some(rate) { rate.text() } else { "half" }
  [
    "hatches {@hatches}",
    "allowance {@allowance.text()}",
    "demurrage {@demurrage.text()}",
    "despatch {despatch}",
    "currency {@currency}",
    "notice {length_text(@notice)}",
    "early-work {if @early_work_counts { "counts" } else { "excused" }}",
    "rain {excused_text(@rain)}",
    "holiday {excused_text(@holiday)}",
    "holiday-work {if @holiday_work_counts { "counts" } else { "excused" }}",
    "breakdown {excused_text(@breakdown)}",
    "strike {excused_text(@strike)}",
    "excuses {@excuses_term.text()}",
  ]
}

fn excused_text(percent: Percent) -> Text {
  match percent {
    0 => "counts"
    100 => "excused"
    else => "excused {percent}%"
  }
}
