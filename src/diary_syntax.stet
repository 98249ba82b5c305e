// Parses the parts of a diary entry.
import time
import ./cargo { parse_cargo }
import ./clock { Minute }
import ./diary { EntryId, Hatches, Load, Spell }
import ./refusal { Refusal, refusal }
import ./terms { Cause, Hatch }

pub fn parse_entry_id(word: Str) -> EntryId {
  word.trim_prefix("e").parse_digits(10) else fail refusal(:syntax, "Name an entry as in E3.")
}

pub fn parse_cause(word: Str) -> Cause {
  Cause.from_name(word)
    else fail refusal(:syntax, "A cause is rain, holiday, breakdown, strike or other.")
}

pub fn parse_hatches(word: Str) -> Hatches {
  if word == "all" { return :all }
  var numbers = List<Hatch>()
  for part in word.split(',') {
    numbers.push_unique(
      read_hatch(part) else fail refusal(:syntax, "Name the hatches as all, 2 or 1,3,4.")
    )
  }

  :listed(numbers.sorted())
}

fn read_hatch(word: Str) -> Hatch? { Hatch.of(try word.parse_digits(10)) }

pub fn parse_moment(date: Str, time_of_day: Str) -> Minute {
  day = time.Date.parse(date) else fail bad_time()
  clock.parse_time(day, time_of_day) else fail bad_time()
}

fn bad_time() -> Refusal {
  refusal(:syntax, "Write a date and time as 2027-01-04 08:30.")
}

// The end's date can be left out if it's the same as the start's.
pub fn parse_spell(words: [Str]) -> Spell {
  (from, to) = match words {
    [_, date, start, end] => (parse_moment(date, start), parse_moment(date, end))
    [_, date, start, end_date, end] => (parse_moment(date, start), parse_moment(end_date, end))
    else =>
      fail refusal(:syntax, "Give the hatches and the times, as in 1,2 2027-01-04 08:00 17:00.")
  }

  if to <= from {
    fail refusal(:syntax, "It has to end after it begins. Past midnight, give the end's date too.")
  }

  Spell { hatches: parse_hatches(words[0]), from, to }
}

pub fn parse_load(hatch: Str, tonnes: Str, date: Str, time_of_day: Str) -> Load {
  Load {
    hatch: read_hatch(hatch) else fail refusal(:syntax, "Name one hatch, by its number."),
    cargo: parse_cargo(tonnes)
      else fail refusal(:syntax, "Write tonnes as 1500t or 1500.125t, above 0 and up to 100000t."),
    at: parse_moment(date, time_of_day),
  }
}
