// Generated work and stoppages, for a ship with three hatches that stays from minute 0 to
// minute 61.
import ./diary { Event, Hatches, Spell, Verdict }
import ./terms { Cause }

pub type Small = Int where 0 <= it <= 30

// A stoppage, or if it has no cause, a spell of work.
pub data Episode {
  cause: Cause?,
  hatches: [Bool; 3],
  start: Small,
  length: Small,
  verdict: Verdict,
  earlier: Small?,
  later: Small?,
}

pub fn Episode.from(self) -> Int { 2 * @start - @overrun(@earlier) }
pub fn Episode.to(self) -> Int { min(2 * @start + @length + 1, 61) + @overrun(@later) }

// A stoppage may run outside the stay, but work that did would be a clash.
fn Episode.overrun(self, minutes: Small?) -> Int {
  if @cause is none { 0 } else { minutes else 0 }
}

pub fn Episode.holds(self, index: Int, minute: Int) -> Bool {
  (@hatches[index] or not @hatches.has(true)) and @from() <= minute < @to()
}

pub fn Episode.event(self) -> Event {
  var numbers = List<terms.Hatch>()
  for index, is_named in @hatches {
    if is_named { numbers.push(index + 1) }
  }

  hatches: Hatches = if numbers.is_empty() { :all } else { :listed(numbers) }
  spell = Spell { hatches, from: @from(), to: @to() }
  if @cause is some(cause) { :stoppage(cause, spell) } else { :work(spell) }
}

// Whether a hatch is open, given when each finished. One with no LOADED finishes with the stay.
pub fn is_open(finishes: [Int?], index: Int, minute: Int) -> Bool {
  finish = finishes[index] else return true
  minute < finish or finishes.all(other => (other else 61) <= finish)
}
