// A generated diary, for a ship with three hatches that stays from minute 0 to minute 61. E1 is the
// arrival, E2 the completion, and E3 to E5 each hatch's readiness. The items follow from E6, and
// then each side's own LOADED entries.
import ./diary { Event, Hatches, Load, Spell, Verdict }
import ./port_call { PortCall, Side }
import ./terms { Cause, Terms }

pub type Small = Int where 0 <= it <= 30

// A stoppage, or if it has no cause, a spell of work.
pub data Episode {
  cause: Cause?,
  hatches: [Bool; 3],
  start: Small,
  length: Small,
  verdict: Verdict,
  earlier: Small?,
  later: Small?,
}

pub fn Episode.from(self) -> Int { 2 * @start - @overrun(@earlier) }
pub fn Episode.to(self) -> Int { min(2 * @start + @length + 1, 61) + @overrun(@later) }

// A stoppage may run outside the stay, but work that did would be a clash.
fn Episode.overrun(self, minutes: Small?) -> Int {
  if @cause is none { 0 } else { minutes else 0 }
}

pub fn Episode.holds(self, index: Int, minute: Int) -> Bool {
  (@hatches[index] or not @hatches.has(true)) and @from() <= minute < @to()
}

pub fn Episode.event(self) -> Event {
  var numbers = List<terms.Hatch>()
  for index, is_named in @hatches {
    if is_named { numbers.push(index + 1) }
  }

  hatches: Hatches = if numbers.is_empty() { :all } else { :listed(numbers) }
  spell = Spell { hatches, from: @from(), to: @to() }
  if @cause is some(cause) { :stoppage(cause, spell) } else { :work(spell) }
}

pub type Holder = both | only_us | only_them

// An episode, with whose version has it and what they answer about it.
pub data Item { episode: Episode, holder: Holder, their_verdict: Verdict }

// The episodes in one side's version, each with its entry's number.
pub fn episodes_of(items: [Item], side: Side) -> List<(Int, Episode)> {
  var found = List<(Int, Episode)>()
  for index, item in items {
    match (side, item.holder) {
      (:ours, :both | :only_us) => found.push((index + 6, item.episode))
      (:theirs, :both | :only_them) =>
        found.push((index + 6, Episode { ..item.episode, verdict: item.their_verdict }))
      else => {}
    }
  }

  found
}

// Enters both versions by the commands that an agent would give, and answers every question about
// a stoppage.
pub fn enter_drawn(
  agreed: Terms,
  ready: [Small; 3],
  items: [Item],
  our_loads: [Load],
  their_loads: [Load] = [],
) -> PortCall {
  var call = PortCall { vessel: "", terms: agreed }
  call.apply(:ours, :enter(:arrived(0), ""))
  call.apply(:ours, :enter(:completed(61), ""))
  for index, at in ready {
    call.apply(:ours, :enter(:ready(:listed([index + 1]), at), ""))
  }

  for item in items { enter_for(edit call, item.holder, item.episode.event()) }
  for side in Side.all {
    for (id, episode) in episodes_of(items, side) {
      if call.version(side).new_answer(id, episode.verdict) is not none {
        call.apply(side, :answer(id, episode.verdict))
      }
    }
  }

  for load in our_loads { enter_for(edit call, :only_us, :loaded(load)) }
  for load in their_loads { enter_for(edit call, :only_them, :loaded(load)) }
  call
}

fn enter_for(edit call: PortCall, holder: Holder, event: Event) {
  call.apply(if holder is :only_them { :theirs } else { :ours }, :enter(event, ""))
  if holder is :only_us { call.apply(:theirs, :remove(call.last_entry)) }
}

// Whether a hatch is open, given when each finished. One with no LOADED finishes with the stay.
pub fn is_open(finishes: [Int?], index: Int, minute: Int) -> Bool {
  finish = finishes[index] else return true
  minute < finish or finishes.all(other => (other else 61) <= finish)
}
