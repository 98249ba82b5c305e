import ./calls { call_with }
import ./clock { time_text }
import ./diary { Load }
import ./drawn_diary { Episode, Item, Small, enter_drawn, is_open }
import ./port_call { PortCall }
import ./stay { stay_of }
import ./terms { Terms }

fn stretches_of(call: PortCall) -> List<Stretch> {
  divide(stay_of(call.agreed_terms(), call.ours) else panic("the diary is whole"))
}

// When each stretch ends, and its kind. The ship is there for two days, and time counts at once.
fn outline(lines: Str) -> Text {
  whole = "TERM notice 0h\nARRIVED 4th 00:00\nREADY all 4th 00:00\nCOMPLETED 6th 00:00\n{lines}"
  ends = stretches_of(call_with(whole))
    .map(stretch => "{stretch.kind().name} to {time_text(stretch.to)[9..]}")
  ends.join(", ")
}

expect outline("WORK 1 4th 08:00 12:00") == "counted to 5 00:00, counted to 6 00:00"

expect outline("STOP breakdown 1 4th 08:00 12:00\nSTOP rain all 4th 10:00 11:00")
  == "counted to 4 08:00, partly to 4 10:00, excused to 4 11:00, partly to 4 12:00, "
    + "counted to 5 02:30, counted to 6 00:00"

test "rain that begins just as the allowance runs out is excused only if excuses continue" {
  rain = "STOP rain all 5th 00:00 06:00"
  expect outline(rain + each("", "\nTERM excuses end except breakdown"))
    == "counted to 5 00:00, counted to 6 00:00"
  expect outline("{rain}\nTERM excuses continue")
    == "counted to 5 00:00, excused to 5 06:00, counted to 6 00:00"
}

test "rain that begins a minute sooner is excused to its end" {
  expect outline("STOP rain all 4th 23:59 5th 06:00")
    == "counted to 4 23:59, excused to 5 06:00, counted to 5 06:01, counted to 6 00:00"
}

test "the allowance can run out partway through a minute of a partly counted stretch" {
  expect outline("TERM breakdown excused 50%\nSTOP breakdown 1 4th 23:59 5th 06:00")
    == "counted to 4 23:59, partly to 5 00:01, counted to 6 00:00"
}

// ## A plain model, which looks at every minute of a stay of one hour

// The percentage of a hatch's minute that counts, while all excuses last.
fn model_percent(agreed: Terms, ready: Int, episodes: [Episode], index: Int, minute: Int) -> Int {
  here = episodes.filter(episode => episode.holds(index, minute))
  has_work = here.any(episode => episode.cause is none)
  is_worked = has_work
    and here.all(
      episode => episode.cause is none or episode.cause == :holiday or episode.verdict is :worked
    )
  if minute < ready + agreed.notice and not (is_worked and agreed.early_work_counts) { return 0 }

  var counts = 100
  for episode in here {
    is_worked_through = has_work and episode.verdict is :worked
    excused = match episode.cause else continue {
      :rain if not is_worked_through => agreed.rain
      :breakdown if not is_worked_through => agreed.breakdown
      :strike if not is_worked_through => agreed.strike
      :holiday if not (is_worked and agreed.holiday_work_counts) => agreed.holiday
      else => 0
    }

    counts = min(counts, 100 - excused)
  }

  counts
}

// The same, once only a breakdown excuses. Work hides one unless it's upheld.
fn breakdown_percent(agreed: Terms, episodes: [Episode], index: Int, minute: Int) -> Int {
  here = episodes.filter(episode => episode.holds(index, minute))
  has_work = here.any(episode => episode.cause is none)
  is_down = here.any(
    episode => episode.cause == :breakdown and (episode.verdict is :stopped or not has_work)
  )
  if is_down { 100 - agreed.breakdown } else { 100 }
}

test "each minute counts as it does in the model" (
  drawn: Terms,
  allowance: Small,
  notice: Small,
  ready: [Small; 3],
  episodes: List<Episode>,
  loaded: [Small?; 3],
) {
  agreed = Terms { ..drawn, hatches: 3, allowance: :length(allowance + 1), notice: notice / 2 }
  items = episodes.map(episode => Item { episode, holder: :both, their_verdict: episode.verdict })
  finishes = loaded.map(half => half.map(it => 2 * it))
  var loads = List<Load>()
  for index, finish in finishes {
    loads.push(Load { hatch: index + 1, cargo: 1, at: finish else continue })
  }

  stretches = stretches_of(enter_drawn(agreed, ready, items, loads))
  var used = 0  // There are 600 to a minute.
  for minute in 0..61 {
    [stretch] = stretches.filter(it => it.from <= minute < it.to) else panic("not exactly one")
    open_indexes = [0, 1, 2].filter(index => is_open(finishes, index, minute))
    is_late = used >= 600 * (allowance + 1)
    expect stretch.is_late == is_late
    for index in 0..3 {
      if not open_indexes.has(index) {
        expect stretch.deductions[index] is none
        continue
      }

      percent = match agreed.excuses_term {
        :end if is_late => 100
        :end_except_breakdown if is_late => breakdown_percent(agreed, episodes, index, minute)
        else => model_percent(agreed, ready[index], episodes, index, minute)
      }

      expect 100 - percent_of(stretch.deductions[index]) == percent
      used += percent * 6 / open_indexes.size
    }
  }

  expect stretches.sum(stretch => stretch.counted()) * 600 == used * shares_per_minute
}
