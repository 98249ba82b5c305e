// Time is counted exactly, in shares of a minute.
import ./terms { Hatch }

// Every number of hatches divides 720,720, so one percent of a hatch's part is always whole.
pub const shares_per_minute = 100 * 720_720

// One percent of one hatch's part of a minute, when that many hatches are open.
pub fn shares_per_percent(open_hatches: Hatch) -> Int {
  claim 100 * open_hatches * result == shares_per_minute

  shares_per_minute / 100 / open_hatches
}
