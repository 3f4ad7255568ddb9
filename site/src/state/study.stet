// The day that's open, and all that's worked out from it.
import ../rules/clock { time_text }
import ../rules/headline
import ../rules/lag { Usual }
import ../rules/report { Report }
import ../rules/timing { Timing }
import ./shelf

pub live day = shelf.reading.day else panic("the shelf opens only a day that could be read")

// This is a lag that the producer is trying in place of the estimate.
pub var tried_lag: Usual? = none

pub live timing = Timing(@day)

pub live report = Report(@day, @timing.lag_at(@tried_lag else @timing.lag.usual))

// These are the estimate's, so the slider leaves them alone.
pub live ends = headline.ends_of(@day, @timing)

pub live cautions =
  saved_day_cautions() + shelf.reading.cautions + list_start_cautions() + list_end_cautions()

fn saved_day_cautions() -> List<Text> {
  if shelf.has_own or not shelf.has_lists { return [] }
  ["Your saved day can't be charted as it is. Choose Edit your day to mend it."]
}

// These two aren't among the reading's cautions, since they depend on the lag in use.
fn list_start_cautions() -> List<Text> {
  if not @report.begins_late() { return [] }
  [
    "The first order is at {time_text(@day.list_start())}, after some moments' callers would have ordered. "
      + "Their airtime isn't all counted, so try an earlier export.",
  ]
}

fn list_end_cautions() -> List<Text> {
  if not @report.is_cut_short() { return [] }
  [
    "The last order is at {time_text(@day.list_end() - 1)}, before some moments' callers had time to order. "
      + "Their airtime isn't all counted, so try a longer export.",
  ]
}

pub fn try_lag(usual: Usual?) { @tried_lag = usual }
