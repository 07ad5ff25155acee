// Times on the banquet day, which can spill over into the days on either side.

pub const minutes_per_day = 24 * 60

// Minutes since the midnight that begins the day. Work on the evening before is negative.
pub type Time = Int

// A time as an order gives it: 18:30, or 01:00+1 for one o'clock on the next morning.
pub data WrittenTime { time: Time } where 0 <= time < 2 * minutes_per_day

pub WrittenTime is Shown {
  fn text(self) -> Text { show(@time) }
}

pub WrittenTime is FromText {
  misfit = "must be a time such as 18:30, or 01:00+1 for after midnight"

  fn read(text: Str) -> WrittenTime? {
    (hour_digits, some(minute_digits)) = text.trim_suffix("+1").cut(':') else return none
    if not (1 <= hour_digits.size <= 2 and minute_digits.size == 2) { return none }

    hour = try hour_digits.parse_digits(10)
    minute = try minute_digits.parse_digits(10)
    if hour >= 24 or minute >= 60 { return none }

    midnight = if text.ends_with("+1") { minutes_per_day } else { 0 }
    WrittenTime { time: midnight + hour * 60 + minute }
  }
}

pub fn show(time: Time) -> Text {
  day = time.floor_div(minutes_per_day)
  minute = time.floor_mod(minutes_per_day)
  suffix: Text = if day > 0 { "+{day}" } else if day < 0 { "{day}" } else { "" }
  "{(minute / 60).zero_pad(2)}:{(minute % 60).zero_pad(2)}{suffix}"
}

pub fn show_span(from: Time, until: Time) -> Text { "{show(from)} to {show(until)}" }
