// Finds the times when more of something is needed than the hotel has, be it chairs or servers.

import ./times { Time }

// Some are taken from stock, or come back if the amount is negative.
pub data Draw { at: Time, amount: Int }

// It has no end if the stock has been used up for good.
pub data Shortfall { from: Time, until: Time?, peak: Int, peak_at: Time }

pub fn Shortfall.overlaps(self, other: Shortfall) -> Bool {
  (if @until is some(end) { other.from < end } else { true })
    and if other.until is some(end) { @from < end } else { true }
}

pub spec fn needed_at(draws: [Draw], time: Time) -> Int {
  draws.sum(draw => if draw.at <= time { draw.amount } else { 0 })
}

pub spec fn covers(shortfall: Shortfall, time: Time) -> Bool {
  shortfall.from <= time and is_before(time, shortfall.until)
}

spec fn is_before(time: Time, limit: Time?) -> Bool {
  if limit is some(end) { time < end } else { true }
}

spec fn is_reported(shortfalls: [Shortfall], time: Time) -> Bool {
  any shortfall in shortfalls { covers(shortfall, time) }
}

spec fn has_true_peak(shortfall: Shortfall, draws: [Draw]) -> Bool {
  covers(shortfall, shortfall.peak_at)
    and needed_at(draws, shortfall.peak_at) == shortfall.peak
    and every time: Time {
      if covers(shortfall, time) { needed_at(draws, time) <= shortfall.peak }
    }
}

// What comes back at a certain minute can go out again at that minute.
pub fn shortfalls(draws: [Draw], stock: Size) -> List<Shortfall> {
  claim every time: Time {
    is_reported(result, time) == (needed_at(draws, time) > stock)
  }

  claim every shortfall in result { has_true_peak(shortfall, draws) }

  sorted = draws.sorted_by(draw => draw.at)
  prove every time: Time { needed_at(sorted, time) == needed_at(draws, time) }

  var found = List<Shortfall>(), needed = 0
  for at, draw in sorted {
    invariant needed == sorted[..at].sum(done => done.amount)
    invariant every shortfall in found { has_true_peak(shortfall, draws) }
    invariant every time: Time {
      is_reported(found, time)
        == (is_before(time, time_of(sorted, at)) and needed_at(sorted, time) > stock)
    }

    needed += draw.amount
    until = sorted.get(at + 1)?.at
    prove every time: Time {
      if draw.at <= time and is_before(time, until) { needed_at(sorted, time) == needed }
    } by {
      steady_between_draws(sorted, at + 1, time)
    }

    // Only the total after a minute's last draw counts.
    if needed > stock and until != draw.at {
      add(edit found, Shortfall { from: draw.at, until, peak: needed, peak_at: draw.at })
    }
  }

  found
}

// A shortfall that follows straight on from the last is part of it.
fn add(edit found: List<Shortfall>, next: Shortfall) {
  proved require is_before(next.from, next.until)
  proved require every shortfall in found { is_before(shortfall.from, shortfall.until) }
  claim every draws: [Draw] {
    if has_true_peak(next, draws)
        and (every shortfall in old found { has_true_peak(shortfall, draws) }) {
      every shortfall in found { has_true_peak(shortfall, draws) }
    }
  }

  claim every time: Time {
    is_reported(found, time) == (is_reported(old found, time) or covers(next, time))
  }

  if found.is_empty() or found[found.size - 1].until != next.from { return found.push(next) }

  edit last = found[found.size - 1]
  last.until = next.until
  if next.peak > last.peak {
    last.peak = next.peak
    last.peak_at = next.peak_at
  }
}

spec fn time_of(draws: [Draw], at: Int) -> Time? {
  if 0 <= at < draws.size { draws[at].at } else { none }
}

proof fn steady_between_draws(draws: [Draw], done: Int, time: Time) {
  require 0 <= done <= draws.size
  claim if (every draw in draws[..done] { draw.at <= time })
      and (every draw in draws[done..] { time < draw.at }) {
    needed_at(draws, time) == draws[..done].sum(draw => draw.amount)
  }
}
