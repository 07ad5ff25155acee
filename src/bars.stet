// A function's bar: its hours, and what to stock it with.

import ./input { Mistake, Positive }
import ./times { Time, WrittenTime }

const guests_per_bartender = 75
const bartenders_per_counter = 2

pub table Package | label: Str {
  soft            | "soft drinks"
  beer_and_wine   | "beer and wine"
  full            | "full bar"
}

pub table Drink | label: Str               | servings_per_bottle: Int {
  soft          | "bottles of soft drinks" | 4
  beer          | "bottles of beer"        | 1
  wine          | "bottles of wine"        | 5
  spirits       | "bottles of spirits"     | 16
}

// These let the hotel file list its stock in a JSON object.
pub Drink is Shown {
  fn text(self) -> Text { @name }
}

pub Drink is FromText {
  misfit = "must be soft, beer, wine or spirits"

  fn read(text: Str) -> Drink? { Drink.from_name(text) }
}

table percent_of_servings(package: Package, drink: Drink) -> Int {
  :soft          | :soft    => 100
  :soft          | _        => 0
  :beer_and_wine | :soft    => 25
  :beer_and_wine | :beer    => 30
  :beer_and_wine | :wine    => 45
  :beer_and_wine | :spirits => 0
  :full          | :soft    => 25
  :full          | :beer    => 20
  :full          | :wine    => 30
  :full          | :spirits => 25
}

claim every package: Package {
  Drink.all.sum(drink => percent_of_servings(package, drink)) == 100
}

// A bar is open for the whole function unless the order says otherwise.
pub data BarOrder { package: Package, open: WrittenTime? = none, close: WrittenTime? = none }

pub data Bar { package: Package, guests: Positive, open: Time, close: Time } where open < close

pub fn Bar.new(order: BarOrder, guests: Positive, start: Time, end: Time) -> Bar {
  open = order.open?.time else start
  close = order.close?.time else end
  if not start <= open < close <= end {
    fail Mistake {
      message: "the bar can't be open from {times.show_span(open, close)} "
        + "at a function from {times.show_span(start, end)}",
    }
  }

  Bar { package: order.package, guests, open, close }
}

pub fn Bar.bartenders(self) -> Int { @guests.ceil_div(guests_per_bartender) }

pub fn Bar.counters(self) -> Int { @bartenders().ceil_div(bartenders_per_counter) }

// Guests have two drinks in the first hour, and one in each hour after that.
fn Bar.servings(self) -> Int {
  minutes = @close - @open
  (@guests * (minutes + min(minutes, 60))).ceil_div(60)
}

pub fn Bar.bottles(self, drink: Drink) -> Int {
  (@servings() * percent_of_servings(@package, drink)).ceil_div(100 * drink.servings_per_bottle)
}
