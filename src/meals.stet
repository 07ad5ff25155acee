// A function's meal: how it's served, and when each course goes out.

import ./input { Count, Mistake, Name, Positive }
import ./menus { Course, Headcount, Menu, SpecialMeals }
import ./times { Time, WrittenTime }

// The lead is how many minutes before it's served the kitchen has to have a course ready.
pub table Style | lead: Int | guests_per_server: Int {
  plated        | 10        | 16
  family        | 10        | 20
  buffet        | 20        | 30
  passed        | 5         | 25
}

pub data MealOrder {
  menu: Name,
  style: Style,
  serve: WrittenTime,
  spares: Count = 0,
  special: Map<Name, Count> = Map(),  // how many guests are on each diet
}

pub data Serving { course: Course, at: Time }

pub data Meal {
  menu: Name,
  style: Style,
  headcount: Headcount,
  servings: List<Serving>,
  start: Time,
  end: Time,
} where start < end, every serving in servings { start <= serving.at < end }

pub spec fn is_as_ordered(order: MealOrder, guests: Int, menus: [Menu], meal: Meal) -> Bool {
  meal.style == order.style
    and counts_as_ordered(order, guests, meal.headcount)
    and any menu in menus { menu.name == order.menu and serves(meal, menu) }
}

// The headcount has the order's spares, and each diet that anybody is on, with the order's number.
spec fn counts_as_ordered(order: MealOrder, guests: Int, headcount: Headcount) -> Bool {
  headcount.guests == guests
    and headcount.spares == order.spares
    and headcount.standard == guests + order.spares - order.special.values().sum()
    and (every meals in headcount.special {
      meals.count > 0 and order.special.get(meals.diet) == meals.count
    })
    and every diet, count in order.special {
      count == 0 or any meals in headcount.special { meals.diet == diet }
    }
}

// Each of the menu's courses is served once.
spec fn serves(meal: Meal, menu: Menu) -> Bool {
  meal.servings.size == menu.courses.size
    and every at, serving in meal.servings { identical(serving.course, menu.courses[at]) }
}

// Each course follows the last, except that a buffet offers them all for the whole meal.
pub fn Meal.new(order: MealOrder, guests: Positive, menus: [Menu]) -> Meal {
  claim succeeds
    == (menus.any(menu => menu.name == order.menu) and order.special.values().sum() <= guests)
  claim if succeeds { is_as_ordered(order, guests, menus, result) }

  menu = menus[input.look_up("menu", order.menu, menus.map(each_menu => each_menu.name))]
  special = order.special.map((diet, count) => SpecialMeals { diet, count })
  headcount = Headcount(guests, order.spares, special.filter(meals => meals.count > 0))

  start = order.serve.time
  var servings = List<Serving>(), end = start
  for at, course in menu.courses {
    invariant servings.size == at
    invariant every done in 0..at { identical(servings[done].course, menu.courses[done]) }

    servings.push(Serving { course, at: if order.style is :buffet { start } else { end } })
    end += course.minutes
  }

  Meal { menu: menu.name, style: order.style, headcount, servings, start, end }
}

pub fn Meal.check_within(self, start: Time, end: Time) {
  if @start < start or @end > end {
    fail Mistake {
      message: "the meal takes from {times.show_span(@start, @end)}, "
        + "but the function is from {times.show_span(start, end)}",
    }
  }
}
