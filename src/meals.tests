import ./orders { Order }
import ./tests/samples { day_of, dinner, order, refusal, small_hotel }

fn serving_times(style: Style) -> List<Text> {
  meal = Meal(dinner(style, "19:00"), 40, small_hotel().menus)
  meal.servings.map(serving => times.show(serving.at)) + [times.show(meal.end)]
}

test "courses follow one another, except on a buffet" {
  expect serving_times(each(:plated, :family, :passed)) == ["19:00", "19:20", "20:00"]
  expect serving_times(:buffet) == ["19:00", "19:00", "20:00"]
}

fn party(meal: MealOrder) -> Order { Order { ..order("Party", "Garden", "19:00", "21:00"), meal } }

test "a meal has to fit inside its function" {
  expect refusal([party(dinner(:plated, each("19:00", "20:00")))]) == "accepted"
  expect refusal([party(dinner(:plated, "18:59"))])
    == "Party: the meal takes from 18:59 to 19:59, but the function is from 19:00 to 21:00"
  expect refusal([party(dinner(:buffet, "20:01"))])
    == "Party: the meal takes from 20:01 to 21:01, but the function is from 19:00 to 21:00"
}

test "a menu has to be one of the hotel's" {
  expect refusal([party(MealOrder { ..dinner(:plated, "19:00"), menu: "Tea" })])
    == `Party: no menu is called "Tea" (try Dinner)`
}

test "a diet that nobody is on is left out" {
  special = Map<Name, Count>.of_pairs([("halal", 0), ("vegan", 3)])
  day = day_of([party(MealOrder { ..dinner(:plated, "19:00"), special })])
  expect day.functions[0].meal is some(meal)
    and meal.headcount.special == [SpecialMeals { diet: "vegan", count: 3 }]
}
