// The hotel's menus, and how many portions of each dish a function needs.

import json { Json }
import ./input { Count, Mistake, Name, Positive }

pub data Menu { name: Name, courses: List<Course> } where not courses.is_empty(), "needs a course"

pub data Course {
  name: Name,
  dish: Name,
  special: Map<Name, Name> = Map(),  // the dish for each diet, even if it's the standard one
  prep_minutes: Count = 60,
  minutes: Positive = 30,  // how long the guests spend on it
}

pub Menu is Json

pub data SpecialMeals { diet: Name, count: Count }

// A guest on a special diet has that meal in place of a standard one. Spares are standard meals.
pub type Headcount {
  pub readonly guests: Positive,
  pub readonly spares: Count,
  pub readonly standard: Int,
  pub readonly special: List<SpecialMeals>,
}
  claim @standard + @special.sum(meals => meals.count) == @guests + @spares
  claim @standard >= @spares

pub fn Headcount.new(guests: Positive, spares: Count, special: [SpecialMeals]) -> Headcount {
  claim succeeds == (special.sum(meals => meals.count) <= guests)
  claim if succeeds {
    result.guests == guests and result.spares == spares and result.special == special
  }

  special_total: Int = special.sum(meals => meals.count)
  if special_total > guests {
    fail Mistake {
      message: "there are more special meals ({special_total}) than guests ({guests})",
    }
  }

  Headcount { guests, spares, standard: guests + spares - special_total, special }
}

pub fn Headcount.total(self) -> Int { @guests + @spares }

// The standard meals have no diet. There's no dish if the course has none for the diet.
pub data Portions { diet: Name?, dish: Name?, count: Int }

pub fn Course.portions(self, headcount: Headcount) -> List<Portions> {
  claim result.sum(portions => portions.count) == headcount.guests + headcount.spares

  // Each diet gets the number that was ordered, and only of the dish that the menu gives for it.
  claim result.size == headcount.special.size + 1
  claim result[0].diet is none and result[0].dish == @dish
  claim every at, meals in headcount.special {
    result[at + 1].diet == meals.diet
      and result[at + 1].count == meals.count
      and result[at + 1].dish == @special.get(meals.diet)
  }

  var all_portions: List<Portions> = [
    Portions { diet: none, dish: @dish, count: headcount.standard },
  ]
  for meals in headcount.special {
    dish: Name? = @special.get(meals.diet)
    all_portions.push(Portions { diet: meals.diet, dish, count: meals.count })
  }

  all_portions
}

pub fn Portions.label(self) -> Text {
  dish = @dish else "NO DISH ON THE MENU"
  if @diet is some(diet) { "{dish} ({diet})" } else { dish }
}
