fn soup() -> Course {
  Course { name: "Starter", dish: "Bisque", special: Map.of_pairs([("vegan", "Gazpacho")]) }
}

fn listed(headcount: Headcount) -> List<Text> {
  soup().portions(headcount).map(portions => "{portions.count} {portions.label()}")
}

test "special meals replace standard ones, and spares are standard" {
  expect listed(Headcount(100, 5, [])) == ["105 Bisque"]
  expect listed(Headcount(100, 5, [SpecialMeals { diet: "vegan", count: 8 }]))
    == ["97 Bisque", "8 Gazpacho (vegan)"]
}

test "a diet that the menu doesn't cover isn't given the standard dish" {
  expect listed(Headcount(10, 0, [SpecialMeals { diet: "no shellfish", count: 1 }]))
    == ["9 Bisque", "1 NO DISH ON THE MENU (no shellfish)"]
}

test "every guest may have a special meal, but spares don't make room for more" {
  expect Headcount(8, 2, [SpecialMeals { diet: "vegan", count: 8 }]).standard == 2
  expect Headcount(8, 2, [SpecialMeals { diet: "vegan", count: 9 }]) fails Mistake {
    message: "there are more special meals (9) than guests (8)",
  }
}
