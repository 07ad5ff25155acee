{
  "name": "Harbour Hotel",
  "rooms": [
    {"name": "Grand Ballroom", "sections": [
      {"name": "A", "area": 120}, {"name": "B", "area": 160}, {"name": "C", "area": 120}
    ]},
    {"name": "Garden Room", "area": 170}
  ],
  "menus": [
    {"name": "Working lunch", "courses": [
      {"name": "Main", "dish": "Chicken pie", "special": {"vegan": "Lentil pie"}, "minutes": 40},
      {"name": "Dessert", "dish": "Fruit salad", "special": {"vegan": "Fruit salad"}, "prep_minutes": 30, "minutes": 20}
    ]},
    {"name": "Canapés", "courses": [
      {"name": "Canapés", "dish": "Canapé selection", "prep_minutes": 90, "minutes": 45}
    ]},
    {"name": "Wedding dinner", "courses": [
      {"name": "Starter", "dish": "Crab bisque", "special": {"vegan": "Gazpacho", "gluten-free": "Crab bisque"}, "minutes": 25},
      {"name": "Main", "dish": "Beef Wellington", "special": {"vegan": "Stuffed squash", "gluten-free": "Roast sirloin"}, "prep_minutes": 180, "minutes": 45},
      {"name": "Dessert", "dish": "Lemon tart", "special": {"vegan": "Sorbet"}}
    ]}
  ],
  "furniture": {
    "round_table": 30, "trestle_table": 40, "cocktail_table": 25, "chair": 320,
    "bar_counter": 4, "stage_deck": 6, "dance_floor_panel": 36, "lectern": 2
  },
  "linen": {
    "white": {"round_cloth": 40, "trestle_cloth": 50, "cocktail_cloth": 25, "napkin": 500},
    "ivory": {"round_cloth": 20, "trestle_cloth": 4, "napkin": 180}
  },
  "cellar": {"soft": 300, "beer": 600, "wine": 200, "spirits": 40},
  "staff": {"porters": 12, "servers": 20, "bartenders": 6},
  "crew_size": 4,
  "margin_minutes": 30
}
