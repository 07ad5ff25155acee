{
  "date": "2027-06-12",
  "functions": [
    {
      "name": "Surveyors' seminar", "room": "Grand Ballroom", "sections": ["A", "B"],
      "start": "09:00", "end": "13:30", "guests": 90, "seating": "classroom",
      "extras": {"stage_deck": 2, "lectern": 1},
      "meal": {"menu": "Working lunch", "style": "buffet", "serve": "12:30", "spares": 4, "special": {"vegan": 6}}
    },
    {
      "name": "Wedding ceremony", "room": "Grand Ballroom", "sections": ["B", "C"],
      "start": "15:30", "end": "16:30", "guests": 180, "seating": "theatre",
      "extras": {"stage_deck": 4, "lectern": 1}
    },
    {
      "name": "Wedding drinks", "room": "Garden Room",
      "start": "16:30", "end": "18:00", "guests": 170, "seating": "reception",
      "meal": {"menu": "Canapés", "style": "passed", "serve": "16:45"},
      "bar": {"package": "beer_and_wine"}
    },
    {
      "name": "Wedding dinner", "room": "Grand Ballroom",
      "start": "18:00", "end": "00:30+1", "guests": 180, "seating": "rounds", "linen": "ivory",
      "extras": {"stage_deck": 4, "dance_floor_panel": 36, "trestle_table": 1},
      "meal": {"menu": "Wedding dinner", "style": "plated", "serve": "18:30", "spares": 6, "special": {"vegan": 8, "gluten-free": 5}},
      "bar": {"package": "full", "close": "00:00+1"}
    }
  ]
}
