{
  "editions": [{"name": "2011", "price": 38}, {"name": "2016", "price": 61.5}, {"name": "2022", "price": 94}],
  "freight": {"per_copy": 0, "per_copy_mile": 0.12},
  "schools": [
    {"name": "East 0", "latitude": 42.0, "longitude": -94, "books": [{"edition": "2011", "copies": 25}, {"edition": "2016", "copies": 20}], "classes": [{"name": "P0", "students": 25, "accepts": ["2011", "2016"], "teacher": "Diaz"}, {"name": "P1", "students": 20, "accepts": ["2011", "2016"], "teacher": "Diaz"}]},
    {"name": "West 0", "latitude": 42.0, "longitude": -94, "books": [{"edition": "2011", "copies": 20}, {"edition": "2016", "copies": 27}], "classes": [{"name": "P0", "students": 20, "accepts": ["2011", "2016"], "teacher": "Fong"}, {"name": "P1", "students": 27, "accepts": ["2011", "2016"], "teacher": "Fong"}]},
    {"name": "East 1", "latitude": 42.02, "longitude": -94, "books": [{"edition": "2011", "copies": 25}, {"edition": "2016", "copies": 20}], "classes": [{"name": "P0", "students": 25, "accepts": ["2011", "2016"], "teacher": "Diaz"}, {"name": "P1", "students": 20, "accepts": ["2011", "2016"], "teacher": "Diaz"}]},
    {"name": "West 1", "latitude": 42.02, "longitude": -94, "books": [{"edition": "2011", "copies": 20}, {"edition": "2016", "copies": 27}], "classes": [{"name": "P0", "students": 20, "accepts": ["2011", "2016"], "teacher": "Fong"}, {"name": "P1", "students": 27, "accepts": ["2011", "2016"], "teacher": "Fong"}]},
    {"name": "East 2", "latitude": 42.04, "longitude": -94, "books": [{"edition": "2011", "copies": 25}, {"edition": "2016", "copies": 20}], "classes": [{"name": "P0", "students": 25, "accepts": ["2011", "2016"], "teacher": "Diaz"}, {"name": "P1", "students": 20, "accepts": ["2011", "2016"], "teacher": "Diaz"}]},
    {"name": "West 2", "latitude": 42.04, "longitude": -94, "books": [{"edition": "2011", "copies": 20}, {"edition": "2016", "copies": 27}], "classes": [{"name": "P0", "students": 20, "accepts": ["2011", "2016"], "teacher": "Fong"}, {"name": "P1", "students": 27, "accepts": ["2011", "2016"], "teacher": "Fong"}]},
    {"name": "East 3", "latitude": 42.06, "longitude": -94, "books": [{"edition": "2011", "copies": 25}, {"edition": "2016", "copies": 20}], "classes": [{"name": "P0", "students": 25, "accepts": ["2011", "2016"], "teacher": "Diaz"}, {"name": "P1", "students": 20, "accepts": ["2011", "2016"], "teacher": "Diaz"}]},
    {"name": "West 3", "latitude": 42.06, "longitude": -94, "books": [{"edition": "2011", "copies": 20}, {"edition": "2016", "copies": 27}], "classes": [{"name": "P0", "students": 20, "accepts": ["2011", "2016"], "teacher": "Fong"}, {"name": "P1", "students": 27, "accepts": ["2011", "2016"], "teacher": "Fong"}]},
    {"name": "East 4", "latitude": 42.08, "longitude": -94, "books": [{"edition": "2011", "copies": 25}, {"edition": "2016", "copies": 20}], "classes": [{"name": "P0", "students": 25, "accepts": ["2011", "2016"], "teacher": "Diaz"}, {"name": "P1", "students": 20, "accepts": ["2011", "2016"], "teacher": "Diaz"}]},
    {"name": "West 4", "latitude": 42.08, "longitude": -94, "books": [{"edition": "2011", "copies": 20}, {"edition": "2016", "copies": 27}], "classes": [{"name": "P0", "students": 20, "accepts": ["2011", "2016"], "teacher": "Fong"}, {"name": "P1", "students": 27, "accepts": ["2011", "2016"], "teacher": "Fong"}]},
    {"name": "East 5", "latitude": 42.1, "longitude": -94, "books": [{"edition": "2011", "copies": 25}, {"edition": "2016", "copies": 20}], "classes": [{"name": "P0", "students": 25, "accepts": ["2011", "2016"], "teacher": "Diaz"}, {"name": "P1", "students": 20, "accepts": ["2011", "2016"], "teacher": "Diaz"}]},
    {"name": "West 5", "latitude": 42.1, "longitude": -94, "books": [{"edition": "2011", "copies": 20}, {"edition": "2016", "copies": 27}], "classes": [{"name": "P0", "students": 20, "accepts": ["2011", "2016"], "teacher": "Fong"}, {"name": "P1", "students": 27, "accepts": ["2011", "2016"], "teacher": "Fong"}]},
    {"name": "East 6", "latitude": 42.12, "longitude": -94, "books": [{"edition": "2011", "copies": 25}, {"edition": "2016", "copies": 20}], "classes": [{"name": "P0", "students": 25, "accepts": ["2011", "2016"], "teacher": "Diaz"}, {"name": "P1", "students": 20, "accepts": ["2011", "2016"], "teacher": "Diaz"}]},
    {"name": "West 6", "latitude": 42.12, "longitude": -94, "books": [{"edition": "2011", "copies": 20}, {"edition": "2016", "copies": 27}], "classes": [{"name": "P0", "students": 20, "accepts": ["2011", "2016"], "teacher": "Fong"}, {"name": "P1", "students": 27, "accepts": ["2011", "2016"], "teacher": "Fong"}]},
    {"name": "East 7", "latitude": 42.14, "longitude": -94, "books": [{"edition": "2011", "copies": 25}, {"edition": "2016", "copies": 20}], "classes": [{"name": "P0", "students": 25, "accepts": ["2011", "2016"], "teacher": "Diaz"}, {"name": "P1", "students": 20, "accepts": ["2011", "2016"], "teacher": "Diaz"}]},
    {"name": "West 7", "latitude": 42.14, "longitude": -94, "books": [{"edition": "2011", "copies": 20}, {"edition": "2016", "copies": 27}], "classes": [{"name": "P0", "students": 20, "accepts": ["2011", "2016"], "teacher": "Fong"}, {"name": "P1", "students": 27, "accepts": ["2011", "2016"], "teacher": "Fong"}]},
    {"name": "East 8", "latitude": 42.16, "longitude": -94, "books": [{"edition": "2011", "copies": 25}, {"edition": "2016", "copies": 20}], "classes": [{"name": "P0", "students": 25, "accepts": ["2011", "2016"], "teacher": "Diaz"}, {"name": "P1", "students": 20, "accepts": ["2011", "2016"], "teacher": "Diaz"}]},
    {"name": "West 8", "latitude": 42.16, "longitude": -94, "books": [{"edition": "2011", "copies": 20}, {"edition": "2016", "copies": 27}], "classes": [{"name": "P0", "students": 20, "accepts": ["2011", "2016"], "teacher": "Fong"}, {"name": "P1", "students": 27, "accepts": ["2011", "2016"], "teacher": "Fong"}]},
    {"name": "East 9", "latitude": 42.18, "longitude": -94, "books": [{"edition": "2011", "copies": 25}, {"edition": "2016", "copies": 20}], "classes": [{"name": "P0", "students": 25, "accepts": ["2011", "2016"], "teacher": "Diaz"}, {"name": "P1", "students": 20, "accepts": ["2011", "2016"], "teacher": "Diaz"}]},
    {"name": "West 9", "latitude": 42.18, "longitude": -94, "books": [{"edition": "2011", "copies": 20}, {"edition": "2016", "copies": 27}], "classes": [{"name": "P0", "students": 20, "accepts": ["2011", "2016"], "teacher": "Fong"}, {"name": "P1", "students": 27, "accepts": ["2011", "2016"], "teacher": "Fong"}]},
    {"name": "East 10", "latitude": 42.2, "longitude": -94, "books": [{"edition": "2011", "copies": 25}, {"edition": "2016", "copies": 20}], "classes": [{"name": "P0", "students": 25, "accepts": ["2011", "2016"], "teacher": "Diaz"}, {"name": "P1", "students": 20, "accepts": ["2011", "2016"], "teacher": "Diaz"}]},
    {"name": "West 10", "latitude": 42.2, "longitude": -94, "books": [{"edition": "2011", "copies": 20}, {"edition": "2016", "copies": 27}], "classes": [{"name": "P0", "students": 20, "accepts": ["2011", "2016"], "teacher": "Fong"}, {"name": "P1", "students": 27, "accepts": ["2011", "2016"], "teacher": "Fong"}]},
    {"name": "East 11", "latitude": 42.22, "longitude": -94, "books": [{"edition": "2011", "copies": 25}, {"edition": "2016", "copies": 20}], "classes": [{"name": "P0", "students": 25, "accepts": ["2011", "2016"], "teacher": "Diaz"}, {"name": "P1", "students": 20, "accepts": ["2011", "2016"], "teacher": "Diaz"}]},
    {"name": "West 11", "latitude": 42.22, "longitude": -94, "books": [{"edition": "2011", "copies": 20}, {"edition": "2016", "copies": 27}], "classes": [{"name": "P0", "students": 20, "accepts": ["2011", "2016"], "teacher": "Fong"}, {"name": "P1", "students": 27, "accepts": ["2011", "2016"], "teacher": "Fong"}]},
    {"name": "East 12", "latitude": 42.24, "longitude": -94, "books": [{"edition": "2011", "copies": 25}, {"edition": "2016", "copies": 20}], "classes": [{"name": "P0", "students": 25, "accepts": ["2011", "2016"], "teacher": "Diaz"}, {"name": "P1", "students": 20, "accepts": ["2011", "2016"], "teacher": "Diaz"}]},
    {"name": "West 12", "latitude": 42.24, "longitude": -94, "books": [{"edition": "2011", "copies": 20}, {"edition": "2016", "copies": 27}], "classes": [{"name": "P0", "students": 20, "accepts": ["2011", "2016"], "teacher": "Fong"}, {"name": "P1", "students": 27, "accepts": ["2011", "2016"], "teacher": "Fong"}]},
    {"name": "East 13", "latitude": 42.26, "longitude": -94, "books": [{"edition": "2011", "copies": 25}, {"edition": "2016", "copies": 20}], "classes": [{"name": "P0", "students": 25, "accepts": ["2011", "2016"], "teacher": "Diaz"}, {"name": "P1", "students": 20, "accepts": ["2011", "2016"], "teacher": "Diaz"}]},
    {"name": "West 13", "latitude": 42.26, "longitude": -94, "books": [{"edition": "2011", "copies": 20}, {"edition": "2016", "copies": 27}], "classes": [{"name": "P0", "students": 20, "accepts": ["2011", "2016"], "teacher": "Fong"}, {"name": "P1", "students": 27, "accepts": ["2011", "2016"], "teacher": "Fong"}]},
    {"name": "East 14", "latitude": 42.28, "longitude": -94, "books": [{"edition": "2011", "copies": 25}, {"edition": "2016", "copies": 20}], "classes": [{"name": "P0", "students": 25, "accepts": ["2011", "2016"], "teacher": "Diaz"}, {"name": "P1", "students": 20, "accepts": ["2011", "2016"], "teacher": "Diaz"}]},
    {"name": "West 14", "latitude": 42.28, "longitude": -94, "books": [{"edition": "2011", "copies": 20}, {"edition": "2016", "copies": 27}], "classes": [{"name": "P0", "students": 20, "accepts": ["2011", "2016"], "teacher": "Fong"}, {"name": "P1", "students": 27, "accepts": ["2011", "2016"], "teacher": "Fong"}]},
    {"name": "East 15", "latitude": 42.3, "longitude": -94, "books": [{"edition": "2011", "copies": 25}, {"edition": "2016", "copies": 20}], "classes": [{"name": "P0", "students": 25, "accepts": ["2011", "2016"], "teacher": "Diaz"}, {"name": "P1", "students": 20, "accepts": ["2011", "2016"], "teacher": "Diaz"}]},
    {"name": "West 15", "latitude": 42.3, "longitude": -94, "books": [{"edition": "2011", "copies": 20}, {"edition": "2016", "copies": 27}], "classes": [{"name": "P0", "students": 20, "accepts": ["2011", "2016"], "teacher": "Fong"}, {"name": "P1", "students": 27, "accepts": ["2011", "2016"], "teacher": "Fong"}]},
    {"name": "East 16", "latitude": 42.32, "longitude": -94, "books": [{"edition": "2011", "copies": 25}, {"edition": "2016", "copies": 20}], "classes": [{"name": "P0", "students": 25, "accepts": ["2011", "2016"], "teacher": "Diaz"}, {"name": "P1", "students": 20, "accepts": ["2011", "2016"], "teacher": "Diaz"}]},
    {"name": "West 16", "latitude": 42.32, "longitude": -94, "books": [{"edition": "2011", "copies": 20}, {"edition": "2016", "copies": 27}], "classes": [{"name": "P0", "students": 20, "accepts": ["2011", "2016"], "teacher": "Fong"}, {"name": "P1", "students": 27, "accepts": ["2011", "2016"], "teacher": "Fong"}]},
    {"name": "East 17", "latitude": 42.34, "longitude": -94, "books": [{"edition": "2011", "copies": 25}, {"edition": "2016", "copies": 20}], "classes": [{"name": "P0", "students": 25, "accepts": ["2011", "2016"], "teacher": "Diaz"}, {"name": "P1", "students": 20, "accepts": ["2011", "2016"], "teacher": "Diaz"}]},
    {"name": "West 17", "latitude": 42.34, "longitude": -94, "books": [{"edition": "2011", "copies": 20}, {"edition": "2016", "copies": 27}], "classes": [{"name": "P0", "students": 20, "accepts": ["2011", "2016"], "teacher": "Fong"}, {"name": "P1", "students": 27, "accepts": ["2011", "2016"], "teacher": "Fong"}]},
    {"name": "East 18", "latitude": 42.36, "longitude": -94, "books": [{"edition": "2011", "copies": 25}, {"edition": "2016", "copies": 20}], "classes": [{"name": "P0", "students": 25, "accepts": ["2011", "2016"], "teacher": "Diaz"}, {"name": "P1", "students": 20, "accepts": ["2011", "2016"], "teacher": "Diaz"}]},
    {"name": "West 18", "latitude": 42.36, "longitude": -94, "books": [{"edition": "2011", "copies": 20}, {"edition": "2016", "copies": 27}], "classes": [{"name": "P0", "students": 20, "accepts": ["2011", "2016"], "teacher": "Fong"}, {"name": "P1", "students": 27, "accepts": ["2011", "2016"], "teacher": "Fong"}]},
    {"name": "East 19", "latitude": 42.38, "longitude": -94, "books": [{"edition": "2011", "copies": 25}, {"edition": "2016", "copies": 20}], "classes": [{"name": "P0", "students": 25, "accepts": ["2011", "2016"], "teacher": "Diaz"}, {"name": "P1", "students": 20, "accepts": ["2011", "2016"], "teacher": "Diaz"}]},
    {"name": "West 19", "latitude": 42.38, "longitude": -94, "books": [{"edition": "2011", "copies": 20}, {"edition": "2016", "copies": 27}], "classes": [{"name": "P0", "students": 20, "accepts": ["2011", "2016"], "teacher": "Fong"}, {"name": "P1", "students": 27, "accepts": ["2011", "2016"], "teacher": "Fong"}]},
    {"name": "New", "latitude": 41.1, "longitude": -94, "books": [{"edition": "2022", "copies": 24}], "classes": [{"name": "P0", "students": 25, "accepts": ["2022"]}]},
    {"name": "Store", "latitude": 41.1, "longitude": -94, "books": [{"edition": "2022", "copies": 1}], "classes": []},
    {"name": "Adams", "latitude": 41.0, "longitude": -94, "books": [{"edition": "2011", "copies": 25}, {"edition": "2022", "copies": 40}], "classes": [{"name": "P0", "students": 25, "accepts": ["2011", "2022"], "teacher": "Evans"}, {"name": "P1", "students": 26, "accepts": ["2016", "2022"], "teacher": "Evans"}]}
  ]
}
