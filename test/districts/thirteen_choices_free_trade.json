{
  "editions": [{"name": "2011", "price": 38}, {"name": "2016", "price": 61.5}, {"name": "2022", "price": 94}],
  "freight": {"per_copy": 0, "per_copy_mile": 0.12},
  "schools": [
    {"name": "High", "latitude": 41.5, "longitude": -94, "books": [{"edition": "2016", "copies": 338}], "classes": [{"name": "P0", "students": 20, "accepts": ["2011", "2016"]}, {"name": "P1", "students": 21, "accepts": ["2011", "2016"]}, {"name": "P2", "students": 22, "accepts": ["2011", "2016"]}, {"name": "P3", "students": 23, "accepts": ["2011", "2016"]}, {"name": "P4", "students": 24, "accepts": ["2011", "2016"]}, {"name": "P5", "students": 25, "accepts": ["2011", "2016"]}, {"name": "P6", "students": 26, "accepts": ["2011", "2016"]}, {"name": "P7", "students": 27, "accepts": ["2011", "2016"]}, {"name": "P8", "students": 28, "accepts": ["2011", "2016"]}, {"name": "P9", "students": 29, "accepts": ["2011", "2016"]}, {"name": "P10", "students": 30, "accepts": ["2011", "2016"]}, {"name": "P11", "students": 31, "accepts": ["2011", "2016"]}, {"name": "P12", "students": 32, "accepts": ["2011", "2016"]}]},
    {"name": "East 0", "latitude": 42.0, "longitude": -94, "books": [{"edition": "2011", "copies": 25}, {"edition": "2016", "copies": 20}], "classes": [{"name": "P0", "students": 25, "accepts": ["2011", "2016"], "teacher": "Diaz"}, {"name": "P1", "students": 20, "accepts": ["2011", "2016"], "teacher": "Diaz"}]},
    {"name": "West 0", "latitude": 42.0, "longitude": -94, "books": [{"edition": "2011", "copies": 20}, {"edition": "2016", "copies": 27}], "classes": [{"name": "P0", "students": 20, "accepts": ["2011", "2016"], "teacher": "Fong"}, {"name": "P1", "students": 27, "accepts": ["2011", "2016"], "teacher": "Fong"}]},
    {"name": "New", "latitude": 41.1, "longitude": -94, "books": [{"edition": "2022", "copies": 24}], "classes": [{"name": "P0", "students": 25, "accepts": ["2022"]}]},
    {"name": "Store", "latitude": 41.1, "longitude": -94, "books": [{"edition": "2022", "copies": 1}], "classes": []}
  ]
}
