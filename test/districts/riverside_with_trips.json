{
  "editions": [{"name": "2011", "price": 38.0}, {"name": "2016", "price": 61.5}, {"name": "2022", "price": 94.0}],
  "freight": {"per_copy": 0.4, "per_copy_mile": 0.12, "per_trip": 25, "per_trip_mile": 1.4},
  "schools": [
    {"name": "Adams", "latitude": 41.6, "longitude": -93.7, "books": [{"edition": "2011", "copies": 34}, {"edition": "2016", "copies": 22}, {"edition": "2016", "condition": "damaged", "copies": 5}], "classes": [{"name": "Diaz", "students": 28, "accepts": ["2011", "2016"]}, {"name": "Evans", "students": 24, "accepts": ["2016", "2022"]}]},
    {"name": "Baker", "latitude": 41.64, "longitude": -93.62, "books": [{"edition": "2011", "condition": "worn", "copies": 20}, {"edition": "2016", "copies": 18}, {"edition": "2022", "copies": 9}], "classes": [{"name": "Fong", "students": 30, "accepts": ["2022"]}, {"name": "Gupta", "students": 26, "accepts": ["2011", "2016", "2022"]}]},
    {"name": "Carver", "latitude": 41.55, "longitude": -93.58, "books": [{"edition": "2011", "copies": 6}, {"edition": "2016", "copies": 14}, {"edition": "2022", "copies": 19}], "classes": [{"name": "Hill", "students": 27, "accepts": ["2016", "2022"]}]}
  ]
}
