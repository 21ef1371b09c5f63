{
  "editions": [{"name": "2011", "price": 38}, {"name": "2016", "price": 61.5}, {"name": "2022", "price": 94}],
  "freight": {"per_copy": 0.4, "per_copy_mile": 0.12, "per_trip": 25, "per_trip_mile": 1.4},
  "schools": [
    {"name": "Adams", "latitude": 41.6, "longitude": -93.7, "books": [{"edition": "2011", "copies": 20}, {"edition": "2016", "copies": 21}], "classes": [{"name": "Diaz", "students": 28, "accepts": ["2011", "2016"]}, {"name": "Evans", "students": 24, "accepts": ["2016", "2022"]}]},
    {"name": "Baker", "latitude": 41.61, "longitude": -93.68, "books": [{"edition": "2011", "copies": 34}], "classes": [{"name": "Fong", "students": 26, "accepts": ["2011", "2016", "2022"]}]},
    {"name": "Carver", "latitude": 41.58, "longitude": -93.72, "books": [{"edition": "2016", "copies": 30}], "classes": [{"name": "Gupta", "students": 27, "accepts": ["2016", "2022"]}]},
    {"name": "Dunbar", "latitude": 41.66, "longitude": -93.61, "books": [{"edition": "2022", "copies": 26}, {"edition": "2016", "copies": 33}, {"edition": "2011", "copies": 27}], "classes": [{"name": "Hill", "students": 25, "accepts": ["2011", "2016"]}, {"name": "Ito", "students": 26, "accepts": ["2011", "2016", "2022"]}]}
  ]
}
