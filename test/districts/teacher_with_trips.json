{
  "editions": [{"name": "2011", "price": 38}, {"name": "2016", "price": 61.5}, {"name": "2022", "price": 94}],
  "freight": {"per_copy": 0.4, "per_copy_mile": 0.12, "per_trip": 25, "per_trip_mile": 1.4},
  "schools": [
    {"name": "Adams", "latitude": 41.6, "longitude": -93.7, "books": [{"edition": "2011", "copies": 6}, {"edition": "2016", "copies": 30}], "classes": [{"name": "Period 1", "teacher": "Evans", "students": 26, "accepts": ["2011", "2016"]}, {"name": "Period 2", "teacher": "Evans", "students": 24, "accepts": ["2011", "2016"]}]},
    {"name": "Baker", "latitude": 41.64, "longitude": -93.62, "books": [{"edition": "2011", "copies": 35}, {"edition": "2016", "copies": 18}], "classes": [{"name": "Period 1", "teacher": "Fong", "students": 29, "accepts": ["2011", "2016"]}]},
    {"name": "Carver", "latitude": 41.55, "longitude": -93.58, "books": [{"edition": "2011", "copies": 33}, {"edition": "2016", "copies": 41}], "classes": []}
  ]
}
