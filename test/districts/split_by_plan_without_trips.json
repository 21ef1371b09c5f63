{
  "editions": [{"name": "2016", "price": 61.5}, {"name": "2022", "price": 94}],
  "freight": {"per_copy": 0.4, "per_copy_mile": 0.12, "per_trip": 25, "per_trip_mile": 1.4},
  "schools": [
    {"name": "Adams", "latitude": 41.6, "longitude": -93.7, "books": [{"edition": "2016", "copies": 21}, {"edition": "2022", "copies": 22}], "classes": [{"name": "P0", "students": 21, "accepts": ["2016", "2022"], "teacher": "Evans"}, {"name": "P1", "students": 26, "accepts": ["2016", "2022"], "teacher": "Evans"}]},
    {"name": "Baker", "latitude": 41.62, "longitude": -93.68, "books": [{"edition": "2016", "copies": 31}, {"edition": "2022", "copies": 10}], "classes": []},
    {"name": "Carver", "latitude": 41.61, "longitude": -93.7, "books": [{"edition": "2016", "copies": 1}], "classes": []}
  ]
}
