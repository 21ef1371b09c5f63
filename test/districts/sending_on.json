{
  "editions": [{"name": "2011", "price": 38}, {"name": "2016", "price": 61.5}, {"name": "2022", "price": 94}],
  "freight": {"per_copy": 0.4, "per_copy_mile": 0.12, "per_trip": 5, "per_trip_mile": 6},
  "schools": [
    {"name": "Adams", "latitude": 41.4, "longitude": -93.7, "books": [{"edition": "2011", "copies": 60}], "classes": [{"name": "Diaz", "students": 28, "accepts": ["2011"]}]},
    {"name": "Baker", "latitude": 41.62, "longitude": -93.69, "books": [{"edition": "2011", "copies": 9}], "classes": [{"name": "Fong", "students": 25, "accepts": ["2011"]}]},
    {"name": "Carver", "latitude": 41.66, "longitude": -93.7, "books": [{"edition": "2011", "copies": 20}], "classes": [{"name": "Hill", "students": 30, "accepts": ["2011"]}]}
  ]
}
