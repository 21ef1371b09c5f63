{
  "editions": [{"name": "2011", "price": 38}, {"name": "2016", "price": 61.5}, {"name": "2022", "price": 94}],
  "freight": {"per_copy": 0.4, "per_copy_mile": 0.12, "per_trip": 25, "per_trip_mile": 1.4},
  "schools": [
    {"name": "Adams", "latitude": 41.6, "longitude": -93.7, "books": [{"edition": "2011", "copies": 27}], "classes": [{"name": "Diaz", "students": 28, "accepts": ["2011"]}]},
    {"name": "Baker", "latitude": 41.74, "longitude": -93.55, "books": [{"edition": "2011", "copies": 35}], "classes": [{"name": "Fong", "students": 30, "accepts": ["2011"]}]}
  ]
}
