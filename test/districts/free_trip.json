{
  "editions": [{"name": "2011", "price": 38}, {"name": "2016", "price": 61.5}, {"name": "2022", "price": 94}],
  "freight": {"per_copy": 0.4, "per_copy_mile": 0.12, "per_trip_mile": 1.4},
  "schools": [
    {"name": "Adams", "latitude": 41.6, "longitude": -93.7, "books": [{"edition": "2016", "copies": 20}], "classes": [{"name": "Diaz", "students": 28, "accepts": ["2016"]}]},
    {"name": "Adams Annex", "latitude": 41.6, "longitude": -93.7, "books": [{"edition": "2016", "copies": 5}], "classes": []},
    {"name": "Baker", "latitude": 41.63, "longitude": -93.62, "books": [{"edition": "2016", "copies": 40}], "classes": [{"name": "Fong", "students": 30, "accepts": ["2016"]}]}
  ]
}
