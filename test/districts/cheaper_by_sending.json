{
  "editions": [{"name": "2011", "price": 38}, {"name": "2016", "price": 61.5}, {"name": "2022", "price": 94}],
  "freight": {"per_copy": 0.4, "per_copy_mile": 0.12},
  "schools": [
    {"name": "Adams", "latitude": 41.6, "longitude": -93.7, "books": [{"edition": "2022", "copies": 25}], "classes": [{"name": "Room 1", "students": 25, "accepts": ["2016", "2022"]}]},
    {"name": "Baker", "latitude": 41.6, "longitude": -93.7, "books": [{"edition": "2016", "copies": 27}], "classes": [{"name": "Room 1", "students": 24, "accepts": ["2022"]}]}
  ]
}
