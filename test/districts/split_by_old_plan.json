{
  "editions": [{"name": "2016", "price": 61.5}, {"name": "2022", "price": 94}],
  "freight": {"per_copy": 0.4, "per_copy_mile": 0.12},
  "schools": [
    {"name": "Adams", "latitude": 41.6, "longitude": -93.7, "books": [{"edition": "2016", "copies": 26}, {"edition": "2022", "copies": 22}], "classes": [{"name": "P0", "students": 28, "accepts": ["2016", "2022"], "teacher": "Evans"}, {"name": "P1", "students": 22, "accepts": ["2016", "2022"], "teacher": "Evans"}]},
    {"name": "Baker", "latitude": 41.66, "longitude": -93.65, "books": [{"edition": "2016", "copies": 30}], "classes": []}
  ]
}
