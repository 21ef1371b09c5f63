{
  "editions": [{"name": "2016", "price": 61.5}, {"name": "2022", "price": 94}],
  "freight": {"per_copy": 0.4, "per_copy_mile": 0.12},
  "schools": [
    {"name": "Adams", "latitude": 41.6, "longitude": -93.7, "books": [{"edition": "2016", "copies": 25}, {"edition": "2022", "copies": 25}], "classes": [{"name": "P0", "students": 25, "accepts": ["2016", "2022"], "teacher": "Evans"}, {"name": "P1", "students": 26, "accepts": ["2016", "2022"], "teacher": "Evans"}]},
    {"name": "Baker", "latitude": 41.66, "longitude": -93.65, "books": [{"edition": "2016", "copies": 20}, {"edition": "2022", "copies": 23}], "classes": [{"name": "P0", "students": 20, "accepts": ["2016", "2022"], "teacher": "Diaz"}, {"name": "P1", "students": 23, "accepts": ["2022"], "teacher": "Diaz"}]},
    {"name": "Store", "latitude": 41.62, "longitude": -93.68, "books": [{"edition": "2022", "copies": 20}], "classes": []}
  ]
}
