{
  "editions": [{"name": "2011", "price": 9999}, {"name": "2022", "price": 94}],
  "freight": {"per_copy": 0.4, "per_copy_mile": 0.12},
  "schools": [
    {"name": "Adams", "latitude": 41.6, "longitude": -93.7, "books": [{"edition": "2011", "copies": 20}, {"edition": "2011", "copies": 4, "condition": "worn"}, {"edition": "2011", "copies": 6, "condition": "damaged"}], "classes": [{"name": "P0", "students": 27, "accepts": ["2011", "2022", "2011"], "teacher": null}, {"name": "P1", "students": 24, "accepts": ["2022", "2011"], "teacher": null}]},
    {"name": "Baker", "latitude": 41.66, "longitude": -93.65, "classes": [{"name": "P0", "students": 1200, "accepts": ["2022"]}]},
    {"name": "Store", "latitude": 41.62, "longitude": -93.68, "books": [{"edition": "2011", "copies": 2}]}
  ]
}
