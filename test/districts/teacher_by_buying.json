{
  "editions": [{"name": "2011", "price": 38}, {"name": "2016", "price": 61.5}, {"name": "2022", "price": 94}],
  "freight": {"per_copy": 0.4, "per_copy_mile": 0.12},
  "schools": [
    {"name": "Adams", "latitude": 41.6, "longitude": -93.7, "books": [{"edition": "2011", "copies": 20}, {"edition": "2016", "copies": 30}], "classes": [{"name": "Period 1", "teacher": "Evans", "students": 26, "accepts": ["2011", "2016"]}, {"name": "Period 2", "students": 18, "accepts": ["2011", "2016"]}, {"name": "Period 3", "teacher": "Evans", "students": 25, "accepts": ["2016", "2022"]}]},
    {"name": "Baker", "latitude": 41.64, "longitude": -93.62, "books": [{"edition": "2011", "copies": 30}, {"edition": "2016", "copies": 19}], "classes": []}
  ]
}
