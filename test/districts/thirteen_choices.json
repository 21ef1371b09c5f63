{
  "editions": [{"name": "2011", "price": 38}, {"name": "2016", "price": 61.5}, {"name": "2022", "price": 94}],
  "freight": {"per_copy": 0, "per_copy_mile": 0.12},
  "schools": [
    {"name": "Adams", "latitude": 41.0, "longitude": -94, "books": [{"edition": "2011", "copies": 25}, {"edition": "2016", "copies": 24}], "classes": [{"name": "P0", "students": 24, "accepts": ["2011", "2016"], "teacher": "Evans"}, {"name": "P1", "students": 25, "accepts": ["2011", "2016"], "teacher": "Evans"}]},
    {"name": "High", "latitude": 41.5, "longitude": -94, "books": [{"edition": "2016", "copies": 338}], "classes": [{"name": "P0", "students": 20, "accepts": ["2011", "2016"]}, {"name": "P1", "students": 21, "accepts": ["2011", "2016"]}, {"name": "P2", "students": 22, "accepts": ["2011", "2016"]}, {"name": "P3", "students": 23, "accepts": ["2011", "2016"]}, {"name": "P4", "students": 24, "accepts": ["2011", "2016"]}, {"name": "P5", "students": 25, "accepts": ["2011", "2016"]}, {"name": "P6", "students": 26, "accepts": ["2011", "2016"]}, {"name": "P7", "students": 27, "accepts": ["2011", "2016"]}, {"name": "P8", "students": 28, "accepts": ["2011", "2016"]}, {"name": "P9", "students": 29, "accepts": ["2011", "2016"]}, {"name": "P10", "students": 30, "accepts": ["2011", "2016"]}, {"name": "P11", "students": 31, "accepts": ["2011", "2016"]}, {"name": "P12", "students": 32, "accepts": ["2011", "2016"]}]}
  ]
}
