{
  "editions": [{"name": "2011", "price": 38}, {"name": "2016", "price": 61.5}, {"name": "2022", "price": 94}],
  "freight": {"per_copy": 0.4, "per_copy_mile": 0.12, "per_trip": 110},
  "schools": [
    {"name": "Baker", "latitude": 41.63, "longitude": -93.62, "books": [{"edition": "2011", "copies": 29}, {"edition": "2016", "copies": 23}], "classes": [{"name": "Fong", "students": 27, "accepts": ["2011"]}, {"name": "Gupta", "students": 24, "accepts": ["2016"]}]},
    {"name": "Adams", "latitude": 41.6, "longitude": -93.7, "books": [{"edition": "2011", "copies": 24}, {"edition": "2016", "copies": 31}], "classes": [{"name": "Diaz", "students": 26, "accepts": ["2011"]}, {"name": "Evans", "students": 28, "accepts": ["2016"]}]}
  ]
}
