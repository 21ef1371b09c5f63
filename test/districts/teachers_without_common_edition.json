{
  "editions": [{"name": "2011", "price": 38}, {"name": "2016", "price": 61.5}, {"name": "2022", "price": 94}],
  "freight": {"per_copy": 0.4, "per_copy_mile": 0.12},
  "schools": [
    {"name": "Adams", "latitude": 41.6, "longitude": -93.7, "books": [{"edition": "2011", "copies": 45}, {"edition": "2016", "copies": 22}, {"edition": "2022", "copies": 20}], "classes": [{"name": "Period 1", "teacher": "Ortiz", "students": 21, "accepts": ["2011", "2016"]}, {"name": "Period 2", "teacher": "Diaz", "students": 24, "accepts": ["2011"]}, {"name": "Period 3", "teacher": "Ortiz", "students": 22, "accepts": ["2016", "2022"]}, {"name": "Period 4", "teacher": "Ortiz", "students": 19, "accepts": ["2011", "2022"]}, {"name": "Period 5", "teacher": "Diaz", "students": 18, "accepts": ["2022"]}]},
    {"name": "Baker", "latitude": 41.64, "longitude": -93.62, "books": [{"edition": "2016", "copies": 26}, {"edition": "2022", "copies": 70}], "classes": [{"name": "Period 1", "teacher": "Fong", "students": 25, "accepts": ["2016", "2022"]}, {"name": "Period 2", "teacher": "Fong", "students": 27, "accepts": ["2016", "2022"]}]}
  ]
}
