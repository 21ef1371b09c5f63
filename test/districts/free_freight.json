{
  "editions": [{"name": "2011", "price": 38}, {"name": "2016", "price": 61.5}, {"name": "2022", "price": 94}],
  "freight": {"per_copy": 0, "per_copy_mile": 0},
  "schools": [
    {"name": "Adams", "latitude": 41.613, "longitude": -93.652, "books": [{"edition": "2016", "copies": 91}, {"edition": "2022", "copies": 23}], "classes": [{"name": "Room 1", "students": 23, "accepts": ["2016", "2022"]}, {"name": "Room 2", "students": 26, "accepts": ["2011", "2016", "2022"]}, {"name": "Room 3", "students": 23, "accepts": ["2022"]}, {"name": "Room 4", "students": 20, "accepts": ["2011", "2016", "2022"]}, {"name": "Room 5", "students": 22, "accepts": ["2011", "2016", "2022"]}]},
    {"name": "Baker", "latitude": 41.524, "longitude": -93.556, "books": [{"edition": "2016", "copies": 31}, {"edition": "2022", "copies": 95}], "classes": [{"name": "Room 1", "students": 23, "accepts": ["2016", "2022"]}, {"name": "Room 2", "students": 21, "accepts": ["2016", "2022"]}, {"name": "Room 3", "students": 23, "accepts": ["2011", "2016", "2022"]}, {"name": "Room 4", "students": 31, "accepts": ["2016", "2022"]}, {"name": "Room 5", "students": 28, "accepts": ["2016", "2022"]}]},
    {"name": "Carver", "latitude": 41.635, "longitude": -93.789, "books": [{"edition": "2011", "copies": 26}, {"edition": "2016", "copies": 20}, {"edition": "2022", "copies": 77}], "classes": [{"name": "Room 1", "students": 26, "accepts": ["2011", "2016"]}, {"name": "Room 2", "students": 33, "accepts": ["2016", "2022"]}, {"name": "Room 3", "students": 21, "accepts": ["2022"]}, {"name": "Room 4", "students": 20, "accepts": ["2016", "2022"]}, {"name": "Room 5", "students": 23, "accepts": ["2022"]}]},
    {"name": "Dewey", "latitude": 41.633, "longitude": -93.706, "books": [{"edition": "2011", "copies": 24}, {"edition": "2016", "copies": 82}, {"edition": "2022", "copies": 27}], "classes": [{"name": "Room 1", "students": 31, "accepts": ["2011", "2016", "2022"]}, {"name": "Room 2", "students": 22, "accepts": ["2011", "2016"]}, {"name": "Room 3", "students": 27, "accepts": ["2022"]}, {"name": "Room 4", "students": 29, "accepts": ["2016", "2022"]}, {"name": "Room 5", "students": 24, "accepts": ["2011", "2016"]}]},
    {"name": "Edison", "latitude": 41.727, "longitude": -93.711, "books": [{"edition": "2011", "copies": 28}, {"edition": "2016", "copies": 55}, {"edition": "2022", "copies": 48}], "classes": [{"name": "Room 1", "students": 25, "accepts": ["2022"]}, {"name": "Room 2", "students": 33, "accepts": ["2016", "2022"]}, {"name": "Room 3", "students": 28, "accepts": ["2011", "2016"]}, {"name": "Room 4", "students": 23, "accepts": ["2016", "2022"]}, {"name": "Room 5", "students": 22, "accepts": ["2016", "2022"]}]},
    {"name": "Franklin", "latitude": 41.55, "longitude": -93.57, "books": [{"edition": "2016", "copies": 81}, {"edition": "2022", "copies": 44}], "classes": [{"name": "Room 1", "students": 23, "accepts": ["2016", "2022"]}, {"name": "Room 2", "students": 20, "accepts": ["2016", "2022"]}, {"name": "Room 3", "students": 24, "accepts": ["2016", "2022"]}, {"name": "Room 4", "students": 24, "accepts": ["2022"]}, {"name": "Room 5", "students": 34, "accepts": ["2016", "2022"]}]},
    {"name": "Grant", "latitude": 41.604, "longitude": -93.623, "books": [{"edition": "2011", "copies": 24}, {"edition": "2016", "copies": 34}, {"edition": "2022", "copies": 74}], "classes": [{"name": "Room 1", "students": 24, "accepts": ["2011", "2016", "2022"]}, {"name": "Room 2", "students": 20, "accepts": ["2016", "2022"]}, {"name": "Room 3", "students": 25, "accepts": ["2011", "2016", "2022"]}, {"name": "Room 4", "students": 29, "accepts": ["2016", "2022"]}, {"name": "Room 5", "students": 34, "accepts": ["2011", "2016", "2022"]}]},
    {"name": "Hoover", "latitude": 41.547, "longitude": -93.526, "books": [{"edition": "2011", "copies": 21}, {"edition": "2016", "copies": 28}, {"edition": "2022", "copies": 66}], "classes": [{"name": "Room 1", "students": 24, "accepts": ["2022"]}, {"name": "Room 2", "students": 21, "accepts": ["2011", "2016", "2022"]}, {"name": "Room 3", "students": 21, "accepts": ["2022"]}, {"name": "Room 4", "students": 21, "accepts": ["2011", "2016"]}, {"name": "Room 5", "students": 28, "accepts": ["2016", "2022"]}]}
  ]
}
