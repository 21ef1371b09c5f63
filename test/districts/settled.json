{
  "editions": [{"name": "2011", "price": 38}, {"name": "2016", "price": 61.5}, {"name": "2022", "price": 94}],
  "freight": {"per_copy": 0.4, "per_copy_mile": 0.12},
  "schools": [
    {"name": "Adams", "latitude": 41.692, "longitude": -93.505, "books": [{"edition": "2011", "copies": 25}, {"edition": "2022", "copies": 129}], "classes": [{"name": "Room 1", "students": 25, "accepts": ["2011", "2016", "2022"]}, {"name": "Room 2", "students": 26, "accepts": ["2011", "2016", "2022"]}, {"name": "Room 3", "students": 29, "accepts": ["2016", "2022"]}, {"name": "Room 4", "students": 26, "accepts": ["2016", "2022"]}, {"name": "Room 5", "students": 24, "accepts": ["2022"]}, {"name": "Room 6", "students": 24, "accepts": ["2016", "2022"]}]},
    {"name": "Baker", "latitude": 41.617, "longitude": -93.604, "books": [{"edition": "2011", "copies": 27}, {"edition": "2016", "copies": 26}, {"edition": "2022", "copies": 103}], "classes": [{"name": "Room 1", "students": 27, "accepts": ["2011", "2016"]}, {"name": "Room 2", "students": 26, "accepts": ["2011", "2016", "2022"]}, {"name": "Room 3", "students": 29, "accepts": ["2011", "2016", "2022"]}, {"name": "Room 4", "students": 23, "accepts": ["2011", "2016", "2022"]}, {"name": "Room 5", "students": 23, "accepts": ["2016", "2022"]}, {"name": "Room 6", "students": 28, "accepts": ["2016", "2022"]}]},
    {"name": "Carver", "latitude": 41.728, "longitude": -93.755, "books": [{"edition": "2011", "copies": 71}, {"edition": "2016", "copies": 33}, {"edition": "2022", "copies": 49}], "classes": [{"name": "Room 1", "students": 25, "accepts": ["2011", "2016"]}, {"name": "Room 2", "students": 22, "accepts": ["2011", "2016", "2022"]}, {"name": "Room 3", "students": 26, "accepts": ["2011", "2016", "2022"]}, {"name": "Room 4", "students": 20, "accepts": ["2011", "2016", "2022"]}, {"name": "Room 5", "students": 27, "accepts": ["2016", "2022"]}, {"name": "Room 6", "students": 33, "accepts": ["2011", "2016"]}]},
    {"name": "Dewey", "latitude": 41.612, "longitude": -93.625, "books": [{"edition": "2011", "copies": 53}, {"edition": "2016", "copies": 57}, {"edition": "2022", "copies": 55}], "classes": [{"name": "Room 1", "students": 30, "accepts": ["2011", "2016", "2022"]}, {"name": "Room 2", "students": 32, "accepts": ["2011", "2016", "2022"]}, {"name": "Room 3", "students": 27, "accepts": ["2016", "2022"]}, {"name": "Room 4", "students": 25, "accepts": ["2016", "2022"]}, {"name": "Room 5", "students": 23, "accepts": ["2011", "2016", "2022"]}, {"name": "Room 6", "students": 28, "accepts": ["2022"]}]},
    {"name": "Edison", "latitude": 41.605, "longitude": -93.625, "books": [{"edition": "2011", "copies": 30}, {"edition": "2016", "copies": 86}, {"edition": "2022", "copies": 62}], "classes": [{"name": "Room 1", "students": 26, "accepts": ["2016", "2022"]}, {"name": "Room 2", "students": 30, "accepts": ["2011", "2016", "2022"]}, {"name": "Room 3", "students": 31, "accepts": ["2011", "2016"]}, {"name": "Room 4", "students": 34, "accepts": ["2016", "2022"]}, {"name": "Room 5", "students": 28, "accepts": ["2016", "2022"]}, {"name": "Room 6", "students": 29, "accepts": ["2016", "2022"]}]},
    {"name": "Franklin", "latitude": 41.527, "longitude": -93.664, "books": [{"edition": "2011", "copies": 81}, {"edition": "2016", "copies": 27}, {"edition": "2022", "copies": 55}], "classes": [{"name": "Room 1", "students": 28, "accepts": ["2016", "2022"]}, {"name": "Room 2", "students": 27, "accepts": ["2022"]}, {"name": "Room 3", "students": 22, "accepts": ["2011", "2016"]}, {"name": "Room 4", "students": 27, "accepts": ["2011", "2016", "2022"]}, {"name": "Room 5", "students": 26, "accepts": ["2011", "2016", "2022"]}, {"name": "Room 6", "students": 33, "accepts": ["2011", "2016", "2022"]}]},
    {"name": "Grant", "latitude": 41.581, "longitude": -93.79, "books": [{"edition": "2016", "copies": 66}, {"edition": "2022", "copies": 112}], "classes": [{"name": "Room 1", "students": 32, "accepts": ["2016", "2022"]}, {"name": "Room 2", "students": 22, "accepts": ["2016", "2022"]}, {"name": "Room 3", "students": 33, "accepts": ["2016", "2022"]}, {"name": "Room 4", "students": 32, "accepts": ["2011", "2016"]}, {"name": "Room 5", "students": 34, "accepts": ["2016", "2022"]}, {"name": "Room 6", "students": 25, "accepts": ["2022"]}]},
    {"name": "Hoover", "latitude": 41.745, "longitude": -93.714, "books": [{"edition": "2011", "copies": 27}, {"edition": "2016", "copies": 58}, {"edition": "2022", "copies": 84}], "classes": [{"name": "Room 1", "students": 23, "accepts": ["2022"]}, {"name": "Room 2", "students": 34, "accepts": ["2011", "2016"]}, {"name": "Room 3", "students": 29, "accepts": ["2022"]}, {"name": "Room 4", "students": 27, "accepts": ["2011", "2016", "2022"]}, {"name": "Room 5", "students": 32, "accepts": ["2011", "2016", "2022"]}, {"name": "Room 6", "students": 24, "accepts": ["2016", "2022"]}]},
    {"name": "Irving", "latitude": 41.722, "longitude": -93.661, "books": [{"edition": "2011", "copies": 34}, {"edition": "2016", "copies": 80}, {"edition": "2022", "copies": 47}], "classes": [{"name": "Room 1", "students": 30, "accepts": ["2016", "2022"]}, {"name": "Room 2", "students": 22, "accepts": ["2016", "2022"]}, {"name": "Room 3", "students": 29, "accepts": ["2016", "2022"]}, {"name": "Room 4", "students": 34, "accepts": ["2011", "2016", "2022"]}, {"name": "Room 5", "students": 25, "accepts": ["2011", "2016", "2022"]}, {"name": "Room 6", "students": 21, "accepts": ["2011", "2016"]}]},
    {"name": "Jackson", "latitude": 41.719, "longitude": -93.539, "books": [{"edition": "2011", "copies": 33}, {"edition": "2016", "copies": 62}, {"edition": "2022", "copies": 81}], "classes": [{"name": "Room 1", "students": 31, "accepts": ["2022"]}, {"name": "Room 2", "students": 33, "accepts": ["2011", "2016"]}, {"name": "Room 3", "students": 31, "accepts": ["2016", "2022"]}, {"name": "Room 4", "students": 27, "accepts": ["2022"]}, {"name": "Room 5", "students": 31, "accepts": ["2011", "2016"]}, {"name": "Room 6", "students": 23, "accepts": ["2016", "2022"]}]}
  ]
}
