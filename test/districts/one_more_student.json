{
  "editions": [{"name": "2011", "price": 38}, {"name": "2016", "price": 61.5}, {"name": "2022", "price": 94}],
  "freight": {"per_copy": 0.4, "per_copy_mile": 0.12},
  "schools": [
    {"name": "Adams", "latitude": 41.545, "longitude": -93.591, "books": [{"edition": "2011", "copies": 52}, {"edition": "2016", "copies": 78}, {"edition": "2022", "copies": 20}], "classes": [{"name": "Room 1", "students": 33, "accepts": ["2011", "2016"]}, {"name": "Room 2", "students": 22, "accepts": ["2011", "2016", "2022"]}, {"name": "Room 3", "students": 26, "accepts": ["2016", "2022"]}, {"name": "Room 4", "students": 20, "accepts": ["2011", "2016"]}, {"name": "Room 5", "students": 20, "accepts": ["2011", "2016", "2022"]}, {"name": "Room 6", "students": 30, "accepts": ["2016", "2022"]}]},
    {"name": "Baker", "latitude": 41.56, "longitude": -93.503, "books": [{"edition": "2016", "copies": 65}, {"edition": "2022", "copies": 81}], "classes": [{"name": "Room 1", "students": 20, "accepts": ["2016", "2022"]}, {"name": "Room 2", "students": 24, "accepts": ["2016", "2022"]}, {"name": "Room 3", "students": 25, "accepts": ["2011", "2016"]}, {"name": "Room 4", "students": 30, "accepts": ["2022"]}, {"name": "Room 5", "students": 20, "accepts": ["2011", "2016"]}, {"name": "Room 6", "students": 27, "accepts": ["2016", "2022"]}]},
    {"name": "Carver", "latitude": 41.746, "longitude": -93.5, "books": [{"edition": "2011", "copies": 75}, {"edition": "2016", "copies": 54}, {"edition": "2022", "copies": 23}], "classes": [{"name": "Room 1", "students": 27, "accepts": ["2011", "2016"]}, {"name": "Room 2", "students": 25, "accepts": ["2011", "2016", "2022"]}, {"name": "Room 3", "students": 23, "accepts": ["2022"]}, {"name": "Room 4", "students": 23, "accepts": ["2011", "2016"]}, {"name": "Room 5", "students": 20, "accepts": ["2016", "2022"]}, {"name": "Room 6", "students": 34, "accepts": ["2016", "2022"]}]},
    {"name": "Dewey", "latitude": 41.724, "longitude": -93.751, "books": [{"edition": "2016", "copies": 53}, {"edition": "2022", "copies": 115}], "classes": [{"name": "Room 1", "students": 28, "accepts": ["2011", "2016", "2022"]}, {"name": "Room 2", "students": 20, "accepts": ["2016", "2022"]}, {"name": "Room 3", "students": 34, "accepts": ["2022"]}, {"name": "Room 4", "students": 33, "accepts": ["2016", "2022"]}, {"name": "Room 5", "students": 30, "accepts": ["2011", "2016", "2022"]}, {"name": "Room 6", "students": 23, "accepts": ["2011", "2016"]}]},
    {"name": "Edison", "latitude": 41.674, "longitude": -93.76, "books": [{"edition": "2011", "copies": 24}, {"edition": "2016", "copies": 33}, {"edition": "2022", "copies": 114}], "classes": [{"name": "Room 1", "students": 24, "accepts": ["2011", "2016"]}, {"name": "Room 2", "students": 33, "accepts": ["2011", "2016", "2022"]}, {"name": "Room 3", "students": 24, "accepts": ["2016", "2022"]}, {"name": "Room 4", "students": 33, "accepts": ["2011", "2016"]}, {"name": "Room 5", "students": 30, "accepts": ["2022"]}, {"name": "Room 6", "students": 27, "accepts": ["2022"]}]},
    {"name": "Franklin", "latitude": 41.697, "longitude": -93.626, "books": [{"edition": "2011", "copies": 46}, {"edition": "2016", "copies": 52}, {"edition": "2022", "copies": 60}], "classes": [{"name": "Room 1", "students": 34, "accepts": ["2016", "2022"]}, {"name": "Room 2", "students": 26, "accepts": ["2011", "2016", "2022"]}, {"name": "Room 3", "students": 23, "accepts": ["2011", "2016", "2022"]}, {"name": "Room 4", "students": 26, "accepts": ["2016", "2022"]}, {"name": "Room 5", "students": 20, "accepts": ["2011", "2016"]}, {"name": "Room 6", "students": 29, "accepts": ["2011", "2016"]}]},
    {"name": "Grant", "latitude": 41.521, "longitude": -93.7, "books": [{"edition": "2011", "copies": 30}, {"edition": "2016", "copies": 79}, {"edition": "2022", "copies": 47}], "classes": [{"name": "Room 1", "students": 23, "accepts": ["2016", "2022"]}, {"name": "Room 2", "students": 24, "accepts": ["2022"]}, {"name": "Room 3", "students": 30, "accepts": ["2011", "2016"]}, {"name": "Room 4", "students": 27, "accepts": ["2011", "2016"]}, {"name": "Room 5", "students": 29, "accepts": ["2011", "2016", "2022"]}, {"name": "Room 6", "students": 23, "accepts": ["2011", "2016"]}]},
    {"name": "Hoover", "latitude": 41.621, "longitude": -93.783, "books": [{"edition": "2016", "copies": 61}, {"edition": "2022", "copies": 110}], "classes": [{"name": "Room 1", "students": 30, "accepts": ["2011", "2016", "2022"]}, {"name": "Room 2", "students": 31, "accepts": ["2016", "2022"]}, {"name": "Room 3", "students": 24, "accepts": ["2022"]}, {"name": "Room 4", "students": 22, "accepts": ["2022"]}, {"name": "Room 5", "students": 30, "accepts": ["2022"]}, {"name": "Room 6", "students": 34, "accepts": ["2016", "2022"]}]},
    {"name": "Irving", "latitude": 41.625, "longitude": -93.591, "books": [{"edition": "2016", "copies": 95}, {"edition": "2022", "copies": 61}], "classes": [{"name": "Room 1", "students": 29, "accepts": ["2016", "2022"]}, {"name": "Room 2", "students": 27, "accepts": ["2011", "2016", "2022"]}, {"name": "Room 3", "students": 34, "accepts": ["2016", "2022"]}, {"name": "Room 4", "students": 21, "accepts": ["2011", "2016", "2022"]}, {"name": "Room 5", "students": 20, "accepts": ["2016", "2022"]}, {"name": "Room 6", "students": 25, "accepts": ["2016", "2022"]}]},
    {"name": "Jackson", "latitude": 41.638, "longitude": -93.596, "books": [{"edition": "2011", "copies": 49}, {"edition": "2016", "copies": 52}, {"edition": "2022", "copies": 60}], "classes": [{"name": "Room 1", "students": 22, "accepts": ["2011", "2016"]}, {"name": "Room 2", "students": 27, "accepts": ["2016", "2022"]}, {"name": "Room 3", "students": 29, "accepts": ["2011", "2016"]}, {"name": "Room 4", "students": 33, "accepts": ["2022"]}, {"name": "Room 5", "students": 23, "accepts": ["2016", "2022"]}, {"name": "Room 6", "students": 27, "accepts": ["2011", "2016", "2022"]}]},
    {"name": "Keller", "latitude": 41.607, "longitude": -93.691, "books": [{"edition": "2011", "copies": 22}, {"edition": "2016", "copies": 52}, {"edition": "2022", "copies": 89}], "classes": [{"name": "Room 1", "students": 25, "accepts": ["2022"]}, {"name": "Room 2", "students": 20, "accepts": ["2016", "2022"]}, {"name": "Room 3", "students": 32, "accepts": ["2016", "2022"]}, {"name": "Room 4", "students": 34, "accepts": ["2016", "2022"]}, {"name": "Room 5", "students": 30, "accepts": ["2016", "2022"]}, {"name": "Room 6", "students": 22, "accepts": ["2011", "2016", "2022"]}]},
    {"name": "Lincoln", "latitude": 41.602, "longitude": -93.686, "books": [{"edition": "2016", "copies": 56}, {"edition": "2022", "copies": 102}], "classes": [{"name": "Room 1", "students": 26, "accepts": ["2022"]}, {"name": "Room 2", "students": 29, "accepts": ["2016", "2022"]}, {"name": "Room 3", "students": 26, "accepts": ["2011", "2016"]}, {"name": "Room 4", "students": 25, "accepts": ["2011", "2016", "2022"]}, {"name": "Room 5", "students": 22, "accepts": ["2016", "2022"]}, {"name": "Room 6", "students": 30, "accepts": ["2011", "2016", "2022"]}]}
  ]
}
