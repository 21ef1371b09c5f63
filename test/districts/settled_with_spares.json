{
  "editions": [{"name": "2011", "price": 38}, {"name": "2016", "price": 61.5}, {"name": "2022", "price": 94}],
  "freight": {"per_copy": 0.4, "per_copy_mile": 0.12},
  "schools": [
    {"name": "Adams", "latitude": 41.714, "longitude": -93.5, "books": [{"edition": "2011", "copies": 43}, {"edition": "2022", "copies": 28}, {"edition": "2022", "condition": "damaged", "copies": 9}], "classes": [{"name": "Room 1", "students": 23, "accepts": ["2011", "2016", "2022"]}, {"name": "Room 2", "students": 28, "accepts": ["2022"]}, {"name": "Room 3", "students": 20, "accepts": ["2011", "2016", "2022"]}]},
    {"name": "Baker", "latitude": 41.586, "longitude": -93.519, "books": [{"edition": "2016", "copies": 23}, {"edition": "2022", "copies": 56}], "classes": [{"name": "Room 1", "students": 23, "accepts": ["2011", "2016", "2022"]}, {"name": "Room 2", "students": 25, "accepts": ["2016", "2022"]}, {"name": "Room 3", "students": 31, "accepts": ["2016", "2022"]}]},
    {"name": "Carver", "latitude": 41.71, "longitude": -93.653, "books": [{"edition": "2016", "copies": 32}, {"edition": "2022", "copies": 46}], "classes": [{"name": "Room 1", "students": 23, "accepts": ["2016", "2022"]}, {"name": "Room 2", "students": 32, "accepts": ["2016", "2022"]}, {"name": "Room 3", "students": 23, "accepts": ["2016", "2022"]}]},
    {"name": "Dewey", "latitude": 41.74, "longitude": -93.548, "books": [{"edition": "2016", "copies": 54}, {"edition": "2022", "copies": 32}, {"edition": "2011", "condition": "damaged", "copies": 20}], "classes": [{"name": "Room 1", "students": 27, "accepts": ["2011", "2016"]}, {"name": "Room 2", "students": 32, "accepts": ["2016", "2022"]}, {"name": "Room 3", "students": 27, "accepts": ["2011", "2016"]}]},
    {"name": "Edison", "latitude": 41.632, "longitude": -93.754, "books": [{"edition": "2011", "copies": 28}, {"edition": "2022", "copies": 52}], "classes": [{"name": "Room 1", "students": 23, "accepts": ["2011", "2016", "2022"]}, {"name": "Room 2", "students": 28, "accepts": ["2011", "2016", "2022"]}, {"name": "Room 3", "students": 29, "accepts": ["2022"]}]},
    {"name": "Franklin", "latitude": 41.71, "longitude": -93.634, "books": [{"edition": "2011", "copies": 33}, {"edition": "2016", "copies": 34}, {"edition": "2022", "copies": 26}], "classes": [{"name": "Room 1", "students": 33, "accepts": ["2011", "2016", "2022"]}, {"name": "Room 2", "students": 34, "accepts": ["2011", "2016", "2022"]}, {"name": "Room 3", "students": 26, "accepts": ["2011", "2016", "2022"]}]},
    {"name": "Grant", "latitude": 41.541, "longitude": -93.612, "books": [{"edition": "2011", "copies": 51}, {"edition": "2016", "copies": 26}, {"edition": "2016", "condition": "damaged", "copies": 14}], "classes": [{"name": "Room 1", "students": 26, "accepts": ["2011", "2016"]}, {"name": "Room 2", "students": 23, "accepts": ["2011", "2016", "2022"]}, {"name": "Room 3", "students": 28, "accepts": ["2011", "2016"]}]},
    {"name": "Hoover", "latitude": 41.529, "longitude": -93.652, "books": [{"edition": "2011", "copies": 32}, {"edition": "2022", "copies": 51}], "classes": [{"name": "Room 1", "students": 26, "accepts": ["2016", "2022"]}, {"name": "Room 2", "students": 25, "accepts": ["2016", "2022"]}, {"name": "Room 3", "students": 32, "accepts": ["2011", "2016", "2022"]}]},
    {"name": "Irving", "latitude": 41.51, "longitude": -93.532, "books": [{"edition": "2011", "copies": 26}, {"edition": "2022", "copies": 67}], "classes": [{"name": "Room 1", "students": 26, "accepts": ["2011", "2016", "2022"]}, {"name": "Room 2", "students": 33, "accepts": ["2016", "2022"]}, {"name": "Room 3", "students": 34, "accepts": ["2022"]}]},
    {"name": "Jackson", "latitude": 41.642, "longitude": -93.661, "books": [{"edition": "2016", "copies": 86}, {"edition": "2016", "condition": "damaged", "copies": 7}], "classes": [{"name": "Room 1", "students": 24, "accepts": ["2011", "2016", "2022"]}, {"name": "Room 2", "students": 33, "accepts": ["2016", "2022"]}, {"name": "Room 3", "students": 29, "accepts": ["2016", "2022"]}]},
    {"name": "Keller", "latitude": 41.583, "longitude": -93.605, "books": [{"edition": "2011", "copies": 32}, {"edition": "2016", "copies": 31}, {"edition": "2022", "copies": 27}], "classes": [{"name": "Room 1", "students": 32, "accepts": ["2011", "2016"]}, {"name": "Room 2", "students": 27, "accepts": ["2022"]}, {"name": "Room 3", "students": 31, "accepts": ["2016", "2022"]}]},
    {"name": "Lincoln", "latitude": 41.578, "longitude": -93.553, "books": [{"edition": "2022", "copies": 80}], "classes": [{"name": "Room 1", "students": 26, "accepts": ["2016", "2022"]}, {"name": "Room 2", "students": 25, "accepts": ["2011", "2016", "2022"]}, {"name": "Room 3", "students": 29, "accepts": ["2022"]}]},
    {"name": "Madison", "latitude": 41.562, "longitude": -93.504, "books": [{"edition": "2022", "copies": 86}, {"edition": "2011", "condition": "damaged", "copies": 13}], "classes": [{"name": "Room 1", "students": 32, "accepts": ["2016", "2022"]}, {"name": "Room 2", "students": 34, "accepts": ["2016", "2022"]}, {"name": "Room 3", "students": 20, "accepts": ["2022"]}]},
    {"name": "Newton", "latitude": 41.501, "longitude": -93.693, "books": [{"edition": "2016", "copies": 64}, {"edition": "2022", "copies": 25}], "classes": [{"name": "Room 1", "students": 25, "accepts": ["2016", "2022"]}, {"name": "Room 2", "students": 34, "accepts": ["2011", "2016", "2022"]}, {"name": "Room 3", "students": 30, "accepts": ["2011", "2016"]}]},
    {"name": "Owens", "latitude": 41.6, "longitude": -93.538, "books": [{"edition": "2016", "copies": 23}, {"edition": "2022", "copies": 67}], "classes": [{"name": "Room 1", "students": 23, "accepts": ["2016", "2022"]}, {"name": "Room 2", "students": 34, "accepts": ["2011", "2016", "2022"]}, {"name": "Room 3", "students": 33, "accepts": ["2011", "2016", "2022"]}]}
  ]
}
