{
  "editions": [{"name": "2011", "price": 38}, {"name": "2016", "price": 61.5}, {"name": "2022", "price": 94}],
  "freight": {"per_copy": 0.4, "per_copy_mile": 0.12},
  "schools": [
    {"name": "Adams", "latitude": 41.703, "longitude": -93.786, "books": [{"edition": "2011", "copies": 93}, {"edition": "2016", "copies": 153}, {"edition": "2022", "copies": 45}], "classes": [{"name": "Room 1", "students": 17, "accepts": ["2011", "2016"]}, {"name": "Room 2", "students": 22, "accepts": ["2011", "2016", "2022"]}, {"name": "Room 3", "students": 31, "accepts": ["2011", "2016"]}, {"name": "Room 4", "students": 30, "accepts": ["2016", "2022"]}, {"name": "Room 5", "students": 25, "accepts": ["2011", "2016"]}, {"name": "Room 6", "students": 28, "accepts": ["2011", "2016"]}, {"name": "Room 7", "students": 26, "accepts": ["2011", "2016"]}, {"name": "Room 8", "students": 32, "accepts": ["2011", "2022"]}, {"name": "Room 9", "students": 21, "accepts": ["2011", "2022"]}, {"name": "Room 10", "students": 30, "accepts": ["2011", "2022"]}, {"name": "Room 11", "students": 13, "accepts": ["2011", "2022"]}, {"name": "Room 12", "students": 16, "accepts": ["2016", "2022"]}]},
    {"name": "Baker", "latitude": 41.668, "longitude": -93.683, "books": [{"edition": "2011", "copies": 121}, {"edition": "2016", "copies": 15}, {"edition": "2022", "copies": 132}], "classes": [{"name": "Room 1", "students": 17, "accepts": ["2011", "2016", "2022"]}, {"name": "Room 2", "students": 15, "accepts": ["2016", "2022"]}, {"name": "Room 3", "students": 36, "accepts": ["2011", "2022"]}, {"name": "Room 4", "students": 23, "accepts": ["2011", "2016", "2022"]}, {"name": "Room 5", "students": 20, "accepts": ["2011", "2016"]}, {"name": "Room 6", "students": 24, "accepts": ["2011", "2016", "2022"]}, {"name": "Room 7", "students": 16, "accepts": ["2011", "2016", "2022"]}, {"name": "Room 8", "students": 27, "accepts": ["2011", "2016"]}, {"name": "Room 9", "students": 19, "accepts": ["2011", "2016"]}, {"name": "Room 10", "students": 22, "accepts": ["2011", "2022"]}, {"name": "Room 11", "students": 26, "accepts": ["2011", "2016", "2022"]}, {"name": "Room 12", "students": 23, "accepts": ["2011", "2022"]}]},
    {"name": "Carver", "latitude": 41.509, "longitude": -93.65, "books": [{"edition": "2011", "copies": 112}, {"edition": "2016", "copies": 136}, {"edition": "2022", "copies": 60}], "classes": [{"name": "Room 1", "students": 35, "accepts": ["2016", "2022"]}, {"name": "Room 2", "students": 30, "accepts": ["2016", "2022"]}, {"name": "Room 3", "students": 24, "accepts": ["2016", "2022"]}, {"name": "Room 4", "students": 29, "accepts": ["2016", "2022"]}, {"name": "Room 5", "students": 30, "accepts": ["2016", "2022"]}, {"name": "Room 6", "students": 18, "accepts": ["2011", "2016"]}, {"name": "Room 7", "students": 23, "accepts": ["2011", "2016"]}, {"name": "Room 8", "students": 12, "accepts": ["2011", "2022"]}, {"name": "Room 9", "students": 25, "accepts": ["2011", "2022"]}, {"name": "Room 10", "students": 22, "accepts": ["2011", "2016"]}, {"name": "Room 11", "students": 32, "accepts": ["2011", "2022"]}, {"name": "Room 12", "students": 28, "accepts": ["2011", "2016"]}]}
  ]
}
