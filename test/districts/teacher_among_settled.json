{
  "editions": [{"name": "2011", "price": 38}, {"name": "2016", "price": 61.5}, {"name": "2022", "price": 94}],
  "freight": {"per_copy": 0, "per_copy_mile": 0.12},
  "schools": [
    {"name": "S0", "latitude": 41.0, "longitude": -94.0, "books": [{"edition": "2011", "copies": 48}, {"edition": "2016", "copies": 57}, {"edition": "2022", "copies": 53}], "classes": [{"name": "P0", "students": 22, "accepts": ["2011", "2016", "2022"]}, {"name": "P1", "students": 36, "accepts": ["2011", "2016", "2022"]}, {"name": "P2", "students": 20, "accepts": ["2011", "2016", "2022"]}, {"name": "P3", "students": 26, "accepts": ["2011", "2016", "2022"]}, {"name": "P4", "students": 21, "accepts": ["2011", "2016", "2022"]}, {"name": "P5", "students": 33, "accepts": ["2011", "2016", "2022"]}]},
    {"name": "S1", "latitude": 41.02, "longitude": -94.0, "books": [{"edition": "2011", "copies": 36}, {"edition": "2016", "copies": 62}, {"edition": "2022", "copies": 57}], "classes": [{"name": "P0", "students": 18, "accepts": ["2011", "2016", "2022"]}, {"name": "P1", "students": 30, "accepts": ["2011", "2016", "2022"]}, {"name": "P2", "students": 31, "accepts": ["2011", "2016", "2022"]}, {"name": "P3", "students": 18, "accepts": ["2011", "2016", "2022"]}, {"name": "P4", "students": 32, "accepts": ["2011", "2016", "2022"]}, {"name": "P5", "students": 26, "accepts": ["2011", "2016", "2022"]}]},
    {"name": "S2", "latitude": 41.04, "longitude": -94.0, "books": [{"edition": "2011", "copies": 50}, {"edition": "2016", "copies": 67}, {"edition": "2022", "copies": 60}], "classes": [{"name": "P0", "students": 18, "accepts": ["2011", "2016", "2022"]}, {"name": "P1", "students": 34, "accepts": ["2011", "2016", "2022"]}, {"name": "P2", "students": 25, "accepts": ["2011", "2016", "2022"]}, {"name": "P3", "students": 32, "accepts": ["2011", "2016", "2022"]}, {"name": "P4", "students": 33, "accepts": ["2011", "2016", "2022"]}, {"name": "P5", "students": 35, "accepts": ["2011", "2016", "2022"]}]},
    {"name": "S3", "latitude": 41.06, "longitude": -94.0, "books": [{"edition": "2011", "copies": 39}, {"edition": "2016", "copies": 54}, {"edition": "2022", "copies": 62}], "classes": [{"name": "P0", "students": 18, "accepts": ["2011", "2016", "2022"]}, {"name": "P1", "students": 31, "accepts": ["2011", "2016", "2022"]}, {"name": "P2", "students": 35, "accepts": ["2011", "2016", "2022"]}, {"name": "P3", "students": 21, "accepts": ["2011", "2016", "2022"]}, {"name": "P4", "students": 23, "accepts": ["2011", "2016", "2022"]}, {"name": "P5", "students": 27, "accepts": ["2011", "2016", "2022"]}]},
    {"name": "S4", "latitude": 41.08, "longitude": -94.0, "books": [{"edition": "2011", "copies": 61}, {"edition": "2016", "copies": 49}, {"edition": "2022", "copies": 64}], "classes": [{"name": "P0", "students": 36, "accepts": ["2011", "2016", "2022"]}, {"name": "P1", "students": 19, "accepts": ["2011", "2016", "2022"]}, {"name": "P2", "students": 33, "accepts": ["2011", "2016", "2022"]}, {"name": "P3", "students": 25, "accepts": ["2011", "2016", "2022"]}, {"name": "P4", "students": 30, "accepts": ["2011", "2016", "2022"]}, {"name": "P5", "students": 31, "accepts": ["2011", "2016", "2022"]}]},
    {"name": "S5", "latitude": 41.0, "longitude": -93.98, "books": [{"edition": "2011", "copies": 68}, {"edition": "2016", "copies": 51}, {"edition": "2022", "copies": 52}], "classes": [{"name": "P0", "students": 34, "accepts": ["2011", "2016", "2022"]}, {"name": "P1", "students": 21, "accepts": ["2011", "2016", "2022"]}, {"name": "P2", "students": 23, "accepts": ["2011", "2016", "2022"]}, {"name": "P3", "students": 34, "accepts": ["2011", "2016", "2022"]}, {"name": "P4", "students": 30, "accepts": ["2011", "2016", "2022"]}, {"name": "P5", "students": 29, "accepts": ["2011", "2016", "2022"]}]},
    {"name": "S6", "latitude": 41.02, "longitude": -93.98, "books": [{"edition": "2011", "copies": 54}, {"edition": "2016", "copies": 57}, {"edition": "2022", "copies": 60}], "classes": [{"name": "P0", "students": 35, "accepts": ["2011", "2016", "2022"]}, {"name": "P1", "students": 24, "accepts": ["2011", "2016", "2022"]}, {"name": "P2", "students": 31, "accepts": ["2011", "2016", "2022"]}, {"name": "P3", "students": 19, "accepts": ["2011", "2016", "2022"]}, {"name": "P4", "students": 33, "accepts": ["2011", "2016", "2022"]}, {"name": "P5", "students": 29, "accepts": ["2011", "2016", "2022"]}]},
    {"name": "S7", "latitude": 41.04, "longitude": -93.98, "books": [{"edition": "2011", "copies": 70}, {"edition": "2016", "copies": 66}, {"edition": "2022", "copies": 57}], "classes": [{"name": "P0", "students": 36, "accepts": ["2011", "2016", "2022"]}, {"name": "P1", "students": 35, "accepts": ["2011", "2016", "2022"]}, {"name": "P2", "students": 24, "accepts": ["2011", "2016", "2022"]}, {"name": "P3", "students": 34, "accepts": ["2011", "2016", "2022"]}, {"name": "P4", "students": 31, "accepts": ["2011", "2016", "2022"]}, {"name": "P5", "students": 33, "accepts": ["2011", "2016", "2022"]}]},
    {"name": "S8", "latitude": 41.06, "longitude": -93.98, "books": [{"edition": "2011", "copies": 71}, {"edition": "2016", "copies": 49}, {"edition": "2022", "copies": 39}], "classes": [{"name": "P0", "students": 36, "accepts": ["2011", "2016", "2022"]}, {"name": "P1", "students": 23, "accepts": ["2011", "2016", "2022"]}, {"name": "P2", "students": 20, "accepts": ["2011", "2016", "2022"]}, {"name": "P3", "students": 35, "accepts": ["2011", "2016", "2022"]}, {"name": "P4", "students": 26, "accepts": ["2011", "2016", "2022"]}, {"name": "P5", "students": 19, "accepts": ["2011", "2016", "2022"]}]},
    {"name": "S9", "latitude": 41.08, "longitude": -93.98, "books": [{"edition": "2011", "copies": 51}, {"edition": "2016", "copies": 46}, {"edition": "2022", "copies": 58}], "classes": [{"name": "P0", "students": 21, "accepts": ["2011", "2016", "2022"]}, {"name": "P1", "students": 18, "accepts": ["2011", "2016", "2022"]}, {"name": "P2", "students": 27, "accepts": ["2011", "2016", "2022"]}, {"name": "P3", "students": 30, "accepts": ["2011", "2016", "2022"]}, {"name": "P4", "students": 28, "accepts": ["2011", "2016", "2022"]}, {"name": "P5", "students": 31, "accepts": ["2011", "2016", "2022"]}]},
    {"name": "S10", "latitude": 41.0, "longitude": -93.96, "books": [{"edition": "2011", "copies": 53}, {"edition": "2016", "copies": 54}, {"edition": "2022", "copies": 67}], "classes": [{"name": "P0", "students": 19, "accepts": ["2011", "2016", "2022"]}, {"name": "P1", "students": 23, "accepts": ["2011", "2016", "2022"]}, {"name": "P2", "students": 32, "accepts": ["2011", "2016", "2022"]}, {"name": "P3", "students": 34, "accepts": ["2011", "2016", "2022"]}, {"name": "P4", "students": 31, "accepts": ["2011", "2016", "2022"]}, {"name": "P5", "students": 35, "accepts": ["2011", "2016", "2022"]}]},
    {"name": "S11", "latitude": 41.02, "longitude": -93.96, "books": [{"edition": "2011", "copies": 41}, {"edition": "2016", "copies": 54}, {"edition": "2022", "copies": 59}], "classes": [{"name": "P0", "students": 22, "accepts": ["2011", "2016", "2022"]}, {"name": "P1", "students": 18, "accepts": ["2011", "2016", "2022"]}, {"name": "P2", "students": 35, "accepts": ["2011", "2016", "2022"]}, {"name": "P3", "students": 19, "accepts": ["2011", "2016", "2022"]}, {"name": "P4", "students": 36, "accepts": ["2011", "2016", "2022"]}, {"name": "P5", "students": 24, "accepts": ["2011", "2016", "2022"]}]},
    {"name": "New", "latitude": 41.01, "longitude": -94, "books": [{"edition": "2011", "copies": 25}, {"edition": "2016", "copies": 24}], "classes": [{"name": "P0", "students": 25, "accepts": ["2011", "2016", "2022"], "teacher": "Evans"}, {"name": "P1", "students": 25, "accepts": ["2011", "2016", "2022"], "teacher": "Evans"}]},
    {"name": "Store", "latitude": 41.01, "longitude": -94, "books": [{"edition": "2022", "copies": 50}], "classes": []}
  ]
}
