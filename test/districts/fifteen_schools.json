{
  "editions": [{"name": "2011", "price": 38}, {"name": "2016", "price": 61.5}, {"name": "2022", "price": 94}],
  "freight": {"per_copy": 0.4, "per_copy_mile": 0.12, "per_trip": 25, "per_trip_mile": 1.4},
  "schools": [
    {"name": "S0", "latitude": 41.616582445256775, "longitude": -93.69327820849288, "classes": [{"name": "C0", "students": 23, "accepts": ["2011", "2016", "2022"]}, {"name": "C1", "students": 28, "accepts": ["2022"]}, {"name": "C2", "students": 20, "accepts": ["2011", "2016", "2022"]}, {"name": "C3", "students": 34, "accepts": ["2011", "2016", "2022"]}, {"name": "C4", "students": 20, "accepts": ["2011", "2016", "2022"]}, {"name": "C5", "students": 34, "accepts": ["2022"]}], "books": [{"edition": "2011", "copies": 80}, {"edition": "2016", "copies": 42}, {"edition": "2022", "copies": 13}]},
    {"name": "S1", "latitude": 41.604968831855096, "longitude": -93.77631221310547, "classes": [{"name": "C0", "students": 26, "accepts": ["2016", "2022"]}, {"name": "C1", "students": 25, "accepts": ["2011", "2016", "2022"]}, {"name": "C2", "students": 34, "accepts": ["2011", "2016", "2022"]}, {"name": "C3", "students": 33, "accepts": ["2016", "2022"]}, {"name": "C4", "students": 32, "accepts": ["2016", "2022"]}, {"name": "C5", "students": 23, "accepts": ["2016", "2022"]}], "books": [{"edition": "2011", "copies": 100}, {"edition": "2016", "copies": 45}, {"edition": "2022", "copies": 89}]},
    {"name": "S2", "latitude": 41.71102367661722, "longitude": -93.79478563304257, "classes": [{"name": "C0", "students": 29, "accepts": ["2016", "2022"]}, {"name": "C1", "students": 27, "accepts": ["2011", "2016"]}, {"name": "C2", "students": 25, "accepts": ["2022"]}, {"name": "C3", "students": 30, "accepts": ["2016", "2022"]}, {"name": "C4", "students": 26, "accepts": ["2011", "2016", "2022"]}, {"name": "C5", "students": 27, "accepts": ["2011", "2016", "2022"]}], "books": [{"edition": "2011", "copies": 40}, {"edition": "2016", "copies": 46}, {"edition": "2022", "copies": 59}]},
    {"name": "S3", "latitude": 41.62501781685986, "longitude": -93.77650700903997, "classes": [{"name": "C0", "students": 28, "accepts": ["2016", "2022"]}, {"name": "C1", "students": 22, "accepts": ["2011", "2016", "2022"]}, {"name": "C2", "students": 34, "accepts": ["2011", "2016", "2022"]}, {"name": "C3", "students": 26, "accepts": ["2011", "2016", "2022"]}, {"name": "C4", "students": 21, "accepts": ["2016", "2022"]}, {"name": "C5", "students": 31, "accepts": ["2011", "2016"]}], "books": [{"edition": "2011", "copies": 83}, {"edition": "2016", "copies": 21}, {"edition": "2022", "copies": 49}]},
    {"name": "S4", "latitude": 41.66909786778033, "longitude": -93.68306389366951, "classes": [{"name": "C0", "students": 24, "accepts": ["2016", "2022"]}, {"name": "C1", "students": 22, "accepts": ["2022"]}, {"name": "C2", "students": 25, "accepts": ["2016", "2022"]}, {"name": "C3", "students": 34, "accepts": ["2016", "2022"]}, {"name": "C4", "students": 25, "accepts": ["2016", "2022"]}, {"name": "C5", "students": 32, "accepts": ["2011", "2016", "2022"]}], "books": [{"edition": "2011", "copies": 135}, {"edition": "2016", "copies": 44}, {"edition": "2022", "copies": 23}]},
    {"name": "S5", "latitude": 41.62507735018005, "longitude": -93.6576609503245, "classes": [{"name": "C0", "students": 20, "accepts": ["2016", "2022"]}, {"name": "C1", "students": 34, "accepts": ["2022"]}, {"name": "C2", "students": 21, "accepts": ["2016", "2022"]}, {"name": "C3", "students": 21, "accepts": ["2011", "2016", "2022"]}, {"name": "C4", "students": 27, "accepts": ["2011", "2016", "2022"]}, {"name": "C5", "students": 24, "accepts": ["2011", "2016", "2022"]}], "books": [{"edition": "2011", "copies": 55}, {"edition": "2016", "copies": 85}, {"edition": "2022", "copies": 49}]},
    {"name": "S6", "latitude": 41.608405888727546, "longitude": -93.78321074481632, "classes": [{"name": "C0", "students": 21, "accepts": ["2011", "2016"]}, {"name": "C1", "students": 27, "accepts": ["2011", "2016", "2022"]}, {"name": "C2", "students": 32, "accepts": ["2011", "2016"]}, {"name": "C3", "students": 27, "accepts": ["2022"]}, {"name": "C4", "students": 31, "accepts": ["2016", "2022"]}, {"name": "C5", "students": 30, "accepts": ["2011", "2016", "2022"]}], "books": [{"edition": "2011", "copies": 7}, {"edition": "2016", "copies": 89}, {"edition": "2022", "copies": 98}]},
    {"name": "S7", "latitude": 41.629522195091134, "longitude": -93.75683433357402, "classes": [{"name": "C0", "students": 34, "accepts": ["2022"]}, {"name": "C1", "students": 24, "accepts": ["2011", "2016"]}, {"name": "C2", "students": 27, "accepts": ["2016", "2022"]}, {"name": "C3", "students": 28, "accepts": ["2011", "2016", "2022"]}, {"name": "C4", "students": 32, "accepts": ["2016", "2022"]}, {"name": "C5", "students": 34, "accepts": ["2016", "2022"]}], "books": [{"edition": "2011", "copies": 65}, {"edition": "2016", "copies": 34}, {"edition": "2022", "copies": 38}]},
    {"name": "S8", "latitude": 41.54305552810694, "longitude": -93.54179761967312, "classes": [{"name": "C0", "students": 23, "accepts": ["2016", "2022"]}, {"name": "C1", "students": 28, "accepts": ["2016", "2022"]}, {"name": "C2", "students": 25, "accepts": ["2011", "2016", "2022"]}, {"name": "C3", "students": 30, "accepts": ["2011", "2016"]}, {"name": "C4", "students": 25, "accepts": ["2016", "2022"]}, {"name": "C5", "students": 25, "accepts": ["2011", "2016", "2022"]}], "books": [{"edition": "2011", "copies": 114}, {"edition": "2016", "copies": 55}, {"edition": "2022", "copies": 10}]},
    {"name": "S9", "latitude": 41.53037890679004, "longitude": -93.52171034785776, "classes": [{"name": "C0", "students": 31, "accepts": ["2011", "2016", "2022"]}, {"name": "C1", "students": 33, "accepts": ["2022"]}, {"name": "C2", "students": 29, "accepts": ["2016", "2022"]}, {"name": "C3", "students": 25, "accepts": ["2011", "2016", "2022"]}, {"name": "C4", "students": 25, "accepts": ["2011", "2016", "2022"]}, {"name": "C5", "students": 25, "accepts": ["2016", "2022"]}], "books": [{"edition": "2011", "copies": 60}, {"edition": "2016", "copies": 61}, {"edition": "2022", "copies": 56}]},
    {"name": "S10", "latitude": 41.639273497548935, "longitude": -93.6438948103144, "classes": [{"name": "C0", "students": 29, "accepts": ["2011", "2016", "2022"]}, {"name": "C1", "students": 21, "accepts": ["2011", "2016", "2022"]}, {"name": "C2", "students": 31, "accepts": ["2022"]}, {"name": "C3", "students": 27, "accepts": ["2011", "2016", "2022"]}, {"name": "C4", "students": 30, "accepts": ["2011", "2016", "2022"]}, {"name": "C5", "students": 29, "accepts": ["2011", "2016"]}], "books": [{"edition": "2011", "copies": 103}, {"edition": "2016", "copies": 51}, {"edition": "2022", "copies": 32}]},
    {"name": "S11", "latitude": 41.53247958190711, "longitude": -93.71809783274577, "classes": [{"name": "C0", "students": 21, "accepts": ["2011", "2016"]}, {"name": "C1", "students": 31, "accepts": ["2016", "2022"]}, {"name": "C2", "students": 29, "accepts": ["2011", "2016", "2022"]}, {"name": "C3", "students": 33, "accepts": ["2022"]}, {"name": "C4", "students": 30, "accepts": ["2016", "2022"]}, {"name": "C5", "students": 27, "accepts": ["2011", "2016"]}], "books": [{"edition": "2011", "copies": 118}, {"edition": "2016", "copies": 73}, {"edition": "2022", "copies": 48}]},
    {"name": "S12", "latitude": 41.72114980572845, "longitude": -93.7312048718584, "classes": [{"name": "C0", "students": 22, "accepts": ["2011", "2016", "2022"]}, {"name": "C1", "students": 27, "accepts": ["2022"]}, {"name": "C2", "students": 29, "accepts": ["2011", "2016", "2022"]}, {"name": "C3", "students": 21, "accepts": ["2011", "2016", "2022"]}, {"name": "C4", "students": 30, "accepts": ["2016", "2022"]}, {"name": "C5", "students": 23, "accepts": ["2022"]}], "books": [{"edition": "2011", "copies": 70}, {"edition": "2016", "copies": 64}, {"edition": "2022", "copies": 47}]},
    {"name": "S13", "latitude": 41.61693512945682, "longitude": -93.74867568589946, "classes": [{"name": "C0", "students": 22, "accepts": ["2011", "2016"]}, {"name": "C1", "students": 33, "accepts": ["2011", "2016", "2022"]}, {"name": "C2", "students": 25, "accepts": ["2016", "2022"]}, {"name": "C3", "students": 23, "accepts": ["2016", "2022"]}, {"name": "C4", "students": 31, "accepts": ["2011", "2016", "2022"]}, {"name": "C5", "students": 25, "accepts": ["2011", "2016"]}], "books": [{"edition": "2011", "copies": 11}, {"edition": "2016", "copies": 65}, {"edition": "2022", "copies": 60}]},
    {"name": "S14", "latitude": 41.614880706081166, "longitude": -93.79085236340174, "classes": [{"name": "C0", "students": 21, "accepts": ["2016", "2022"]}, {"name": "C1", "students": 24, "accepts": ["2016", "2022"]}, {"name": "C2", "students": 31, "accepts": ["2011", "2016", "2022"]}, {"name": "C3", "students": 30, "accepts": ["2011", "2016", "2022"]}, {"name": "C4", "students": 27, "accepts": ["2016", "2022"]}, {"name": "C5", "students": 26, "accepts": ["2022"]}], "books": [{"edition": "2011", "copies": 40}, {"edition": "2016", "copies": 60}, {"edition": "2022", "copies": 37}]}
  ]
}
