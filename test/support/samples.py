"""Makes up districts for the scripts, in the form of a district's file."""
import random

EDITIONS = {"2011": 3800, "2016": 6150, "2022": 9400}
TASTES = [["2022", "2016", "2011"]] * 4 + [["2022", "2016"]] * 3 + [["2016", "2011"]] * 2 + [["2022"]]


def make_district(seed, school_count, copies_per_student, freight=(0.40, 0.12), class_counts=(0, 16)):
    rng = random.Random(seed)
    schools = []
    for number in range(school_count):
        classes = [
            {"name": f"Room {room}", "students": rng.randint(18, 34), "accepts": rng.choice(TASTES)}
            for room in range(rng.randint(*class_counts))
        ]
        schools.append({
            "name": f"School {number}",
            "latitude": 41.5 + rng.random() * 0.3,
            "longitude": -93.8 + rng.random() * 0.4,
            "classes": classes,
            "books": [],
        })

    students = sum(class_["students"] for school in schools for class_ in school["classes"])
    shares = [(school, edition, rng.random()) for school in schools for edition in EDITIONS]
    scale = students * copies_per_student / sum(share for _, _, share in shares)
    for school, edition, share in shares:
        usable = int(share * scale)
        worn = rng.randint(0, usable)
        for condition, copies in ("good", usable - worn), ("worn", worn), ("damaged", rng.randint(0, 3)):
            school["books"].append({"edition": edition, "condition": condition, "copies": copies})

    return {
        "editions": [{"name": name, "price": cents / 100} for name, cents in EDITIONS.items()],
        "freight": {"per_copy": freight[0], "per_copy_mile": freight[1]},
        "schools": schools,
    }


def with_one_edition(district):
    """The old plan for this is always valid, even though it ships and buys books."""
    for school in district["schools"]:
        for stack in school["books"]:
            stack["edition"] = "2016"
        for class_ in school["classes"]:
            class_["accepts"] = ["2016"]
    return district


def with_trips(district, per_trip=25, per_trip_mile=1.40):
    return {**district, "freight": {**district["freight"], "per_trip": per_trip, "per_trip_mile": per_trip_mile}}


def with_teachers(district, seed=0):
    """Most classes have one of a few teachers at their school, who have about three each."""
    rng = random.Random(seed)
    for school in district["schools"]:
        for class_ in school["classes"]:
            if rng.random() < 0.9:
                class_["teacher"] = f"Teacher {rng.randint(0, len(school['classes']) // 4)}"
    return district


def settled(district):
    """Every school has just the books for one hidden choice of editions."""
    rng = random.Random(0)
    for school in district["schools"]:
        school["books"] = [
            {"edition": rng.choice(class_["accepts"]), "condition": "good", "copies": class_["students"]}
            for class_ in school["classes"]
        ]
    return district


def with_one_more_student(district):
    district["schools"][0]["classes"][0]["students"] += 1
    return district


def school(name, latitude, longitude, books, sizes):
    return {
        "name": name,
        "latitude": latitude,
        "longitude": longitude,
        "books": [{"edition": edition, "copies": copies} for edition, copies in books],
        "classes": [{"name": f"P{at}", "students": size, "accepts": list(EDITIONS)} for at, size in enumerate(sizes)],
    }


def exact_fits(count, *others):
    """`count` schools that have just the books for their 8 classes, and then the others."""
    schools = []
    for at in range(count):
        sizes = [20 + (7 * at + 3 * room) % 13 for room in range(8)]
        books = zip(list(EDITIONS) * 3, sizes)
        schools.append(school(f"S{at}", 41 + at % 32 / 50, -94 + at // 32 / 50, books, sizes))
    return {**make_district(0, 1, 1), "schools": schools + list(others)}


def with_few_choices(district, count):
    """Only the first `count` classes have a choice of editions."""
    classes = [class_ for school in district["schools"] for class_ in school["classes"]]
    for position, class_ in enumerate(classes):
        class_["accepts"] = list(EDITIONS) if position < count else [list(EDITIONS)[position % 3]]
    return district


def with_plenty(district):
    """Every school has enough of every edition for all of its classes."""
    for school in district["schools"]:
        students = sum(class_["students"] for class_ in school["classes"])
        school["books"] = [{"edition": edition, "condition": "good", "copies": students} for edition in EDITIONS]
    return district
