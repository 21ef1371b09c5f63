"""The district's old textbook module. It knows schools and editions by name, and money in cents."""
import math
from collections import Counter

USABLE_CONDITIONS = {"good", "worn"}
EARTH_RADIUS_MILES = 3958.8


def count_usable(stacks):
    """Totals (school, edition, condition, copies) rows by (school, edition), without damaged books."""
    usable = Counter()
    for school, edition, condition, copies in stacks:
        if condition in USABLE_CONDITIONS:
            usable[school, edition] += copies
    return usable


def miles_between(here, there):
    """The great-circle distance between two (latitude, longitude) places."""
    latitude1, longitude1, latitude2, longitude2 = map(math.radians, (*here, *there))
    haversine = (
        math.sin((latitude2 - latitude1) / 2) ** 2
        + math.cos(latitude1) * math.cos(latitude2) * math.sin((longitude2 - longitude1) / 2) ** 2
    )
    # On opposite sides of the earth, rounding can take it just past 1.
    return 2 * EARTH_RADIUS_MILES * math.asin(math.sqrt(min(haversine, 1.0)))


def price_transfers(places, per_copy, per_copy_mile):
    """What it costs to send one copy, by (sender, receiver). Mileage is rounded up to a cent."""
    return {
        (sender, receiver): (
            0 if sender == receiver else per_copy + math.ceil(per_copy_mile * miles_between(here, there))
        )
        for sender, here in places.items()
        for receiver, there in places.items()
    }


def fill_shortages(classes, usable, transfer_prices):
    """Finds books for (school, students, accepted editions) classes, the largest shortage first.

    Returns (class's position, edition, school, copies) rows, where the school is None for a purchase.
    It buys only when the district has no spares at all, so a class may get a mix of editions, or one
    that its teacher doesn't accept.
    """
    spares = Counter(usable)
    shortages = [students for _, students, _ in classes]
    wanted_editions = []
    rows = []

    def hand_out(position, school, edition):
        copies = min(shortages[position], spares[school, edition])
        if copies:
            spares[school, edition] -= copies
            shortages[position] -= copies
            rows.append((position, edition, school, copies))

    # Each class starts with the accepted edition that its own school has most of.
    for position, (school, _, accepted) in enumerate(classes):
        wanted = max(accepted, key=lambda edition: spares[school, edition])
        wanted_editions.append(wanted)
        hand_out(position, school, wanted)

    for position in sorted(range(len(classes)), key=lambda position: -shortages[position]):
        if not shortages[position]:
            break
        school, wanted = classes[position][0], wanted_editions[position]
        shelves = [shelf for shelf, copies in spares.items() if copies]
        shelves.sort(key=lambda shelf: (shelf[1] != wanted, transfer_prices[shelf[0], school]))
        for sender, edition in shelves:
            hand_out(position, sender, edition)
        if shortages[position]:
            rows.append((position, wanted, None, shortages[position]))
    return rows
