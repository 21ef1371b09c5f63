"""The district's old textbook module. It knows schools and editions by name, and money in cents."""
import math
from collections import Counter

USABLE_CONDITIONS = {"good", "worn"}
EARTH_RADIUS_MILES = 3958.8


def count_usable(stacks):
    """Totals (school, edition, condition, copies) rows by (school, edition), without damaged books."""
    usable = Counter()
    for school, edition, condition, copies in stacks:
        if condition in USABLE_CONDITIONS:
            usable[school, edition] += copies
    return usable


def miles_between(here, there):
    """The great-circle distance between two (latitude, longitude) places."""
    latitude1, longitude1, latitude2, longitude2 = map(math.radians, (*here, *there))
    haversine = (
        math.sin((latitude2 - latitude1) / 2) ** 2
        + math.cos(latitude1) * math.cos(latitude2) * math.sin((longitude2 - longitude1) / 2) ** 2
    )
    # On opposite sides of the earth, rounding can take it just past 1.
    return 2 * EARTH_RADIUS_MILES * math.asin(math.sqrt(min(haversine, 1.0)))


def price_transfers(places, per_copy, per_copy_mile):
    """What it costs to send one copy, by (sender, receiver). Mileage is rounded up to a cent."""
    return {
        (sender, receiver): (
            0 if sender == receiver else per_copy + math.ceil(per_copy_mile * miles_between(here, there))
        )
        for sender, here in places.items()
        for receiver, there in places.items()
    }
