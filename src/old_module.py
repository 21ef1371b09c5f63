"""Answers old_module.stet's port. Stet knows things by position, and the old module by name."""
import textbooks
from stet import Delivery, Source


def cents(dollars):
    return int(dollars * 100)


def usable_by_name(inventory):
    return textbooks.count_usable(
        (school.name, stack.edition, stack.condition.value, stack.copies)
        for school in inventory.schools
        for stack in school.books
    )


def prices_by_name(inventory, flat_rate, mile_rate):
    places = {school.name: (school.latitude, school.longitude) for school in inventory.schools}
    return textbooks.price_transfers(places, cents(flat_rate), cents(mile_rate))


def transfer_prices_by_name(inventory):
    return prices_by_name(inventory, inventory.freight.per_copy, inventory.freight.per_copy_mile)


def by_position(inventory, prices):
    return [[prices[sender.name, receiver.name] for receiver in inventory.schools] for sender in inventory.schools]


def count_usable(inventory):
    usable = usable_by_name(inventory)
    return [[usable[school.name, edition.name] for edition in inventory.editions] for school in inventory.schools]


def price_transfers(inventory):
    return by_position(inventory, transfer_prices_by_name(inventory))


def price_trips(inventory):
    """The old module knows nothing of trips, but their charges follow its formula for a copy."""
    freight = inventory.freight
    return by_position(inventory, prices_by_name(inventory, freight.per_trip, freight.per_trip_mile))


def fill_shortages(inventory):
    classes = [
        (school.name, class_.students, class_.accepts) for school in inventory.schools for class_ in school.classes
    ]
    rows = textbooks.fill_shortages(classes, usable_by_name(inventory), transfer_prices_by_name(inventory))

    editions = {edition.name: position for position, edition in enumerate(inventory.editions)}
    sources = {school.name: Source.school(position) for position, school in enumerate(inventory.schools)}
    sources[None] = Source.bought
    return [Delivery(class_, editions[edition], sources[school], copies) for class_, edition, school, copies in rows]
