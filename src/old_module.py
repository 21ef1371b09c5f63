"""Answers old_module.stet's port. Stet knows things by position, and the old module by name."""
import textbooks
from stet import Delivery, Source


def cents(dollars):
    return int(dollars * 100)


def usable_by_name(inventory):
    return textbooks.count_usable(
        (school.name, stack.edition, stack.condition.value, stack.copies)
        for school in inventory.schools
        for stack in school.books
    )


def transfer_prices_by_name(inventory):
    places = {school.name: (school.latitude, school.longitude) for school in inventory.schools}
    freight = inventory.freight
    return textbooks.price_transfers(places, cents(freight.per_copy), cents(freight.per_copy_mile))


def count_usable(inventory):
    usable = usable_by_name(inventory)
    return [[usable[school.name, edition.name] for edition in inventory.editions] for school in inventory.schools]


def price_transfers(inventory):
    prices = transfer_prices_by_name(inventory)
    return [[prices[sender.name, receiver.name] for receiver in inventory.schools] for sender in inventory.schools]


def fill_shortages(inventory):
    classes = [
        (school.name, class_.students, class_.accepts) for school in inventory.schools for class_ in school.classes
    ]
    rows = textbooks.fill_shortages(classes, usable_by_name(inventory), transfer_prices_by_name(inventory))

    editions = {edition.name: position for position, edition in enumerate(inventory.editions)}
    sources = {school.name: Source.school(position) for position, school in enumerate(inventory.schools)}
    sources[None] = Source.bought
    return [Delivery(class_, editions[edition], sources[school], copies) for class_, edition, school, copies in rows]
