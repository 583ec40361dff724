"""Recognizes the values that a class remembers."""
from dataclasses import dataclass

from .classes import PROPERTY_CACHES, Function
from .values import Slot

# These keep their answers with the function, until its cache_clear is called.
FUNCTION_CACHES = {"cache", "lru_cache", "alru_cache"}


@dataclass(eq=False)
class Figure:
    name: str
    kept_by: str
    slot: Slot | None  # where it's stored, or None if it's kept with the function
    decorated: Function | None = None
    index: int = 0  # its position among the class's figures


def find_figures(cls):
    figures = [figure for function in cls.members.values() for figure in _decorated(function)]
    for index, figure in enumerate(figures):
        figure.index = index
    return figures


def _decorated(function):
    for name in function.decorators:
        if name in PROPERTY_CACHES | FUNCTION_CACHES:
            slot = Slot(function.name) if name in PROPERTY_CACHES else None
            return [Figure(function.name, f"@{name}", slot, function)]
    return []
