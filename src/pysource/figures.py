"""Recognizes the values that a class remembers."""
from dataclasses import dataclass

from .classes import PROPERTY_CACHES, Function

# These keep their answers with the function, until its cache_clear is called.
FUNCTION_CACHES = {"cache", "lru_cache", "alru_cache"}


@dataclass(eq=False)
class Figure:
    name: str
    kept_by: str
    decorated: Function | None = None
    index: int = 0  # its position among the class's figures


def find_figures(cls):
    figures = [figure for function in cls.members.values() for figure in _decorated(function)]
    for index, figure in enumerate(figures):
        figure.index = index
    return figures


def _decorated(function):
    for name in function.decorators:
        if name in PROPERTY_CACHES | FUNCTION_CACHES:
            return [Figure(function.name, f"@{name}", function)]
    return []
