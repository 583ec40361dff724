"""Recognizes the values that a class remembers."""
from dataclasses import dataclass

from .classes import Function

# These keep the answer in the object's __dict__, under the method's name.
PROPERTY_CACHES = {
    "cached_property", "threaded_cached_property", "lazy_property", "lazyproperty",
    "memoized_property", "reify",
}
# These keep their answers with the function, until its cache_clear is called.
FUNCTION_CACHES = {"cache", "lru_cache", "alru_cache"}


@dataclass(eq=False)
class Figure:
    name: str
    kept_by: str
    decorated: Function | None = None


def find_figures(cls):
    return [figure for function in cls.members.values() for figure in _decorated(function)]


def _decorated(function):
    for name in function.decorators:
        if name in PROPERTY_CACHES | FUNCTION_CACHES:
            return [Figure(function.name, f"@{name}", function)]
    return []
