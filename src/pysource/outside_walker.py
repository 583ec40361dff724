"""Follows an object through code that's outside its class, and on into the class's own methods."""
import ast
import copy

from stet import Ingredient

from .holding import HoldingWalker
from .hosts import Host
from .syntax import walk
from .values import SELF, UNKNOWN, Method, Owner


class OutsideWalker(HoldingWalker):
    """Each walk is by one of its two subclasses, which differ in who answers for what the code does."""

    def follows(self, function):
        return not function.is_property

    def call_on_object(self, node, name, receiver, arguments, keywords, is_used):
        if name == "super" and not isinstance(self.receiver().exactly, (Owner, Host)):
            return UNKNOWN
        return super().call_on_object(node, name, receiver, arguments, keywords, is_used)

    def is_in_constructor(self):
        return super().is_in_constructor() and self.locals.get(self.function.receiver) == SELF

    def as_in_class(self, node):
        node = copy.deepcopy(node)
        for each in walk(node):
            if isinstance(each, ast.Name):
                each.id = "self" if self.locals.get(each.id) == SELF else {"self": "other"}.get(each.id, each.id)
        return node

    def walker_for(self, function, bound, closure):
        is_on_object = not function.is_private and bound.get(function.receiver) == SELF
        if is_on_object and self.tracer.own.is_method(function):
            return PublicMethodWalker
        # A caller's closure is the caller's to answer for, wherever it's called.
        is_in_method = (closure.maker if closure else type(self)) is PublicMethodWalker
        return PublicMethodWalker if is_in_method else CallerWalker


class CallerWalker(OutsideWalker):
    """Walks the code that the function which is being checked answers for."""

    def attribute(self, node, base, name, is_read=True):
        """A variable that's only sometimes the object may still use one of its figures."""
        function = "" in base.doubts() and self.tracer.family.lookup(name)
        if function and (self.tracer.figure_of(function) or not function.is_private):
            with self.optional():
                self.call_method(node, Method(function, SELF.exactly), [], {None: UNKNOWN})
        return super().attribute(node, base, name, is_read)


class PublicMethodWalker(OutsideWalker):
    """Walks the code that runs inside one of the class's public methods, which is judged in its class."""

    def change(self, node, ingredient):
        """A public method answers for its own changes, but it can't know that it was passed one of the fields."""
        judged = self.tracer.own.sightings.changes_at(node)
        if ingredient not in judged and Ingredient.any_field not in judged:
            super().change(node, ingredient)
