"""Walks functions for one class, and turns each into a routine for each thing that it may be given."""
from dataclasses import replace

import stet

from .call_graph import CallGraph
from .classes import FUNCTION_CACHES, Class, Function
from .hosts import Host
from .sightings import Sightings
from .syntax import definition_of
from .values import TYPE, UNKNOWN, Constant, Method, Owner, Slot, Value, any_of, callable_value, constant_of
from .versions import Versions


def _left_behind_by(walker, bound):
    """Returns the parts that a closure's walk has added to each of the variables around it."""
    added = {name: walker.locals.get(name).parts - bound[name].parts for name in bound}
    return {name: parts for name, parts in added.items() if parts and name not in walker.function.local_names}


class Tracer:
    """A subclass chooses the functions to start from, and has a `walker_class`, `add_callbacks` and `add_gap`."""

    def __init__(self, family, figures, neighbors, draft):
        self.family = family
        self.figures = figures
        self.neighbors = neighbors
        self.draft = draft  # Two tracers may share this. Each has its own of all that follows.
        self.call_graph = CallGraph()
        self.sightings = Sightings(figures)
        self.versions = Versions()
        self._positions = {}  # of the routines, by what each was walked with
        self._nested = {}  # the closures' Functions, by their nodes

    def figure_of(self, function):
        return next((figure for figure in self.figures if figure.decorated is function), None)

    def class_value(self, module, node):
        """Returns the Value of the class in the files that a name means, or else None."""
        project, lineage = self.family.project, self.family.lineage
        if not isinstance(cls := project.resolve(module, node), Class):
            return None
        return Value(Owner(False, lineage.index(cls)) if cls in lineage else Host(project.family_of(cls), False))

    def global_value(self, module, node):
        if cls := self.class_value(module, node):
            return cls
        if figure := self._cached_by(self.family.project.resolve(module, node)):
            return callable_value(Method(figure.decorated, TYPE.exactly))
        # A switch such as DEBUG may be set either way, so only names are taken as known.
        value = constant_of(module.constants.get(node.id))
        return UNKNOWN if isinstance(value.exactly, Constant) and not isinstance(value.exactly.value, str) else value

    def _cached_by(self, function):
        """Returns the figure that a member gets from a module's function which has a cache of its own."""
        is_cache = function and not FUNCTION_CACHES.isdisjoint(function.decorators)
        return is_cache and next((f for f in self.figures if f.decorated and f.decorated.node is function.node), None)

    def nested_function(self, node, outer):
        if node not in self._nested:
            definition = definition_of(node) or node
            self._nested[node] = Function(definition, outer.module, outer.owner, outer=outer.outer or outer)
        return self._nested[node]

    def routine(self, function, bound, walker_class=None, statements=None, is_entry=False):
        """Returns the position of the function's routine. A function has a routine for each set of
        things that are known about its arguments. `statements` are a part of its body to use instead."""
        walker_class, statements = walker_class or self.walker_class, statements or function.node.body
        is_entry = is_entry and function.is_generator
        key = function, tuple(bound.items()), walker_class, tuple(statements), is_entry, self.versions.generation
        if key in self._positions:
            return self._positions[key]

        self._positions[key] = position = self.draft.routines.reserve()
        self.call_graph.note_walk(function, position)
        walker = walker_class(self, function, bound)
        walker.is_entry = is_entry
        if (figure := self.figure_of(function)) and len(function.parameters) == 1:
            # The function only runs when its one answer is missing.
            walker.act(function.node, stet.Action.finds_empty(figure.index))
        walker.run(statements)

        # A function may also run off its end, so what it returns is never sure to be a constant.
        result = any_of(walker.results)
        result = result if isinstance(result.exactly, (Owner, Slot)) else replace(result, exactly=None)
        last_line = stet.Place(function.module.file, function.node.end_lineno)
        routine = stet.Routine(function.name, walker.place(function.node), last_line, walker.steps)
        self.draft.routines.finish(position, routine, result, function.outer and _left_behind_by(walker, bound))
        return position

    def entry_routine(self, function, bound):
        with self.versions.new_entry():
            return self.routine(function, bound, is_entry=True)

    def calls(self):
        """Returns each function that's been walked, with the variables that it started with."""
        return [(function, dict(bound)) for function, bound, *_ in self._positions]

    def abandon_walks(self):
        """Forgets the walks that an exception has cut short, so that no later call is given their routines."""
        self._positions = {}
        self.call_graph.abandon_calls()
