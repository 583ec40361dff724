"""Describes one class: its figures, and the routines that work them out."""
from dataclasses import replace

import stet

from .call_graph import CallGraph
from .classes import FUNCTION_CACHES, ROLES, Class, Function
from .gaps import gaps_in
from .hosts import Host, HostWalker
from .sightings import Sightings
from .syntax import definition_of, local_names
from .values import (
    TYPE, UNKNOWN, Closure, Constant, Method, Owner, Slot, Value, any_of, callable_value, constant_of, from_outside,
)
from .versions import Versions


def _left_behind_by(walker, bound):
    """Returns the parts that a closure's walk has added to each of the variables around it."""
    added = {name: walker.locals.get(name).parts - bound[name].parts for name in bound}
    own = local_names(walker.function.node)
    return {name: parts for name, parts in added.items() if parts and name not in own}


def _name_of(function, role):
    return function.name if role == "get" else f"{function.name} ({role})"


class Tracer:
    walker_class = HostWalker

    def __init__(self, family, figures, neighbors, usages, draft):
        self.usages = usages
        self.neighbors = neighbors
        self.family = family
        self.figures = figures
        self.draft = draft
        self.versions = Versions()
        self.call_graph = CallGraph()
        self.sightings = Sightings(figures)
        self._positions = {}
        self._methods = {}
        self._nested = {}
        self._gaps = gaps_in(family, figures)

    def figure_of(self, function):
        return next((figure for figure in self.figures if figure.decorated is function), None)

    def class_value(self, module, node):
        """Returns the Value of the class in the files that a name means, or else None."""
        project, lineage = self.family.project, self.family.lineage
        if not isinstance(cls := project.resolve(module, node), Class):
            return None
        return Value(Owner(False, lineage.index(cls)) if cls in lineage else Host(project.family_of(cls), False))

    def global_value(self, module, node):
        if cls := self.class_value(module, node):
            return cls
        if figure := self._cached_by(self.family.project.resolve(module, node)):
            return callable_value(Method(figure.decorated, TYPE.exactly))
        # A switch such as DEBUG may be set either way, so only names are taken as known.
        value = constant_of(module.constants.get(node.id))
        return UNKNOWN if isinstance(value.exactly, Constant) and not isinstance(value.exactly.value, str) else value

    def _cached_by(self, function):
        """Returns the figure that a member gets from a module's function which has a cache of its own."""
        is_cache = function and not FUNCTION_CACHES.isdisjoint(function.decorators)
        return is_cache and next((f for f in self.figures if f.decorated and f.decorated.node is function.node), None)

    def nested_function(self, node, outer):
        if node not in self._nested:
            definition = definition_of(node) or node
            self._nested[node] = Function(definition, outer.module, outer.owner, outer=outer.outer or outer)
        return self._nested[node]

    def routine(self, function, bound, statements=None, is_entry=False):
        """Returns the position of the function's routine. A function has a routine for each set of
        things that are known about its arguments. `statements` are a part of its body to use instead."""
        statements = statements or function.node.body
        is_entry = is_entry and function.is_generator
        key = function, tuple(bound.items()), tuple(statements), is_entry, self.versions.generation
        if key in self._positions:
            return self._positions[key]

        self._positions[key] = position = self.draft.routines.reserve()
        self.call_graph.note_walk(function, position)
        walker = self.walker_class(self, function, bound)
        walker.is_entry = is_entry
        if (figure := self.figure_of(function)) and len(function.parameters) == 1:
            # The function only runs when its one answer is missing.
            walker.act(function.node, stet.Action.finds_empty(figure.index))
        walker.run(statements)

        # A function may also run off its end, so what it returns is never sure to be a constant.
        result = any_of(walker.results)
        result = result if isinstance(result.exactly, (Owner, Slot)) else replace(result, exactly=None)
        last_line = stet.Place(function.module.file, function.node.end_lineno)
        routine = stet.Routine(function.name, walker.place(function.node), last_line, walker.steps)
        self.draft.routines.finish(position, routine, result, function.outer and _left_behind_by(walker, bound))
        return position

    def entry_routine(self, function, bound):
        """A callback is come upon in the middle of some other walk, but it's only walked once."""
        with self.versions.settling(False):
            return self.routine(function, bound, is_entry=True)

    def _routine_for_inputs(self, function, nodes):
        """Returns the position of a routine that takes any one of the steps which were taken at these nodes."""
        place = stet.Place(function.module.file, function.node.lineno)
        choice = stet.Step.choice([[], *([step] for step in self.sightings.steps_under(nodes))])
        return self.draft.routines.add(stet.Routine(function.name, place, place, [choice]))

    def add_gap(self, place, text):
        self._gaps.append(stet.Gap(place, text))

    def add_callbacks(self, value):
        """What's kept as a callback may be called at any time, so it's checked on its own."""
        for callee in value.callees():
            function = callee.function
            if isinstance(callee, Closure):
                self._add_method(function, f"{function.name} in {function.outer.name}", callee.from_outside())
            elif isinstance(callee.owner, Owner):
                self._add_method(function, function.name, from_outside(function))

    def _add_method(self, function, name, bound):
        if function not in self._methods:
            self._methods[function] = None
            routine = self.entry_routine(function, bound)
            usage = self.usages.of_code(self, function)
            self._methods[function] = stet.Method(name, routine, usage, function.is_constructor, False)
            self.add_callbacks(self.draft.routines[routine].result)

    def is_method(self, function):
        return function in self._methods

    def calls(self):
        """Returns each function that's been walked, with the variables that it started with."""
        return [(function, dict(bound)) for function, bound, *_ in self._positions]

    def methods(self):
        """Returns the methods that outside code calls. A private one that the class itself calls
        is left out, since its callers may do its clearing."""
        wrapped = {function for cls in self.family.lineage for function in cls.wrapped if function.is_private}
        members = {function: role for (_, role), function in self.family.members.items() if function not in wrapped}
        mentioned = {n.attr for f in members for n in f.attributes}
        # Callers come first, so that their helpers have been followed by the time they come up.
        for function in sorted(members, key=lambda f: (f.is_private, f.name in mentioned)):
            if not function.is_private or not self.call_graph.has_walked(function) or self.figure_of(function):
                self._add_method(function, _name_of(function, members[function]), from_outside(function))
        return [self._methods[function] for function in sorted(self._methods, key=self._order_of)]

    def _order_of(self, function):
        lineage = self.family.lineage
        return -lineage.index(function.owner) if function.owner in lineage else 1, function.node.lineno

    def _callees(self):
        """Yields the members that lead to a clearing. The methods have to have been walked."""
        for (name, role), member in sorted(self.family.members.items(), key=lambda each: self._order_of(each[1])):
            if routines := self.call_graph.routines_that_clear_for(member):
                callers = self.usages.of_callers((name, role if role in ROLES else "get"))
                yield stet.Callee(_name_of(member, role), routines, callers)

    def _describe_figure(self, figure):
        routines = [self.routine(each, from_outside(each), statements) for each, statements in figure.calculations]
        routines += [self._routine_for_inputs(*each) for each in figure.inputs]
        usages = [self.usages.of_code(self, *each) for each in figure.calculations + figure.inputs]
        return stet.Figure(figure.name, figure.kept_by, routines + self.draft.flag_readers_of(figure), usages)

    def describe(self):
        return self.describe_with(self.methods() if self.figures else [])

    def describe_with(self, methods, unchecked=()):
        figures = [self._describe_figure(figure) for figure in self.figures]
        cls = self.family.lineage[0]
        place = stet.Place(cls.module.file, cls.node.lineno)
        callees = list(self._callees()) if self.call_graph.has_clearers() else []
        return stet.Class(
            cls.name, place, figures, methods, callees, self.draft.routines.describe(), self.draft.joint_clearings(),
            self._gaps, list(unchecked), self.draft.marks_for(self.figures),
        )
