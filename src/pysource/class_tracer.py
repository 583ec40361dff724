"""Describes one class: its figures, its methods and the routines behind them."""
import stet

from .classes import ROLES
from .draft import Draft
from .gaps import gaps_in
from .hosts import HostWalker
from .tracer import Tracer
from .values import Closure, Owner, from_outside


def _name_of(function, role):
    return function.name if role == "get" else f"{function.name} ({role})"


class ClassTracer(Tracer):
    walker_class = HostWalker

    def __init__(self, family, figures, neighbors, usages):
        super().__init__(family, figures, neighbors, Draft())
        self.usages = usages
        self._methods = {}  # by the function, the stet.Method of each one that's checked on its own
        self._gaps = gaps_in(family, figures)

    def add_gap(self, place, text):
        self._gaps.append(stet.Gap(place, text))

    def add_callbacks(self, value):
        """What's kept as a callback may be called at any time, so it's checked on its own."""
        for callee in value.callees():
            function = callee.function
            if isinstance(callee, Closure):
                self._add_method(function, f"{function.name} in {function.outer.name}", callee.from_outside())
            elif isinstance(callee.owner, Owner):
                self._add_method(function, function.name, from_outside(function))

    def _add_method(self, function, name, bound):
        if function not in self._methods:
            self._methods[function] = None
            routine = self.entry_routine(function, bound)
            usage = self.usages.of_code(self, function)
            self._methods[function] = stet.Method(name, routine, usage, function.is_constructor, False)
            self.add_callbacks(self.draft.routines[routine].result)

    def is_method(self, function):
        return function in self._methods

    def methods(self):
        """Returns the methods that outside code calls. A private one that the class itself calls
        is left out, since its callers may do its clearing."""
        wrapped = {function for cls in self.family.lineage for function in cls.wrapped if function.is_private}
        members = {function: role for (_, role), function in self.family.members.items() if function not in wrapped}
        mentioned = {n.attr for f in members for n in f.attributes}
        # Callers come first, so that their helpers have been followed by the time they come up.
        for function in sorted(members, key=lambda f: (f.is_private, f.name in mentioned)):
            if not function.is_private or not self.call_graph.has_walked(function) or self.figure_of(function):
                self._add_method(function, _name_of(function, members[function]), from_outside(function))
        return [self._methods[function] for function in sorted(self._methods, key=self._order_of)]

    def _order_of(self, function):
        lineage = self.family.lineage
        return -lineage.index(function.owner) if function.owner in lineage else 1, function.node.lineno

    def _callees(self):
        """Yields the members that lead to a clearing. The methods have to have been walked."""
        for (name, role), member in sorted(self.family.members.items(), key=lambda each: self._order_of(each[1])):
            if routines := self.call_graph.routines_that_clear_for(member):
                callers = self.usages.of_callers((name, role if role in ROLES else "get"))
                yield stet.Callee(_name_of(member, role), routines, callers)

    def _routine_for_inputs(self, function, nodes):
        """Returns the position of a routine that takes any one of the steps which were taken at these nodes."""
        place = stet.Place(function.module.file, function.node.lineno)
        choice = stet.Step.choice([[], *([step] for step in self.sightings.steps_under(nodes))])
        return self.draft.routines.add(stet.Routine(function.name, place, place, [choice]))

    def _describe_figure(self, figure):
        routines = [self.routine(each, from_outside(each), statements=part) for each, part in figure.calculations]
        routines += [self._routine_for_inputs(*each) for each in figure.inputs]
        usages = [self.usages.of_code(self, *each) for each in figure.calculations + figure.inputs]
        return stet.Figure(figure.name, figure.kept_by, routines + self.draft.flag_readers_of(figure), usages)

    def describe(self):
        return self.describe_with(self.methods() if self.figures else [])

    def describe_with(self, methods, unchecked=()):
        figures = [self._describe_figure(figure) for figure in self.figures]
        cls = self.family.lineage[0]
        place = stet.Place(cls.module.file, cls.node.lineno)
        callees = list(self._callees()) if self.call_graph.has_clearers() else []
        return stet.Class(
            cls.name, place, figures, methods, callees, self.draft.routines.describe(), self.draft.joint_clearings(),
            self._gaps, list(unchecked), self.draft.marks_for(self.figures),
        )
