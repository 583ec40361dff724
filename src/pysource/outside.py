"""Checks each function that has a known name for an object, as if it were a method of that object's class."""
import stet

from .known import functions_of, known_names, name_of_check, position_of
from .outside_walker import JUDGED, OutsideWalker
from .tracer import Tracer
from .values import SELF, UNKNOWN, Closure, any_of, from_outside


class OutsideTracer(Tracer):
    """Adds routines to those of the class's own tracer. What it learns on the way is kept apart, so that the
    class's own methods are judged as they are without it."""
    walker_class = OutsideWalker

    def __init__(self, own):
        super().__init__(own.family, own.figures, own.neighbors, own.usages)
        self.own = own
        self.new_label, self.results, self._routines = own.new_label, own.results, own._routines
        # Outside code may also clear several figures at once, or reset a flag.
        self.cleared_at, self._flag_readers = own.cleared_at, own._flag_readers
        self._checks = []  # pairs of a Function and a stet.Method
        self._callbacks = set()

    def routine(self, function, bound, statements=None, is_entry=False):
        if self.figure_of(function) and bound == from_outside(function):
            return self.own.routine(function, bound)
        return super().routine(function, bound, statements, is_entry)

    def add_callbacks(self, value):
        for callee in value.callees():
            function = callee.function
            if not isinstance(callee, Closure):
                if not self.own.is_method(function):
                    self._add_callback(function, function.name, from_outside(function))
            elif JUDGED not in callee.scope.values:
                bound = callee.from_outside()
                names = [name for name, each in bound.items() if each.parts or each.callables]
                if name := min(names, key=lambda each: bound[each] != SELF, default=None):
                    self._add_callback(function, f"{function.name} in {name_of_check(function.outer, name)}", bound)

    def _add_callback(self, function, name, bound):
        if (function, name) not in self._callbacks:
            self._callbacks.add((function, name))
            self._add_check(function, name, self.routine(function, bound, is_entry=True))

    def add_gap(self, place, text):
        """What can't be followed is only listed for the class's own methods."""

    def check(self, known):
        function = known.function
        walker = OutsideWalker(self, function, dict.fromkeys(function.parameters, UNKNOWN) | {known.name: SELF})
        walker.is_entry = True
        walker.run(function.node.body)
        last_line = stet.Place(function.module.file, function.node.end_lineno)
        self._routines.append(stet.Routine(str(known), walker.place(function.node), last_line, walker.steps))
        self.results.append(any_of(walker.results))
        self._add_check(function, str(known), len(self._routines) - 1)

    def _add_check(self, function, name, routine):
        self._checks.append((function, stet.Method(name, routine, self.usages.of_nothing(), False, True)))
        self.add_callbacks(self.results[routine])

    def checks(self):
        return [check for _, check in sorted(self._checks, key=lambda each: position_of(each[0]))]


def with_outside_checks(classes, project, reporting):
    """`classes` has each class's description, by its Tracer. `reporting` surrounds the work on a function."""
    tracers = {own: OutsideTracer(own) for own in classes if own.figures}
    for function in functions_of(project):
        with reporting(function.module.file, function.node.lineno):
            for known in known_names(function, project):
                for tracer in tracers.values():
                    if known.may_hold(tracer.family):
                        tracer.check(known)
    return classes | {own: own.describe_with(classes[own].methods + each.checks()) for own, each in tracers.items()}
