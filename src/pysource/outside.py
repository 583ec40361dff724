"""Checks each function that has a known name for an object, as if it were a method of that object's class."""
import stet

from .calls import Walker
from .known import functions_of, known_names
from .tracer import Tracer
from .values import SELF, UNKNOWN


class OutsideTracer(Tracer):
    """Adds routines to those of the class's own tracer. What it learns on the way is kept apart, so that the
    class's own methods are judged as they are without it."""

    def __init__(self, own):
        super().__init__(own.family, own.figures, own.neighbors, own.usages)
        self.own = own
        self.new_label, self.results, self._routines = own.new_label, own.results, own._routines
        # Outside code may also clear several figures at once, or reset a flag.
        self.cleared_at, self._flag_readers = own.cleared_at, own._flag_readers
        self.checks = []

    def add_callbacks(self, value):
        pass

    def check(self, known):
        function = known.function
        walker = Walker(self, function, dict.fromkeys(function.parameters, UNKNOWN) | {known.name: SELF})
        walker.is_entry = True
        walker.run(function.node.body)
        routine = self.add_routine(str(known), function, walker.steps)
        self.checks.append(stet.Method(str(known), routine, self.usages.of_nothing(), False, True))

    def add_routine(self, name, function, steps):
        file, node = function.module.file, function.node
        self._routines.append(stet.Routine(name, stet.Place(file, node.lineno), stet.Place(file, node.end_lineno), steps))
        self.results.append(UNKNOWN)
        return len(self._routines) - 1


def with_outside_checks(classes, project, reporting):
    """`classes` has each class's description, by its Tracer. `reporting` surrounds the work on a function."""
    tracers = {own: OutsideTracer(own) for own in classes if own.figures}
    for function in functions_of(project):
        with reporting(function.module.file, function.node.lineno):
            for known in known_names(function, project):
                for tracer in tracers.values():
                    if known.may_hold(tracer.family):
                        tracer.check(known)
    return classes | {own: own.describe_with(classes[own].methods + each.checks) for own, each in tracers.items()}
