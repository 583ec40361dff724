"""Checks each function that has a known name for an object, as if it were a method of that object's class."""
import stet

from .hosts import Host
from .known import functions_of, known_names, name_of_check, position_of
from .mentions import ANY_FIELD
from .origins import Origins
from .outside_walker import CallerWalker, PublicMethodWalker
from .tracer import Tracer
from .unchecked import unchecked_changes
from .values import SELF, UNKNOWN, Closure, Locals, Owner, Value, any_of, callable_value, from_outside


def _given_the_object(function, bound):
    return {(function.node, name) for name in function.parameters if bound[name] == SELF}


class OutsideTracer(Tracer):
    """Shares just its Draft with the class's own tracer. All else that it learns is kept apart, so that the
    class's own methods are judged as they are without it."""
    walker_class = CallerWalker

    def __init__(self, own, passed):
        """It adds to `passed` each parameter that's given the object, as a function's node and a name."""
        super().__init__(own.family, own.figures, own.neighbors, own.draft)
        self.own, self.passed = own, passed
        self._checks = []  # each has a Function, any KnownName and a stet.Method
        self._callbacks = set()

    def routine(self, function, bound, walker_class=None, statements=None, is_entry=False):
        if self.figure_of(function) and walker_class is not PublicMethodWalker and bound == from_outside(function):
            return self.own.routine(function, bound)
        self.passed |= _given_the_object(function, bound)
        return super().routine(function, bound, walker_class, statements, is_entry)

    def add_callbacks(self, value):
        for callee in value.callees():
            function = callee.function
            if not isinstance(callee, Closure):
                if isinstance(callee.owner, Owner) and not self.own.is_method(function):
                    self._add_callback(function, function.name, from_outside(function))
                continue
            bound = callee.from_outside()
            names = [name for name, each in bound.items() if each.parts or each.callables]
            if names and callee.maker is not PublicMethodWalker:
                name = min(names, key=lambda each: bound[each] != SELF)
                self._add_callback(function, f"{function.name} in {name_of_check(function.outer, name)}", bound)

    def _add_callback(self, function, name, bound):
        if (function, name) not in self._callbacks:
            self._callbacks.add((function, name))
            self._add_check(function, None, name, self.entry_routine(function, bound))

    def add_gap(self, place, text):
        """What can't be followed is only listed for the class's own methods."""

    def check(self, known):
        function = known.function
        first, last = (stet.Place(function.module.file, at) for at in (function.node.lineno, function.node.end_lineno))
        start = len(self.draft.routines)
        try:
            hosts = self._hosts(function.outer or function)
            walkers = [self._walk(known, holding, host) for host in hosts for holding in known.holdings]
            routine = stet.Routine(str(known), first, last, [stet.Step.choice([each.steps for each in walkers])])
            result = any_of([result for walker in walkers for result in walker.results])
            self._add_check(function, known, str(known), self.draft.routines.add(routine, result))
        except BaseException:
            # The other functions are still checked, and mustn't use the routines that weren't finished.
            self.draft.routines.abandon(start, stet.Routine("", first, last, []))
            self.abandon_walks()
            raise

    def _hosts(self, function):
        """Yields a method's Family, and that of each subclass in which the object would be passed to other code.
        Each has to be walked before the next is asked for."""
        if not function.receiver:
            yield None
            return
        walked = []
        for family in self.family.project.families_with(function.owner):
            if not any(self._runs_same_code(family, each) for each in walked):
                walked.append(family)
                yield family

    def _runs_same_code(self, family, walked):
        return all(family.lookup(name) is walked.lookup(name) for name in self.sightings.requests_of(walked))

    def _walk(self, known, holding, host):
        function, outermost = known.function, known.function.outer or known.function
        me = {outermost.receiver: Value(Host(host, not outermost.is_class_method))} if host else {}
        bound = dict.fromkeys(function.parameters, UNKNOWN) | me
        if function.outer:
            around = Locals(me, ())
            for name, sibling in known.variables[0].scope.home.parent.definitions().items():
                around.bind(name, callable_value(Closure(sibling, around, maker=CallerWalker)))
            bound = around.values | dict.fromkeys(function.parameters, UNKNOWN)
        self.versions.start_again()
        walker = CallerWalker(self, function, bound)
        walker.is_entry = True
        walker.hold(holding)
        walker.run(function.node.body)
        return walker

    def _add_check(self, function, known, name, routine):
        is_new = bool(known) and all(each.made_by for each in known.origins_in(self.family))
        usage = self.own.usages.of_nothing()
        self._checks.append((function, known, stet.Method(name, routine, usage, is_new, True)))
        self.add_callbacks(self.draft.routines[routine].result)

    def checks(self, left_out):
        ordered = sorted(self._checks, key=lambda each: (position_of(each[0]), each[1].rank if each[1] else 0))
        return [check for _, known, check in ordered if known not in left_out]


def _changes_for(own, unchecked):
    """Yields the changes to fields that are named like the class's, which Stet narrows down to its ingredients."""
    stores = {sign.slot.attribute for figure in own.figures for sign in figure.signs}
    for name in sorted({ANY_FIELD, *own.sightings.loaded_names(), *own.family.fields()} - stores):
        field = stet.Ingredient.any_field if name == ANY_FIELD else stet.Ingredient.field(name)
        for file, line in sorted(unchecked.get(name, ())):
            yield stet.UncheckedChange(stet.Place(file, line), field)


def add_outside_checks(classes, project, neighbors, reporting):
    """`classes` has each class's description, by its ClassTracer. `reporting` surrounds the work on a function."""
    passed = set()
    tracers = {own: OutsideTracer(own, passed) for own in classes if own.figures}
    if not tracers:
        return

    functions, names, origins = functions_of(project), [], Origins(project)
    for function in functions:
        with reporting(*position_of(function)):
            names += known_names(function, origins)

    followed = {each for own in tracers for call in own.calls() for each in _given_the_object(*call)}
    # Callers come first, so that most of their helpers have been followed by the time they come up.
    for known in sorted(names, key=lambda each: each.callers_parameter() is not None):
        if known.callers_parameter() not in followed:
            passed.clear()
            with reporting(*position_of(known.function)):
                for tracer in tracers.values():
                    if known.origins_in(tracer.family):
                        tracer.check(known)
            followed |= passed - {known.callers_parameter()}

    left_out = {known for known in names if known.callers_parameter() in followed}
    known_nodes = {node for known in names for variable in known.variables for node in variable.nodes}
    unchecked = unchecked_changes(project, functions, known_nodes, neighbors)
    for own, tracer in tracers.items():
        classes[own] = own.describe_with(classes[own].methods + tracer.checks(left_out), _changes_for(own, unchecked))
