"""Links the functions in the files by the names that they use, into the Usages of names.stet."""
import ast
from collections import defaultdict

import stet

from .classes import Class, Function
from .mentions import SUPER, Kind, Mentions, Parameter


class Usages:
    def __init__(self, project):
        self.project = project
        self._mentions = {}
        self._positions = {}
        self._wanted = []  # for each Usage, the method that builds it and its arguments

    def of_code(self, tracer, function, statements=None):
        """Returns the position of the Usage of a class's function, or of just some of its statements."""
        outer = function.outer or function
        nodes = statements or (function.node.body if function.outer else None)
        me = _receiver_of(outer)
        return self._position(self._own_code, tracer, outer, me, nodes and tuple(nodes))

    def build(self):
        # Building one may add more to the list.
        return [work(*arguments) for work, *arguments in self._wanted]

    def _position(self, *wanted):
        if wanted not in self._positions:
            self._positions[wanted] = len(self._wanted)
            self._wanted.append(wanted)
        return self._positions[wanted]

    def _mentions_in(self, function):
        if function not in self._mentions:
            self._mentions[function] = Mentions(function, self.project)
        return self._mentions[function]

    def _own_code(self, tracer, function, me, statements):
        """The function runs for the tracer's class, and its parameter `me` is the object itself."""
        mentions, family = self._mentions_in(function), tracer.family
        nodes = statements and {node for statement in statements for node in ast.walk(statement)}

        def skip_for(base):
            """Returns where in the lineage an attribute's lookup starts, or None for another object."""
            if base == SUPER and me and function.owner in family.lineage:
                return family.lineage.index(function.owner) + 1
            return 0 if base == Parameter(me) else family.lineage.index(base) if base in family.lineage else None

        reads, uses = set(), set()
        changes, calls = defaultdict(set), defaultdict(set)  # by the node
        for touch in mentions.touches:
            if nodes and touch.node not in nodes:
                continue
            if touch.kind == Kind.CHANGES:
                changes[touch.node].add(touch.name)
            elif skip_for(touch.base) is None:
                reads.add(touch.name)

        for call in mentions.calls.values():
            if nodes and call.node not in nodes:
                continue
            if isinstance(call.target, Function):
                uses.add(self._own_call(tracer, call.target, call, me))
            elif (skip := skip_for(call.base)) is None:
                calls[call.node].update(self._targets([call]))
            elif helper := family.lookup(*call.target, skip):
                uses.add(self._own_call(tracer, helper, call, me))

        for node in changes.keys() | {node for node in calls if calls[node]}:
            place = stet.Place(function.module.file, node.lineno)
            uses.add(self._position(_site, place.file, place.line, frozenset(changes[node]), frozenset(calls[node])))
        return stet.Usage(list(reads), [], list(uses), None)

    def _own_call(self, tracer, function, call, me):
        given = [key for key, value in call.arguments.items() if value.exactly == Parameter(me)]
        names = (name for at, name in enumerate(function.parameters, 1) if at in given or name in given)
        is_bound = not isinstance(call.base, Class) or "classmethod" in function.decorators
        receiver = is_bound and _receiver_of(function)
        return self._position(self._own_code, tracer, function, receiver or next(names, None), None)

    def _targets(self, calls):
        targets = {call.target for call in calls}
        return [self._position(self._other_code, each) for each in targets if self.project.functions_for(each)]

    def _other_code(self, target):
        """The target's functions run for some other object, so all their attributes go by names."""
        touches, calls = [], []
        for function in self.project.functions_for(target):
            mentions = self._mentions_in(function)
            # Nothing is built on an object that's only now being made.
            new = isinstance(target, Class) and Parameter(_receiver_of(function))
            touches += [touch for touch in mentions.touches if touch.kind == Kind.READS or touch.base != new]
            calls += mentions.calls.values()
        reads, changes = ({touch.name for touch in touches if touch.kind == kind} for kind in (Kind.READS, Kind.CHANGES))
        return stet.Usage(list(reads), list(changes), self._targets(calls), None)


def _receiver_of(function):
    """Returns the name of a method's `self` or `cls`."""
    is_method = function.owner and function.positional and "staticmethod" not in function.decorators
    return function.positional[0] if is_method else None


def _site(file, line, changes, calls):
    return stet.Usage([], list(changes), list(calls), stet.Place(file, line))
