"""Links the functions in the files by the names that they use, into the Usages of names.stet."""
import ast
from collections import defaultdict
from functools import cached_property
from typing import NamedTuple

import stet

from .callers import Callers
from .classes import Class, Function
from .mentions import ANY_FIELD, MODULE, SUPER, Call, Kind, Parameter, Part, Reach, argument_keys_of, as_passed, touched
from .sharing import Sharing


class OwnCode(NamedTuple):
    """A function that runs for the tracer's class: one of its methods, a module's function, or another class's
    static or class method."""
    tracer: object
    function: Function
    me: str | None  # the parameter that's the object itself
    host: object = None  # for another class's method, the Family that it's called through

    def is_own(self, base):
        return self._skip_for(base) is not None

    def _skip_for(self, base):
        """Returns where in the lineage an attribute is first looked for, or None for another object."""
        family = self.tracer.family
        if base == SUPER and self.me:
            return family.skip_for_super(self.function)
        return 0 if base == Parameter(self.me) else family.lineage.index(base) if base in family.lineage else None

    def helper_for(self, call):
        """Returns the OwnCode that a Call runs, or None if it isn't a call of that kind."""
        skip = self._skip_for(call.base)
        if skip is None and (hosted := self._hosted_helper_for(call)):
            return hosted
        helper = call.target if skip is None else self.tracer.family.lookup(*call.target, skip)
        if not isinstance(helper, Function):
            return None
        if helper.is_class_method:
            return OwnCode(self.tracer, helper, helper.receiver)
        return OwnCode(self.tracer, helper, self._given_me(call, helper, helper.parameters))

    def _hosted_helper_for(self, call):
        if isinstance(call.base, Class):
            host, skip = self.tracer.family.project.family_of(call.base), 0
        elif self.host and call.base in (SUPER, Parameter(self.function.receiver)):
            host, skip = self.host, self.host.skip_for_super(self.function) if call.base == SUPER else 0
        else:
            return None
        if not ((helper := host.lookup(*call.target, skip)) and helper.is_for_class):
            return None
        parameters = [name for name in helper.parameters if name != helper.receiver]
        return OwnCode(self.tracer, helper, self._given_me(call, helper, parameters), host)

    def _given_me(self, call, helper, parameters):
        given = {call.given(argument_keys_of(name, helper)).exactly: name for name in reversed(parameters)}
        return given.get(SUPER) or given.get(Parameter(self.me))

    def lends(self, call, passed):
        """Returns whether a Part is an argument of another object's method, and not the object or a field's name."""
        is_argument = passed.reach != Reach.NAMED and (0 not in passed.source or isinstance(call.base, Class))
        return is_argument and call.base != MODULE and not self.is_own(call.base)


def _name(part):
    if part.source == ANY_FIELD:
        return stet.Name.any_field
    return (stet.Name.attributes_of if part.reach == Reach.ATTRIBUTES else stet.Name.called)(part.source)


def _for_any_name(part):
    return Part(ANY_FIELD, is_on_self=part.is_on_self) if part.reach == Reach.NAMED else part


class Usages:
    def __init__(self, project):
        self.project = project
        self._sharing = Sharing(project)
        self._positions = {}
        self._wanted = []  # for each Usage, the method that builds it and its arguments

    def of_code(self, tracer, function, statements=None):
        """Returns the position of the Usage of a class's function, or of just some of its statements."""
        outer = function.outer or function
        statements = statements or function.node.body
        part = None if statements is outer.node.body else tuple(statements)
        return self._position(self._own_code, OwnCode(tracer, outer, outer.receiver), part, True)

    def of_callers(self, target):
        """Returns the position of a Usage that leads to each function which calls the target on something other
        than `self`, however indirectly."""
        return self._position(self._callers_on_others, target)

    def of_nothing(self):
        return self._position(self._usage, (), ())

    def build(self):
        # Building one may add more to the list.
        return [work(*arguments) for work, *arguments in self._wanted]

    def _position(self, *wanted):
        if wanted not in self._positions:
            self._positions[wanted] = len(self._wanted)
            self._wanted.append(wanted)
        return self._positions[wanted]

    def _usage(self, pairs, calls, uses=(), site=None):
        """Each pair is a Kind and a Part, and the Calls are on other objects."""
        reads, changes, uses, implies = set(), set(), set(uses), set()
        for call in calls:
            (implies if call.is_implied else uses).add(self._position(self._other_code, call.target))
        for kind, part in pairs:
            if isinstance(part.source, Call):
                is_on_self = kind == Kind.CHANGES and part.is_on_self
                uses.add(self._position(self._result, kind, part.source.target, part.reach, is_on_self))
            elif not isinstance(part.source, Parameter):
                (reads if kind == Kind.READS else changes).add(part)
        changes = [stet.NameChange(_name(part), part.is_on_self) for part in changes]
        return stet.Usage(list(map(_name, reads)), changes, list(uses), list(implies), site)

    def _own_code(self, code, statements, is_entry):
        mentions = self._sharing.mentions_in(code.function)
        touches, calls = mentions.touches, mentions.calls.values()
        if statements:
            nodes = {node for statement in statements for node in ast.walk(statement)}
            touches, calls = ([each for each in found if each.node in nodes] for found in (touches, calls))

        if is_entry:  # A caller from outside may pass any name.
            touches = [each._replace(part=_for_any_name(each.part)) for each in touches]

        reads = [(each.kind, each.part) for each in touches if each.kind == Kind.READS and not code.is_own(each.base)]
        uses, implied = [], []
        for each in touches:
            # A change to a parameter is counted where the caller passes something that has a name.
            if each.kind == Kind.CHANGES and not isinstance(each.part.source, Parameter):
                uses.append(self._change(code, each, each.part))
            # The tracer may know which method `getattr(self, name)` is, from the caller's arguments.
            for method in code.tracer.sightings.lookups_at(each.node) if each.part.source == ANY_FIELD else ():
                uses.append(self._position(self._own_code, OwnCode(code.tracer, method, method.receiver), None, True))
        for call in calls:
            if helper := code.helper_for(call):
                uses.append(self._position(self._own_code, helper, None, False))
            elif call.is_implied and not code.is_own(call.base):
                implied.append(call)
            elif not code.is_own(call.base):
                uses.append(self._position(self._site, code, call.node, (), (call,)))
        return self._usage(reads, implied, uses)

    def _change(self, code, touch, part):
        """Returns the position of a change to the Part, which is in the helper if a helper makes it."""
        if touch.via and (helper := code.helper_for(touch.via[0])):
            return self._position(self._changes_to_argument, helper, touch.via[1], part)
        if touch.via and code.lends(*touch.via):
            part = part._replace(is_on_self=False)  # The change is written on that method's parameter.
        return self._position(self._site, code, touch.node, ((Kind.CHANGES, part),), ())

    def _changes_to_argument(self, code, passed, part):
        changes = code.function.once(self._changes_by_argument)[passed]
        return self._usage([], [], [self._change(code, each, part) for each in changes])

    def _changes_by_argument(self, function):
        changes = defaultdict(list)
        for each in self._sharing.mentions_in(function).touches:
            if each.kind == Kind.CHANGES:
                changes[as_passed(each.part, function)].append(each)
        return changes

    def _site(self, code, node, pairs, calls):
        place = stet.Place(code.function.module.file, node.lineno)
        return self._usage(pairs, calls, site=stet.Site(place, list(code.tracer.sightings.changes_at(node))))

    def _other_code(self, target):
        """The target's functions run for some other object, so all their attributes go by names."""
        pairs, calls = [], []
        for function in self.project.functions_for(target):
            mentions = self._sharing.mentions_in(function)
            # Nothing is built on an object that's only now being made.
            new = isinstance(target, Class) and Parameter(function.receiver)
            counted = (each for each in mentions.touches if each.kind == Kind.READS or each.base != new)
            pairs += [(each.kind, each.part) for each in counted]
            calls += mentions.calls.values()
        return self._usage(pairs, calls)

    def _result(self, kind, target, reach, is_on_self):
        """What the target's functions return is read or changed. Their `self` is only the caller's if they're
        called on it."""
        results = [self._sharing.mentions_in(function).result for function in self.project.functions_for(target)]
        parts = (part for result in results for part in touched(result, kind, reach))
        return self._usage([(kind, part._replace(is_on_self=is_on_self and part.is_on_self)) for part in parts], [])

    # These lead up from a member to its callers, and from each of those down to all that it may change.

    @cached_property
    def _callers(self):
        return Callers(self.project, self._sharing.walk)

    def _callers_on_others(self, target):
        return self._usage([], [], [self._position(self._caller, each) for each in self._callers.on_others[target]])

    def _all_callers(self, target):
        return self._usage([], [], [self._position(self._caller, each) for each in self._callers.of[target]])

    def _caller(self, function):
        # Its own caller may be outside the files, and pass any name.
        touches = self._sharing.mentions_in(function).touches
        computed = [(each.kind, _for_any_name(each.part)) for each in touches if each.part.reach == Reach.NAMED]
        above = [self._position(self._all_callers, target) for target in self._callers.targets[function]]
        return self._usage(computed, [], [self._position(self._other_code, function), *above])
