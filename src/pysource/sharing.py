"""Follows the objects that functions pass to each other, and hand back.

If `put(rows)` appends to its parameter, then `put(period.rows)` changes `rows`. Calls go by names
and may be recursive, so each function is gone over again until it learns nothing new.
"""
import functools
from collections import defaultdict

from .hidden_names import AllMentions
from .mentions import Call, Touch, as_passed, selected, touched
from .values import UNKNOWN, Value


class Sharing:
    def __init__(self, project, walker=AllMentions):
        self.project = project
        self._walker = walker
        self._walked = {}
        self._mentions = {}  # just those whose calls are followed
        self._targets = defaultdict(set)  # by the function
        # The rest are by the target. Their Parts are as `as_passed` gives them.
        self._callers = {}
        self._handed_back = defaultdict(lambda: UNKNOWN)  # what the result shares with the parameters
        self._effects = defaultdict(set)  # pairs of a Kind and a Part
        self._applied = defaultdict(set)  # by a Call, those of its target's effects that it has had

    def walk(self, function):
        """Returns the function's Mentions, which may not yet have what its callees do."""
        if function not in self._walked:
            self._walked[function] = self._walker(function, self.project)
        return self._walked[function]

    def mentions_in(self, function):
        """Returns the function's Mentions, with a Touch for each that a callee does to an argument."""
        pending = [] if function in self._mentions else [function]
        for each in pending:
            self._mentions[each] = self.walk(each)
            for call in self._mentions[each].calls.values():
                if call.target not in self._callers:
                    self._callers[call.target] = set()
                    for callee in self.project.functions_for(call.target):
                        self._targets[callee].add(call.target)
                        pending.append(callee)
                self._callers[call.target].add(each)

        while pending:
            grown = {target for each in reversed(pending) for target in self._go_over(each)}
            pending = list({caller for target in grown for caller in self._callers[target]})
        return self._mentions[function]

    def _go_over(self, function):
        """Yields each of the function's targets for which there's something new to tell the callers."""
        mentions = self._mentions[function]
        for call in mentions.calls.values():
            for kind, part in self._effects[call.target] - self._applied[call]:
                self._applied[call].add((kind, part))
                given = touched(call.given(part.source), kind, part.reach, part.is_on_self)
                mentions.touches.update(Touch(call.node, kind, each, via=(call, part)) for each in given)
        # Many touches share their parts, and many parts lead to the same arguments.
        arguments_behind, parts = functools.cache(self._arguments_behind), defaultdict(set)
        for node, kind, part, base, via in mentions.touches:
            if isinstance(part.source, Call):
                parts[node, kind, base, via].add(part)
        for (node, kind, base, via), known in parts.items():
            mentions.touches.update(Touch(node, kind, part, base, via) for part in _traced(known, arguments_behind))
        returned = mentions.result.parts.union(
            (each, depth) for part, depth in mentions.result.parts for each in _traced({part}, arguments_behind)
        )
        mentions.result = Value(None, returned)

        handed_back = frozenset((passed, depth) for part, depth in returned if (passed := as_passed(part, function)))
        effects = {(touch.kind, passed) for touch in mentions.touches if (passed := as_passed(touch.part, function))}
        for target in self._targets[function]:
            if not (handed_back <= self._handed_back[target].parts and effects <= self._effects[target]):
                self._handed_back[target] = self._handed_back[target].merge(Value(None, handed_back))
                self._effects[target] |= effects
                yield target

    def _arguments_behind(self, part):
        """If the Part is the result of a call, returns the Parts of the arguments that it may be."""
        if not isinstance(call := part.source, Call):
            return set()
        return {
            given for each in selected(self._handed_back[call.target], part.reach)
            for given in selected(call.given(each.source), each.reach, each.is_on_self and part.is_on_self)
        }


def _traced(known, arguments_behind):
    """Returns the other Parts that these may be, through any number of calls."""
    found, new = set(), known
    while new := set().union(*map(arguments_behind, new)) - known - found:
        found |= new
    return found
