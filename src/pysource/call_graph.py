"""Keeps track of the functions that one tracer has walked, and of the calls between them."""


def reachable_from(start, links):
    """Returns the start, and all that it leads to. `links` has the set of what each thing leads to directly."""
    found, pending = {start}, [start]
    while pending:
        new = links.get(pending.pop(), set()) - found
        found |= new
        pending.extend(new)
    return found


class CallGraph:
    def __init__(self):
        self._routines = {}  # by each function that's been walked, the positions of its routines
        self._by_node = {}  # the last of those functions to be made from each `def`
        self._helpers = {}  # the functions that each one calls, even in a branch that a constant rules out
        self._clearers = set()  # the functions that a clearing is written in
        self._in_progress = []  # pairs of a call's node and its function, outermost first

    def note_walk(self, function, routine):
        if function not in self._routines:
            self._routines[function], self._by_node[function.node] = [], function
        self._routines[function].append(routine)

    def has_walked(self, function):
        return function in self._routines

    def note_clearer(self, function):
        self._clearers.add(function)

    def has_clearers(self):
        return bool(self._clearers)

    def routines_that_clear_for(self, member):
        """Returns the routines that lead to all of a member's clearings. There are none if it has no clearing."""
        # A private one may only have been walked under a second name.
        function = member if member in self._routines else self._by_node.get(member.node, member)
        behind = reachable_from(function, self._helpers)
        if behind.isdisjoint(self._clearers):
            return []
        # A caller may pass constants that the class's own calls don't, and so reach any helper's clearing.
        reached = behind if len(function.parameters) > 1 else [function]
        return sorted(routine for each in reached for routine in self._routines[each])

    # The calls that are being followed now

    def begin_call(self, caller, node, function):
        self._helpers.setdefault(caller, set()).add(function)
        self._in_progress.append((node, function))

    def end_call(self):
        self._in_progress.pop()

    def abandon_calls(self):
        self._in_progress = []

    def outermost_call(self):
        return self._in_progress[0][0] if self._in_progress else None

    def is_running(self, function):
        return any(function is each for _, each in self._in_progress)

    def is_running_from(self, node, function):
        return (node, function) in self._in_progress
