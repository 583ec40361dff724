"""What's known about Python's own functions and methods."""

# Methods of lists, dictionaries, sets, deques and counters that change them in place.
MUTATORS = {
    "add", "append", "appendleft", "clear", "difference_update", "discard", "extend", "extendleft",
    "insert", "intersection_update", "move_to_end", "pop", "popitem", "popleft", "remove", "reverse",
    "rotate", "setdefault", "sort", "subtract", "symmetric_difference_update", "update",
    "__delitem__", "__setitem__",
}
# These may fail when they're partly done.
GRADUAL_MUTATORS = {"extend", "extendleft", "sort", "update"}
# Functions of bisect, heapq, operator and random that change their first argument.
MUTATING_FUNCTIONS = {
    "delitem", "heapify", "heappop", "heappush", "heappushpop", "heapreplace", "insort",
    "insort_left", "insort_right", "setitem", "shuffle",
}
# These run before the object has remembered anything.
CONSTRUCTORS = {"__init__", "__new__", "__post_init__", "__attrs_post_init__", "__setstate__"}
