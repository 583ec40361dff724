"""What's known about Python's own functions and methods."""

# Methods of lists, dictionaries, sets, deques and counters that change them in place.
MUTATORS = {
    "add", "append", "appendleft", "clear", "difference_update", "discard", "extend", "extendleft",
    "insert", "intersection_update", "move_to_end", "pop", "popitem", "popleft", "remove", "reverse",
    "rotate", "setdefault", "sort", "subtract", "symmetric_difference_update", "update",
    "__delitem__", "__setitem__",
}
# These count even if they're taken without being called, as in `map(self.rows.append, rows)`.
UNCALLED_MUTATORS = {"append", "appendleft", "discard", "extend"}
# These may fail when they're partly done.
GRADUAL_MUTATORS = {"extend", "extendleft", "sort", "update"}
# These are given a key or a position first, which isn't among the items.
KEYED_MUTATORS = {"insert", "pop", "setattr", "setdefault", "setitem", "__setitem__"}
# Functions, mostly of bisect, heapq and operator, that change their first argument.
MUTATING_FUNCTIONS = {
    "delattr", "setattr", "delitem", "heapify", "heappop", "heappush", "heappushpop", "heapreplace", "insort",
    "insort_left", "insort_right", "setitem", "shuffle", "iadd", "iand", "iconcat", "imul", "ior", "isub", "ixor",
}
BUILTIN_METHODS = MUTATORS.union(*map(dir, (dict, float, list, set, str)))
COLLECTIONS = {"counter", "defaultdict", "deque", "dict", "list", "ordereddict", "set"}
# Functions and methods whose result is a new collection of the same items.
COPYING_FUNCTIONS = {
    "chain", "copy", "deque", "dict", "enumerate", "filter", "frozenset", "groupby", "islice", "iter",
    "list", "pairwise", "reversed", "set", "sorted", "tuple", "zip", "zip_longest",
}
# So may be that of any other function in these modules.
COPYING_MODULES = {"collections", "heapq", "itertools", "operator", "random"}
# These give back their first argument, or something through which it can be changed.
PASSING_FUNCTIONS = {"ChainMap", "iadd", "iand", "iconcat", "imul", "ior", "isub", "ixor"}
COPYING_METHODS = {"copy", "items", "keys", "values"}
# Functions and methods whose result is one of the items.
PICKING_FUNCTIONS = {"choice", "getattr", "getitem", "max", "min", "next"}
PICKING_METHODS = {"get", "setdefault", "__getitem__"}
# These take the item out of the collection.
TAKING_FUNCTIONS = {"heappop", "heappushpop", "heapreplace"}
TAKING_METHODS = {"pop", "popitem", "popleft"}
# The keywords for the first arguments of the functions and methods that change, keep or hand back any of them.
PARAMETERS = {
    **dict.fromkeys(MUTATING_FUNCTIONS | {"getitem"}, "a b c"),
    **{name: "a x" for name in MUTATING_FUNCTIONS if name.startswith("insort")},
    **{name: "heap item" for name in MUTATING_FUNCTIONS if name.startswith("heap")},
    **dict.fromkeys(["delattr", "setattr"], "obj name value"),
    **dict.fromkeys(["asdict", "astuple"], "obj"),
    **dict.fromkeys(["copy", "shuffle"], "x"),
    **dict.fromkeys(["get", "pop", "setdefault"], "key default"),
    **dict.fromkeys(["choices", "sample"], "population"),
    **dict.fromkeys(["nlargest", "nsmallest"], "n iterable"),
    **dict.fromkeys(["accumulate", "deque", "enumerate", "groupby"], "iterable"),
    **dict.fromkeys(["combinations", "combinations_with_replacement", "permutations"], "iterable"),
    "append": "item", "cast": "typ val", "choice": "seq", "compress": "data", "extend": "other", "insert": "i item",
    "repeat": "object", "sum": "iterable start", "UserList": "initlist",
}
# These may return their second argument.
DEFAULTING_CALLS = {"get", "heappushpop", "pop", "setdefault"}
ITERATING_FUNCTIONS = {"all", "any", "enumerate", "iter", "list", "reversed", "set", "sorted", "sum", "tuple"}
# These are done with a function that they're passed by the time that the method goes on.
PROMPT_CALLERS = {"filter", "groupby", "map", "max", "min", "reduce", "sort", "sorted", "sub"}
# These look at no field of an object that they're passed.
INCURIOUS_FUNCTIONS = {"callable", "id", "isinstance", "issubclass", "super", "type"}
# These only look at their arguments.
LOOKING_FUNCTIONS = {"print", "debug", "info", "warning", "error", "exception", "critical", "log"}
# These look at no attribute of what they're given, unless they're told its name.
SHALLOW_CALLS = set().union(
    MUTATORS, MUTATING_FUNCTIONS, COPYING_FUNCTIONS, COPYING_METHODS, PICKING_FUNCTIONS, PICKING_METHODS,
    ITERATING_FUNCTIONS, INCURIOUS_FUNCTIONS, LOOKING_FUNCTIONS, ["attrgetter", "hasattr", "len", "map", "vars"],
)
# These are only called for their answers.
ANSWERING_CALLS = SHALLOW_CALLS.union(BUILTIN_METHODS, ["asdict", "astuple", "bool", "deepcopy", "hash", "repr", "str"])
# These decorators add nothing that reads or changes a field.
PLAIN_DECORATORS = {
    "abstractmethod", "asynccontextmanager", "classmethod", "contextmanager", "deprecated", "final",
    "getter", "overload", "override", "property", "staticmethod", "wraps",
}
# These run before the object has remembered anything.
CONSTRUCTORS = {"__init__", "__new__", "__post_init__", "__attrs_post_init__", "__setstate__"}

# The special methods that an operator, a statement or a built-in function may call, without the underscores.
_ARITHMETIC = {
    "Add": "add", "Sub": "sub", "Mult": "mul", "MatMult": "matmul", "Div": "truediv", "FloorDiv": "floordiv",
    "Mod": "mod", "Pow": "pow", "LShift": "lshift", "RShift": "rshift", "BitAnd": "and", "BitOr": "or", "BitXor": "xor",
}
SPECIALS = {
    **{operator: f"{name} r{name} i{name}" for operator, name in _ARITHMETIC.items()},
    **{name: name for name in ("abs", "float", "hash", "int", "len", "next", "round")},
    **dict.fromkeys(ITERATING_FUNCTIONS | {"dict", "filter", "map", "zip"}, "iter next aiter anext"),
    **dict.fromkeys(["max", "min", "sorted"], "iter next lt gt"),
    **dict.fromkeys(["Lt", "LtE", "Gt", "GtE"], "lt le gt ge"),
    **dict.fromkeys(["Eq", "NotEq"], "eq ne"),
    **dict.fromkeys(["In", "NotIn"], "contains iter next eq hash"),
    **dict.fromkeys(["Not", "bool"], "bool len"),
    **dict.fromkeys(["format", "repr", "str"], "format repr str"),
    "USub": "neg", "UAdd": "pos", "Invert": "invert", "sum": "iter next add radd", "with": "enter exit aenter aexit",
}
