"""What's known about the value of an expression, and of each local variable."""
import ast
import functools
import itertools
from contextlib import contextmanager
from dataclasses import dataclass, field, replace

from . import library
from .classes import Function
from .syntax import defaults_of


@dataclass(frozen=True)
class Owner:
    """The object whose methods are being followed, or its class."""
    is_instance: bool
    skip: int = 0  # how many classes of the lineage to pass over, as `super()` does


@dataclass(frozen=True)
class Method:
    function: Function
    owner: Owner


@dataclass(frozen=True)
class Closure:
    """A lambda or a nested function, with the variables of the function around it."""
    function: Function
    scope: "Locals"  # or a MergedScope
    defaults: tuple = ()  # pairs of a parameter and the Value that it was given where it's written
    maker: type = field(default=None, compare=False)  # the class of the walker that made it, which its scope implies

    def captured(self):
        return {name: value for name, value in self.scope.values.items() if name in self.function.names}

    def default_functions(self):
        """Returns the defaults that hold functions, by their parameters."""
        nodes = defaults_of(self.function.node)
        values = self.scope.function_defaults if nodes else {}
        return {name: values[node] for name, node in nodes.items() if node in values}

    def from_call(self, bound, passed):
        """Returns its variables in a call that has `bound` its parameters. `passed` names those that were given
        arguments, and has None if there's no telling which some of them were for."""
        variables = self.captured() | bound
        for name, value in self.default_functions().items():
            if name not in passed:
                variables[name] = value.merge(bound[name]) if None in passed else value
        return variables

    def from_outside(self):
        """Returns its variables in a call that might come from anywhere."""
        given = dict(self.defaults) | self.default_functions()
        return self.captured() | dict.fromkeys(self.function.parameters, UNKNOWN) | given


@dataclass(frozen=True)
class Mutator:
    """A method such as `self.rows.insert` that's been taken from its collection, to be called later."""
    collection: "Value"


@dataclass(frozen=True)
class Namespace:
    """The object's __dict__."""


@dataclass(frozen=True)
class Constant:
    value: object


@dataclass(frozen=True)
class Items:
    """A tuple or a list whose Values are known one by one."""
    values: tuple


ANY_KEY = "any key"


@dataclass(frozen=True)
class Slot:
    """An attribute of the object, or an entry in one. The key is then a Constant or ANY_KEY."""
    attribute: str
    key: object = None

    def __str__(self):
        if self.key is None:
            return self.attribute
        return f"{self.attribute}[{'...' if self.key == ANY_KEY else repr(self.key.value)}]"


@dataclass(frozen=True)
class Perhaps:
    """Takes an ingredient's place among the parts of a value that's only sometimes the object, as
    `other or self` is, or that's got from such a value by this attribute."""
    attribute: str = ""


@dataclass(frozen=True)
class Value:
    exactly: object = None  # one of the classes above, if it's sure to be that
    # Pairs of an ingredient that the value may share objects with, and how far down the sharing
    # starts. That's 0 for `self.rows` or `self.rows[0]`, and 1 for `list(self.rows)`.
    parts: frozenset = frozenset()
    callables: frozenset = frozenset()  # each Method and Closure that it may be, or may hold
    source: ast.expr | None = field(default=None, compare=False)  # the expression that just gave it

    def holders(self):
        """Returns the ingredients that change if this value is changed in place."""
        return sorted((each for each, depth in self.parts if depth == 0 and not isinstance(each, Perhaps)), key=repr)

    def doubts(self):
        """Returns the attribute of each Perhaps that changes with this value, unless it's sure to be the object."""
        parts = () if isinstance(self.exactly, Owner) else self.parts
        return sorted(each.attribute for each, depth in parts if depth == 0 and isinstance(each, Perhaps))

    def narrowed(self, attribute):
        """Returns this value, with just that attribute in doubt if the whole object was."""
        whole = (Perhaps(), 0)
        return replace(self, parts=frozenset((Perhaps(attribute), 0) if each == whole else each for each in self.parts))

    def callees(self):
        """Returns the callables, in the order that they're written in."""
        return sorted(self.callables, key=_position)

    def inside(self):
        """Returns an item or an attribute of this value."""
        return self._with_depths(lambda depth: max(depth - 1, 0))

    def taken(self):
        """Returns an item that's been taken out. It's still in a field if this was only a copy."""
        return replace(self, parts=frozenset(part for part in self.parts if part[1] > 0)).inside()

    def copied(self):
        """Returns a new collection with the same items."""
        return self._with_depths(lambda depth: max(depth, 1))

    def wrapped(self):
        """Returns a new collection with this among its items."""
        # A loop may wrap a value again and again, so count deep sharing as if it were less deep.
        return self._with_depths(lambda depth: min(depth + 1, 3))

    def _with_depths(self, change):
        return Value(None, frozenset((ingredient, change(depth)) for ingredient, depth in self.parts), self.callables)

    def merge(self, other):
        """Returns a value that may be either of the two."""
        exactly = self.exactly if self.exactly == other.exactly else None
        return Value(exactly, self.parts | other.parts, self.callables | other.callables)


def _position(callee):
    node, rank = callee.function.node, callee.scope.rank if isinstance(callee, Closure) else 0
    return callee.function.module.file, node.lineno, node.col_offset, rank


UNKNOWN = Value()
SELF = Value(Owner(is_instance=True), frozenset({(Perhaps(), 0)}))
TYPE = Value(Owner(is_instance=False))
VARS = Value(Namespace())


def any_of(values):
    return functools.reduce(Value.merge, values) if values else UNKNOWN


def by_position(node, name, arguments, keywords):
    """Returns the arguments of a call of a library function, with those that are given by keyword in their places."""
    spread = keywords[None].inside() if any(each.arg is None for each in node.keywords) else None
    rest = (keywords.get(each, spread) for each in library.PARAMETERS.get(name, "").split()[len(arguments):])
    return [*arguments, *itertools.takewhile(bool, rest)]


def library_result(name, homes, receiver, arguments, keywords):
    """Returns what a built-in function or method of this name gives back of what it's given. `homes` has
    the modules that it may be from."""
    default = arguments[1:2] if name in library.DEFAULTING_CALLS else []
    if name in library.TAKING_METHODS:
        return any_of([receiver.taken(), *default])
    if name in library.PICKING_METHODS:
        return any_of([receiver.inside(), *default])
    if receiver.parts and name in library.COPYING_METHODS:
        return receiver.copied()
    if name in library.TAKING_FUNCTIONS:
        return any_of([any_of(arguments[:1]).taken(), *default])
    if name in library.PICKING_FUNCTIONS:
        return any_of(arguments).inside()
    if name in library.PASSING_FUNCTIONS:
        return any_of([UNKNOWN, *arguments[:1], any_of(arguments[1:]).copied()])
    match name, arguments:
        case "cast", [_, value]:
            return value
        case "from_iterable", [lists]:
            return lists.inside().copied()
        case ("sum", [lists, start]) | ("reduce", [_, lists, start]):
            return lists.inside().copied().merge(start)
        case "reduce", [_, items]:
            return items.inside()
    if name in library.COPYING_FUNCTIONS or not homes.isdisjoint(library.COPYING_MODULES):
        entries = [value.wrapped() if key else value for key, value in keywords.items() if name == "dict"]
        return any_of([*arguments, *entries]).copied()
    return UNKNOWN


def callable_value(callee):
    return Value(callee, callables=frozenset({callee}))


def collection_of(values):
    return replace(any_of(values).wrapped(), exactly=Items(tuple(values)))


def constant_of(node):
    """Returns the Value of a constant, or of a collection of them, and otherwise UNKNOWN."""
    match node:
        case ast.Constant():
            return Value(Constant(node.value))
        case ast.Tuple(elts=[_, *_]) | ast.List(elts=[_, *_]) | ast.Set():
            if all(isinstance(item, ast.Constant) for item in node.elts):
                return collection_of([constant_of(item) for item in node.elts])
        case ast.Call(func=ast.Name(id="frozenset"), args=[items]):
            return constant_of(items)
    return UNKNOWN


def from_outside(function):
    """Returns the arguments of a call that might come from anywhere."""
    bound = dict.fromkeys(function.parameters, UNKNOWN)
    if function.positional and not function.is_static:
        bound[function.positional[0]] = TYPE if function.is_class_method else SELF
    return bound


class Locals:
    _ranks = itertools.count()

    def __init__(self, values, shared):
        self.rank = next(self._ranks)  # puts the versions of a closure in order
        self._shared = shared  # the names that other functions may assign to
        self.values = {}  # by the variable's name
        # The defaults of the closures here that hold functions, by their nodes. If a Closure kept those itself, then
        # a loop with `f = lambda g=f: g()` would make a new one in each round, for ever.
        self.function_defaults = {}
        self._assignments, self._default_assignments = [], []
        for name, value in values.items():
            self.bind(name, value)

    def get(self, name):
        return self.values.get(name, UNKNOWN)

    def bind(self, name, value):
        if name in self._shared:
            value = replace(value, exactly=None)
        self.values[name] = value
        self._assignments.append((name, value))

    def _bind_default(self, node, value):
        self.function_defaults[node] = value
        self._default_assignments.append((node, value))

    def add_function_default(self, node, value):
        self._bind_default(node, self.function_defaults.get(node, value).merge(value))

    def snapshot(self):
        """Returns all that's known now, to be compared with what's known later."""
        return self.values | self.function_defaults

    def revise(self, change):
        """Replaces each value by what `change` returns for it. That's also given the value's key in a snapshot."""
        for values, bind in (self.values, self.bind), (self.function_defaults, self._bind_default):
            for key, value in list(values.items()):
                if (after := change(key, value)) is not value:
                    bind(key, after)

    def take_in(self, parts):
        """Records the parts that a closure may have put in these variables, by their names."""
        for name in self.values.keys() & parts.keys():
            self.bind(name, self.values[name].merge(Value(None, parts[name])))

    @contextmanager
    def maybe(self):
        """Surrounds code that may be skipped, or left at any point. A variable may then hold what
        it held before, or anything that the code assigned to it."""
        values, start = self.values.copy(), len(self._assignments)
        defaults, default_start = self.function_defaults.copy(), len(self._default_assignments)
        yield
        for name, value in self._assignments[start:]:
            values[name] = values.get(name, value).merge(value)
        for node, value in self._default_assignments[default_start:]:
            defaults[node] = defaults.get(node, value).merge(value)
        self.values, self.function_defaults = values, defaults

    @contextmanager
    def hiding(self, names):
        """Surrounds code that has its own variables of these names."""
        hidden, start = {name: self.values.get(name) for name in names}, len(self._assignments)
        yield
        self._assignments[start:] = [each for each in self._assignments[start:] if each[0] not in hidden]
        self.values = {name: value for name, value in (self.values | hidden).items() if value}
