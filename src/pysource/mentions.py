"""Notes the names that one function reads and changes, and the calls that it makes.

None of this depends on which object the function runs on, so each function is walked only once.
"""
import ast
import builtins
from contextlib import contextmanager
from dataclasses import dataclass, field
from enum import IntEnum
from typing import NamedTuple

from . import library
from .classes import Class, Function
from .expressions import ExpressionWalker
from .syntax import defaults_of, dotted_names, last_name, local_names, makes_collection, parameters_of
from .values import UNKNOWN, Constant, Items, Value, any_of, by_position, constant_of, library_result

# These are IntEnums since a plain Enum is slow to hash.
Kind = IntEnum("Kind", "READS CHANGES")
# What a Part is of its source. ATTRIBUTES is all that can be got from it by a dot, and NAMED is the
# attribute whose name it holds.
Reach = IntEnum("Reach", "ITSELF ITEM ATTRIBUTES NAMED")
ANY_FIELD = "any field"  # stands for a name that's only known when the code runs
SUPER = "super()"
MODULE = "a module"


@dataclass(frozen=True)
class Parameter:
    name: str


class Part(NamedTuple):
    """An object, or something inside it."""
    source: object  # the name that it goes by, or the Parameter or the Call that gives it
    reach: Reach = Reach.ITSELF
    is_on_self: bool = False  # true if that name is written, or that Call is made, on the function's `self`


class Touch(NamedTuple):
    """A read or a change of an attribute, or of a module's variable."""
    node: ast.AST
    kind: Kind
    part: Part
    base: object = None  # exactly what it's an attribute of, such as a Parameter, a Class, SUPER or MODULE
    via: tuple = None  # if a callee does it, the Call and the Part that the callee knows it as


@dataclass(eq=False)
class Call:
    """Naming a function or an attribute counts as a call, since it may be a callback or a property."""
    node: ast.AST
    target: object  # a module's Function, a Class, or the pair of an attribute's name and one of ROLES
    base: object  # as in a Touch
    is_implied: bool  # true if it's a special method whose name isn't written
    # Values by position or by keyword. What comes before the dot is at 0, and the rest start at 1.
    # Those whose places aren't known are at None.
    arguments: dict = field(default_factory=dict)

    def given(self, keys):
        """Returns the Value of the parameter that has these keys."""
        if not keys:
            return any_of([value for key, value in self.arguments.items() if key != 0]).wrapped()
        return self.arguments.get(next((key for key in keys if key in self.arguments), None), UNKNOWN)


def argument_keys_of(name, function):
    """Returns the keys by which a Call may pass a parameter. `*rest` and `**rest` have none."""
    if name in function.positional:
        return name, function.positional.index(name) + (not function.receiver)
    return (name,) if any(each.arg == name for each in function.node.args.kwonlyargs) else ()


def as_passed(part, function):
    """Returns a Part of a parameter with its keys in place of it, and None for any other Part."""
    if not isinstance(part.source, Parameter):
        return None
    return part._replace(source=argument_keys_of(part.source.name, function))


def selected(value, reach, is_on_self=False):
    """Returns the Parts that a value is, has inside it or names, as `reach` says. `is_on_self` is for a name."""
    if reach == Reach.ATTRIBUTES:
        return [Part(part.source, reach, part.is_on_self) for part, _ in value.parts if part.reach != Reach.NAMED]
    if reach == Reach.NAMED:
        match value.exactly:
            case Constant(str(name)) if name.isprintable():
                return [Part(name, is_on_self=is_on_self)]
            case Parameter():
                return [Part(value.exactly, Reach.NAMED, is_on_self)]
        return [Part(ANY_FIELD, is_on_self=is_on_self)]
    return [part for part, depth in value.parts if depth == 0 or reach != Reach.ITSELF]


def touched(value, kind, reach, is_on_self=False):
    """As `selected`, but reading all of `member.plan` isn't reading all of `member`."""
    if kind == Kind.READS and reach == Reach.ATTRIBUTES:
        value = Value(None, frozenset(each for each in value.parts if each[0].reach != reach))
    return selected(value, reach, is_on_self)


def named(name, is_on_self=False):
    return Value(None, frozenset({(Part(name, Reach.ITSELF, is_on_self), 0)}))


def _given_by(source, exactly=None, is_on_self=False):
    parts = {(Part(source, Reach.ITSELF, is_on_self), 0), (Part(source, Reach.ITEM, is_on_self), 1)}
    return Value(exactly, frozenset(parts))


class Mentions(ExpressionWalker):
    """Here a Value's parts are Parts, and not ingredients. The steps aren't used. A subclass handles
    items, since they may be attributes or call special methods."""

    def __init__(self, function, project):
        super().__init__(None, function, {})
        self.project = project
        self.receiver = Parameter(function.receiver)
        self.touches = set()
        self.calls = {}  # by the node, the target and the base
        self.globals = set()
        self.closure_results = {}
        bound = {name: _given_by(Parameter(name), Parameter(name)) for name in function.parameters}
        try:
            self.result = self.run_body(function.node, bound)
        except (RecursionError, SyntaxError):
            # A guess mustn't fail the run, so a function that can't be walked may do anything.
            self.result = UNKNOWN
            self.touches.update(Touch(function.node, kind, Part(ANY_FIELD)) for kind in Kind)

    def run_body(self, node, bound):
        """Walks a function or a lambda, and returns its result."""
        names = self.function.local_names if node is self.function.node else local_names(node)
        defaults = {name: self.evaluate(default).parts for name, default in defaults_of(node).items()}
        outer, self.results = self.results, []
        with self.locals.maybe(), self.locals.hiding(names):
            for name in names:
                value = bound.get(name, UNKNOWN)
                self.locals.bind(name, Value(value.exactly, value.parts.union(defaults.get(name, ()))))
            self.run([ast.Return(node.body)] if isinstance(node, ast.Lambda) else node.body)
        results, self.results = self.results, outer
        return Value(None, any_of(results).parts)

    def is_receiver(self, value):
        return value.exactly == self.receiver

    def is_self(self, value):
        """A class isn't `self`, whether it's `cls` or it's `type(self)`, which has no parts."""
        is_object = value.exactly == SUPER or (self.is_receiver(value) and bool(value.parts))
        return is_object and not self.function.is_class_method

    def touch(self, node, kind, name, base=UNKNOWN):
        self.touches.add(Touch(node, kind, Part(name, Reach.ITSELF, self.is_self(base)), base.exactly))

    def touch_attributes(self, node, kind, value):
        self.touches.update(Touch(node, kind, part, value.exactly) for part in touched(value, kind, Reach.ATTRIBUTES))

    def mutate(self, node, value):
        self.touches.update(Touch(node, Kind.CHANGES, part) for part in selected(value, Reach.ITSELF))

    def call(self, node, target, base=UNKNOWN, arguments=None, is_implied=False):
        if not self.project.functions_for(target) and target != ("__init__", "get"):
            return UNKNOWN
        call = self.calls.setdefault((node, target, base.exactly), Call(node, target, base.exactly, is_implied))
        for key, value in ({0: base} | (arguments or {})).items():
            call.arguments[key] = call.arguments.get(key, value).merge(value)
        return _given_by(call, is_on_self=self.is_self(call.arguments[0]))

    # Variables

    def is_variable(self, name):
        return name in self.locals.values or name in self.function.module.variables

    def run_Global(self, node):
        self.globals.update(node.names)

    def evaluate_Name(self, node, is_read=True):
        if node.id in self.locals.values:
            return self.locals.get(node.id)
        module = self.function.module
        if node.id not in module.variables:
            value = self.mention(node, self.project.meanings(module, node))
            if hasattr(builtins, node.id) or node.id in module.imported_modules or self.project.resolve(module, node):
                return value
        name = module.original_name(node)
        if is_read:
            self.touch(node, Kind.READS, name)
        exactly = self.project.resolve(module, node) or constant_of(module.constants.get(node.id)).exactly
        return Value(exactly if isinstance(exactly, (Class, Constant, Items)) else None, named(name).parts)

    def mention(self, node, definitions):
        for definition in definitions:
            if not isinstance(definition, Class):
                self.call(node, definition)
        return any_of([Value(definition) for definition in definitions])

    def refer(self, node):
        return self.evaluate_Name(node, is_read=False) if isinstance(node, ast.Name) else super().refer(node)

    def assign(self, target, value):
        if isinstance(target, ast.Name) and target.id in self.globals:
            self.touch(target, Kind.CHANGES, target.id)
        else:
            super().assign(target, value)

    def delete(self, target):
        if isinstance(target, ast.Name):
            self.assign(target, UNKNOWN)
        super().delete(target)

    def put_into(self, collection, items):
        if not isinstance(collection, ast.Attribute):  # What's in an attribute goes by that name.
            super().put_into(collection, items)

    def run_AugAssign(self, node):
        before, added = self.refer(node.target), self.evaluate(node.value)
        # `rows += ...` changes a list in place, but `count += ...` leaves the old number alone.
        if makes_collection(node.value) or any(part.source in self.project.collections for part, _ in before.parts):
            self.mutate(node if isinstance(node.target, ast.Name) else node.target, before)
        self.assign(node.target, Value(None, before.parts).merge(added.copied()))

    # Attributes and items

    def definitions_named_by(self, node):
        """Returns the functions or classes that `name` or `module.name` may be."""
        names = dotted_names(node)
        is_global = names and names[0] not in self.locals.values
        return self.project.meanings(self.function.module, node) if is_global else []

    def evaluate_Attribute(self, node, is_read=True):
        base = self.evaluate(node.value) if is_read else self.refer(node.value)
        if node.attr in library.UNCALLED_MUTATORS:
            self.mutate(node, base)
        value = self.attribute(node, base, node.attr, is_read)
        return Value(self.mention(node, self.definitions_named_by(node)).exactly or value.exactly, value.parts)

    def attribute(self, node, base, name, is_read=True):
        if name == "__class__":
            return Value(base.exactly)
        if is_read:
            self.touch(node, Kind.READS, name, base)
        within = Value(None, frozenset((part, 0) for part in selected(base, Reach.ATTRIBUTES)))
        return any_of([self.call(node, (name, "get"), base), named(name, self.is_self(base)), within])

    def set_attribute(self, node, base, name, value):
        self.touch(node, Kind.CHANGES, name, base)
        self.touch_attributes(node, Kind.CHANGES, base)
        self.call(node, (name, "setter"), base, {1: value})

    def delete_attribute(self, node, base, name):
        self.touch(node, Kind.CHANGES, name, base)
        self.touch_attributes(node, Kind.CHANGES, base)
        self.call(node, (name, "deleter"), base)

    def evaluate_Subscript(self, node, is_read=True):
        base = self.evaluate(node.value) if is_read else self.refer(node.value)
        item = self.item(node, base, self.evaluate(node.slice), is_read)
        return base.copied() if isinstance(node.slice, ast.Slice) else item

    # Calls

    def evaluate_Call(self, node, is_used=True):
        module, definitions = self.function.module, self.definitions_named_by(node.func)
        name, receiver, callee = "", UNKNOWN, UNKNOWN
        if is_method := isinstance(node.func, ast.Attribute):
            name, is_read = node.func.attr, is_used or node.func.attr not in library.MUTATORS
            receiver = self.evaluate(node.func.value) if is_read else self.refer(node.func.value)
            if is_read:
                self.touch(node, Kind.READS, name, receiver)
        elif isinstance(node.func, ast.Name) and not self.is_variable(node.func.id):
            name = module.original_name(node.func)
        else:
            callee = self.evaluate(node.func)
            if self.function.is_class_method and self.is_receiver(callee):
                definitions = [self.function.owner]
            elif isinstance(callee.exactly, (Class, Function)):
                definitions = [callee.exactly]
        positional, is_complete = self.evaluate_spread(node.args)
        keywords = {each.arg: self.evaluate(each.value) for each in node.keywords}
        if not is_complete or None in keywords:
            keywords[None] = any_of([UNKNOWN, *positional, *keywords.values()]).inside()
        if isinstance(callee.exactly, ast.AST):
            return self.call_closure(callee.exactly, positional, keywords)

        placed = positional if is_complete else []
        arguments = dict(enumerate(placed, 0 if self.is_unbound(receiver, name) else 1)) | keywords
        results = [self.call(node, definition, UNKNOWN, arguments) for definition in definitions]
        if is_method:
            root = node.func.value
            is_module = definitions or (getattr(root, "id", "") in module.imported_modules and not receiver.parts)
            base = Value(MODULE, receiver.parts) if is_module and not receiver.exactly else receiver
            results.append(self.call(node, (name, "get"), base, arguments))
        is_unknown = not any(result.parts for result in results)
        if callee.parts or (is_method and is_unknown and name not in library.BUILTIN_METHODS):
            results.append(self.call_special(node, callee, "__call__", *placed))
        if is_unknown and (name or last_name(node.func)) not in library.SHALLOW_CALLS:
            # Code that isn't in the files may read any attribute of what it's given.
            for value in [receiver, *positional, *keywords.values()]:
                self.touch_attributes(node, Kind.READS, value)
        in_order = by_position(node, name, positional, keywords)
        return any_of([*results, self.call_library(node, name, receiver, in_order, keywords)])

    def is_unbound(self, receiver, name):
        """Returns whether a call is like `Base.method(self)`."""
        lineage = self.project.lineage(receiver.exactly) if isinstance(receiver.exactly, Class) else []
        method = next(filter(None, (cls.members.get((name, "get")) for cls in lineage)), None)
        return method and method.receiver and not method.is_class_method

    def call_library(self, node, name, receiver, arguments, keywords):
        if name == "super":
            return Value(SUPER)
        if name == "type":
            return Value(any_of(arguments).exactly)
        self.change_by_call(node, name, receiver, arguments)
        return library_result(name, self.function.module.homes_of(node.func), receiver, arguments, keywords)

    def evaluate_Lambda(self, node):
        """A closure counts as a part of the function that it's written in."""
        self.run_body(node, {})
        return Value(node)

    def run_FunctionDef(self, node):
        self.locals.bind(node.name, self.evaluate_Lambda(node))

    run_AsyncFunctionDef = run_FunctionDef

    def call_closure(self, node, positional, keywords):
        given = dict(zip(parameters_of(node), positional)) | keywords
        bound = {name: Value(None, given.get(name, given.get(None, UNKNOWN)).parts) for name in parameters_of(node)}
        if (key := (node, *bound.values())) not in self.closure_results:
            self.closure_results[key] = UNKNOWN  # This ends a recursion.
            self.closure_results[key] = self.run_body(node, bound)
        return self.closure_results[key]

    def evaluate_Yield(self, node):
        value = self.evaluate(node.value) if node.value else UNKNOWN
        is_one_of_many = isinstance(node, ast.Yield) and not self.function.is_context_manager
        self.results.append(value.wrapped() if is_one_of_many else value)
        return UNKNOWN

    evaluate_YieldFrom = evaluate_Yield

    def enter(self, manager, body):
        body(self.evaluate(manager))

    def evaluate_Await(self, node, is_used=True):
        return self.evaluate(node.value)

    # Only the names matter, and not the paths between them.

    @contextmanager
    def recording(self):
        with self.locals.maybe():
            yield []

    block = recording

    def require(self, test, wanted, otherwise):
        self.tested.append(self.evaluate(test))

    def ignore(self, *_):
        pass

    act = remark = leave = end = may_fail = hand_over = ignore
