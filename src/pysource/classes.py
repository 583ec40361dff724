"""The modules, classes and functions in the source files."""
import ast
import re
import warnings
from collections import Counter
from functools import cached_property
from pathlib import PurePath

from .accepting import marks_in
from .library import CONSTRUCTORS, MUTATORS
from .syntax import (
    FUNCTIONS, last_name, local_names, makes_collection, names_set_by, own_statements, parameters_of, statements_in,
    walk, walk_scope,
)

# These keep the answer in the object's __dict__, under the method's name.
PROPERTY_CACHES = {
    "cached_property", "threaded_cached_property", "lazy_property", "lazyproperty",
    "memoized_property", "reify",
}
# These keep their answers with the function, until its cache_clear is called.
FUNCTION_CACHES = {"cache", "lru_cache", "alru_cache"}
ROLES = ("get", "setter", "deleter")


def _constants(scope):
    """Returns the expression for each name that a module or a class sets, and that's never changed."""
    changes = Counter()
    for node in walk(scope):
        match node:
            case ast.Name() | ast.Attribute() if not isinstance(node.ctx, ast.Load):
                changes[last_name(node)] += 1
            case ast.Subscript(ctx=ast.Store() | ast.Del()):
                changes[last_name(node.value)] += 1
            case ast.Attribute() if node.attr in MUTATORS:
                changes[last_name(node.value)] += 1

    constants = {}
    for statement in scope.body:
        match statement:
            case ast.Assign(targets=[ast.Name(id=name)]) | ast.AnnAssign(target=ast.Name(id=name)):
                # Outside code may set a field that has a default, unless it's named as a constant.
                if changes[name] == 1 and (name.isupper() or name.startswith("_")):
                    constants[name] = statement.value
    return constants


def _collections(statements):
    """Returns the names that are seen to hold a list, a set or a dictionary."""
    names = set()
    for child in statements:
        if isinstance(child, ast.Assign) and makes_collection(child.value):
            names.update(map(last_name, child.targets))
        elif isinstance(child, ast.AnnAssign) and any(map(makes_collection, (child.annotation, child.value))):
            names.add(last_name(child.target))
    return names - {""}


def _parts_of(path):
    path = PurePath(path)
    return (*(name for name in path.parts[:-1] if name != ".."), path.stem)


class Module:
    def __init__(self, file, path, real_path, code):
        self.file = file
        # Where it really is, and also where it was said to be if a link gives it other names.
        real, given = _parts_of(real_path or path), _parts_of(path)
        self.paths = [real] if real[-len(given):] == given else [real, given]
        with warnings.catch_warnings(action="ignore"):
            try:
                tree = ast.parse(code)
            except ValueError as error:  # Some releases of Python report a zero byte in this way.
                raise SyntaxError(str(error)) from None
        self.tree, self.body = tree, tree.body
        self.marks = marks_in(code)  # what follows each `stale-ok:`, by its line
        statements = list(statements_in(tree.body))
        imports = [node for node in statements if isinstance(node, (ast.Import, ast.ImportFrom))]
        self.renamed = {alias.asname: alias.name for node in imports for alias in node.names if alias.asname}
        self._imports = [node for node in imports if isinstance(node, ast.ImportFrom)]
        self.imported_modules = {
            alias.asname or alias.name.partition(".")[0]
            for node in imports if isinstance(node, ast.Import) for alias in node.names
        }
        self.global_names = {name for node in statements if isinstance(node, ast.Global) for name in node.names}
        definitions = [node for node in statements if isinstance(node, ast.ClassDef)]
        _spell_out_defaults(statements)
        if re.search(rb"\b__\w*[^\W_]_?\b", code):
            for node in reversed(definitions):
                _mangle(node)
        self.classes = [Class(node, self) for node in definitions]
        self.functions = [Function(node, self) for node in own_statements(tree.body) if isinstance(node, FUNCTIONS)]

    @cached_property
    def constants(self):
        return _constants(self.tree)

    @cached_property
    def variables(self):
        return names_set_by(self.body)[0] | self.global_names

    @cached_property
    def collections(self):
        return _collections(own_statements(self.body))

    def is_imported(self, name):
        return name in self.imported_modules or bool(self.homes_of(ast.Name(name)))

    def original_name(self, node):
        """Returns the last name in an expression, as it was before any `import ... as`."""
        name = last_name(node)
        return self.renamed.get(name, name)

    def homes_of(self, node):
        """Returns the last names of the modules that a name may be imported from."""
        if isinstance(node, ast.Attribute):
            return {self.original_name(node.value).rpartition(".")[2]}
        return {
            (each.module or "").rpartition(".")[2] for each in self._imports
            if any((alias.asname or alias.name) in (last_name(node), "*") for alias in each.names)
        }


def _spell_out_defaults(statements):
    """Rewrites `self.x = self.x or y` as `if not self.x: self.x = y`, which is a memo's usual form. The same goes
    for `self.x = y if test else self.x`."""
    for block in (getattr(parent, name, []) for parent in statements for name in ("body", "orelse", "finalbody")):
        for at, node in enumerate(block):
            match node:
                case ast.Assign(targets=[ast.Attribute() as target]):
                    for old, test, new in _choices(node.value):
                        if isinstance(old, ast.Attribute) and ast.unparse(target) == ast.unparse(old):
                            node.value = new
                            block[at] = ast.copy_location(ast.If(test, [node], []), node)


def _choices(node):
    """Returns each value that an expression may give, with the test for giving the other one, and that one."""
    def negated(test):
        return ast.copy_location(ast.UnaryOp(ast.Not(), test), test)

    match node:
        case ast.BoolOp(op=ast.Or(), values=[old, new]):
            return [(old, negated(old), new)]
        case ast.IfExp(test=test, body=first, orelse=second):
            return [(first, negated(test), second), (second, test, first)]
    return []


def _mangle(cls):
    """Renames `__name` to `_Class__name`, as Python does inside a class."""
    for node in walk(cls):
        field = {ast.Attribute: "attr", ast.Name: "id", ast.arg: "arg"}.get(type(node))
        field = "name" if isinstance(node, FUNCTIONS) else field
        if field and (name := getattr(node, field)).startswith("__") and not name.endswith("__"):
            setattr(node, field, f"_{cls.name.lstrip('_')}{name}")


class Function:
    def __init__(self, node, module, owner=None, name=None, wrappers=(), outer=None):
        self.node = node
        self.module = module
        self.owner = owner  # the Class that it's written in
        self.outer = outer  # for a closure, the outermost Function around it
        self.name = name or node.name
        self.decorators = [*wrappers, *map(module.original_name, node.decorator_list)]
        self.is_property = any(name.endswith("property") or name in PROPERTY_CACHES for name in self.decorators)
        self.is_constructor = self.name in CONSTRUCTORS
        self.is_private = self.name == "__setattr__" or (self.name.startswith("_") and not self.name.endswith("__"))
        self.is_class_method = "classmethod" in self.decorators
        self.is_static = "staticmethod" in self.decorators
        self.is_for_class = not self.is_property and (self.is_class_method or self.is_static)  # It needs no object.
        self.is_async = isinstance(node, ast.AsyncFunctionDef)
        self.is_context_manager = any(name.endswith("contextmanager") for name in self.decorators)
        self.positional = [each.arg for each in node.args.posonlyargs + node.args.args]
        self.parameters = parameters_of(node)
        is_method = owner and not outer and self.positional and not self.is_static
        self.receiver = self.positional[0] if is_method else None  # the name of its `self` or `cls`
        self._worked_out = {}

    def once(self, work):
        """Returns `work(self)`, which is only called once, however many classes inherit this."""
        if work not in self._worked_out:
            self._worked_out[work] = work(self)
        return self._worked_out[work]

    @property
    def returns(self):
        return getattr(self.node, "returns", None)  # One that's made from a lambda has none.

    @cached_property
    def nodes(self):
        return walk(self.node)

    @cached_property
    def names(self):
        return {node.id for node in self.nodes if isinstance(node, ast.Name)}

    @cached_property
    def local_names(self):
        return local_names(self.node)

    @cached_property
    def attributes(self):
        return [node for node in self.nodes if isinstance(node, ast.Attribute)]

    @cached_property
    def assigned_fields(self):
        stores = (node for node in self.attributes if isinstance(node.ctx, ast.Store))
        return {node.attr for node in stores if getattr(node.value, "id", "") == self.receiver}

    @cached_property
    def shared_names(self):
        return {name for node in self.nodes if isinstance(node, (ast.Global, ast.Nonlocal)) for name in node.names}

    @cached_property
    def global_names(self):
        return {name for node in self.nodes if isinstance(node, ast.Global) for name in node.names}

    @cached_property
    def is_generator(self):
        return any(isinstance(node, (ast.Yield, ast.YieldFrom)) for node in walk_scope(self.node.body))


class Class:
    def __init__(self, node, module):
        self.node = node
        self.module = module
        self.name = node.name

        # A MemberReader fills these three in, once the imports can be traced.
        # The keys are a name and one of ROLES. A function that its name doesn't lead to has its line instead.
        self.members = {}
        self.wrapped = set()  # the functions that other members are made from
        self.fields = set()  # the other names that its body gives a value, which hide inherited members
        self.collections = _collections(statements_in(node.body))

    @cached_property
    def constants(self):
        return _constants(self.node)
