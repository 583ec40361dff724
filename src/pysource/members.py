"""Reads what a class's body defines. A member may be made from a function that's written anywhere in the files."""
import ast

from .classes import FUNCTION_CACHES, PROPERTY_CACHES, ROLES, Class, Function
from .library import PLAIN_DECORATORS
from .syntax import definition_calling, definition_of, last_name, own_statements

ACCESSORS = {"fget": "get", "fset": "setter", "fdel": "deleter"}
REPLACERS = {"getter": "get", "setter": "setter", "deleter": "deleter"}  # these copy a property, but for one role


class MemberReader:
    def __init__(self, cls, project):
        self.cls, self.project = cls, project
        self.members, self.module = cls.members, cls.module

    def read(self):
        for child in own_statements(self.cls.node.body):
            match child:
                case ast.FunctionDef() | ast.AsyncFunctionDef():
                    self._add_definition(child)
                case ast.Assign(targets=targets):
                    self._add_assignment(targets, child.value)
                case ast.AnnAssign(value=ast.expr()):
                    self._add_assignment([child.target], child.value)

        starter = self.members.get(("__init__", "get"))
        for child in own_statements(starter.node.body if starter else []):
            match child:
                case ast.Assign(targets=[target], value=ast.Call(args=[ast.Name() | ast.Attribute() as inner, *_])):
                    wrapper = self.module.original_name(child.value)
                    function = self.members.get((last_name(inner), "get"))
                    if function and wrapper in PROPERTY_CACHES | FUNCTION_CACHES:
                        self._add_copy(last_name(target), "get", function, [wrapper])

        self.cls.fields -= {name for name, _ in self.members}

    def _add_definition(self, node):
        replacers = [each for each in node.decorator_list if getattr(each, "attr", "") in REPLACERS]
        is_getter = any(each.attr == "getter" for each in replacers)
        function = Function(node, self.module, self.cls, wrappers=["property"] if is_getter else [])
        key = function.name, next((each for each in function.decorators if each in ROLES), "get")
        for replacer in replacers:
            self._add_property(function.name, self._roles_of(replacer.value), but=key[1])
        # The earlier one may have been registered somewhere, or be in another branch of an `if`.
        if (earlier := self.members.get(key)) and "overload" not in earlier.decorators:
            self.members[earlier.name, f"line {earlier.node.lineno}"] = earlier
        self.members[key] = function

    def _add_assignment(self, targets, value):
        for name in (target.id for target in targets if isinstance(target, ast.Name)):
            if definition := definition_of(value):
                self.members[name, "get"] = Function(definition, self.module, self.cls, name)
            elif isinstance(value, ast.Call):
                self._add_wrapped(name, value)
            elif isinstance(value, ast.Name) or getattr(self._member_named_by(value, "get"), "is_property", False):
                self._add_alias(name, self._roles_of(value))
            if name not in map(last_name, ast.walk(value)):  # `add = logged(Base.add)` still runs the inherited one.
                self.cls.fields.add(name)

    def _add_alias(self, name, roles):
        for role, function in roles.items():
            # A cache is shared by both names, so it stays one function.
            if PLAIN_DECORATORS.union(ROLES).issuperset(function.decorators) or not self._is_in_lineage(function):
                self._add_copy(name, role, function, function.decorators)
            else:
                self.members[name, role] = function

    def _add_wrapped(self, name, call):
        """Adds a member that's made by a call, as in `years = cached_property(_years)`."""
        wrapper = self.module.original_name(call)
        if wrapper == "property" or (wrapper in REPLACERS and isinstance(call.func, ast.Attribute)):
            self._add_property(name, self._roles_of(call))
        elif call.args and wrapper in PROPERTY_CACHES:
            self._add_copy(name, "get", self._accessor(call.args[0], "get"), [wrapper])
        elif call.args and wrapper in {*FUNCTION_CACHES, "staticmethod", "classmethod"}:
            if function := self._function_named_by(call.args[0]):
                self._add_copy(name, "get", function, [wrapper])

    def _add_property(self, name, roles, but=None):
        for role, function in roles.items():
            is_there = function is self._find(self.cls, name, role) and (function.is_property or role != "get")
            if role != but and not is_there:
                self._add_copy(name, role, function, ["property"])

    def _add_copy(self, name, role, function, wrappers):
        # `super()` in it goes on from the class that it's written in.
        owner = function.owner if self._is_in_lineage(function) else self.cls
        self.members[name, role] = Function(function.node, function.module, owner, name, wrappers)
        self.cls.wrapped.add(function)

    def _is_in_lineage(self, function):
        return function.owner in self.project.lineage(self.cls)

    def _roles_of(self, node):
        """Returns the functions of the property or the member that an expression gives, by their roles."""
        match node:
            case ast.Call(func=ast.Attribute(value=inner, attr=name), args=[given]) if name in REPLACERS:
                return self._roles_of(inner) | {REPLACERS[name]: self._accessor(given, REPLACERS[name])}
            case ast.Call() if self.module.original_name(node) == "property":
                # There's no telling what `**rest` has in it.
                given = {ACCESSORS.get(each.arg or "fget"): each.value for each in node.keywords}
                given |= zip(ROLES, node.args)
                given = {role: each for role, each in given.items() if role and not isinstance(each, ast.Constant)}
                return {role: self._accessor(each, role) for role, each in given.items()}
        roles = {role: function for role in ROLES if (function := self._member_named_by(node, role))}
        if roles or isinstance(node, ast.Name):
            return roles
        return {"get": self._accessor(ast.copy_location(ast.Attribute(node, "fget"), node), "get")}

    def _accessor(self, node, role):
        """Returns the Function that's given the object. If it isn't one in the files, this just calls it."""
        function = self._function_named_by(node)
        if function and function.positional and not function.is_for_class:
            return function
        return Function(definition_calling(node, role), self.module, self.cls)

    def _function_named_by(self, node):
        if definition := definition_of(node):
            return Function(definition, self.module, self.cls)
        if isinstance(node, ast.Attribute) and node.attr in ACCESSORS:
            return self._member_named_by(node.value, ACCESSORS[node.attr])
        if (member := self._member_named_by(node, "get")) or getattr(node, "id", "") in self.cls.fields:
            return member
        found = self.project.resolve(self.module, node)
        return found if isinstance(found, Function) else None

    def _member_named_by(self, node, role):
        """Returns what `name` is in the class's body so far, or what `Other.name` is."""
        if isinstance(node, ast.Name):
            return self.members.get((node.id, role))
        cls = isinstance(node, ast.Attribute) and self.project.resolve(self.module, node.value, self.cls)
        return self._find(cls, node.attr, role) if isinstance(cls, Class) else None

    def _find(self, cls, name, role):
        return find_member(map(self.project.with_members, self.project.lineage(cls)), name, role)


def find_member(lineage, name, role):
    for cls in lineage:
        if (name, role) in cls.members or name in cls.fields:
            return cls.members.get((name, role))
    return None
