"""What the source files know of each other: imports, and the classes that classes inherit from."""
import ast
from collections import ChainMap
from functools import cached_property

from .classes import Class, Function
from .imports import Imports
from .members import MemberReader, find_member
from .syntax import last_name

# These bases bring no fields, and no methods that change any.
PLAIN_BASES = {"object", "ABC", "Generic", "Protocol"}


class Project:
    def __init__(self, modules):
        self.modules = modules
        self.classes = [cls for module in modules for cls in module.classes]
        self.imports = Imports(modules)
        self._definitions = {}
        for module in modules:
            for definition in [*module.classes, *module.functions]:
                self._definitions.setdefault(definition.name, []).append(definition)
        self.collections = set().union(*(each.collections for each in [*modules, *self.classes]))
        self._lineages, self._families, self._read = {}, {}, set()

    def with_members(self, cls):
        """Returns the class, whose members have been read by then."""
        if cls not in self._read:
            self._read.add(cls)
            MemberReader(cls, self).read()
        return cls

    @cached_property
    def functions(self):
        members = (each for cls in map(self.with_members, self.classes) for each in cls.members.values())
        return [*(each for module in self.modules for each in module.functions), *members]

    @cached_property
    def _members(self):
        """The functions that have each name, by that and one of ROLES."""
        members = {}
        for cls in map(self.with_members, self.classes):
            for key, function in cls.members.items():
                if not function.is_constructor:
                    members.setdefault(key, []).append(function)
        return members

    def resolve(self, module, node, before=None):
        """Returns the class or function that a name such as `Base` or `base.Base` means in a module.
        If it's a base of the class `before`, then only what's defined above that class counts."""
        found = self.imports.meaning_of(module, node, before)
        return found if isinstance(found, (Class, Function)) and found is not before else None

    def meanings(self, module, node):
        """Returns what `resolve` does in a list. If an import can't be traced, this goes by the name."""
        if definition := self.resolve(module, node):
            return [definition]
        named = self._definitions.get(module.original_name(node), [])
        source = node.value if isinstance(node, ast.Attribute) else node
        return named if named and module.is_imported(last_name(source)) else []

    def functions_for(self, target):
        """Returns what may run for a Function, a Class, or the pair of a name and one of ROLES."""
        if isinstance(target, Class):
            return [each for cls in self.lineage(target) for each in cls.members.values() if each.is_constructor]
        return [target] if isinstance(target, Function) else self._members.get(target, [])

    def bases(self, cls):
        """Returns each base's expression, with its Class if that's in the files."""
        nodes = [node.value if isinstance(node, ast.Subscript) else node for node in cls.node.bases]
        bases = [(node, self.resolve(cls.module, node, cls)) for node in nodes if last_name(node) not in PLAIN_BASES]
        return [(node, base if isinstance(base, type(cls)) else None) for node, base in bases]

    def lineage(self, cls):
        """Returns the class and its ancestors, in Python's method resolution order."""
        if cls not in self._lineages:
            self._lineages[cls] = [cls]  # This ends a cycle of bases.
            bases = [base for _, base in self.bases(cls) if base]
            self._lineages[cls] = list(dict.fromkeys([cls, *_merge([*map(self.lineage, bases), bases])]))
        return self._lineages[cls]

    def family_of(self, cls):
        if cls not in self._families:
            self._families[cls] = Family(cls, self)
        return self._families[cls]

    def families_with(self, cls):
        """Returns the Family of the class, and then those of its subclasses."""
        return [self.family_of(cls), *self._heirs.get(cls, [])]

    @cached_property
    def _heirs(self):
        heirs = {}
        for family in self._families.values():
            for ancestor in family.lineage[1:]:
                heirs.setdefault(ancestor, []).append(family)
        return heirs


def _merge(orders):
    merged = []
    while orders := [order for order in orders if order]:
        heads = (order[0] for order in orders if not any(order[0] in other[1:] for other in orders))
        head = next(heads, orders[0][0])
        merged.append(head)
        orders = [[cls for cls in order if cls is not head] for order in orders]
    return merged


class Family:
    """A class together with all that it inherits."""

    def __init__(self, cls, project):
        self.project = project
        self.lineage = project.lineage(cls)
        self.members, self.collections = {}, set()
        for ancestor in map(project.with_members, reversed(self.lineage)):
            self.members = {key: each for key, each in self.members.items() if key[0] not in ancestor.fields}
            self.members |= ancestor.members
            self.collections |= ancestor.collections

    @cached_property
    def constants(self):
        return ChainMap(*(cls.constants for cls in self.lineage))

    def lookup(self, name, role="get", skip=0):
        """Returns the function of that name, leaving out the first `skip` classes of the lineage."""
        return find_member(self.lineage[skip:], name, role)

    def is_reassigned(self, name):
        """Returns whether a method may give the object an attribute of this name after it's been made."""
        return name in self._assigned[False]

    def may_be_missing(self, name):
        """Returns whether nothing is seen to give the object this field."""
        return not any(name in names for names in self._assigned.values())

    def fields(self):
        return set().union(*self._assigned.values())

    @cached_property
    def _assigned(self):
        """The names of the fields that are set, by whether that's as the object is made."""
        names = {False: set(), True: set()}
        for cls in self.lineage:
            declared = (last_name(each.target) for each in cls.node.body if isinstance(each, ast.AnnAssign))
            names[True].update(cls.fields, declared)
            for function in cls.members.values():
                names[function.is_constructor] |= function.assigned_fields
        return names

    def functions(self):
        """Returns the members, and the overridden functions that a member may call."""
        functions = list(self.members.values())
        for function in functions if len(self.lineage) > 1 else []:
            for node in function.attributes:
                if skip := self.skip_for(node.value, function):
                    if (inherited := self.lookup(node.attr, skip=skip)) and inherited not in functions:
                        functions.append(inherited)
        return functions

    def skip_for(self, node, function):
        """Returns where in the lineage `super()` or a class's name starts looking, and None for anything else."""
        if isinstance(node, ast.Call) and last_name(node) == "super":
            return self.skip_for_super(function)
        cls = self.project.resolve(function.module, node)
        return self.lineage.index(cls) if cls in self.lineage else None

    def skip_for_super(self, function):
        """Returns where `super()` starts looking in a function, or None if its class isn't in the lineage."""
        return self.lineage.index(function.owner) + 1 if function.owner in self.lineage else None
