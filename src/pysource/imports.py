"""Traces a name through imports and plain assignments, to the class or function that it means."""
import ast
import os
import sys
from collections import defaultdict
from typing import NamedTuple

from .classes import Class
from .syntax import FUNCTIONS, dotted_names, last_name, own_statements, pairs_of, statements_in


class Dotted(NamedTuple):
    """A module as an import names it. It needn't be in the files, and may turn out to be a name in one that isn't."""
    importer: object  # a Module
    level: int  # how many dots it starts with
    names: tuple

    def below(self, name):
        return self._replace(names=(*self.names, name))


class Binding:
    """What one statement gives a name."""

    def __init__(self, module, home, order, is_sure, source, attributes=()):
        self.module = module
        self.home = home  # the node of the module, function or class whose name it is
        self.order = order  # of two in one home, the greater takes the other's place
        self.is_sure = is_sure  # false if it's in a branch
        self.source = source  # a Class, a Function, a Dotted, or the first name of `a.b.c` in `x = a.b.c`
        self.attributes = attributes  # those that are taken from the source in turn

    def is_alias(self):
        return isinstance(self.source, str)


def _bindings_in(module):
    """Yields each name with its Binding. `import *` binds "*"."""
    definitions = {each.node: each for each in [*module.classes, *module.functions]}
    homes = [module.tree]
    for home in homes:
        statements, sure = list(own_statements(home.body)), set(home.body)
        # What a handler gives a name is only a stand-in for what its `try` does.
        handled = set(own_statements([node for node in statements if isinstance(node, ast.ExceptHandler)]))
        homes += [node for node in statements if isinstance(node, (*FUNCTIONS, ast.ClassDef))]
        for at, node in enumerate(statements):
            for name, *source in [(node.name, definitions[node])] if node in definitions else _given_by(node, module):
                yield name, Binding(module, home, (node not in handled, at), node in sure, *source)


def _given_by(node, module):
    match node:
        case ast.Import():
            for alias in node.names:
                names = tuple(alias.name.split("."))
                yield alias.asname or names[0], Dotted(module, 0, names if alias.asname else names[:1])
        case ast.ImportFrom():
            source = Dotted(module, node.level, tuple(node.module.split(".") if node.module else ()))
            yield from ((alias.asname or alias.name, source, [alias.name]) for alias in node.names)
        case ast.Assign() | ast.AnnAssign(value=ast.expr()):
            for whole in getattr(node, "targets", None) or [node.target]:
                for target, value in pairs_of(whole, node.value).items():
                    names = dotted_names(value.value if isinstance(value, ast.Subscript) else value)
                    # A variable that a function may set again could hold anything.
                    if names and isinstance(target, ast.Name) and target.id not in module.global_names:
                        yield target.id, names[0], names[1:]


def _exported_by(module):
    """Returns the names in its __all__, or None unless they're all written out."""
    lists = []
    for node in statements_in(module.body):
        match node:
            case ast.Assign(targets=[target]) | ast.AnnAssign(target=target) | ast.AugAssign(target=target):
                lists += [getattr(node.value, "elts", [node])] if last_name(target) == "__all__" else []
            case ast.Expr(ast.Call(func=ast.Attribute(value=ast.Name(id="__all__")), args=[added])):
                lists.append(getattr(added, "elts", [added]))
    items = [item for each in lists for item in each]
    return {item.value for item in items} if lists and all(isinstance(n, ast.Constant) for n in items) else None


def _nearness(address, other):
    return len(os.path.commonprefix([address, other]))


def _once(traced, key, work):
    """What's still being traced gives None, which ends a circle of imports."""
    if key not in traced:
        traced[key] = None
        traced[key] = work()
    return traced[key]


class Imports:
    """An address is the parts of the path of a module or a folder, with no `.py` or `__init__`."""

    def __init__(self, modules):
        self._bindings = defaultdict(list)  # by a module and a name
        self._definitions = defaultdict(list)  # those at the top of a module, by the name
        self._exported = {module: _exported_by(module) for module in modules}
        self._modules = {}  # by the address. A folder whose __init__.py isn't among the files has None.
        self._addresses = defaultdict(list)  # by the last name
        self._found, self._places = {}, {}
        for module in modules:
            for name, binding in _bindings_in(module):
                self._bindings[module, name].append(binding)
                if binding.home is module.tree and not isinstance(binding.source, (Dotted, str)):
                    self._definitions[name].append(binding.source)
            for path in module.paths:
                if path[-1] == "__init__":
                    self._modules[path[:-1]] = module
                else:
                    self._modules[path] = self._modules.get(path) or module
                for end in range(1, len(path)):
                    self._modules.setdefault(path[:end], None)
        self._names = {name for _, name in self._bindings}
        for address in sorted(filter(None, self._modules)):
            self._addresses[address[-1]].append(address)

    def meaning_of(self, module, node, before=None):
        """Returns the Class, Function or Dotted that a name such as `Base` or `base.Base` means, or else None.
        If it's a base of the class `before`, then what's bound below that class doesn't count."""
        if not (names := dotted_names(node)):
            return None
        if before:
            [above] = (each for each in self._bindings[module, before.name] if each.source is before)
        bindings = self._visible(module, names[0], getattr(node, "lineno", 0), before and above)
        if (key := (names, *bindings)) not in self._found:
            traced = {}
            # What comes before a dot may be a module that was loaded in some other way.
            first = self._first_of(bindings, names[0], traced) or (Dotted(module, 0, names[:1]) if names[1:] else None)
            self._found[key] = self._follow(first, names[1:], traced)
        return self._found[key]

    def _visible(self, module, name, line, above):
        """Returns the Bindings that a name on this line may mean, with the likeliest first."""
        def rank(binding):
            if binding.home is module.tree:
                return 0, binding.order
            return binding.home.lineno if binding.home.lineno <= line <= binding.home.end_lineno else -1, binding.order

        def is_hidden(binding):
            if above and binding.home is above.home:
                return binding.order[1] >= above.order[1]
            return binding.is_alias() and (rank(binding)[0] < 0 or isinstance(binding.home, ast.ClassDef))

        stars = self._bindings.get((module, "*"), ()) if name in self._names or name in self._addresses else ()
        found = [*self._bindings.get((module, name), ()), *stars]
        return sorted((each for each in found if not is_hidden(each)), key=rank, reverse=True)

    # In these, `traced` has what each Binding, and each module's `*`, has given so far for a name.

    def _first_of(self, bindings, name, traced):
        """A branch that leads out of the files gives way to an earlier one that doesn't."""
        outside = None
        for binding in bindings:
            found = _once(traced, (binding, name), lambda: self._trace(binding, name, traced))
            if found and (binding.is_sure or not isinstance(found, Dotted) or self._places_of(found)):
                return found
            outside = outside or found
        return outside

    def _trace(self, binding, name, traced):
        source = binding.source
        if binding.attributes == ["*"]:
            return self._starred(source, name, traced)
        if not binding.is_alias():
            return self._follow(source, binding.attributes, traced)
        bindings = self._visible(binding.module, source, getattr(binding.home, "end_lineno", 0), binding)
        found = self._follow(self._first_of(bindings, source, traced), binding.attributes, traced)
        # A function that's kept in a variable may well be swapped for another.
        return found if isinstance(found, (Class, Dotted)) else None

    def _follow(self, found, attributes, traced):
        for name in attributes:
            if isinstance(found, Dotted):
                found = self._attribute(found, name, traced)
            else:
                found = self._bound_in(found.module, found.node, name, traced) if isinstance(found, Class) else None
        return found

    def _bound_in(self, module, home, name, traced):
        bindings = [each for each in self._visible(module, name, getattr(home, "lineno", 0), None) if each.home is home]
        return self._first_of(bindings, name, traced)

    def _attribute(self, dotted, name, traced):
        places = self._places_of(dotted)
        modules = list(filter(None, map(self._modules.get, places)))
        for module in modules:
            if found := self._bound_in(module, module.tree, name, traced):
                return found
        if any((*place, name) in self._modules for place in places):
            return dotted.below(name)
        return self._nearest_inside(places, name, dotted.importer) or (None if modules else dotted.below(name))

    def _starred(self, dotted, name, traced):
        for place in self._places_of(dotted)[:1]:
            if not (module := self._modules[place]):
                return self._nearest_inside([place], name, dotted.importer)
            if self._exported[module] is not None and name in self._exported[module]:
                return _once(traced, (module, name), lambda: self._attribute(dotted, name, traced))
            if self._exported[module] is None and not name.startswith("_"):
                return _once(traced, (module, name), lambda: self._bound_in(module, module.tree, name, traced))
        return None

    def _nearest_inside(self, places, name, importer):
        """A package may pass on what its modules define, in a way that the files don't show."""
        found = [
            each for each in self._definitions.get(name, ()) if each.module is not importer
            and any(path[:-1][:len(place)] == place for place in places for path in each.module.paths)
        ]
        return max(found, default=None, key=lambda each: (
            _nearness(each.module.paths[0], importer.paths[0]), each.module.paths[0], each.node.lineno,
        ))

    def _places_of(self, dotted):
        """Returns the addresses in the files that it may mean, with the likeliest first."""
        if dotted not in self._places:
            paths, level, names = dotted.importer.paths, dotted.level, dotted.names
            addresses = [path[:-level] + names for path in paths] if level else self._absolute(names, paths[0])
            self._places[dotted] = [each for each in addresses if each in self._modules]
        return self._places[dotted]

    def _absolute(self, names, importer):
        def ending_in(tail):
            return [each for each in self._addresses.get(tail[-1], ()) if each[-len(tail):] == tail]

        def is_on_path(folder):
            """Python looks for a first name in a folder that isn't a package itself."""
            return not self._modules.get(folder)

        def likelihood(address):
            top = address[:-len(names)]
            return is_on_path(top), importer[:len(top)] == top, _nearness(address, importer), -len(address)

        found = sorted(ending_in(names), key=likelihood, reverse=True)
        if names[0] in sys.stdlib_module_names:
            return [each for each in found if is_on_path(each[:-len(names)])]
        if found or any(self._modules[each] and is_on_path(each[:-1]) for each in ending_in(names[:1])):
            return found
        # The files may have been copied out of their package, or it may be installed under another name.
        return [each for each in self._absolute(names[1:], importer) if each != importer] if names[1:] else []
