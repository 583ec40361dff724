"""The modules, classes and functions in the source files."""
import ast
import warnings

from .library import CONSTRUCTORS
from .syntax import FUNCTIONS, last_name, makes_collection, parameters_of, walk_scope

# These keep the answer in the object's __dict__, under the method's name.
PROPERTY_CACHES = {
    "cached_property", "threaded_cached_property", "lazy_property", "lazyproperty",
    "memoized_property", "reify",
}


class Module:
    def __init__(self, file, code):
        self.file = file
        with warnings.catch_warnings(action="ignore"):
            tree = ast.parse(code)
        nodes = list(ast.walk(tree))
        self.renamed = {n.asname: n.name for n in nodes if isinstance(n, ast.alias) and n.asname}
        definitions = sorted((n for n in nodes if isinstance(n, ast.ClassDef)), key=lambda n: n.lineno)
        self.classes = [Class(node, self) for node in definitions]

    def original_name(self, node):
        """Returns the last name in an expression, as it was before any `import ... as`."""
        name = last_name(node)
        return self.renamed.get(name, name)


class Function:
    def __init__(self, node, module):
        self.node = node
        self.module = module
        self.name = node.name
        self.decorators = [module.original_name(each) for each in node.decorator_list]
        self.is_property = any(name.endswith("property") or name in PROPERTY_CACHES for name in self.decorators)
        self.is_constructor = self.name in CONSTRUCTORS
        self.is_private = self.name.startswith("_") and not self.name.endswith("__")
        self.positional = [each.arg for each in node.args.posonlyargs + node.args.args]
        self.parameters = parameters_of(node)


class Class:
    def __init__(self, node, module):
        self.node = node
        self.module = module
        self.name = node.name

        # The keys are (name, role), where the role is "get", "setter" or "deleter".
        self.members = {}
        for child in walk_scope(node.body):
            if isinstance(child, FUNCTIONS):
                function = Function(child, module)
                role = next((d for d in function.decorators if d in ("setter", "deleter")), "get")
                self.members[function.name, role] = function

        # The names of the fields that are seen to hold a list, a set or a dictionary.
        self.collections = set()
        for child in ast.walk(node):
            if isinstance(child, ast.Assign) and makes_collection(child.value):
                self.collections.update(map(last_name, child.targets))
            elif isinstance(child, ast.AnnAssign) and any(map(makes_collection, (child.annotation, child.value))):
                self.collections.add(last_name(child.target))

    def lookup(self, name, role="get"):
        return self.members.get((name, role))
