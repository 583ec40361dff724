"""Small questions about syntax trees."""
import ast
import keyword

from .library import COLLECTIONS, MUTATORS, PARAMETERS

FUNCTIONS = (ast.FunctionDef, ast.AsyncFunctionDef)


def last_name(node):
    """Returns "c" for `c`, `a.b.c` and `a.b.c(1)`, and "" for what has no name."""
    match node:
        case ast.Name(id=name) | ast.Attribute(attr=name):
            return name
        case ast.Call(func=inner):
            return last_name(inner)
    return ""


def dotted_names(node):
    """Returns ("a", "b", "c") for `a.b.c`, and () for what isn't of that form."""
    names = []
    while isinstance(node, ast.Attribute):
        names.append(node.attr)
        node = node.value
    return (node.id, *reversed(names)) if isinstance(node, ast.Name) else ()


def children_of(node):
    """As ast.iter_child_nodes, but quicker, since it leaves out each name's Load or Store."""
    children = []
    for name in node._fields:
        child = getattr(node, name, None)
        if isinstance(child, list):
            children += [each for each in child if isinstance(each, ast.AST)]
        elif name != "ctx" and isinstance(child, ast.AST):
            children.append(child)
    return children


def walk(node):
    """Returns the node and all below it, in the order of ast.walk."""
    nodes = [node]
    for each in nodes:
        nodes += children_of(each)
    return nodes


def walk_scope(nodes):
    """Yields the nodes and all below them in source order, but doesn't enter functions or classes."""
    pending = list(reversed(nodes))
    while pending:
        node = pending.pop()
        yield node
        if not isinstance(node, (*FUNCTIONS, ast.Lambda, ast.ClassDef)):
            pending.extend(reversed(children_of(node)))


def quoted(node):
    """Returns the code in backticks, cut short if it's long."""
    code = ast.unparse(node).encode(errors="backslashreplace").decode()
    return f"`{code}`" if len(code) <= 60 else f"`{code[:57]}...`"


def parameters_of(function):
    return [node.arg for node in ast.iter_child_nodes(function.args) if isinstance(node, ast.arg)]


def defaults_of(function):
    """Returns the expression for each parameter that has a default."""
    signature = function.args
    pairs = [*zip(reversed(signature.posonlyargs + signature.args), reversed(signature.defaults)),
             *zip(signature.kwonlyargs, signature.kw_defaults)]
    return {each.arg: default for each, default in reversed(pairs) if default}


def definition_of(node):
    """Returns a `def` that does what a lambda, an attrgetter or a partialmethod does, or else None."""
    match node:
        case ast.Lambda():
            body = [ast.copy_location(ast.Return(node.body), node)]
            return ast.copy_location(ast.FunctionDef("lambda", node.args, body, []), node)
        case ast.Call(args=[ast.Constant(str(path))]) if last_name(node) == "attrgetter":
            names = path.split(".")
            if all(name.isidentifier() and not keyword.iskeyword(name) for name in names):
                return _parsed_at(node, f"lambda self: self.{path}")
        case ast.Call(args=[ast.Name(id=name), *given]) if last_name(node) == "partialmethod":
            arguments = ", ".join([*map(ast.unparse, given), "*rest", *map(ast.unparse, node.keywords)])
            return _parsed_at(node, f"lambda self, *rest: self.{name}({arguments})")
    return None


def definition_calling(node, role):
    """Returns a `def` that passes the object to whatever the expression gives, as a property does in this role."""
    given = "self, value" if role == "setter" else "self"
    callee = ast.unparse(node.value if isinstance(node, ast.Starred) else node)
    definition = _parsed_at(node, f"lambda {given}: ({callee})({given})")
    if role != "get":
        definition.body = [ast.copy_location(ast.Expr(definition.body[0].value), node)]
    return definition


def _parsed_at(node, code):
    parsed = ast.parse(code, mode="eval").body
    for each in ast.walk(parsed):
        ast.copy_location(each, node)
    return definition_of(parsed)


def names_set_by(statements):
    """Returns the variables that the statements assign to, and those that they declare as not theirs."""
    names, declared, inner = set(), set(), set()
    for node in walk_scope(statements):
        match node:
            case ast.Name(ctx=ast.Store() | ast.Del()) if node not in inner:
                names.add(node.id)
            case ast.comprehension():
                inner.update(ast.walk(node.target))
            case ast.Global() | ast.Nonlocal():
                declared.update(node.names)
    return names, declared


def local_names(function):
    if isinstance(function, ast.Lambda):
        return set(parameters_of(function))
    names, declared = names_set_by(function.body)
    others = (*FUNCTIONS, ast.ClassDef, ast.ExceptHandler)
    names.update(node.name for node in own_statements(function.body) if isinstance(node, others) and node.name)
    return names.union(parameters_of(function)) - declared


def names_in(node):
    return [inner.id for inner in ast.walk(node) if isinstance(inner, ast.Name)]


def makes_collection(node):
    """Returns whether an expression gives a list, a set or a dictionary, or is the type of one."""
    if isinstance(node, ast.Subscript):
        node = node.value
    displays = (ast.List, ast.Set, ast.Dict, ast.ListComp, ast.SetComp, ast.DictComp)
    return isinstance(node, displays) or last_name(node).lower() in COLLECTIONS


def first_argument(call, name):
    """Returns the expression that a library function of this name is given first, or None if that isn't plain."""
    first = PARAMETERS.get(name, "").partition(" ")[0]
    return next(iter(call.args or [each.value for each in call.keywords if each.arg == first]), None)


def is_unbound_mutator(node, variables):
    """Returns whether this is like `list.append`, which changes its first argument."""
    match node:
        case ast.Attribute(value=ast.Name(id="Counter" | "OrderedDict" | "deque" | "dict" | "list" | "set")):
            return node.attr in MUTATORS and node.value.id not in variables
    return False


def statements_in(statements, enters_definitions=True):
    """Yields the statements and those inside them, which is much quicker than a walk of every node."""
    pending = list(reversed(statements))
    while pending:
        node = pending.pop()
        yield node
        if enters_definitions or not isinstance(node, (*FUNCTIONS, ast.ClassDef)):
            for part in ("finalbody", "orelse", "handlers", "cases", "body"):
                pending.extend(reversed(getattr(node, part, ())))


def own_statements(statements):
    return statements_in(statements, enters_definitions=False)


def pairs_of(target, value):
    """Returns the expression that each part of an assignment's target gets."""
    is_spread = all(isinstance(each, (ast.Tuple, ast.List)) for each in (target, value))
    if not is_spread or len(target.elts) != len(value.elts) or any(isinstance(n, ast.Starred) for n in value.elts):
        return {target: value}
    return {inner: each for pair in zip(target.elts, value.elts) for inner, each in pairs_of(*pair).items()}
