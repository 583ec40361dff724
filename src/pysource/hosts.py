"""Follows the object and its fields into the methods of some other class or object, such as an importer."""
import ast
from dataclasses import dataclass, replace

from .calls import CallWalker, has_something
from .values import UNKNOWN, Method, Value, callable_value


@dataclass(frozen=True)
class Host:
    """An object or a class whose methods may be passed the object that's being followed. It's like an Owner."""
    family: object
    is_instance: bool
    skip: int = 0


class HostWalker(CallWalker):
    def follows(self, function):
        """A method that runs for some other object goes by names instead."""
        return function.is_for_class

    def attribute(self, node, base, name, is_read=True):
        if not isinstance(host := base.exactly, Host):
            return super().attribute(node, base, name, is_read)
        function = host.family.lookup(name, skip=host.skip)
        if not function:
            self.tracer.sightings.note_request(host.family, name)
        return callable_value(Method(function, host)) if function and self.follows(function) else UNKNOWN

    def call_method(self, node, method, arguments, keywords):
        function, host = method.function, method.owner
        if not isinstance(host, Host):
            return super().call_method(node, method, arguments, keywords)
        if not has_something([*arguments, *keywords.values()]):
            self.may_fail(node)
            return UNKNOWN
        self.tracer.sightings.note_request(host.family, function.name)
        if function.receiver and (host.is_instance or function.is_class_method):
            arguments = [Value(Host(host.family, not function.is_class_method)), *arguments]
        return self.call_function(node, function, arguments, keywords)

    def call_on_object(self, node, name, receiver, arguments, keywords, is_used):
        if name != "super" or not isinstance(me := self.receiver().exactly, Host):
            return super().call_on_object(node, name, receiver, arguments, keywords, is_used)
        skip = me.family.skip_for_super(self.function)
        return Value(replace(me, skip=skip)) if skip else UNKNOWN

    def receiver(self):
        return self.locals.get((self.function.outer or self.function).receiver)

    def put_into(self, collection, items):
        """What's put in one of a host's fields isn't in all the others."""
        if not (isinstance(collection, ast.Name) and isinstance(self.locals.get(collection.id).exactly, Host)):
            super().put_into(collection, items)
