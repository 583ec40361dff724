"""Follows a `with` through its context manager."""
import ast
from typing import NamedTuple

from stet import Ending, Step

from .generators import GeneratorWalker
from .values import UNKNOWN

DEAD_END = Step.choice([])


class WithBody(NamedTuple):
    """One copy of the body of a `with`, which keeps just the paths that leave it in one way."""
    way: str | None  # "return", "break" or "continue", or None if it runs to its end or raises
    label: int  # ends the body
    loop_count: int  # how many loops are around it
    ways: list  # all that have been seen so far


class ManagerWalker(GeneratorWalker):
    entering = None  # the call in a `with` that's being entered, and a function that adds its body
    around = None  # if this is a context manager, the steps of its `with`, and the label that ends it
    with_bodies = ()  # those that this code is in, innermost last

    def enter(self, manager, body):
        outer, self.entering = self.entering, (manager, body)
        value = self.evaluate(manager)
        is_written_out, self.entering = self.entering is None, outer
        if not is_written_out:
            self.call_special(manager, value, "__enter__")
            with self.recording() as steps:
                body(value)
            with self.recording() as cleanup:
                self.call_special(manager, value, "__exit__", UNKNOWN, UNKNOWN, UNKNOWN)
            self.steps.append(Step.finally_(steps, cleanup))

    def is_entering(self, node):
        """Returns whether this call is the manager of a `with`."""
        return self.entering is not None and self.entering[0] is node

    def write_out_manager(self, node, function, bound, walker_class):
        """Adds the steps of a @contextmanager, with the body of the `with` at its `yield`. The manager runs to
        its end before a `return`, `break` or `continue` takes effect, so there's a copy for each of those."""
        routine = self.tracer.routine(function, bound, walker_class)
        self.tracer.sightings.note_input(node, routine, Step.call(self.place(node), routine))
        yielded = self.tracer.draft.routines[routine].result.inside()
        (_, run_body), self.entering = self.entering, None
        ways, copies = [None], []
        for way in ways:
            body = self.with_body(way, ways, lambda: run_body(yielded))
            with self.recording() as steps:
                with self.block() as done:
                    manager = walker_class(self.tracer, function, bound)
                    manager.around = body, done
                    manager.run(function.node.body)
                    self.steps.extend(manager.steps)
                if way:
                    self.exit(node, way)
            copies.append(steps)
        self.steps.append(Step.choice(copies))
        return UNKNOWN

    def with_body(self, way, ways, run_body):
        with self.recording() as steps, self.block() as label:
            self.with_bodies += (WithBody(way, label, len(self.loops), ways),)
            run_body()
            self.with_bodies = self.with_bodies[:-1]
            if way:
                self.steps.append(DEAD_END)
        return [Step.attempt(steps, [self.catching(["BaseException"], [DEAD_END])])] if way else steps

    def exit(self, node, keyword):
        body = self.with_bodies[-1] if self.with_bodies else None
        if not body or (keyword != "return" and len(self.loops) > body.loop_count):
            return super().exit(node, keyword)
        if keyword not in body.ways:
            body.ways.append(keyword)
        if keyword != body.way:
            return self.steps.append(DEAD_END)
        if isinstance(node, ast.Return):
            self.remark(node, "`return`")
        self.leave(body.label)

    def pause(self, node):
        if self.around:
            self.steps.extend(self.around[0])
        else:
            super().pause(node)

    def end(self, node, ending):
        if self.around and ending == Ending.returns:
            self.leave(self.around[1])
        else:
            super().end(node, ending)
