"""The Python side of outline.stet. The sources are parsed, and never run."""
import gc
import sys
import threading
from concurrent.futures import ThreadPoolExecutor
from contextlib import contextmanager
from functools import partial

from pysource.class_tracer import ClassTracer
from pysource.classes import Module
from pysource.figures import find_figures
from pysource.neighbors import Neighbors
from pysource.project import Project
from pysource.usages import Usages
from stet import Outline, Place, Problem

# Each method in a chain of calls takes about ten frames to follow. The work has
# a thread of its own so that its stack is sure to hold them.
RECURSION_LIMIT = 24_000
STACK_BYTES = 256 << 20


def outline(sources, checks_outside):
    # The trees are many small objects that last until the end, and Python's collector would spend
    # more time going over them, now and again at exit, than the work itself takes.
    gc.disable()
    sys.setrecursionlimit(RECURSION_LIMIT)
    sys.set_int_max_str_digits(0)  # A number is written out whenever its line is quoted.
    threading.stack_size(STACK_BYTES)
    try:
        with ThreadPoolExecutor(max_workers=1) as thread:
            return thread.submit(_outline, sources, checks_outside).result()
    finally:
        gc.freeze()
        gc.enable()


def _outline(sources, checks_outside):
    modules, families, classes, problems = [], [], {}, []
    for file, source in enumerate(sources):
        with _reporting(problems, file, 1):
            modules.append(Module(file, source.path, source.real_path, source.code))

    project = Project(modules)
    for cls in project.classes:
        with _reporting(problems, cls.module.file, cls.node.lineno):
            family = project.family_of(cls)
            families.append((family, find_figures(family)))

    neighbors, usages = Neighbors(families), Usages(project)
    for family, figures in families:
        cls = family.lineage[0]
        with _reporting(problems, cls.module.file, cls.node.lineno):
            tracer = ClassTracer(family, figures, neighbors, usages)
            described = tracer.describe()
            if described.figures or described.gaps:
                classes[tracer] = described
    if checks_outside:
        from pysource.outside import add_outside_checks  # Other runs don't spend time on loading it.
        add_outside_checks(classes, project, neighbors, partial(_reporting, problems))
    return Outline(list(classes.values()), usages.build(), problems)


@contextmanager
def _reporting(problems, file, line):
    """Records why the file, class or function at this line can't be read, and goes on to the next."""
    try:
        yield
    except SyntaxError as error:
        problems.append(Problem(Place(file, max(error.lineno or line, 1)), error.msg))
    except (RecursionError, MemoryError):
        problems.append(Problem(Place(file, line), "the code is nested too deeply"))
