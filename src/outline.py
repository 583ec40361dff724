"""The Python side of outline.stet. The sources are parsed, and never run."""
from pysource.classes import Module
from pysource.figures import find_figures
from stet import Class, Figure, Outline, Place, Problem


def outline(sources):
    modules, problems = [], []
    for file, source in enumerate(sources):
        try:
            modules.append(Module(file, source.code))
        except SyntaxError as error:
            problems.append(Problem(Place(file, max(error.lineno or 1, 1)), error.msg))
        except ValueError as error:
            problems.append(Problem(Place(file, 1), str(error)))
        except (RecursionError, MemoryError):
            problems.append(Problem(Place(file, 1), "the code is nested too deeply"))

    classes = []
    for module in modules:
        for cls in module.classes:
            if figures := find_figures(cls):
                place = Place(module.file, cls.node.lineno)
                classes.append(Class(cls.name, place, [Figure(f.name, f.kept_by) for f in figures]))
    return Outline(classes, problems)
