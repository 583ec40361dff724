"""The Python side of outline.stet. The sources are parsed, and never run."""
from pysource.classes import Module
from pysource.figures import find_figures
from pysource.project import Family, Project
from pysource.tracer import Tracer
from stet import Outline, Place, Problem


def outline(sources):
    modules, problems = [], []
    for file, source in enumerate(sources):
        try:
            modules.append(Module(file, source.path, source.code))
        except SyntaxError as error:
            problems.append(Problem(Place(file, max(error.lineno or 1, 1)), error.msg))
        except ValueError as error:
            problems.append(Problem(Place(file, 1), str(error)))
        except (RecursionError, MemoryError):
            problems.append(Problem(Place(file, 1), "the code is nested too deeply"))

    project, classes = Project(modules), []
    for module in modules:
        for cls in module.classes:
            place = Place(module.file, cls.node.lineno)
            try:
                family = Family(cls, project)
                if figures := find_figures(family):
                    classes.append(Tracer(family, figures).describe())
            except SyntaxError as error:
                problems.append(Problem(place, f"class {cls.name} has {error.msg}"))
            except RecursionError:
                problems.append(Problem(place, f"class {cls.name} is nested too deeply"))
    return Outline(classes, problems)
