"""Reads the `stale-ok:` marks, by which a comment accepts what its line does to some figures."""
import io
import re
import tokenize

MARK = "stale-ok:"
# The report has names such as `benefit`, `Member.benefit`, `_cache['years']` and `_cache[...]`.
KEY = r"""b?'(?:[^'\\]|\\.)*'|b?"(?:[^"\\]|\\.)*"|\.\.\.|\d+"""
NAME = re.compile(rf"(?:\w+(?:\.\w+)?(?:\[(?:{KEY})\])?)?")


def marks_in(code):
    """Returns what follows each mark, by its line. The code has to have been parsed."""
    if MARK.encode() not in code:
        return {}
    # The parser allows things that tokenize doesn't: a lone CR, any byte in a comment, some odd indents, and a last
    # line that ends in a backslash.
    lines = [*code.splitlines(), b""]
    encoding, _ = tokenize.detect_encoding((line.decode(errors="replace").encode() for line in lines).__next__)
    text = "".join(line.lstrip().decode(encoding, errors="replace") + "\n" for line in lines)
    comments = (each for each in tokenize.generate_tokens(io.StringIO(text).readline) if each.type == tokenize.COMMENT)
    return {each.start[0]: each.string.split(MARK)[1:] for each in comments if MARK in each.string}


def names_given(mark, figures):
    """Yields the names that a mark begins with. They needn't be those of `figures`, which may have any form."""
    while True:
        mark = mark.lstrip()
        spelled = (name for name in figures if mark.startswith(name) and not mark[len(name):][:1].isalnum())
        if not (name := max([NAME.match(mark)[0], *spelled], key=len)):
            return
        yield name
        mark = mark[len(name):].lstrip()
        if not mark.startswith(","):
            return
        mark = mark[1:]
