"""Starts the built program, $PROGRAM, for the scripts here, and reads its advice."""
import os
import re
import signal
import subprocess
from pathlib import Path


def write(path, code):
    Path(path).parent.mkdir(parents=True, exist_ok=True)
    Path(path).write_text(code)


def numbered(lines):
    return "\n".join(f"{at:3} {line}" for at, line in enumerate(lines, 1))


def run(*arguments, folder=".", seconds=None):
    """Returns the exit code, the output and the errors. It fails if the run takes more than `seconds`."""
    # A run that doesn't end takes all of the machine's memory, so its Python has to be stopped along with it.
    with subprocess.Popen([os.environ["PROGRAM"], *arguments], cwd=folder, stdout=subprocess.PIPE,
                          stderr=subprocess.PIPE, text=True, start_new_session=bool(seconds)) as process:
        try:
            output, errors = process.communicate(timeout=seconds)
        except subprocess.TimeoutExpired:
            os.killpg(process.pid, signal.SIGKILL)
            raise AssertionError(f"no report after {seconds} s on {_input_of(arguments, folder)}") from None
    return process.returncode, output, errors


def report_on(*arguments, exit_codes=(0, 1), folder=".", seconds=None):
    """Returns the output of a run that has to end with one of these codes, and with no errors."""
    code, output, errors = run(*arguments, folder=folder, seconds=seconds)
    assert code in exit_codes and not errors, f"exit code {code} on {_input_of(arguments, folder)}\n{errors}{output}"
    return output


def _input_of(arguments, folder):
    """Returns the arguments, with the start of each file among them."""
    files = (path for each in arguments if (path := Path(folder, each)).is_file())
    return "\n".join([" ".join(map(str, arguments)), *(numbered(path.read_text().split("\n")[:500]) for path in files)])


def lines_to_delete(report):
    """Returns the lines that a reader would delete: each one that's listed, unless the report says to keep it."""
    return set(map(int, re.findall(r"^    line (\d+) +\w+(?: \([\w ]+\))? clears [^(\n]*$", report, re.MULTILINE)))
