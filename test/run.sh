#!/bin/sh
# Tests the output and exit codes of the built program, $PROGRAM. It runs in an empty folder.
set -eu

# Runs a command, saves what it prints in the files out and err, and checks its exit code.
expect_exit() {
  expected_code=$1
  shift
  code=0
  "$@" > out 2> err || code=$?
  if [ "$code" != "$expected_code" ]; then
    echo "$*: expected exit code $expected_code, but got $code: $(cat err)"
    exit 1
  fi
}

expect_text() {
  grep -qF -- "$2" "$1" || { echo "expected '$2' in $1, but got: $(cat "$1")"; exit 1; }
}

mkdir plan
cat > plan/member.py <<'END'
class Member:
    @cached_property
    def years(self):
        return len(self.periods)
END
expect_exit 0 "$PROGRAM" plan
expect_text out 'Member (plan/member.py:1)'

echo '    def add(self, period): self.periods.append(period)' >> plan/member.py
expect_exit 1 "$PROGRAM" plan/member.py
expect_text out 'add leaves years stale'

# A link to a folder is only followed if it's named.
mkdir top
: > top/empty.py
ln -s ../plan top/link
expect_exit 0 "$PROGRAM" top
expect_text out 'No remembered figures'
expect_exit 1 "$PROGRAM" top/link
expect_text out 'add leaves years stale'

expect_exit 2 "$PROGRAM" missing
expect_text err 'no such file or folder'

expect_exit 0 "$PROGRAM" --help
expect_text out usage
