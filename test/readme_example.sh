#!/bin/sh
# Follows README.md's first example, which has to build with no warning and print what's shown.
set -eu

package=$PWD
work=$(mktemp -d)
trap 'rm -rf "$work"' EXIT

# Prints the block of README.md whose opening fence has this label.
block() { sed -n "/^\`\`\`$1\$/,/^\`\`\`\$/p" "$package/README.md" | sed '1d;$d'; }

cd "$work"
stet new trip tool empty
cd trip
stet add "$package" scope/saga
block 'stet file=main.stet' > src/main.stet

stet check > "$work/log" 2>&1 || { cat "$work/log" >&2; exit 1; }
if grep warning "$work/log" >&2; then exit 1; fi

stet run src/main.stet > "$work/printed"
block text | diff - "$work/printed"
