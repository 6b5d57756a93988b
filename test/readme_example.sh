#!/bin/sh
# Runs README.md's first example in a new project, and compares what it prints with what's shown.
set -e

first_block() {
  awk -v kind="$1" '$0 == "```" kind { on = 1; next } on && /^```/ { exit } on' "$package/README.md"
}

package=$PWD
project=$(mktemp -d)
trap 'rm -rf "$project"' EXIT

stet new "$project" tool empty
cd "$project"
stet add "$package" local/noise
first_block stet > src/main.stet
stet run src/main.stet > printed.txt
first_block text | diff - printed.txt
