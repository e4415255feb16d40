#!/bin/sh
# The demo's compiler has to find a module's script just where the swapper does.
set -eu

compile=$(dirname "$0")/../demo/compile.sh

printf -- '---\njump 2\n' > a.module
test "$("$compile" a.module)" = 'jump 2'
