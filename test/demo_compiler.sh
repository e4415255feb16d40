#!/bin/sh
# The demo's compiler has to find a module's script just where the swapper does.
set -eu

compile=$(dirname "$0")/../demo/compile.sh

# These are formats for printf, with each way of writing what's above the script.
for above in '' '\357\273\277' '\n' '# ---\n' 'import a\r\n'; do
  for separator in '---\n' '---\r\n' '--- \n' '\t---\n'; do
    for script in 'jump 2' 'jump 2\n---\njump 3'; do
      printf -- "$above$separator$script\n" > a.module
      code=$("$compile" a.module)
      test "$code" = "$(printf "$script")" || { echo "got '$code' from:"; od -c a.module; exit 1; }
    done
  done
done
