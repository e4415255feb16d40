#!/bin/sh
# A toy compiler. The demo's scripts are in the shell's language, so it checks their syntax and
# prints them as they are.
set -e
script=$(LC_ALL=C awk '
  is_script { print }
  /^(\357\273\277)?[[:space:]]*---[[:space:]]*$/ { is_script = 1 }
' < "$1")
printf '%s' "$script" | sh -n
printf '%s' "$script"
