#!/bin/sh
# A toy compiler. The demo's scripts are in the shell's language, so it checks their syntax and
# prints them as they are.
set -e
script=$(sed '1,/^---$/d' "$1")
printf '%s' "$script" | sh -n
printf '%s' "$script"
