#!/bin/sh
# The swapper follows real files, and exits if it loses its folder, its port or its output.
set -eu
. "$(dirname "$0")/helpers.sh"

save world ''
start_swapper modules cat
wait_for log 'build: compiled world'

# Many editors save by renaming a new file into place.
printf 'import world\n---\n' > modules/.draft
mv modules/.draft modules/player.module
wait_for log 'build: compiled player'

mkfifo modules/pipe.module
wait_for log 'build: pipe failed'

mv modules elsewhere
wait_for errors 'no such file or folder'
expect_exit $swapper 1

# The system doesn't report that a folder further up has moved.
mkdir -p project/modules
start_swapper project/modules cat
wait_for log 'build: nothing to compile'
mv project old_project
wait_for errors 'no such file or folder'
expect_exit $swapper 1

# Nor that a link to the folder now leads to another, whose lack of modules would unload them all.
mkdir other
ln -s elsewhere current
start_swapper current cat
wait_for log 'build: compiled player, world'
ln -s other next
python3 -c 'import os; os.rename("next", "current")'
wait_for errors 'changed'
expect_exit $swapper 1

# A second swapper can't take the same port, and one whose reports can't be printed stops.
mkdir modules
mkfifo reports
"$PROGRAM" watch modules --compiler cat --listen "127.0.0.1:$PORT" > reports 2> errors &
swapper=$!
pids="$pids $swapper"
exec 3< reports
read -r _ <&3
"$PROGRAM" watch modules --compiler cat --listen "127.0.0.1:$PORT" 2> second 3<&- &
pids="$pids $!"
wait_for second 'already in use'
expect_exit $! 1

exec 3<&-
save world ''
wait_for errors 'standard output'
expect_exit $swapper 1
