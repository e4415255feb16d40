#!/bin/sh
# A compiler may open its input for writing, so long as it changes nothing.
set -eu
. "$(dirname "$0")/helpers.sh"

use_compiler <<'END'
#!/bin/sh
echo "$1" >> compiles
sed 1d 0<>"$1"
END

save music v1
start_swapper modules ./compile
start_game
wait_for game 'music runs "v1"'
sleep 3
test "$(wc -l < compiles)" = 1
test "$(grep -c '^build:' log)" = 1

save music v2
wait_for game 'music runs "v2"'
test "$(wc -l < compiles)" = 2

# Writes through a memory map aren't reported, and only the first need change the file's time.
python3 - <<'END'
import mmap, time
with open("modules/music.module", "r+b") as file, mmap.mmap(file.fileno(), 0) as text:
    text[-2:] = b"v3"
    time.sleep(2)
    text[-2:] = b"v4"
END
wait_for game 'music runs "v4"'
