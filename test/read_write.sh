#!/bin/sh
# A compiler may open its input for writing, so long as it changes nothing.
set -eu
. "$(dirname "$0")/helpers.sh"

cat > compile <<'END'
#!/bin/sh
echo "$1" >> compiles
sed '0,/^---/d' 0<>"$1"
END
chmod +x compile
mkdir modules
printf '# music\n---\nv1' > modules/music.module

"$PROGRAM" watch modules --compiler ./compile --listen "127.0.0.1:$PORT" > log &
pids=$!
wait_for log 'listening on'
mkfifo keys
"$PROGRAM" play ann --connect "127.0.0.1:$PORT" < keys > game &
pids="$pids $!"
exec 3> keys

wait_for game 'music runs "v1"'
sleep 3
test "$(wc -l < compiles)" = 1
test "$(grep -c '^build:' log)" = 1

printf '# music\n---\nv2' > modules/music.module
wait_for game 'music runs "v2"'
test "$(wc -l < compiles)" = 2

# Writes through a memory map aren't reported, and only the first need change the file's time.
python3 - <<'END'
import mmap, time
with open("modules/music.module", "r+b") as file, mmap.mmap(file.fileno(), 0) as text:
    text[-2:] = b"v3"
    time.sleep(2)
    text[-2:] = b"v4"
END
wait_for game 'music runs "v4"'
