#!/bin/sh
# Follows README.md's demo, with the built program as both the swapper and the game.
set -eu
. "$(dirname "$0")/helpers.sh"

cp -R "$(dirname "$0")/../demo" .
edit() { sed "$2" "demo/modules/$1.module" > draft; cat draft > "demo/modules/$1.module"; }

start_swapper demo/modules demo/compile.sh
wait_for log 'build: compiled enemy, music, player'

start_game
wait_for game 'player runs "jump 2"'
printf 'set player.hp 62.50\nshow\n' >&3
wait_for game 'hp = 62.50'

edit player 's/jump 2/jump 3/'
wait_for log 'code swap of player: done'

edit player 's/hp: float/hp: int/'
wait_for log 'player.hp is "62.50", which can'\''t go from float to int'

edit player 's/hp: int/hp: float/; s/Vec2 = 0 0/Vec3 = 0 0 0/'
wait_for log 'restart of player: done'

edit enemy 's/chase player/chase (/'
edit player 's/jump 3/jump 4/'
edit music 's/forest/cave/'
wait_for log 'enemy, player left alone, because enemy didn'\''t compile'
wait_for game 'music runs "play cave"'

echo show >&3
exec 3>&-
expect_exit $game 0
wait_for log 'session ann: disconnected, because the connection was lost'
tail -n 9 game > actual
diff - actual <<'END'
playtest 2
  enemy runs "chase player"
    is_angry = false
  music runs "play cave"
    volume = 7
  player runs "jump 3"
    hp = 62.50
    name = Ann
    position = 0 0 0
END

kill -TERM $swapper
expect_exit $swapper 143
