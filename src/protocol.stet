// The messages between the swapper and a game, each one line of JSON. PROTOCOL.md describes them.
import json { Json }
import ./patches { Patch, Saved }
import ./plans { Loaded }

// The swapper is never quiet for longer than this, so a game can tell when its connection has died.
pub const ping_interval = 10s

pub type ToGame = pause | save(SaveRequest) | apply(Patch) | resume | ping
pub type FromGame = hello(Hello) | paused | saved(SavedState) | applied | rejected(Rejection)

pub data SaveRequest { modules: List<Text> }
pub data Hello { name: Text, modules: Loaded }
pub data SavedState { state: Saved }
pub data Rejection { reason: Text }

pub ToGame is Json { tag = :member("type") }
pub FromGame is Json { tag = :member("type") }

// A message reads back as it was written, so no value is changed on its way to a game or from one.
pub proof fn messages_read_back(sent: ToGame, answer: FromGame) {
  claim json.try_decode<ToGame>(json.encode(sent)) == sent
  claim json.try_decode<FromGame>(json.encode(answer)) == answer
}
