// Declarations and reports that the scenes of several subjects use.

pub const gold = "state gold: int = 0"
pub const coins = "state coins: int = 0"
pub const hp = "state hp: float = 0"

pub const int_hp = "state hp: int = 100"

pub const left_alone = "session ann: left alone, because none of its modules is in this folder"

pub const gold_would_be_lost = "session ann: player left alone, because player.gold would be lost"

pub const hp_would_be_lost = "session ann: player left alone, because player.hp would be lost"

pub const hp_starts_afresh =
  `session ann: player.hp starts afresh, because "62.5" can't go from float to int`

pub fn while_unreadable(name: Str) -> Text { " while {name}'s declarations can't be read" }
