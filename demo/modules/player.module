import enemy
state hp: float = 100
state name: text = "Ann"
state position: Vec2 = 0 0
---
jump 2
