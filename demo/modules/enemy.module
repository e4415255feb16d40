import player
state is_angry: bool = false
---
chase player
