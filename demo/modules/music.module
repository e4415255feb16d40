# Nothing imports this, so it's swapped even while the others are broken.
state volume: int = 7
---
play forest
