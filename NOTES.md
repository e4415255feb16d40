# Notes

## Open questions about the spec
- **Which modules "import each other"?** It may mean only a cycle. We take the wider, safer reading: modules that are joined by imports in either direction, in the files or in what a session has loaded, form one *group*. Otherwise a library could be swapped under a caller that no longer compiles against it.
- **Does one failure hold back every module?** We say no. A failed compile or conversion leaves its whole group on the previous code, and unrelated groups still go ahead.
- **What forces a restart?** The spec doesn't say. Here it's a field whose type changes to or from one of the game's own types, since the swapper can't convert those.
- **Does a restart keep values?** The spec makes no exception for it, so unchanged fields keep their values through a restart too. It happens at the next safe pause, and nobody is asked first.
- **What does deleting a module's file do?** Sessions unload the module and lose its state, unless another module still imports it, which is an error.

## Rules that must always hold
1. Modules that import each other are swapped together or left alone.
2. A field whose name and type are unchanged keeps its exact value.
3. A failed compile or conversion leaves my session on its previous code.
4. My game is only changed during a pause that it said was safe, and it's always unpaused afterward.
5. When my session returns, it goes straight to the newest code, from whatever it really has loaded.
6. A session that's slow, stuck or broken doesn't hold up mine.
7. I'm told every outcome.
