# Notes

## Rules that must always hold
1. A rider begins overtaking only when the gap fits the bike's width, and lasts long enough at current speeds.
2. Companions drop into single file where the path narrows, and ride together where there is room.
3. Each green phase that a waiting rider fails to use is counted exactly once.
4. Nobody rides through another bike, or off the path.
5. Nobody rides through a red light.
6. A crossing is reported as blocked when a queue stands on it, and not when riders only pass over it.
7. Nobody vanishes, and nobody is stuck for good while the lights keep turning green.
