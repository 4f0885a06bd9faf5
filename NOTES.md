# Notes

## Open questions
- The spec says that players "must" work out her position and facing, and establish names, before
  they bring her to the stairs. Is that a lock on the stairs? It's taken here as how the game is
  won: the stairs are always open, but the water punishes guessing, and names make her faster.

## Rules that must always hold
1. Everything she reports is true from where she stands, and within reach of her lamp.
2. When a direction fits two places equally well, she asks which is meant, and stays put.
3. Told to retrace her steps, she reverses them exactly, unless water now blocks the way.
4. She never walks through anything solid, or from dry floor into water.
5. The water only rises: an aisle that has closed stays closed.
6. Every game can be won, and her first report is enough to find her on the plan.
