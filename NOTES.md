# Notes

## Open questions
- **How much room does a loaded robot need to turn?** The spec says only "certain places". Here it needs a painted turning spot with no wall, shelf or edge of the floor on any of its four sides, since a square that spins sweeps those four cells and not the diagonal ones. Driving straight, it fits in one cell.
- **Can a robot reverse?** Here it can't. It drives only the way it faces.
- **What format does the fleet's software read?** None is given, so the moves are exported as CSV.
- **Should the screen be in Polish?** The spec is in English, and so is the screen. No key needs Alt, which a Polish keyboard uses for letters.

## Rules that must always hold
1. A map passes only if every shelf can be carried to a packing station and back, and an empty robot can get to that shelf from a charger and back.
2. A route never has a robot drive sideways, against an arrow or into a wall, carry one shelf into another, or turn a shelf where there's no room.
3. Each exported move joins adjacent cells and follows the painted direction, and no allowed move is left out.
4. Every place that a robot could enter and never leave is marked.
5. Every cell where one breakdown would cut off a station is marked.
6. What I painted isn't lost, and a file that isn't my map isn't overwritten by it.
