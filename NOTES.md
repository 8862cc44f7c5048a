# Notes

## Open questions about the spec
- **What is "unsafe"?** Here it's a wall or a roof under 20 cm. Cold, drips and stale air only cost stars.
- **What if a room turns unsafe with guests in it?** They leave that hour, for another safe bedroom or for town.
- **Is snow part of the ice?** Here it has an account of its own, under the same rules. A roof counts as wall.
- **What is a wing?** Here it's a fixed part of the plot: north, south, east, west or middle.

## Rules that must always hold
1. Ice melts only after it has warmed to its melting point.
2. Every kilogram of my harvest is in a wall, in the store or has turned to water.
3. No guest is ever in a room that's unsafe, or that has no safe way out.
4. No room is let to two parties at once, and no party has two rooms.
5. A command that's refused changes nothing.
6. A room that has closed stays closed, and every season comes to an end.
