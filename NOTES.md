# Notes

## Open questions
- **Is there one press, or one for each technician?** There is one for each server. Everyone who can connect may operate it, and nothing is kept over a restart.
- **When does the screw charge?** A real press charges the next shot while the last one cools, so a new shot size would reach the cups a cycle later than the other settings. The spec wants them to take effect together, so here each cycle begins with its own charge.
- **What is "soaked"?** Every barrel zone has been within 10 °C of its setting for 5 minutes without a break, with the heaters on.

## Rules that must always hold
1. A cycle runs from start to end on one set of settings. Whatever I change meanwhile takes effect together, for the next.
2. The screw never turns until the barrel has soaked at temperature.
3. Every cavity in every shot is counted exactly once, as good or under one main defect.
4. The press tells me when its valve leaks, and never blames a sound valve for my settings.
5. A setting is never outside the machine's range, and a `set` that is refused changes nothing.
6. No adjustment is free: the one that cures a defect brings on another if I take it too far.
