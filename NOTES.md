# Notes

## Open questions
- **Must rule 6 hold when settings make up for each other?** Each setting has a cost at both ends of its range. But one setting can cap or offset another, as on a real press. `inject_pressure=630` leaves faint flow marks, and `inject_speed=200` cures them for free, because the pressure limit keeps the ram far below that speed. `rear_temp=290.4` only just streaks, and `back_pressure=0` cures that for free. To rule out all such pairs, each end of each range would have to spoil cups by decree, whatever the melt does, and I haven't done that.
- **Is there one press, or one for each technician?** There is one for each server. Everyone who can connect may operate it, and nothing is kept over a restart.
- **When does the screw charge?** A real press charges the next shot while the last one cools, so a new shot size would reach the cups a cycle later than the other settings. The spec wants them to take effect together, so here each cycle begins with its own charge.
- **What is "soaked"?** Every barrel zone has been within 10 °C of its setting for 5 minutes without a break, with the heaters on. So a zone that's raised in steps of 10 °C, each once the last is reached, never soaks again, though one step of 11 °C does.
- **Which shrinking cushion means a leak?** Harder packing and a smaller shot shrink it too. So the press counts only the part that the cups' weight doesn't explain, and a leak of 1 mm a shot or less goes unreported. So rule 4 fails on a shot that barely starts to fill the mold: with `shot_size=50 transfer=45 hold_time=0`, even a worn-out valve stays `sound`. Should the limit be lower?
- **Should `defects` name more than one cure?** It names the usual one, which does nothing for another cause. No `front_temp` cures the streaks of `rear_temp=300`, and no `shot_size` fills the cups at `inject_pressure=200`.

## Rules that must always hold
1. A cycle runs from start to end on one set of settings. Whatever I change meanwhile takes effect together, for the next.
2. The screw never turns until the barrel has soaked at temperature.
3. Every cavity in every shot is counted exactly once, as good or under one main defect.
4. The press tells me when its valve leaks, and never blames a sound valve for my settings.
5. A setting is never outside the machine's range, and a `set` that is refused changes nothing.
6. No adjustment is free: the one that cures a defect brings on another if I take it too far.

## Other rules
- The valve is `suspect` after a shot whose cushion is more than 1 mm short, and `leaking` after three in a row. That alarm stays until the valve is replaced, and doesn't stop the press.
- A damaged valve leaks more with each shot, for 50 shots. A sound one doesn't leak or wear.
- Held changes take effect as the cycle ends, whether or not another is queued. If one setting is given twice, the later value wins.
- A change that leaves a zone more than 10 °C from its setting, either way, starts the soak again. A run pauses between cycles, and goes on by itself.
- `run` is refused while the heaters are off. `heat off` and `valve replace` are refused while a cycle is under way or queued.
- A run goes on if the technician who ordered it disconnects.
- `wait` holds back its connection's later commands, so stop a long run from another connection. A client that falls more than 100 shots behind is sent `skipped shots=N`.
- The press has no random variation. Melt that sits in a hot barrel spoils, within hours at the standard heat, and further shots flush it out. Any one zone near 300 °C spoils it during a run.
- A rear or middle zone under 200 °C leaves more unmelted. Back pressure over 120 bar thins the melt, which then flashes sooner. A screw slower than 60 rpm leaves cold spots, which show as flow marks.
- An injection pressure over 1500 bar jolts the mold toward flash, even if the nozzle never reaches it. Holding for long after the gates have frozen cracks the cups. Coolant under 12 °C makes the mold sweat, which leaves flow marks.
- Cooling for over 15 s makes a cup crack more easily, even in a warm mold. A shot size over 80 mm weakens the hold pressure, by 4% for each mm. A very fast fill burns the cups even if it slows before the rim.
- Blank lines are ignored. A connection is closed if it sends an unknown command before any valid one, sends a line of over 1024 bytes, or is silent for 30 minutes, or for one minute partway through a line.
