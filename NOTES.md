# Notes

## Rules that must always hold
1. A cycle runs from start to end on one set of settings. Whatever I change meanwhile takes effect together, for the next.
2. The screw never turns until the barrel has soaked at temperature.
3. Every cavity in every shot is counted exactly once, as good or under one main defect.
4. The press reports a leak once it costs over 1 mm of cushion three shots running, which a damaged valve does within 30 shots on settings that fill the mold, whether or not I purge. Settings fill the mold if the same steps with a sound valve give no short cup, even if the leak then makes some short. It never blames a sound valve for my settings.
5. A setting is never outside the machine's range, and a `set` that is refused changes nothing.
6. No adjustment is free from the standard recipe, or from one that a single wrong setting spoils, except where another setting caps or offsets it: the one that cures a defect brings on another if I take it too far.
7. When one wrong setting spoils my cups, `defects` lists putting it back as a cure for what I see, whether or not I've purged.
8. Every cure that `defects` lists can work, and brings on the defect that it warns of if I take it too far.
9. A study scores each value only by shots that were made with it and with my other settings, and scores each of their cups once.
10. However a study ends, it leaves my settings as it found them.
11. A purge makes no cups, and changes none of my counts, scores or settings.

## Other rules
- Settings may cap or offset each other, and no cup is spoiled by decree. For example, `inject_pressure=630` leaves faint flow marks, and `inject_speed=200` cures them for free, because the pressure limit keeps the ram far below that speed.
- Under each `defect` line, `defects` lists that defect's other cures, once each, in the order of `settings`. The list is fixed, whatever the state of the press.
- Those cures are the moves that put one wrong setting back, from any value and for any shot. That includes a defect that only shows between two tenths of a range, or in the first shots, as cracks do with cold coolant, or only after a purge, as a warp does after a long run with `front_temp` near 300. A move that only makes up for another setting isn't listed.
- A cure's `risk` is a different defect, which is some cup's main defect once that setting is at the end of its range. A move has the same risk whichever defect it cures.
- There is one press for each server. Everyone who can connect may operate it, and nothing is kept over a restart.
- Each cycle begins with its own charge, so a new shot size reaches the cups together with the other settings.
- The barrel has soaked once every zone has been within 10 °C of its setting for 5 minutes without a break, with the heaters on. So a zone that's raised in steps of 10 °C, each once the last is reached, doesn't soak again, though one step of 11 °C does.
- Only the part of a shrinking cushion that the cups' weight doesn't explain counts as a leak. A leak of 1 mm a shot or less goes unreported, however worn the valve is.
- The valve is `suspect` after a shot whose cushion is more than 1 mm short, and `leaking` after three in a row. That alarm stays until the valve is replaced, and doesn't stop the press.
- A damaged valve leaks more with each shot, for 50 shots. The leak creeps in, so on the standard recipe the first shot after the damage is still `sound`. A sound valve doesn't leak or wear.
- Held changes take effect as the cycle ends, whether or not another is queued. If one setting is given twice, the later value wins.
- A change that leaves a zone more than 10 °C from its setting, either way, starts the soak again. A run pauses between cycles, and goes on by itself.
- `run`, `purge` and a new study are refused while the heaters are off. `heat off`, `valve replace`, `purge` and a new study are refused with `running` while a cycle is under way or queued, and so throughout a study.
- A purge doesn't wait for the soak. On an idle press whose heaters are on, it's refused with `not_soaked` until the barrel has soaked. A malformed `purge` is `usage`, whatever the state of the press.
- A purge before every shot may keep overheated melt from streaking the cups, as on a real press. A purge isn't an adjustment, so rule 6 doesn't cover it, and its waste isn't counted.
- A purge's charge is made as a cycle's is, so it adds a little to `revolutions` even if the last cushion is already over `shot_size`. No time passes, so the melt doesn't spoil meanwhile, and only the fresh melt changes its temperature.
- A run or a study goes on if the technician who ordered it disconnects.
- A `study` with one to three arguments is `usage`. Otherwise its words are checked from left to right, and the first fault is the one reported. A malformed line gets its own error even during a study, and not `studying` or `running`.
- After `stop`, a study is still `running`, and still refuses `set` and `run`, until the cycle under way has ended. If that was its last cycle, it's `done`. No later value comes into force.
- A study's values, and the setting that it puts back, reach the barrel as a `set` would. So a step of 10 °C or less may not soak again, and then only the settling shots give the zone time to get there. The barrel may have to soak again after a study, even one that was stopped before its first shot.
- A study counts each cup under its main defect. A value that has only some of its scored shots doesn't pass, but its rejects do name `below` or `above`.
- `wait` holds back its connection's later commands, so stop a long run from another connection. A client that falls more than 100 shots behind is sent `skipped shots=N`.
- The press has no random variation. Melt that sits in a hot barrel spoils, within hours at the standard heat, and further shots or a purge flush it out. Any one zone near 300 °C spoils it during a run.
- A rear or middle zone under 200 °C leaves more unmelted. Back pressure over 120 bar thins the melt, which then flashes sooner. A screw slower than 60 rpm leaves cold spots, which show as flow marks.
- An injection pressure over 1500 bar jolts the mold toward flash, even if the nozzle never reaches it. Holding for long after the gates have frozen cracks the cups. Coolant under 12 °C makes the mold sweat, which leaves flow marks.
- Cooling for over 15 s makes a cup crack more easily, even in a warm mold. A shot size over 80 mm weakens the hold pressure, by 4% for each mm. A very fast fill burns the cups even if it slows before the rim.
- Blank lines are ignored. A connection is closed if it sends an unknown command before any valid one, sends a line of over 1024 bytes, or is silent for 30 minutes, or for one minute partway through a line.
