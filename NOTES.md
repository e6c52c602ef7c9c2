# Notes

## Rules that must always hold
1. A cycle runs from start to end on one set of settings. Whatever I change meanwhile takes effect together, for the next.
2. The screw never turns until the barrel has soaked at temperature.
3. Every cavity in every shot is counted exactly once, as good or under one main defect.
4. The press reports a leak once it costs over 1 mm of cushion three shots running, which a damaged valve does within 30 shots on settings that fill the mold, whether or not I purge. Settings fill the mold if the same steps with a sound valve give no short cup, even if the leak then makes some short. It never blames a sound valve for my settings.
5. A setting is never outside the machine's range, and a `set` that is refused changes nothing.
6. No adjustment is free from the standard recipe, or from one that a single wrong setting spoils, except where another setting caps or offsets it: the one that cures a defect brings on another if I take it too far.
7. When one wrong setting spoils my cups, `defects` lists putting it back as a cure for what I see, whether or not I've purged.
8. Every cure that `defects` lists can work, and brings on the defect that it warns of if I take it too far.
9. A study scores each value only by shots that were made with it and with my other settings, and scores each of their cups once.
10. However a study ends, it leaves my settings as it found them.
11. A purge makes no cups, and changes none of my counts, scores or settings.

## Other rules

### Settings and cures
- Held changes take effect as the cycle ends, whether or not another is queued. If one setting is given twice, the later value wins.
- Settings may cap or offset each other, and no cup is spoiled by decree. For example, `inject_pressure=630` leaves faint flow marks, and `inject_speed=200` cures them for free, because the pressure limit keeps the ram far below that speed.
- The list of cures is fixed, whatever the state of the press. A defect's other cures come once each, in the order of `settings`. They're the moves that put one wrong setting back, from any value and for any shot, even if the defect shows only in a narrow band, in the first shots or after a purge. A move that only makes up for another setting isn't listed. A move's `risk` is the same whichever defect it cures: a different defect, which is some cup's main one at that end of the setting's range.

### Running and purging
- The soak starts again whenever a zone is more than 10 °C from its setting, either way, and a run then pauses between cycles and goes on by itself. So a step of 11 °C soaks again, and steps of 10 °C, each once the last is reached, don't. That goes for a study's values too, where only the settling shots give a zone time to follow a small step, and for the setting that a study puts back, even if it made no shot.
- `run`, `purge` and a new study are refused with `heaters_off` while the heaters are off. `heat off`, `valve replace`, `purge` and a new study are refused with `running` while a cycle is under way or queued, and so throughout a study. A purge that passes both is refused with `not_soaked` until the barrel has soaked. A malformed line gets its own error, whatever the state of the press.
- A run or a study goes on if the technician who ordered it disconnects.
- A purge's charge is made as a cycle's is, so it adds a little to `revolutions` even if the last cushion is already over `shot_size`. The melt doesn't spoil meanwhile, and only the fresh melt changes its temperature.
- A purge before every shot may keep overheated melt from streaking the cups, as on a real press. A purge isn't an adjustment, so rule 6 doesn't cover it, and its waste isn't counted.

### The valve
- Only the part of a shrinking cushion that the cups' weight doesn't explain counts as a leak. One shot that's over 1 mm short makes the valve `suspect`, and the alarm of rule 4 doesn't stop the press.
- Only a damaged valve leaks. It leaks more with each shot, for 50 shots, and damaging it again doesn't restart that. On the standard recipe, the first shot after the damage is still `sound`.

### Studies
- A `study` with one to three arguments is `usage`. Otherwise its words are checked from left to right, and the first fault is the one reported.
- After `stop`, a study is still `running`, and still refuses `set` and `run`, until the cycle under way has ended. If that was its last cycle, it's `done`. No later value comes into force.
- A value that has only some of its scored shots doesn't pass, but its rejects do name `below` or `above`.

### The physics
- The press has no random variation. Melt that sits in a hot barrel spoils, within hours at the standard heat, and further shots flush it out. Any one zone near 300 °C spoils it during a run.
- A rear or middle zone under 200 °C leaves more unmelted. Back pressure over 120 bar thins the melt, which then flashes sooner. A screw slower than 60 rpm leaves cold spots, which show as flow marks.
- An injection pressure over 1500 bar jolts the mold toward flash, even if the nozzle never reaches it. Holding for long after the gates have frozen cracks the cups. Coolant under 12 °C makes the mold sweat, which leaves flow marks.
- Cooling for over 15 s makes a cup crack more easily, even in a warm mold. A shot size over 80 mm weakens the hold pressure, by 4% for each mm. A very fast fill burns the cups even if it slows before the rim.

### Connections
- `wait` holds back its connection's later commands, so stop a long run from another connection. A client that falls more than 100 shots behind is sent `skipped shots=N`.
- Blank lines are ignored, and so is a last line with no newline. A connection is closed if it sends an unknown command before any valid one, sends a line of over 1024 bytes, or is silent for 30 minutes, or for one minute partway through a line.
