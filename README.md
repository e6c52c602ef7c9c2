# Cup Molding Machine

A simulated injection molding press, operated over TCP. It makes six polypropylene cups at a time in six unequal cavities, and each adjustment that cures one defect invites another. Every cycle charges, fills, packs, cools and ejects, and leaves its heat in the mold for the next.

    stet build
    tmp/main --listen 127.0.0.1:9000 --speed 60

`--speed` is how many seconds pass on the press in each real one, from 1 to 1000, and 10 if you leave it out. A cold press needs about 11 of its minutes to heat and soak. Everyone who connects operates the same press, with no sign-in, and nothing is saved.

Connect with any line client, such as `nc 127.0.0.1 9000`. Here, `>` marks what you type. Too little clamp lets cavity 2 flash, and too much crushes the vent of cavity 4:

    ok cup molding press, `help` lists the commands
    > heat on
    ok
    > set clamp_force=1200
    ok effective=now
    > run 2
    ok phase=soaking shots=0 queued=2
    > wait
    shot 1 cycle=13.7 cushion=10.04 valve=sound cups=good,flash,good,good,good,good
    shot 2 cycle=13.2 cushion=10.01 valve=sound cups=good,flash,good,good,good,good
    ok phase=idle shots=2 queued=0
    > set clamp_force=2400 front_temp=250
    ok effective=now
    > run
    ok phase=soaking shots=2 queued=1
    > wait
    shot 3 cycle=13.2 cushion=10.03 valve=sound cups=good,good,good,burn,good,good
    ok phase=idle shots=3 queued=0

Then try `plot`, or `valve damage`, `run 50` and `wait`, and watch the *cushion*, which is the reserve of melt that is left in front of the screw. A leak is reported only once it costs over 1 mm of cushion three shots running, so **a shot that barely starts to fill the mold can hide a leak.** With `shot_size=50 transfer=45 hold_time=0`, even a worn-out valve stays `sound`.

If cups are spoiled, ask `defects`. Each defect's line has its usual cure, and its other cures follow. The `risk` is the defect that a cure brings on if you take it too far:

    defect streak    lower=front_temp risk=flow_mark    the melt was spoiled by too much heat for too long
    cure streak lower=rear_temp risk=unmelt
    cure streak lower=middle_temp risk=unmelt

## Purging spoiled melt

Overheated melt stays in the barrel after you've put the heat right, and streaks the next shots. Purge it, and you lose no more cups. **Let the barrel soak at the new heat first,** until `status` has `soak_left=0.0`, since the screw won't turn before that. Here, shot 2 was made at `front_temp=300`:

    > set front_temp=235
    ok effective=now
    > purge
    error not_soaked: the screw won't turn until the barrel has soaked, so see soak_left in `status`
    ...
    > purge
    ok charges=10
    > run
    ok phase=starting shots=2 queued=1
    > wait
    shot 3 cycle=13.7 cushion=10.04 valve=sound cups=good,good,good,good,good,good
    ok phase=idle shots=3 queued=0

Each charge replaces only part of the melt, so purge again if the cups are still streaked. A purge takes no time and isn't a shot. It leaves the screw empty, so the next cycle has a whole charge to make.

## Finding a setting's window

Every setting has a *window*, with one defect below it and another above. A study finds it for you, and then puts the setting back. This one starts on a new press, just after `heat on`:

    > study hold_pressure 200 600 100
    ok phase=soaking shots=0 queued=75
    > wait
    shot 1 cycle=13.7 cushion=11.48 valve=sound cups=sink,sink,sink,sink,sink,sink
    ...
    ok phase=idle shots=75 queued=0
    > study
    study setting=hold_pressure state=done
    step value=200 shots=5 good=0 short=0 flash=0 crack=0 burn=0 streak=0 unmelt=0 warp=0 sink=30 flow_mark=0 good_per_hour=0 valve=sound
    step value=300 shots=5 good=30 short=0 flash=0 crack=0 burn=0 streak=0 unmelt=0 warp=0 sink=0 flow_mark=0 good_per_hour=1648 valve=sound
    step value=400 shots=5 good=30 short=0 flash=0 crack=0 burn=0 streak=0 unmelt=0 warp=0 sink=0 flow_mark=0 good_per_hour=1636 valve=sound
    step value=500 shots=5 good=30 short=0 flash=0 crack=0 burn=0 streak=0 unmelt=0 warp=0 sink=0 flow_mark=0 good_per_hour=1636 valve=sound
    step value=600 shots=5 good=10 short=0 flash=10 crack=10 burn=0 streak=0 unmelt=0 warp=0 sink=0 flow_mark=0 good_per_hour=541 valve=sound
    window low=300 high=500 below=sink above=flash
    ok

- A study has 2 to 25 values, which go up or down and never pass TO. The first shots at a value can mislead, so the press makes `settle` shots that aren't scored (0 to 100, or 10 if you leave it out), and then `shots` that are (1 to 100, or 5).
- It needs an idle press with its heaters on. While it runs, `settings` shows the value in force, and `set` and `run` get `error studying`. `stop` ends it once any cycle under way has finished.
- `state` is `running`, then `done` if every shot was made, or else `stopped`. Each value that has a scored shot has a `step`. Its `good_per_hour` leaves out soaking, and its `valve` is the diagnosis at its latest scored shot.
- A value passes once all of its scored shots are made, with every cup good. The window is the longest unbroken run of those, and of equal runs the lowest. If no value passes, the line is `window none`.
- `below` and `above` are the commonest defect at the next value on each side, and a tie goes to the first in `defects`. They're `untried` if there's no such value, or it has no scored reject yet.

## Protocol

A command is one line. Its reply is any number of lines of data, and then a line that begins with `ok` or `error CODE:`. Units are °C, bar, mm, kN, grams and the press's seconds.

| Command | What it does |
|-|-|
| `set NAME=VALUE ...` | Changes settings, all or none. During a cycle, they wait for the next |
| `settings` | Lists the 14 settings with their ranges, and any `next=` value that is waiting |
| `heat on`, `heat off` | Switches the barrel's heaters |
| `status` | Shows the phase, the temperatures, the soak that's left and the valve's diagnosis |
| `run [N]` | Orders one more cycle, or up to a million. They start once the barrel has soaked |
| `study NAME FROM TO STEP [settle=N] [shots=N]` | Starts a study of one setting |
| `study` | Shows the latest study, even while it runs. Before the first, it gives `error no_study` |
| `stop` | Lets the cycle under way finish, and cancels the rest of a run or a study |
| `wait` | Sends a line for each shot that comes out from now on, until the press is idle |
| `purge [N]` | Makes 1 to 20 charges, or 10, and pushes them into a waste tray. The press has to be idle, and its barrel soaked |
| `counts` | Counts each cavity's cups by verdict |
| `history` | Lists the latest 100 shots |
| `shot [N]` | Shows the settings, readings and cups of shot N, or of the latest |
| `curve [N]`, `plot [N]` | Lists or draws its nozzle and cavity pressures through filling and packing. Each sample has the highest that they were in the 50 ms up to its `time` |
| `valve damage`, `valve replace` | Starts a leak, for an instructor, or fits a new valve |
| `defects` | Explains the nine defects, the usual cure and the other cures for each, and what each cure risks |
| `help`, `quit` | Lists the commands, or closes the connection |

## What's proved

The proofs are about the press's state and the commands that reach it. They stop short of the physics and of what the replies show, and they don't show that a call never panics.

- A cycle's settings don't change while it runs. A change that is waiting has no effect on the cycle, and every one is in force before the next starts.
- A cycle's shot is worked out from those settings and from the press's own melt, mold and valve, and that shot is the one that's added to the history. Numbering it and finding it again are only tested.
- The screw turns only in a cycle or a purge, and only when every zone of the barrel has been heated to within 10 °C of its setting for five unbroken minutes on the press's clock. Every zone is then above the plastic's melting point. An ordered cycle starts as soon as `soak_left` reaches 0.
- Each cycle that ends adds each of its six cups to one count, that of its own cavity and verdict, and nothing else changes the counts. So each cavity's counts add up to the number of shots.
- A cup is good exactly when no defect was found in it. Otherwise its verdict is the first that was found, in the order of the table of defects.
- A valve that nobody has damaged is always diagnosed as `sound`, whatever the settings. That's because the cushion is worked out as the charge less what went into the cups or past the valve.
- Three shots in a row whose cushion is found to be over 1 mm short raise the `leaking` alarm, and only a new valve clears it. Measuring how short it is, from the cups' weight, is only tested.
- No setting is ever outside its range.
- A `set` is accepted only if every one of its words is, and a line that can't be read as a command never reaches the press. A refused `set`, `run`, `study`, `purge`, `heat off` or `valve replace` leaves the press as it was.
- A purge changes nothing but the screw and its melt. So it makes no cups, and leaves the counts, the history, the latest study, the settings, the clock, the mold and the valve as they were. It's accepted exactly when the press is idle and `soak_left` is 0, and it leaves the screw empty.
- Every shot of a study is made with the value that the study has reached, and with your other settings. Each cup of a scored shot is added once to that value's counts, and nothing else changes them. Each value gets all of its scored shots before the next, and a study is `done` exactly when the last value has. That a value first gets its settling shots is only tested.
- However a study ends, the settings in force are then those that it found. It never outlasts its cycles, and `set` and `run` are refused until it ends.
- A study's values start at FROM, are STEP apart, and go as far as they can without passing TO. If FROM and TO are in the setting's range, the values are accepted exactly when STEP is above 0 and there are 2 to 25 of them.
- The window is the longest unbroken run of values that pass, and `below` and `above` each name the commonest defect at one value. In both, a tie goes to the first. The rest is only tested: adding up the six cavities' rejects, deciding which values pass, putting them in rising order, and picking the value on each side.

## What's only tested

- The physics, and so which defects are found: each setting has its effect, the cups never get more melt than the charge held, pressures stay within their limits, and heat carries over. The model is made for teaching, and isn't calibrated against a real press.
- That no adjustment is free. The tests start from the standard recipe, and from each recipe that one wrong setting spoils, in tenths of its range. From those, no setting at either end of its range gives six good cups in the 20th shot, and a cure that `defects` names brings the risk that it warns of, if it works at all. An adjustment can still be free where another setting caps or offsets it, and NOTES.md has an example.
- That when one wrong setting spoils cups, `defects` lists putting it back as a cure for each main defect. The tests look at the first 60 shots, with and without purges, with the setting at each tenth of its range and at some values between.
- That every cure in `defects` turns some recipe that has its defect into six good cups, and brings on its risk at the end of the setting's range.
- That a leak does shorten the cushion by enough to raise the alarm, within 30 shots on settings that fill the mold with a sound valve, with or without purges. The tests cut the fill back until the mold only just fills, on the hottest settings and on generated ones. On a shot that barely starts to fill it, it may never do so.
- That a curve covers the whole of filling and packing and has every peak that `shot` reports, and that `plot` draws even the briefest spike.
- The reply to `study`, including each step's rate and diagnosis. It's compared with a plain model that works from the shots themselves, in generated studies with stops and refused commands. That a study which nobody stops ends as `done` is only tested, too.
- That a purge makes the charges that you asked for, each with as many revolutions and as much fresh melt as a cycle's, and that enough of them clear the streaks.
- That the barrel reaches its temperature, that `soak_left` then counts down to 0, that a cycle finishes, and that the press's clock keeps pace with the real one.
- The protocol: what each word of a command means, that a valid `set` is accepted, the replies, and several technicians at once.

## The code

In src/, `talk`, `command` and `reply` are the protocol, and `floor` shares the press and keeps its time. `press` has the cycle and its rules. `barrel`, `screw`, `valve` and `mold` are its parts, `molding` and `part` work out a shot, `inspection` judges the cups, `cures` lists what cures their defects, and `tally` counts them. `plan` has a study's values, `study` scores them, and `window` finds the window.
