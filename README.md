# Cup Molding Machine

This is a simulated injection molding press, which makes plastic cups six at a time. Process technicians at a tableware factory practice on it over TCP, and learn that each adjustment that cures one defect invites another. An instructor can also damage its valve, so that they learn to recognize a leak.

## How the press works

Plastic pellets melt in a *barrel*, which has three heated zones. A *screw* turns inside it to gather a *charge*, which is the melt for one round of cups. The screw then pushes the charge into a mold with six unequal *cavities*, where the cups are packed, cooled and ejected. That whole sequence is a *cycle*, and the six cups that it makes are a *shot*. Each cycle leaves its heat in the mold for the next.

Solid plastic would snap the screw, so it won't turn until the barrel has *soaked*. That means that the heaters have held every zone within 10 °C of its setting for five unbroken minutes. A cold press needs about 11 of its minutes to heat and soak.

## Running it

    stet build
    tmp/main --listen 127.0.0.1:9000 --speed 60

`--speed` is how many seconds pass on the press in each real one. It goes from 1 to 1000, and is 10 if you leave it out. Everyone who connects operates the same press, with no sign-in, and nothing is saved. The program exits with code 2 for a bad or missing option, and with 1 if it can't listen.

## Spoiling a cup, and curing it

Connect with any line client, such as `nc`. Here a technician clamps the mold too lightly, makes three shots, looks up the cure and tries it. Run this in another terminal, on a press that you have just started. It takes about 12 seconds.

    nc 127.0.0.1 9000 <<END
    set clamp_force=1200
    heat on
    run 3
    wait
    defects
    set clamp_force=1500
    run
    wait
    quit
    END

The press answers as follows, where `...` stands for the rest of the list of defects:

    ok cup molding press, `help` lists the commands
    ok effective=now
    ok
    ok phase=soaking shots=0 queued=3
    shot 1 cycle=13.7 cushion=10.04 valve=sound cups=good,flash,good,good,good,good
    shot 2 cycle=13.2 cushion=10.01 valve=sound cups=good,flash,good,good,good,good
    shot 3 cycle=13.2 cushion=9.99 valve=sound cups=good,flash,good,good,good,good
    ok phase=idle shots=3 queued=0
    ...
    defect flash     raise=clamp_force risk=burn        melt squeezed out between the halves of the mold
    cure flash lower=shot_size risk=short
    ...
    ok
    ok effective=now
    ok phase=starting shots=3 queued=1
    shot 4 cycle=13.2 cushion=9.98 valve=sound cups=good,good,good,good,good,good
    ok phase=idle shots=4 queued=0
    ok bye

The second cup of each shot has `flash`. That defect's line gives its usual cure, which is to raise the clamp force, and its other cures follow. With more clamp force, shot 4 has six good cups. The `risk` is the defect that a cure brings on if you take it too far, so `clamp_force=2500` would burn a cup.

When you type commands by hand, a shot may come out before you have sent `wait`. You can still see it with `history` or `shot`, and `plot` draws its pressures.

## Recognizing a leak

The *cushion* is the reserve of melt that is left in front of the screw after a shot. A leaking valve lets melt slip back, and so shrinks it. Send `valve damage`, `run 50` and `wait`, and watch the diagnosis go from `sound` to `suspect` and then `leaking`.

A leak is reported only once it costs over 1 mm of cushion three shots running, so **a shot that barely starts to fill the mold can hide a leak.** With `shot_size=50 transfer=45 hold_time=0`, even a worn-out valve stays `sound`.

## Purging spoiled melt

Overheated melt stays in the barrel after you've put the heat right, and streaks the next shots. `purge` flushes it out with fresh charges, so that you lose no more cups. **Let the barrel soak at the new heat first,** until `status` has `soak_left=0.0`, since a purge doesn't wait for that and is refused.

Each charge replaces only part of the melt, so purge again if the cups are still streaked. A purge takes no time and isn't a shot. It leaves the screw empty, so the next cycle has a whole charge to make.

## Finding a setting's window

Every setting has a *window*, with one defect below it and another above. A study finds it for you, and then puts the setting back. This one starts on a new press, just after `heat on`, and `>` marks what you type:

    > study hold_pressure 200 600 100
    ok phase=soaking shots=0 queued=75
    > wait
    shot 1 cycle=13.7 cushion=11.48 valve=sound cups=sink,sink,sink,sink,sink,sink
    ...
    ok phase=idle shots=75 queued=0
    > study
    study setting=hold_pressure state=done
    step value=200 shots=5 good=0 short=0 flash=0 crack=0 burn=0 streak=0 unmelt=0 warp=0 sink=30 flow_mark=0 good_per_hour=0 valve=sound
    step value=300 shots=5 good=30 short=0 flash=0 crack=0 burn=0 streak=0 unmelt=0 warp=0 sink=0 flow_mark=0 good_per_hour=1648 valve=sound
    step value=400 shots=5 good=30 short=0 flash=0 crack=0 burn=0 streak=0 unmelt=0 warp=0 sink=0 flow_mark=0 good_per_hour=1636 valve=sound
    step value=500 shots=5 good=30 short=0 flash=0 crack=0 burn=0 streak=0 unmelt=0 warp=0 sink=0 flow_mark=0 good_per_hour=1636 valve=sound
    step value=600 shots=5 good=10 short=0 flash=10 crack=10 burn=0 streak=0 unmelt=0 warp=0 sink=0 flow_mark=0 good_per_hour=541 valve=sound
    window low=300 high=500 below=sink above=flash
    ok

- A study has 2 to 25 values, which go up or down and never pass TO. The first shots at a value can mislead, so the press makes `settle` shots that aren't scored (0 to 100, or 10 if you leave it out), and then `shots` that are (1 to 100, or 5).
- It needs an idle press with its heaters on. While it runs, `settings` shows the value in force, and `set` and `run` get `error studying`. `stop` ends it once any cycle under way has finished.
- `state` is `running`, then `done` if every shot was made, or else `stopped`. Each value that has a scored shot has a `step`. Its `good_per_hour` leaves out soaking, and its `valve` is the diagnosis at its latest scored shot.
- A value passes once all of its scored shots are made, with every cup good. The window is the longest unbroken run of those, and of equal runs the lowest. If no value passes, the line is `window none`.
- `below` and `above` are the commonest defect at the next value on each side, and a tie goes to the first in `defects`. They're `untried` if there's no such value, or it has no scored reject yet.

## Protocol

A command is one line. Its reply is any number of lines of data, and then a line that begins with `ok` or `error CODE:`. Units are °C, bar, mm, kN, grams and the press's seconds.

| Command | What it does |
|-|-|
| `set NAME=VALUE ...` | Changes settings, all or none. During a cycle, they wait for the next |
| `settings` | Lists the 14 settings with their ranges, and any `next=` value that is waiting |
| `heat on`, `heat off` | Switches the barrel's heaters |
| `status` | Shows the phase, the temperatures, the soak that's left and the valve's diagnosis |
| `run [N]` | Orders one more cycle, or up to a million. They start once the barrel has soaked |
| `study NAME FROM TO STEP [settle=N] [shots=N]` | Starts a study of one setting |
| `study` | Shows the latest study, even while it runs. Before the first, it gives `error no_study` |
| `stop` | Lets the cycle under way finish, and cancels the rest of a run or a study |
| `wait` | Sends a line for each shot that comes out from now on, until the press is idle |
| `purge [N]` | Makes 1 to 20 charges, or 10, and pushes them into a waste tray. The press has to be idle, and its barrel soaked |
| `counts` | Counts each cavity's cups by verdict |
| `history` | Lists the latest 100 shots |
| `shot [N]` | Shows the settings, readings and cups of shot N, or of the latest |
| `curve [N]`, `plot [N]` | Lists or draws its nozzle and cavity pressures through filling and packing. Each sample has the highest that they were in the 50 ms up to its `time` |
| `valve damage`, `valve replace` | Starts a leak, for an instructor, or fits a new valve |
| `defects` | Explains the nine defects, the usual cure and the other cures for each, and what each cure risks |
| `help`, `quit` | Lists the commands, or closes the connection |

## What's proved

The proofs are about the press's state and the commands that reach it. They stop short of the physics and of what the replies show, and they don't show that a call never panics.

- **Settings.** No setting is ever outside its range. A cycle's shot is worked out from the settings that it started with, and from the press's own melt, mold and valve. A change made meanwhile has no effect on that cycle, and is in force before the next.
- **The soak.** The screw turns only in a cycle or a purge, and only once the barrel has soaked. An ordered cycle starts as soon as it has.
- **Counts.** Each cup is counted exactly once, for its own cavity. It's good if no defect was found in it, and otherwise counts under the first that was found, in the order of `defects`.
- **The valve.** A valve that nobody has damaged is always `sound`. Three shots in a row whose cushion is found to be over 1 mm short raise the alarm, and only a new valve clears it.
- **Refusals.** A line that can't be read never reaches the press, and one bad word refuses a whole `set`. A command that the press refuses leaves it as it was.
- **Purges.** A purge is accepted exactly when the press is idle and soaked. It empties the screw, and changes nothing but the screw and its melt.
- **Studies.** A study's values go from FROM toward TO, a STEP apart. Each value is scored only by shots made with it and your other settings, and each of their cups counts once. However a study ends, it leaves the settings as it found them.
- **Windows.** Given which values pass, the window is their longest unbroken run. Given one value's rejects, the defect that's named is the commonest.

## What's only tested

- **The physics** is tested, and so is which defects it gives. The model is made for teaching, and isn't calibrated against a real press.
- **No adjustment is free.** The tests start from the standard recipe, and from those that one wrong setting spoils, in tenths of its range. An adjustment can still be free where another setting caps or offsets it, and NOTES.md has an example.
- **The list of cures** has putting back any one wrong setting, for the values tried, over 60 shots with and without purges. Each listed cure works on some recipe, and brings on its risk at the end of its range.
- **A leak** is measured from the cups' weight, and raises the alarm within 30 shots on settings that fill the mold. The tests include fills that only just do, with and without purges.
- **A study** gives each value its settling shots, and ends as `done` if nobody stops it. Its reply is compared with a plain model, which checks its totals and rates, which values pass, their order, and the values on each side of the window.
- **A purge** makes the charges that you asked for, each like a cycle's, and enough of them clear the streaks.
- **Time passes** as it should: the barrel heats, the soak counts down, a cycle finishes, and the press's clock keeps pace with the real one.
- **The protocol** is tested for what each command means and what it replies, and with several technicians at once. That includes accepting a valid `set`, numbering a shot and finding it again, and showing every peak in its curve and plot.

## The code

The code is in src/, and each module's tests are beside it. `stet prove` checks the proofs, and `stet test --scripts` runs the tests. NOTES.md has the rules that must always hold.

`talk`, `command` and `reply` are the protocol, and `floor` shares the press and keeps its time. `press` has the cycle and its rules. `barrel`, `screw`, `valve` and `mold` are its parts, `molding` and `part` work out a shot, `inspection` judges the cups, `cures` lists what cures their defects, and `tally` counts them. `plan` has a study's values, `study` scores them, and `window` finds the window.
