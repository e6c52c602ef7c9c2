# Cup Molding Machine

A simulated injection molding press, operated over TCP. It makes six polypropylene cups at a time in six unequal cavities, and each adjustment that cures one defect invites another. Every cycle charges, fills, packs, cools and ejects, and leaves its heat in the mold for the next.

    stet build
    tmp/main --listen 127.0.0.1:9000 --speed 60

`--speed` is how many seconds pass on the press in each real one, from 1 to 1000, and 10 if you leave it out. A cold press needs about 11 of its minutes to heat and soak. Everyone who connects operates the same press, with no sign-in, and nothing is saved.

Connect with any line client, such as `nc 127.0.0.1 9000`. Here, `>` marks what you type. Too little clamp lets cavity 2 flash, and too much crushes the vent of cavity 4:

    ok cup molding press, `help` lists the commands
    > heat on
    ok
    > set clamp_force=1200
    ok effective=now
    > run 2
    ok phase=soaking shots=0 queued=2
    > wait
    shot 1 cycle=13.7 cushion=10.04 valve=sound cups=good,flash,good,good,good,good
    shot 2 cycle=13.2 cushion=10.01 valve=sound cups=good,flash,good,good,good,good
    ok phase=idle shots=2 queued=0
    > set clamp_force=2400 front_temp=250
    ok effective=now
    > run
    ok phase=soaking shots=2 queued=1
    > wait
    shot 3 cycle=13.2 cushion=10.03 valve=sound cups=good,good,good,burn,good,good
    ok phase=idle shots=3 queued=0

Then try `plot`, or `valve damage`, `run 50` and `wait`, and watch the *cushion*, which is the reserve of melt that is left in front of the screw.

## Protocol

A command is one line. Its reply is any number of lines of data, and then a line that begins with `ok` or `error CODE:`. Units are °C, bar, mm, kN, grams and the press's seconds.

| Command | What it does |
|-|-|
| `set NAME=VALUE ...` | Changes settings, all or none. During a cycle, they wait for the next |
| `settings` | Lists the 14 settings with their ranges, and any `next=` value that is waiting |
| `heat on`, `heat off` | Switches the barrel's heaters |
| `status` | Shows the phase, the temperatures, the soak that's left and the valve's diagnosis |
| `run [N]` | Orders one more cycle, or up to a million. They start once the barrel has soaked |
| `stop` | Lets the cycle under way finish, and cancels the rest |
| `wait` | Sends a line for each shot that comes out from now on, until the press is idle |
| `counts` | Counts each cavity's cups by verdict |
| `history` | Lists the latest 100 shots |
| `shot [N]` | Shows the settings, readings and cups of shot N, or of the latest |
| `curve [N]`, `plot [N]` | Lists or draws its nozzle and cavity pressures through filling and packing |
| `valve damage`, `valve replace` | Starts a leak, for an instructor, or fits a new valve |
| `defects` | Explains the nine defects, the cure for each, and what that cure risks |
| `help`, `quit` | Lists the commands, or closes the connection |

## What's proved

- A cycle's settings don't change while it runs, and its shot is made with those. Every change that was accepted meanwhile is in force before the next cycle starts.
- The screw turns only in a cycle, and only when every zone of the barrel has been heated to within 10 °C of its setting for five unbroken minutes. Every zone is then above the plastic's melting point.
- Each cycle that ends adds each of its six cups to one count, that of its own cavity and verdict, and nothing else changes the counts. So each cavity's counts add up to the number of shots.
- A cup is good exactly when no defect was found in it. Otherwise its verdict is the first that was found, in the order that `defects` lists them.
- No setting is ever outside its range.

## What's only tested

- The physics, and so which defects are found: melt is conserved, pressures stay within their limits, heat carries over, and each cure works and has its risk. The model is made for teaching, and isn't calibrated against a real press.
- That a leaking valve is recognized, and that a sound one is never blamed.
- That ordered cycles start and finish.
- The protocol: reading commands, that a refused `set` changes nothing, the wording of replies, and several technicians at once.

## The code

In src/, `talk`, `command` and `reply` are the protocol, and `floor` shares the press and keeps its time. `press` has the cycle and its rules. `barrel`, `screw`, `valve` and `mold` are its parts, `molding` and `part` work out a shot, `inspection` judges the cups, and `tally` counts them.
