# Reviews

## 2027-01-08, at 41309d0 (after `purge`)

One bug, a small one.

### Bug: after a purge, `defects` lacks the cure for low back pressure

On a new press, send `heat on` and `set back_pressure=20`. Once `status` has `soak_left=0.0`, send `purge`, and straight after it `run`, `wait` and `defects`.

- **The right answer:** either six good cups, or `cure flow_mark raise=back_pressure` in `defects`. Rule 7 in NOTES.md says that when one wrong setting spoils cups, putting it back is listed as a cure, "from any value and for any shot". Back pressure is the only wrong setting here, and the same steps at its standard 80 give six good cups.
- **What it did:** `shot 1 cycle=13.1 cushion=10.05 valve=sound cups=good,good,good,good,good,flow_mark`. `defects` lists eight cures for `flow_mark`, and none is `back_pressure`.
- **How far it goes:** seen with back pressures from 16 to 28, at `--speed` 60 and 1000. It spoils one cup, in the first shot after the purge. I didn't see it without the purge, with `purge 3`, or in a mold that ten shots had warmed.

### For the owner to decide
- **Should a purge wait for the soak?** This is the open question in NOTES.md. The ticket's own story, `purge` straight after lowering `front_temp` from 300 to 235, gets `error not_soaked`, though the ticket has a purge done at once on an idle press. SPEC.md's rule about the soak backs the refusal. But `wait` doesn't help on an idle press, so a technician either watches `status`, or runs a shot and loses six more cups.
- **May a purge hide too much heat for free?** At `front_temp=300`, a `purge` just before each `run` gave six good cups in all three shots that I tried. It costs half a second a cycle, and its waste is counted nowhere. Rule 6 is about settings, so this breaks no rule.

### What I tried, on the built server
- Odd numbers, spaces and bytes, the limits of `run`, `purge`, `study` and `shot`, lines of 1024 and 1025 bytes, and an HTTP request.
- Rule 7 at 41 values of each setting, over 105 shots each, with purges on a cold mold and a warm one. That found the bug above, and nothing else.
- Rule 4 on the hottest, quickest fills, with and without a purge before each shot. Where every cup filled, the alarm came by the 30th shot, with none to spare. Where some were short, it took up to 33. A tiny shot hides a leak, as README.md warns.
- A falling study, one whose technician left, one with no settling, and one on spoiled melt. The last two can give a misleading window, as README.md warns of the first shots.
- Eight technicians giving random commands at once, while the counts kept adding up; 300 clients in `wait`; thousands of commands sent at once; a `wait` of over a minute; and a client that closed its sending side.

## 2027-01-08, at 98aa7ad (a second look at the same code)

One new bug, a very small one. The bug above is still there, with back pressures from about 16 to 30.

### Bug: with a purge before each shot, the leak alarm can come after the 30th

On a new press, send `heat on` and this line:

    set rear_temp=300 middle_temp=300 front_temp=300 screw_speed=300 back_pressure=250 inject_speed=200 inject_pressure=2000 hold_time=0 transfer=19.2

Once `status` has `soak_left=0.0`, send `valve damage`. Then send `purge 20`, `run` and `wait`, 31 times over, and read `history`.

- **The right answer:** `valve=leaking` by shot 30. Rule 4 in NOTES.md promises that "within 30 shots on settings that fill the mold". These settings fill it: without `valve damage`, the same steps give no `short` cup in 35 shots.
- **What it did:** `shot 30 cycle=11.0 cushion=19.00 valve=suspect cups=flash,flash,flash,flash,burn,short`. The alarm came on shot 31. The leak itself had made a cup short from shot 12, but the valve read `sound` through shot 28.
- **How far it goes:** one shot late, at `--speed` 10, 60 and 1000, and with a plain `purge` too. It needs a mold that only just fills: seen with `transfer` from 19 to 19.3, and from 18.6 with `coolant_temp=80 cool_time=0`. Without the purges the alarm came by shot 28. Where every cup still filled despite the leak, it came by shot 30, as the review above found.

### What I tried
On the built server:
- About 8,800 shots on random and extreme settings, with leaks and purges. `shot`, `curve`, `plot` and `counts` agreed with each other on the peaks, the cushion, the weight and the verdicts.
- A rising and a falling study of each setting, and then 200 shots on a new press at each end of the window. An end value often spoils the first shots, up to 15 of them, but none went on spoiling cups. The direction moved only the top of a barrel zone's window, by one step.
- `run 1000000`, followed by one `wait` for 37 minutes. Every shot came once and in order, the counts added up, the clock kept pace, and memory stayed at 3 MB.
- The timeouts of 30 minutes and of one minute, 3,000 of the longest curves asked for at once, and input sent during `wait`. A last line with no newline is dropped without a reply.
- SIGTERM and a restart during a run, a 40 s freeze and a damaged valve in the largest study, a study stopped while it soaks, bad options, and a port in use.

Through a scratch caller of the press's code:
- Rule 7 at up to 1,201 values of each setting, in a cold, a warm and a rested mold, with and without a purge. That found only the first review's bug.
- Rules 6 and 8 from 101 values of each setting. The only free cures were where one setting caps or offsets another, which the owner allows.
