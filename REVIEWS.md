# Reviews

## 2027-01-08, at 41309d0 (after `purge`)

One bug, a small one.

### Bug: after a purge, `defects` lacks the cure for low back pressure

On a new press, send `heat on` and `set back_pressure=20`. Once `status` has `soak_left=0.0`, send `purge`, and straight after it `run`, `wait` and `defects`.

- **The right answer:** either six good cups, or `cure flow_mark raise=back_pressure` in `defects`. Rule 7 in NOTES.md says that when one wrong setting spoils cups, putting it back is listed as a cure, "from any value and for any shot". Back pressure is the only wrong setting here, and the same steps at its standard 80 give six good cups.
- **What it did:** `shot 1 cycle=13.1 cushion=10.05 valve=sound cups=good,good,good,good,good,flow_mark`. `defects` lists eight cures for `flow_mark`, and none is `back_pressure`.
- **How far it goes:** seen with back pressures from 16 to 28, at `--speed` 60 and 1000. It spoils one cup, in the first shot after the purge. I didn't see it without the purge, with `purge 3`, or in a mold that ten shots had warmed.

### For the owner to decide
- **Should a purge wait for the soak?** This is the open question in NOTES.md. The ticket's own story, `purge` straight after lowering `front_temp` from 300 to 235, gets `error not_soaked`, though the ticket has a purge done at once on an idle press. SPEC.md's rule about the soak backs the refusal. But `wait` doesn't help on an idle press, so a technician either watches `status`, or runs a shot and loses six more cups.
- **May a purge hide too much heat for free?** At `front_temp=300`, a `purge` just before each `run` gave six good cups in all three shots that I tried. It costs half a second a cycle, and its waste is counted nowhere. Rule 6 is about settings, so this breaks no rule.

### What I tried, on the built server
- Odd numbers, spaces and bytes, the limits of `run`, `purge`, `study` and `shot`, lines of 1024 and 1025 bytes, and an HTTP request.
- Rule 7 at 41 values of each setting, over 105 shots each, with purges on a cold mold and a warm one. That found the bug above, and nothing else.
- Rule 4 on the hottest, quickest fills, with and without a purge before each shot. Where every cup filled, the alarm came by the 30th shot, with none to spare. Where some were short, it took up to 33. A tiny shot hides a leak, as README.md warns.
- A falling study, one whose technician left, one with no settling, and one on spoiled melt. The last two can give a misleading window, as README.md warns of the first shots.
- Eight technicians giving random commands at once, while the counts kept adding up; 300 clients in `wait`; thousands of commands sent at once; a `wait` of over a minute; and a client that closed its sending side.
