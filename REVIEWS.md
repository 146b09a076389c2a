# Reviews

## 2027-01-09, at 02e0e97
**No bug found.**

### For the owner to decide
The program does each of these as README.md or NOTES.md says, but they could hurt a user. The first
three use examples/commuter_capped.json with another `max_winding_watts`.

1. **Should a run warn, or refuse, when braking entries are over the cap?** With a cap of 100, 424 of
   the 1,830 are. They coast, and burn from 109 W at 1,150 rpm to 252 W at 1,500 rpm. Above 1,150 rpm
   no entry brakes at all. The run exits with 0, and counts them with the other marks, so only
   table.csv shows the heat. This is NOTES.md's open question.
2. **Should a gentle request coast over the cap, where harder braking keeps to it?** With a cap of
   100, at 1,150 rpm, 0.5 to 2 Nm get no braking and burn 109.0 W, while 2.5 Nm is met with 99.6 W.
   The rider's brake does nothing, and then bites. So NOTES.md's "no entry can keep both the cap and
   rule 1" isn't always so: here one could, by braking harder than it was asked to.
3. **Should the cap cover a closed throttle?** That's a drive entry, but it's what a rider uses on a
   long descent without the brake. With a cap of 250, every braking entry is within it, and the entry
   for no torque at 1,500 rpm burns 251.6 W. The voltage limit needs that, so the choice is as in 1.
4. **Is it enough that an interrupted run is mended by the next?** Of 600 runs of test/largest.json
   that were sent Ctrl-C or a kill at a random moment, 6 left new CSV files beside the old table.bin.
   Nothing in the four files shows it. You accepted this before there was a cap. Now table.csv could
   show capped braking beside a table.bin that has no cap.

### What was tried
- 55,406 generated designs, half like a scooter's and half from across the ranges, ends included.
  They had no braking, no cap, a cap of 0, or a cap that binds, some within 1 mW of a pair's heat.
  None panicked, and the slowest took 1.2 s. test/largest_braking.json took 0.6 s.
- 29,208 of those were compared with a separate model whose limits are in exact integers: every
  entry's limits and heat, table.bin's layout, table.csv, efficiency.csv and the printed marks.
  - On 25,351 coarse grids it tried every pair, for each entry's mark, fallback and least loss (1.7
    million entries), for the table's end, and for two top speeds each.
  - On the fine grids it tried every d current, for 8,533 sampled entries.
- About 70 odd designs: the cap's edges, exponents, 400 digits, wrong types, repeated, escaped and
  misplaced names, a byte order mark, and a design that's cut short, doubled or inside another.
- Files: the design as an output (directly, by both kinds of link and as standard input), replaced
  during a run, or piped from the program itself. An output that's a link, a folder or a pipe. A
  linked folder, odd names, a write that fails partway, and four runs at once, 60 times over.
- Not tried: a read-only output as an ordinary user. These runs were as root, which replaces one.
