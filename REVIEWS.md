# Reviews

## 2027-01-09, at 02e0e97
**No bug found.**

### For the owner to decide
The program does each of these as README.md or NOTES.md says, but they could hurt a user. The first
three use examples/commuter_capped.json with another `max_winding_watts`.

1. **Should a run warn, or refuse, when braking entries are over the cap?** With a cap of 100, 424 of
   the 1,830 are. They coast, and burn from 109 W at 1,150 rpm to 252 W at 1,500 rpm. Above 1,150 rpm
   no entry brakes at all. The run exits with 0, and counts them with the other marks, so only
   table.csv shows the heat. This is NOTES.md's open question.
2. **Should a gentle request coast over the cap, where harder braking keeps to it?** With a cap of
   100, at 1,150 rpm, 0.5 to 2 Nm get no braking and burn 109.0 W, while 2.5 Nm is met with 99.6 W.
   The rider's brake does nothing, and then bites. So NOTES.md's "no entry can keep both the cap and
   rule 1" isn't always so: here one could, by braking harder than it was asked to.
3. **Should the cap cover a closed throttle?** That's a drive entry, but it's what a rider uses on a
   long descent without the brake. With a cap of 250, every braking entry is within it, and the entry
   for no torque at 1,500 rpm burns 251.6 W. The voltage limit needs that, so the choice is as in 1.
4. **Is it enough that an interrupted run is mended by the next?** Of 600 runs of test/largest.json
   that were sent Ctrl-C or a kill at a random moment, 6 left new CSV files beside the old table.bin.
   Nothing in the four files shows it. You accepted this before there was a cap. Now table.csv could
   show capped braking beside a table.bin that has no cap.

### What was tried
- 55,406 generated designs, half like a scooter's and half from across the ranges, ends included.
  They had no braking, no cap, a cap of 0, or a cap that binds, some within 1 mW of a pair's heat.
  None panicked, and the slowest took 1.2 s. test/largest_braking.json took 0.6 s.
- 29,208 of those were compared with a separate model whose limits are in exact integers: every
  entry's limits and heat, table.bin's layout, table.csv, efficiency.csv and the printed marks.
  - On 25,351 coarse grids it tried every pair, for each entry's mark, fallback and least loss (1.7
    million entries), for the table's end, and for two top speeds each.
  - On the fine grids it tried every d current, for 8,533 sampled entries.
- About 70 odd designs: the cap's edges, exponents, 400 digits, wrong types, repeated, escaped and
  misplaced names, a byte order mark, and a design that's cut short, doubled or inside another.
- Files: the design as an output (directly, by both kinds of link and as standard input), replaced
  during a run, or piped from the program itself. An output that's a link, a folder or a pipe. A
  linked folder, odd names, a write that fails partway, and four runs at once, 60 times over.
- Not tried: a read-only output as an ordinary user. These runs were as root, which replaces one.

## 2027-01-09, second review, at 59d52c6
**No bug found.** The code is as it was at the first review, whose four questions still stand.

### For the owner to decide
Each is a gap that README.md names: the table promises nothing for a blend of entries, or above its
last row, and between rows the faster one applies. The figures are the commuter examples'.

1. **Should a controller be safe while it ramps from one entry to another?** Where the charging limit
   binds, a blend burns less in the windings than its ends do, and the battery gets the rest. With a
   `max_charge_amps` of 0, as for a full battery, the pair halfway from a closed throttle to 14 Nm of
   braking at 225 rpm charges at 1.66 A, though neither entry charges at all. Between neighboring
   requests, the worst halfway pair charges at 0.17 A, or at 10.16 A with a limit of 10 A.
2. **Should top_speed.csv give the speeds that the table delivers?** It gives the motor's, so it can
   promise more than a rider gets. For 31 of the 41 torques that have a top speed, the row that a
   controller uses at that speed marks the request. At worst, 19 Nm is listed up to 377 rpm, where
   the 400 rpm row gives 18.38 Nm. With a `step_rpm` of 250 and a `max_rpm` of 3,000, it lists speeds
   up to 1,737 rpm, though the table ends at 1,500 rpm, as the run says.
3. **What should a controller do above the last row, as on a steep descent?** That row has no margin.
   Its entries need up to 42.7 V at 1,525 rpm and 44.9 V at 1,600 rpm, where `min_volts` is 42.

### What was tried
- Fine grids in full, which the first review sampled. A separate model, with its limits in exact
  integers, tried every d current for every entry and every top speed of 10,388 generated designs
  (11 million entries), and of test/largest_braking.json with and without a cap. It agreed on every
  limit, mark, fallback and table's end. No loss was over the least by more than 0.00004%. It did
  object when its cap, voltage, charging limit or iron loss was changed a little.
- 4,824 designs gave the same bytes on one core and built with `--no-avx512`. Without their caps,
  they gave the bytes of a build of 39b5a74, from before the cap, which is no faster on three of the
  project's designs. Braking changed nothing of the drive, and a cap at the hottest entry's heat
  changed nothing at all.
- A search for slow designs, by 18,864 runs at full size that kept mutating the slowest. None
  panicked. The worst took 1.4 s, or 2.0 s without AVX-512.
- 792 runs of the built program with an error, a kill or Ctrl-C set for a chosen system call. Every
  file was whole, table.bin was never newer than the reports, and the next run mended the folder and
  cleared the drafts. A failed write, sync or rename exits with 3. So does a lack of file handles
  while saving, which replaces nothing.
- About 25 command lines, with dashes, names that aren't UTF-8, `..` through a link and a dangling
  link. A replaced file keeps its mode, and a hard link to it keeps the old bytes.
- Two oddities that lose nothing. A folder such as `missing/../out` is refused as "access is denied".
  If standard output is full or closed, the four files are saved and the exit code is 101.
- Still not tried: a read-only output as an ordinary user. A simulated test covers it.
