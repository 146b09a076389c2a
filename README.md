# Current tables for scooter motors

A command that finds the most efficient motor currents for every speed and torque, and writes them
as a compact table for a scooter's controller. The q current mainly makes torque, and a negative d
current weakens the magnets' field to allow more speed. A design may also ask for
[braking](#braking).

    $ stet build
    $ tmp/main examples/commuter.json tmp/commuter
    61 speeds by 45 torques, with 1199 marked unreachable

| It writes | Holding |
|-|-|
| table.bin | The integer table, for the controller |
| table.csv | The same entries, each with its torque, battery current and losses |
| efficiency.csv | The efficiency map, in percent, by speed and torque. Unreachable cells are empty |
| top_speed.csv | The highest rpm for each torque, both the motor's and the table's |

In top_speed.csv, `top_rpm` is the highest whole rpm at which the motor can make the torque. It stops
at `max_rpm`, and `capped_by_max_rpm` is 1 where it did. **What a rider gets is `table_rpm`,** the
speed of the fastest row whose drive entry for that torque isn't marked. Each is empty if there's no
such speed. The example's line `19,377,0,375` says that the motor could make 19 Nm up to 377 rpm, and
that the table gives it up to 375 rpm.

It exits with 2 for a bad command line or design, and with 3 if it can't write its results.

## The design
Start from [examples/commuter.json](examples/commuter.json). Every field is required, though the
`braking` section may be left out, and so may its `max_winding_watts`. Pole pairs and rpm are whole
numbers, and the rest have up to three decimal places. Currents and flux are peak values for one
phase.

| Field | Range | Meaning |
|-|-|-|
| motor.pole_pairs | 1 to 100 | |
| motor.resistance_milliohms | up to 10,000 | Of one phase |
| motor.d_inductance_microhenries, q_inductance_microhenries | up to 100,000 | |
| motor.magnet_flux_milliwebers | up to 1,000 | |
| motor.hysteresis_watts, eddy_watts | 0 to 10,000 | Iron loss at 1,000 rpm with no current. Both scale with flux squared, the first with speed and the second with speed squared |
| motor.max_amps | up to 1,000 | The limit on √(d² + q²) |
| battery.min_volts | up to 1,000 | The lowest voltage under load. The phase voltage is limited to this over √3, so take off any headroom that the controller needs |
| battery.max_amps | up to 1,000 | The most that may be drawn at that voltage |
| axes.step_rpm, max_rpm | up to 60,000 | The rows. The end is 1 to 255 whole steps |
| axes.step_newton_meters, max_newton_meters | up to 1,000 | The columns, likewise |
| axes.step_amps | up to 50 | What 1 means in the table. motor.max_amps is 1 to 32,767 times this |
| braking.max_charge_amps | 0 to 1,000 | The most that may be returned to the battery at `min_volts` |
| braking.max_newton_meters | up to 1,000 | The hardest braking request. It's 1 to 255 whole times axes.step_newton_meters |
| braking.max_winding_watts | 0 to 10,000 | Optional. The most heat that braking may put into the windings |

The motor is the usual steady-state model, whose equations are in [src/limits.stet](src/limits.stet).
It has no saturation, heating or inverter loss.

## Braking
Don't brake by negating a drive entry, which can charge the battery too hard. With a `braking`
section, each row gains a braking request for every step of torque, from one step up. The rows, the
drive entries and top_speed.csv stay as they are.

    $ tmp/main examples/commuter_braking.json tmp/commuter
    61 speeds by 45 torques, with 1199 marked unreachable
    Braking: 61 speeds by 30 torques, with 629 marked unreachable

- A braking pair has d and q both zero or negative, and makes no forward torque. It's *permitted* in
  a row if, at that speed and every slower one, it keeps the three limits and returns at most
  `min_volts` times `max_charge_amps`. Slow braking draws from the battery, so `battery.max_amps`
  limits it too. It also has to be within any `max_winding_watts`.
- A pair *meets* a request if it brakes at least that hard, and wouldn't with one step less of q. The
  entry is the permitted pair that meets it with the least loss.
- If none does, the request is marked, and gets the hardest permitted braking that's weaker, which
  may be none. A harder request in the same row may still be met, so read each entry's own mark.
- At 0 rpm, braking would push the scooter backward, so every request is marked, with no current.

**Braking can heat the windings.** Where the charging limit binds, an entry uses extra d current to
burn the surplus in them, and with a limit of 0 they burn all of it. For the example at 600 rpm:

| Request | Gets | d current | Charges at | Heat in the windings |
|-|-|-|-|-|
| 5 Nm | 5.0 Nm | -1.9 A | 7.0 A | 22 W |
| 10 Nm | 10.0 Nm | -29.3 A | 10.0 A | 209 W |
| 15 Nm, marked | 12.0 Nm | -38.5 A | 10.0 A | 334 W |

The model has no temperature, and on a long descent that heat lasts as long as the braking. To cap
it, set `max_winding_watts` to what the motor can shed. Without that, only the limits on current and
voltage bound it.

    $ tmp/main examples/commuter_capped.json tmp/commuter
    61 speeds by 45 torques, with 1199 marked unreachable
    Braking: 61 speeds by 30 torques, with 682 marked unreachable

That design's cap is 275 W. At 600 rpm, 11 Nm is still met, with 271.3 W. A request for 15 Nm is
marked and gets 11.06 Nm, with 274.9 W.

- A pair's heat is its copper loss, taken exactly, and not as table.csv rounds it for `copper_w`. It
  may equal the cap. Iron loss doesn't count.
- With a cap of 0, every braking request is marked.
- The cap doesn't apply to driving, and changes neither the rows nor the files' layout.
- **At high speed, an entry that doesn't brake can be over the cap.** Even coasting takes d current
  there, to keep the voltage limit, and that limit comes first. If a marked request has no weaker
  pair within the cap, it coasts with the least d current that's safe. For the example, that burns
  48 W at 1,000 rpm and 252 W at 1,500 rpm, so a cap of 275 W holds for every braking entry. A
  gentle request never brakes harder to run cooler.
- **So can a closed throttle,** which is the drive entry for no torque. It has the least total loss,
  so it may spend d current to save iron loss, even where the voltage limit needs none.

If any such entry is over the cap, the run ends with one more line, and still exits with 0. With a cap
of 100 W, the example prints:

    Over the cap while coasting: 439 entries from 1150 rpm, with up to 252 W

That counts the braking and closed-throttle entries whose heat is above the cap, and no other drive
entry. The speed is the slowest row that has one, and the watts are the hottest one's, rounded up.

In table.csv, each speed's braking lines come before its drive lines, hardest first. The request, q
and torque carry their signs, and the battery's current is negative when it's charging.
efficiency.csv has columns in the same order, headed like `-0.5 Nm`. Braking efficiency is the power
returned over that power plus the copper and iron loss, or 0 if none is returned.

## table.bin
All numbers are little-endian.

| Offset | Type | Value |
|-|-|-|
| 0 | 4 bytes | `SCT1`, or `SCT2` with braking |
| 4 | u16 | Rows |
| 6 | u16 | Columns |
| 8 | u16 | A step of current, in mA |
| 10 | u16 | A step of speed, in rpm |
| 12 | u32 | A step of torque, in mN·m |
| 16 + 4 × (row × columns + column) | i16 | The d current, in steps |
| 2 bytes after that | u16 | The q current, in steps, in bits 0 to 14. Bit 15 marks an unreachable request, which gets the most torque that's permitted |

`SCT2` goes on from the end of those drive entries, at `end` = 16 + 4 × rows × columns.

| Offset | Type | Value |
|-|-|-|
| end | u32 | The count of braking requests in a row |
| end + 4 + 4 × (row × count + n) | i16 | The d current for n + 1 steps of braking torque |
| 2 bytes after that | u16 | The size of the q current, which the controller negates, in bits 0 to 14. Bit 15 marks a request that can't be met |

Between two rows, a controller should use the faster one. The table promises nothing above its last
row, or for a blend of entries.

**A blend can exceed the charging limit,** as when a controller ramps from one entry to another. It
burns less in the windings than its ends do, and the battery gets the rest. With a `max_charge_amps`
of 0, the example's pair halfway from a closed throttle to 14 Nm of braking at 225 rpm charges at
1.66 A, though neither entry charges at all.

## How it searches
The grid is every pair of integers that the table could hold, so no rounding comes after the limits
are tested. SIMD loops calculate the torque, voltage and losses of the pairs that just reach each
torque, for 16 speeds or 16 d currents at a time. They start at an estimate of the best d current,
and go outward until a bound shows that no pair further out can win ([src/grid.stet](src/grid.stet)
says why). A pair that's too near a limit for floats to tell is settled in exact integers.

Braking's permitted pairs can have gaps, so that search tries every d current. It finds each one's
permitted runs of q in exact integers ([src/braking_runs.stet](src/braking_runs.stet)), and a SIMD loop
compares their losses for 16 requests at a time.

| On four cores | Time | Memory |
|-|-|-|
| examples/commuter.json | 3 ms | 3.0 MB |
| A sweep of 60 hub motors, with 128 to 256 speeds and torques | 0.4 s in all | 3.4 MB |
| test/largest.json, with 256 speeds, 256 torques and 1.7 billion pairs at each speed | 12 ms | 3.4 MB |
| examples/commuter_braking.json | 12 ms | 3.7 MB |
| test/largest_braking.json, which adds 255 braking requests to the largest | 0.5 s | 11 MB |
| The same with a cap of 300 W | 0.3 s | 7 MB |

Over half of the sweep's time goes to writing and syncing the files, and it takes about 4% longer
without AVX-512. A motor whose loss hardly changes with its d current has many more pairs to compare.
The slowest one found takes 1.4 s. Braking has added at most 0.7 s.

## What's proved, checked and tested
The vector search isn't proved. It proposes pairs, and checks in exact integers accept them or stop
the program before any file is replaced. It's proved that the results of a run that finishes keep the
rules below. Every rule also relies on these things, which are only tested:
- That a run finishes. A failed check would stop it, and so would an overflow.
- That the design, with its limits and its cap, is read or refused as above.
- That the motor's equations are the textbook's.
- That table.bin's bytes are saved, and that the CSV files and the printed lines match the results.

The rules are about the motor's equations at `min_volts`, with pi rounded up to 355/113, and the
pairs that a table could hold. "Torque" is what the currents make, before iron loss takes its share
from the shaft. The *three limits* are the motor's current, the battery's current and its voltage.

**Checked on every run,** by checks that are proved to ensure these rules.

For driving:
- Every entry keeps the three limits at every whole rpm from its row's down to rest.
- An entry is marked just when no pair within those limits reaches its request. It then has the most
  torque that they allow.
- No entry brakes, or has a step of q current that its request doesn't need. A request for no torque
  makes none.
- The table ends before `max_rpm` only where every pair brakes or breaks a limit.
- The motor can make at least each listed torque at every whole rpm up to its `top_rpm`, and at no
  faster one up to `max_rpm`.

For braking, where [*permitted* and *meets*](#braking) are as above:
- Every entry keeps the three limits and the charging limit at every whole rpm from its row's down to
  rest.
- No entry drives, or brakes a whole step of q harder than its request.
- At 0 rpm every request is marked, with no current.
- Above 0 rpm, a request gets a permitted pair that meets it, if there is one. Otherwise it's marked,
  and gets the hardest permitted braking that's weaker, or coasts if there's none.
- No entry brakes with more heat than the cap, and the cap forbids no pair that's within it. A cap of
  0 marks every request.
- **An entry that coasts can be over the cap.** It's then marked and has no q current, and no cooler
  way to coast keeps the other limits. A closed throttle uses a drive entry, which has no cap.

**Proved,** of a table that has passed those checks:
- The bytes that are made for table.bin hold the header's numbers and just those entries, laid out as
  above.
- The table gives each torque unmarked in every row up to its `table_rpm`, which is a row's speed, and
  in no faster one. Writing that speed in top_speed.csv is only tested.
- Figures for `Over the cap while coasting` are found just when a braking or closed-throttle entry is
  hotter than the cap, and the count, the speed and the watts are as described above. Printing them is
  only tested.

**Proved in part:** that the drive's search skips no better pair.
- The search goes outward from its best pair. It may stop at a d current where making just the
  requested torque would break a limit or lose more, even with a fractional q. In exact arithmetic,
  no pair further out can win ([src/convexity.stet](src/convexity.stet)). That the loops follow this
  rule is only tested.
- The search leaves a margin for rounding. Adding up the loss and the limits in 32 bits, and not 64,
  uses less than a third of it ([src/rounding.stet](src/rounding.stet)). That the numbers going into
  those sums are in range, and accurate enough, is only tested.

**Only tested,** against a plain version in 64-bit floats that shares no code with the program, on
generated motors from across the ranges:
- The losses are the least possible, within 0.001%. Nothing checks this on a run. On coarse grids
  the plain version visits every pair. On fine ones, and for sampled entries of full-size tables, it
  tries every d current. For braking it covers coarse grids, and fine ones are compared with a search
  of every d current that shares the program's limits.
- The reported losses and efficiencies follow the textbook's equations.

The rest is only tested too:
- The search picks the very pairs that a search of every d current does, ties included.
- For generated designs, the line about the cap and `table_rpm` agree with the saved table.bin.
- In every decimal field, a number that's only too precise is refused for its digits, whatever its
  exponent, and a plain number is read the same in quotes.
- The CSV files are byte for byte what plain formatting writes.
- Apart from `table_rpm`, the two designs without braking that are named above give the same bytes as
  before it was added, and the two with braking and no cap give the same as before there was one.
- A run that can't write one of the four files replaces none. They stay together if the folder is
  moved, or if two runs share it.
- After a simulated kill, power cut or disk failure, each file is whole, and table.bin is never newer
  than the other three, even on a disk that keeps a later rename and loses an earlier one.

A script reads the built program's table.bin, for the example and at the largest size, and checks
every entry's limits and mark in exact fractions. It also tries every d current for a lower loss, for
each entry that the example reaches and for a spread of the largest table's. With braking, it checks
every entry's four limits and mark in the same way, and tries every d current for a spread of them.
Another does so with caps on heat, and checks every braking entry's heat too. Both check `table_rpm`,
and any line about the cap, against table.bin.
