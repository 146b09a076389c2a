# Current tables for scooter motors

A command that finds the most efficient motor currents for every speed and torque, and writes them
as a compact table for a scooter's controller. The q current mainly makes torque, and a negative d
current weakens the magnets' field to allow more speed.

    $ stet build
    $ tmp/main examples/commuter.json tmp/commuter
    61 speeds by 45 torques, with 1199 marked unreachable

| It writes | Holding |
|-|-|
| table.bin | The integer table, for the controller |
| table.csv | The same entries, each with its torque, battery current and losses |
| efficiency.csv | The efficiency map, in percent, by speed and torque. Unreachable cells are empty |
| top_speed.csv | The highest rpm for each torque, or nothing if the motor can't make it |

It exits with 2 for a bad command line or design, and with 3 if it can't write its results.

## The design
Start from [examples/commuter.json](examples/commuter.json). Every field is required. Pole pairs and
rpm are whole numbers, and the rest have up to three decimal places. Currents and flux are peak
values for one phase.

| Field | Range | Meaning |
|-|-|-|
| motor.pole_pairs | 1 to 100 | |
| motor.resistance_milliohms | up to 10,000 | Of one phase |
| motor.d_inductance_microhenries, q_inductance_microhenries | up to 100,000 | |
| motor.magnet_flux_milliwebers | up to 1,000 | |
| motor.hysteresis_watts, eddy_watts | 0 to 10,000 | Iron loss at 1,000 rpm with no current. Both scale with flux squared, the first with speed and the second with speed squared |
| motor.max_amps | up to 1,000 | The limit on √(d² + q²) |
| battery.min_volts | up to 1,000 | The lowest voltage under load. The phase voltage is limited to this over √3, so take off any headroom that the controller needs |
| battery.max_amps | up to 1,000 | The most that may be drawn at that voltage |
| axes.step_rpm, max_rpm | up to 60,000 | The rows. The end is 1 to 255 whole steps |
| axes.step_newton_meters, max_newton_meters | up to 1,000 | The columns, likewise |
| axes.step_amps | up to 50 | What 1 means in the table. motor.max_amps is 1 to 32,767 times this |

The motor is the usual steady-state model, whose equations are in [src/limits.stet](src/limits.stet).
It has no saturation, heating or inverter loss.

## table.bin
All numbers are little-endian.

| Offset | Type | Value |
|-|-|-|
| 0 | 4 bytes | `SCT1` |
| 4 | u16 | Rows |
| 6 | u16 | Columns |
| 8 | u16 | A step of current, in mA |
| 10 | u16 | A step of speed, in rpm |
| 12 | u32 | A step of torque, in mN·m |
| 16 + 4 × (row × columns + column) | i16 | The d current, in steps |
| 2 bytes after that | u16 | The q current, in steps, in bits 0 to 14. Bit 15 marks an unreachable request, which gets the most torque that's permitted |

Between two rows, a controller should use the faster one. The table promises nothing above its last
row, or for a blend of entries.

## How it searches
The grid is every pair of integers that the table could hold, so no rounding comes after the limits
are tested. SIMD loops calculate the torque, voltage and losses of the pairs that just reach each
torque, for 16 speeds or 16 d currents at a time. They start at an estimate of the best d current,
and go outward until a bound shows that no pair further out can win ([src/grid.stet](src/grid.stet)
says why). A pair that's too near a limit for floats to tell is settled in exact integers.

| On four cores | Time | Memory |
|-|-|-|
| examples/commuter.json | 3 ms | 3.0 MB |
| A sweep of 60 hub motors, with 128 to 256 speeds and torques | 0.4 s in all | 3.4 MB |
| test/largest.json, with 256 speeds, 256 torques and 1.7 billion pairs at each speed | 12 ms | 3.4 MB |

Over half of the sweep's time goes to writing and syncing the files, and it takes about 4% longer
without AVX-512. A motor whose loss hardly changes with its d current has many more pairs to compare.
The slowest one found takes 1.4 s.

## What's proved, checked and tested
The vector search isn't proved. It proposes pairs, and checks in exact integers accept them or stop
the program. The checks are proved, and that the search always passes them is only tested. "Exact"
means by the motor's equations with pi rounded up to 355/113, for the pairs that a table could hold.
"Torque" is what the currents make, before iron loss takes its share from the shaft.

**Checked on every run,** before any file is replaced:
- Every entry is within the motor's current limit and the battery's current and voltage limits.
- An entry is marked just when no permitted pair reaches its request.
- No permitted pair gives more torque than a marked entry.
- No entry brakes, or has a step of q current that its request doesn't need.
- The table ends before `max_rpm` only where every pair brakes or breaks a limit.
- A permitted pair makes each torque at its top speed, and none does 1 rpm faster, up to `max_rpm`.

**Proved:**
- No table or top speed can be made without passing those checks, and they decide exactly. The test
  of the limits can't overflow.
- Each entry is also within the limits at every lower rpm, and a request for no torque makes none.
- The motor can make each torque at every whole rpm up to its top speed, and at no faster one up to
  `max_rpm`. Writing those speeds as CSV is only tested.
- The encoded table has the header's numbers and just those entries, laid out as above. Saving those
  bytes is only tested.

**Proved in part:** that the search may stop where it does.
- In exact arithmetic, once a d current breaks a limit or loses more than the best pair, even with a
  fractional q, no pair beyond it can win ([src/convexity.stet](src/convexity.stet)). That the loops
  follow this rule is only tested.
- The 32-bit sums for the loss and the limits are well within the search's margin of the same sums in
  64 bits ([src/rounding.stet](src/rounding.stet)). The range and the rounding of their inputs are
  only tested, by holding whole estimates to half of the margin.

**Only tested,** against a plain version in 64-bit floats that shares no code with the program, on
generated motors from across the ranges:
- The losses are the least possible, within 0.001%. Nothing checks this on a run. On coarse grids
  the plain version visits every pair. On fine ones, and for sampled entries of full-size tables, it
  tries every d current.
- The equations are the textbook's, and the reported losses and efficiencies follow them.

The rest is only tested too:
- The search ends, and picks the very pairs that a search of every d current does, ties included.
- The CSV files are byte for byte what plain formatting writes.
- The design is read or refused as above.
- A run that can't write one of the four files replaces none. They stay together if the folder is
  moved, or if two runs share it.
- After a simulated kill, power cut or disk failure, each file is whole, and table.bin is never newer
  than the other three, even on a disk that keeps a later rename and loses an earlier one.

A script reads the built program's table.bin, for the example and at the largest size, and checks
every entry's limits and mark in exact fractions. It also tries every d current for a lower loss, for
each entry that the example reaches and for a spread of the largest table's.
