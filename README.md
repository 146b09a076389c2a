# Current tables for scooter motors

This command finds a motor's most efficient currents for every speed and torque, and writes them as a
compact table for a scooter's controller. The motor takes two currents. The q current mainly makes
torque, and a negative d current weakens the magnets' field to allow more speed.

## Running it
Give it a design, which describes the motor, the battery and the table's axes, and a folder for the
results.

    $ stet build
    $ tmp/main examples/commuter.json tmp/commuter
    61 speeds by 45 torques, with 1199 marked unreachable

It writes table.bin for the controller, and table.csv, efficiency.csv and top_speed.csv for you. The
table has a row for each speed, and an *entry*, which is a pair of currents, for each torque that a
rider may request. Every entry keeps the *three limits*, on the motor's current, the battery's current
and the battery's voltage. A request that's out of reach is *marked*, and gets the most torque that
those limits allow.

| Exit code | Meaning |
|-|-|
| 0 | The four files were saved. |
| 2 | The command line or the design is bad, or a result would overwrite the design. |
| 3 | The results couldn't be saved. A folder such as `missing/../out` is refused this way too. |
| 101 | Standard output couldn't be written, though the files were still saved. A failed internal check also gives 101, and replaces no file. |

## The design
Start from [examples/commuter.json](examples/commuter.json). Every field is required, though the
`braking` section may be left out, and so may its `max_winding_watts`. Pole pairs and rpm are whole
numbers, and the rest have up to three decimal places. Currents and flux are peak values for one
phase.

| Field | Range | Meaning |
|-|-|-|
| motor.pole_pairs | 1 to 100 | The magnets' pairs of poles |
| motor.resistance_milliohms | up to 10,000 | Of one phase |
| motor.d_inductance_microhenries, q_inductance_microhenries | up to 100,000 | The inductance for each current |
| motor.magnet_flux_milliwebers | up to 1,000 | The magnets' flux linkage |
| motor.hysteresis_watts, eddy_watts | 0 to 10,000 | Iron loss at 1,000 rpm with no current. Both scale with flux squared, the first with speed and the second with speed squared |
| motor.max_amps | up to 1,000 | The limit on √(d² + q²) |
| battery.min_volts | up to 1,000 | The lowest voltage under load. The phase voltage is limited to this over √3, so take off any headroom that the controller needs |
| battery.max_amps | up to 1,000 | The most that may be drawn at that voltage |
| axes.step_rpm, max_rpm | up to 60,000 | The rows. The end is 1 to 255 whole steps |
| axes.step_newton_meters, max_newton_meters | up to 1,000 | The columns, likewise |
| axes.step_amps | up to 50 | What 1 means in the table. motor.max_amps is 1 to 32,767 times this |
| braking.max_charge_amps | 0 to 1,000 | The most that may be returned to the battery at `min_volts` |
| braking.max_newton_meters | up to 1,000 | The hardest braking request. It's 1 to 255 whole times axes.step_newton_meters |
| braking.max_winding_watts | 0 to 10,000 | Optional. The most heat that braking may put into the windings |

The motor follows the usual steady-state equations, which are in [src/limits.stet](src/limits.stet).
They leave out saturation, temperature and inverter loss.

## Braking
Don't brake by negating a drive entry, which can charge the battery too hard. Add a `braking` section,
and each row gains a braking request for every step of torque.

    $ tmp/main examples/commuter_braking.json tmp/commuter
    61 speeds by 45 torques, with 1199 marked unreachable
    Braking: 61 speeds by 30 torques, with 629 marked unreachable

A braking pair has no positive current, and makes no forward torque. It's *permitted* if it keeps the
three limits, the charging limit and any cap on heat, at its row's speed and every slower one. Slow
braking draws from the battery, so `battery.max_amps` limits it too.

A pair *meets* a request if it brakes at least that hard, and wouldn't with one step less of q. The
entry is the permitted pair that meets it with the least loss. If there's none, the request is marked,
and gets the hardest permitted braking that's weaker, which may be none at all. A harder request may
still be met, so read each entry's own mark. At 0 rpm every request is marked, with no current.

**Braking can heat the windings.** Where the charging limit binds, an entry burns the surplus in them
with extra d current, for as long as the braking lasts. At 600 rpm, the example burns 22 W for 5 Nm,
209 W for 10 Nm and 334 W for its hardest braking. To cap that heat, set `max_winding_watts` to what
the motor can shed, as [examples/commuter_capped.json](examples/commuter_capped.json) does. Heat is the
exact copper loss, and may equal the cap. The cap doesn't apply to driving.

**An entry that coasts can be over the cap.** At high speed, even coasting takes d current to keep the
voltage limit, and that limit comes first. So a marked request that has no weaker pair within the cap
coasts with the least d current that's safe. A closed throttle can be over the cap too. It uses the
drive entry for no torque, which may also spend d current to save iron loss, even at low speed.

If any such entry is over the cap, the run says so, and still exits with 0. With a cap of 100 W, the
example ends with this line, which gives the slowest row that has one, and the most heat, rounded up.

    Over the cap while coasting: 439 entries from 1150 rpm, with up to 252 W

**A blend of entries can exceed the charging limit,** as when a controller ramps from one to another.
It burns less in the windings than its ends do, and the battery gets the rest. With a
`max_charge_amps` of 0, the example's pair halfway from a closed throttle to 14 Nm of braking at
225 rpm charges at 1.66 A, though neither entry charges at all.

## The reports
**table.csv** has a line for each entry. At each speed the requests rise, from the hardest braking.

| Column | Meaning |
|-|-|
| rpm | The row's speed |
| requested_nm | The torque that's requested, which is negative for braking |
| d_steps, q_steps | The two currents, in steps of `step_amps`. For braking, q is zero or negative |
| unreachable | 1 if the request is marked, and otherwise 0 |
| torque_nm | The torque that the currents make, before iron loss takes its share from the shaft |
| battery_a | The battery's current at `min_volts`, which is negative when it's charging |
| copper_w, iron_w | The losses in the windings and in the iron, in watts |

**efficiency.csv** has a line for each speed and a column for each request, in percent. A marked
request's cell is empty. Driving's efficiency is the shaft's power over the battery's. Braking's is
the power returned over that power plus both losses. Each is 0 if no power gets through.

**top_speed.csv** has a line for each drive torque. `top_rpm` is the highest whole rpm at which the
motor can make it, up to `max_rpm`, and `capped_by_max_rpm` is 1 if it reached that. What a rider gets
is `table_rpm`, the speed of the fastest row that doesn't mark the torque. Either speed is empty if
there's none. So `19,377,0,375` says that the motor could make 19 Nm up to 377 rpm, and that the table
gives it up to 375 rpm.

## table.bin
All numbers are little-endian.

| Offset | Type | Value |
|-|-|-|
| 0 | 4 bytes | `SCT1`, or `SCT2` with braking |
| 4 | u16 | Rows |
| 6 | u16 | Columns |
| 8 | u16 | A step of current, in mA |
| 10 | u16 | A step of speed, in rpm |
| 12 | u32 | A step of torque, in mN·m |
| 16 + 4 × (row × columns + column) | i16 | The d current, in steps |
| 2 bytes after that | u16 | The q current, in steps, in bits 0 to 14. Bit 15 marks an unreachable request, which gets the most torque that's permitted |

`SCT2` goes on from the end of those drive entries, at `end` = 16 + 4 × rows × columns.

| Offset | Type | Value |
|-|-|-|
| end | u32 | The count of braking requests in a row |
| end + 4 + 4 × (row × count + n) | i16 | The d current for n + 1 steps of braking torque |
| 2 bytes after that | u16 | The size of the q current, which the controller negates, in bits 0 to 14. Bit 15 marks a request that can't be met |

Between two rows, a controller should use the faster one. The table promises nothing above its last
row, or for a blend of entries.

## What's proved and what's only tested
The search isn't proved. It proposes pairs, and checks in exact integers accept them or stop the
program. The rules are about the motor's equations at `min_volts`, with pi rounded up to 355/113, and
about the pairs that a table could hold.

**These rules are checked on every run,** by checks that are proved to ensure them:
- Every entry keeps the three limits at every whole rpm from its row's down to rest. A braking entry
  keeps the charging limit too.
- A drive entry is marked just when no pair within the limits reaches its request, and then has the
  most torque that they allow.
- A braking request gets a permitted pair that meets it, or else is marked and served as
  [described above](#braking).
- No drive entry brakes, no braking entry drives, and a closed throttle makes no torque. No entry is a
  whole step of q beyond its request.
- No entry brakes with more heat than the cap, and the cap forbids no pair that's within it. A braking
  entry that's over the cap is marked, and coasts in the coolest way that keeps the other limits.
- The table ends before `max_rpm` only where every pair brakes or breaks a limit.
- The motor can make each torque at every whole rpm up to its `top_rpm`, and at no faster one up to
  `max_rpm`.

**These are proved** of a table that has passed those checks:
- The bytes that are made for table.bin hold just its header and its entries, laid out as above.
- The table gives each torque unmarked in every row up to its `table_rpm`, and in no faster one.
- The figures for `Over the cap while coasting` are found just when a braking or closed-throttle entry
  is over the cap, and are true of the table.

**These are only tested:**
- The losses are the least possible, within 0.001%. Nothing checks this on a run. Tests compare
  generated motors with a plain version that shares no code with the program, and with a search of
  every d current. Parts of the reasoning are proved: the drive's rule for ending its search
  ([src/convexity.stet](src/convexity.stet)), and its margin for rounding in the sums
  ([src/rounding.stet](src/rounding.stet)).
- A run finishes, with no failed check or overflow.
- The design is read or refused as above, and the motor's equations are the textbook's.
- The files are saved, and the reports and the printed lines match the table.
- A run that can't write one file replaces none. After a kill, a power cut or a disk failure, each
  file is whole, and table.bin is never newer than the reports.

`stet prove` checks the proofs. `stet test --scripts` runs the tests, and also checks the built
program's table.bin in exact fractions, for the examples and at the largest size.

## How it searches
The grid is every pair of integers that the table could hold, so no rounding comes after the limits
are tested. For driving, SIMD loops start at an estimate of the best d current, and go outward until
no pair further out can win ([src/grid.stet](src/grid.stet)). Braking's permitted pairs can have gaps,
so that search tries every d current ([src/braking_runs.stet](src/braking_runs.stet)).

On four cores, the largest table takes about 12 ms, or up to a second with braking. A motor whose loss
hardly changes with its d current can take a second or two.
