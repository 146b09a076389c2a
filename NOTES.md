# Notes

## Open questions
- **Should the table cover braking?** SPEC.md gives no charging limits, so it covers forward drive
  only, from no torque upward.
- **What if no currents are permitted at a speed?** Any entry there would break a limit, so the
  table ends at the last speed that has a permitted pair, and the command says so. A pair that
  brakes doesn't count, even if it's within the limits.
- **Is a request for torque at the shaft?** It's taken as the torque that the currents make. Iron
  loss drags on the rotor, so it lowers the efficiency and leaves the shaft less. At 1,500 rpm the
  example's shaft gets 0.39 Nm for a request of 0.5, and drags by 0.11 Nm with the throttle closed.
- **Will the controller blend entries?** The table is only for looking one up. Halfway between two
  of the example's rows, a blend is up to 0.02% over the voltage limit and 0.03% over the battery's
  current. A controller that blends needs headroom in the design's limits.
- **Is it enough that the least loss is only tested?** Each run checks the limits and the marks, but
  not the losses. A check like the peak's would stop a wasteful entry, and make every run slower.
- **Does every point of the grid have to be calculated?** The search gives the answer for the whole
  grid, but skips points that can't win, which is nearly all of them. Only the plain version visits
  them all.
- **Do the four files have to change in one step?** They're renamed one after another. A kill, a
  power cut or a disk error just then can leave new CSV files beside the old table.bin, until the
  next run. To prevent that, each run would need a new folder, or its readers a journal.

## Rules that must always hold
1. No entry, as the integers that my controller reads, exceeds the motor's current, the battery's
   current or the battery's voltage, at its row's speed or any slower one.
2. An entry is marked unreachable just when no permitted pair gives the torque that I asked for.
3. A marked entry gives me the most torque that's permitted at that speed.
4. No permitted pair gives an entry's torque with less loss. The plain version finds the same losses,
   within 0.001%.
5. I never get a lurch: no entry brakes, a closed throttle makes no torque, and no entry is a whole
   step of current above my request.
6. The motor can make each torque at the top speed that's listed for it, and not 1 rpm faster.

## Other rules
- The q current is never negative. The d current may be positive, where that's the better pair, as
  it is for a motor whose d inductance is the larger.
- Of the pairs that give the most torque, a marked entry has the one with the least loss.
- If two pairs' losses are too close to tell apart, a d current of zero or below wins, and then the
  one that's nearer to zero.
- Efficiency is the shaft's power over the battery's. It's 0 at rest, with no torque, and wherever
  iron loss takes all the power.
- Top speeds stop at `max_rpm`, and top_speed.csv has a column that says which did.
- A design with an unknown field, or a number that would have to be rounded, is refused.
- The output folder is made if it's missing, and the four files in it are replaced, unless one of
  them is the design. Two runs into one folder take turns.
- If the folder is moved during a run, the four files stay together.
- No file is replaced until all four new ones are written, so a full disk or a read-only file leaves
  the old results as they were. Each is then replaced whole, and table.bin last.
- An output file that's a symbolic link is refused. The folder may be one.
