# Notes

## Rules that must always hold
1. No entry, as the integers that my controller reads, exceeds the motor's current, the battery's
   current or the battery's voltage, at its row's speed or any slower one. No braking entry exceeds
   the charging limit at any of those speeds either.
2. A drive entry is marked unreachable just when no permitted pair gives the torque that I asked for.
   A braking entry is marked just when no permitted pair *meets* my request: brakes at least that
   hard, and wouldn't with one step less of q. At 0 rpm none can, and it has no current.
3. A marked drive entry gives me the most torque that's permitted at that speed. A marked braking
   entry gives me the hardest permitted braking that's weaker than my request, possibly none, even if
   a harder request can be met.
4. No permitted pair gives a drive entry's torque, or meets a braking entry's request, with less
   loss. Nor does one give a marked entry's torque with less. The plain version finds the same
   losses, within 0.001%.
5. I never get a lurch: no drive entry brakes, no braking entry drives, a closed throttle makes no
   torque, and no entry is a whole step of q current beyond my request.
6. The motor can make each torque at its `top_rpm`, and not 1 rpm faster. The table gives each torque
   unmarked in every row up to its `table_rpm`, and in no faster one.
7. No entry brakes with more heat in the windings than my cap, and I'm told if one coasts with more.
   Heat is the exact copper loss, and may equal the cap. The cap limits braking's permitted pairs,
   including those that coast, and not the drive's. A braking entry is over it only if the request is
   marked and has no weaker permitted pair, and then it coasts with the least heat that rule 1
   allows. The run prints `Over the cap while coasting` just when a braking or closed-throttle entry
   is over the cap, and that line's figures are true of the table.

## Other rules
- A drive entry's q current is never negative. Its d current may be positive, where that's the better
  pair, as it is for a motor whose d inductance is the larger.
- If two pairs' losses are too close to tell apart, a d current of zero or below wins, and then the
  one that's nearer to zero.
- The table ends at the last speed where a pair that doesn't brake is permitted, and the command says
  so. Braking adds no rows, even where a braking pair is within the limits.
- Iron loss drags on the rotor, so the shaft drives with less than a request and brakes with more. It
  doesn't count toward the power that's returned to the battery.
- A number in table.csv that rounds to zero has no sign.
- A design with an unknown field, a null, or a number that would have to be rounded, is refused.
- Any decimal may be in quotes, or have an exponent, but not both. If an unquoted one is in range but
  would have to be rounded, the reason is "must have at most 3 digits after the point", however it's
  written. For this, a range of "up to" begins just above 0, so a d inductance of `2.4e-4` gets that
  reason.
- The output folder is made if it's missing, and the four files in it are replaced.
- The four files stay together. Two runs into one folder take turns, and a run follows its folder if
  that's moved.
- No file is replaced until all four new ones are written, so a full disk or a read-only file leaves
  the old results as they were. Each is then replaced whole, and table.bin last. A kill, a power cut
  or a disk error just then can leave new CSV files beside the old table.bin, until the next run.
- An output file that's a symbolic link is refused. The folder may be one.
- If standard output is a pipe that its reader has closed, the files are saved and the exit code is
  141.
