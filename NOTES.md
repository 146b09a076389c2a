# Notes

## Open questions
- **Should the table cover braking?** SPEC.md gives no charging limits, so it covers forward drive
  only, from no torque upward.
- **What if no currents are permitted at a speed?** Any entry there would break a limit, so the
  table ends at the last speed that has a permitted pair, and the command says so.
- **Is a request for torque at the shaft?** It's taken as the torque that the currents make. Iron
  loss drags on the rotor, so it lowers the efficiency and leaves the shaft a little less.
- **Does every point of the grid have to be calculated?** The search gives the answer for the whole
  grid, but skips points that can't win. Only the plain version visits them all.

## Rules that must always hold
1. No entry, as the integers that my controller reads, exceeds the motor's current, the battery's
   current or the battery's voltage, at its row's speed or any slower one.
2. An entry is marked unreachable just when no permitted pair gives the torque that I asked for.
3. A marked entry gives me the most torque that's permitted at that speed.
4. No permitted pair gives an entry's torque with less loss. The plain version finds the same losses,
   within 0.001%.
5. I never get a lurch: no entry brakes, a closed throttle makes no torque, and no entry is a whole
   step of current above my request.
6. The motor can make each torque at the top speed that's listed for it, and not 1 rpm faster.
