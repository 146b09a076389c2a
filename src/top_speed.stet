// The top-speed curve: how fast the motor can turn while it makes each torque.
import parallel
import ./bisect
import ./grid { Grid }
import ./limits

// For each torque request, the highest whole rpm up to the table's `max_rpm`, or none if the motor
// can't make that torque even at rest.
pub fn curve(currents: Grid) -> List<Int?> {
  axes = currents.design.axes
  parallel.filled_by(axes.request_count(), request => {
    demand = currents.demand(limits.requested_torque(currents.design, request))

    // A pair that's permitted at one speed is permitted at every slower one.
    bisect.highest_passing(axes.max_rpm, rpm => currents.can_meet(demand, rpm))
  })
}
