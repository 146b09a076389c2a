// The top-speed curve: how fast the motor can turn while it makes each torque.
import ./design { Rpm }
import ./grid { Grid }
import ./limits { Demand }

// For each torque request, the highest whole rpm up to the table's `max_rpm`, or none if the motor
// can't make that torque even at rest.
pub fn curve(currents: Grid) -> List<Int?> {
  demands = limits.requested_demands(currents.design)
  var tops = List<Int?>.filled(demands.size, none)
  narrow(currents, demands, edit tops, -1, currents.design.axes.max_rpm + 1)
  tops
}

// Finds the top speeds of rising demands, which can all be met at `slow` and none at `fast`. A pair
// that's permitted at one speed is permitted at every slower one, so each peak divides them in two.
fn narrow(currents: Grid, demands: [Demand], edit tops: [Int?], slow: Int, fast: Int) {
  require tops.size == demands.size

  if demands.is_empty() { return }
  if fast == slow + 1 {
    tops.fill(Rpm.of(slow))
    return
  }

  middle = slow + (fast - slow) / 2
  peak = currents.region(middle)?.peak else -1
  met = demands.partition_point(demand => demand <= peak)
  narrow(currents, demands[..met], edit tops[..met], middle, fast)
  narrow(currents, demands[met..], edit tops[met..], slow, middle)
}
