// The top-speed curve: how fast the motor can turn while it makes each torque.
import ./design { Design, Rpm }
import ./grid { Grid }
import ./limits { can_make }
import ./peaks

// Up to `max_rpm`, the motor can make the torque at every whole rpm as far as `top`, and at no
// other.
spec fn is_top_speed(design: Design, torque: Int, top: Int?) -> Bool {
  opaque
  (if top is some(rpm) { 0 <= rpm <= design.axes.max_rpm })
    and every rpm in 0..=design.axes.max_rpm {
      can_make(design, rpm, torque) == (rpm <= (top else -1))
    }
}

// For each torque request, the highest whole rpm up to the table's `max_rpm`, or none if the motor
// can't make that torque even at rest.
pub fn curve(currents: Grid) -> List<Int?> {
  claim result.size == currents.design.axes.request_count()
  claim every request, top in result {
    is_top_speed(currents.design, limits.spec_requested_torque(currents.design, request), top)
  }

  design = currents.design
  torques =
    List.filled_by(design.axes.request_count(), request => limits.requested_torque(design, request))
  var tops = List<Int?>.filled(torques.size, none)
  narrow(currents, torques, edit tops, -1, design.axes.max_rpm + 1)
  tops
}

// Finds the top speeds of rising torques, which can all be made at `slow` and none at `fast`. A
// pair that's permitted at one speed is permitted at every slower one, so each peak divides them in
// two.
fn narrow(currents: Grid, torques: [i128], edit tops: [Int?], slow: Int, fast: Int) {
  require tops.size == torques.size
  spec design = currents.design
  proved require -1 <= slow < fast <= design.axes.max_rpm + 1
  proved require every j in 0..torques.size {
    every i in 0..=j { 0 <= torques[i] <= torques[j] }
  }

  proved require every torque in torques { is_bracketed(design, torque, slow, fast) }
  claim every i in 0..torques.size { is_top_speed(design, torques[i], tops[i]) }

  if torques.is_empty() { return }
  if fast == slow + 1 {
    prove every torque in torques { is_top_speed(design, torque, Rpm.of(slow)) } by {
      bracket_closes(design, torque, slow, Rpm.of(slow))
    }

    tops.fill(Rpm.of(slow))
    return
  }

  middle = slow + (fast - slow) / 2
  peak = checked_peak(currents, middle)
  met = torques.partition_point(torque => torque <= peak)
  narrow(currents, torques[..met], edit tops[..met], middle, fast)
  narrow(currents, torques[met..], edit tops[met..], slow, middle)
}

spec fn is_bracketed(design: Design, torque: Int, slow: Int, fast: Int) -> Bool {
  (slow < 0 or can_make(design, slow, torque))
    and (fast > design.axes.max_rpm or not can_make(design, fast, torque))
}

proof fn bracket_closes(design: Design, torque: Int, slow: Int, top: Int?) {
  require torque >= 0,
    -1 <= slow <= design.axes.max_rpm,
    is_bracketed(design, torque, slow, slow + 1)
  require (top else -1) == slow, (top is none) == (slow < 0)
  claim is_top_speed(design, torque, top)

  // What's possible at `slow` is possible below it, and what isn't at the next rpm isn't above
  // that.
  prove every rpm in 0..=design.axes.max_rpm { can_make(design, rpm, torque) == (rpm <= slow) } by {
    if rpm <= slow {
      limits.less_is_easier(design, slow, torque, rpm, torque)
    } else {
      limits.less_is_easier(design, rpm, torque, slow + 1, torque)
    }
  }
}

// The most torque that's permitted, or -1 if no pair is.
fn checked_peak(currents: Grid, rpm: Rpm) -> i128 {
  claim every torque: i128 {
    if torque >= 0 { can_make(currents.design, rpm, torque) == (torque <= result) }
  }

  region = currents.region(rpm) else return -1
  pair = region.peak_pair()
  if not peaks.passes_check(currents.design, rpm, pair) {
    panic("the search missed the peak torque")
  }

  limits.torque(currents.design, pair)
}
