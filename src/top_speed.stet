// The top-speed curve: how fast the motor can turn while it makes each torque.
import ./design { Design, Rpm }
import ./grid { Grid }
import ./limits { Pair, can_make }
import ./peaks

// Up to `max_rpm`, the motor can make the torque at every whole rpm as far as `top`, and at no
// other.
spec fn is_top_speed(design: Design, torque: Int, top: Int?) -> Bool {
  opaque
  (if top is some(rpm) { 0 <= rpm <= design.axes.max_rpm })
    and every rpm in 0..=design.axes.max_rpm {
      can_make(design, rpm, torque) == (rpm <= (top else -1))
    }
}

// For each torque request, the highest whole rpm up to the table's `max_rpm`, or none if the motor
// can't make that torque even at rest.
pub fn curve(currents: Grid) -> List<Int?> {
  claim result.size == currents.design.axes.request_count()
  claim every request, top in result {
    is_top_speed(currents.design, limits.spec_requested_torque(currents.design, request), top)
  }

  design = currents.design
  torques =
    List.filled_by(design.axes.request_count(), request => limits.requested_torque(design, request))
  var tops = List<Int?>.filled(torques.size, none)
  narrow(currents, torques, edit tops, -1, Probe { rpm: design.axes.max_rpm + 1, strongest: none })
  tops
}

// A speed, with the pair that the search proposes as its strongest, or none if no pair is
// permitted.
data Probe { rpm: Int, strongest: Pair? }

// Finds the top speeds of rising torques, which can all be made at `slow`, and are all above the
// pair at `fast`. A pair that's permitted at one speed is permitted at every slower one, so each
// peak divides them in two. It's slow to check that no pair is stronger, so that waits for the last
// step.
fn narrow(currents: Grid, torques: [i128], edit tops: [Int?], slow: Int, fast: Probe) {
  require tops.size == torques.size
  spec design = currents.design
  proved require -1 <= slow < fast.rpm <= design.axes.max_rpm + 1
  proved require every j in 0..torques.size {
    every i in 0..=j { 0 <= torques[i] <= torques[j] }
  }

  proved require every torque in torques {
    (slow < 0 or can_make(design, slow, torque)) and is_above(design, torque, fast)
  }

  claim every i in 0..torques.size { is_top_speed(design, torques[i], tops[i]) }

  if torques.is_empty() { return }
  if fast.rpm == slow + 1 {
    if fast.strongest is some(pair) and not peaks.passes_check(currents.design, fast.rpm, pair) {
      panic("the search missed the peak torque")
    }

    prove every torque in torques { is_top_speed(design, torque, Rpm.of(slow)) } by {
      bracket_closes(design, torque, fast, Rpm.of(slow))
    }

    tops.fill(Rpm.of(slow))
    return
  }

  middle = probe(currents, slow + (fast.rpm - slow) / 2)
  peak: i128 = if middle.strongest is some(pair) {
    limits.torque(currents.design, pair)
  } else {
    -1
  }

  met = torques.partition_point(torque => torque <= peak)
  narrow(currents, torques[..met], edit tops[..met], middle.rpm, fast)
  narrow(currents, torques[met..], edit tops[met..], slow, middle)
}

fn probe(currents: Grid, rpm: Rpm) -> Probe {
  claim result.rpm == rpm
  claim if result.strongest is some(pair) {
    limits.is_within_limits(currents.design, rpm, pair)
  } else {
    not can_make(currents.design, rpm, 0)
  }

  region = currents.region(rpm) else return Probe { rpm, strongest: none }
  pair = region.peak_pair()
  if not limits.permits(currents.design, rpm, pair) { panic("the search's peak breaks a limit") }
  Probe { rpm, strongest: pair }
}

spec fn is_above(design: Design, torque: Int, fast: Probe) -> Bool {
  if fast.strongest is some(pair) {
    torque > limits.spec_torque(design, pair)
  } else {
    fast.rpm > design.axes.max_rpm or not can_make(design, fast.rpm, 0)
  }
}

proof fn bracket_closes(design: Design, torque: Int, fast: Probe, top: Int?) {
  spec slow = fast.rpm - 1

  require torque >= 0, -1 <= slow <= design.axes.max_rpm
  require slow < 0 or can_make(design, slow, torque), is_above(design, torque, fast)
  require if fast.strongest is some(pair) { peaks.is_strongest(design, fast.rpm, pair) }
  require (top else -1) == slow, (top is none) == (slow < 0)

  claim is_top_speed(design, torque, top)

  // What's possible at `slow` is possible below it, and what isn't at `fast` isn't above that.
  prove every rpm in 0..=design.axes.max_rpm { can_make(design, rpm, torque) == (rpm <= slow) } by {
    if rpm <= slow {
      limits.less_is_easier(design, slow, torque, rpm, torque)
    } else {
      limits.less_is_easier(design, rpm, torque, fast.rpm, torque)
    }
  }
}
