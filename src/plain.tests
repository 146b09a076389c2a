// The plain version: the textbook equations in SI units and 64-bit floats, one pair at a time. It
// shares no code with the program.
import math { pi }
import ./design { Design }

// How far the program's losses may be above the plain version's.
pub const tolerance = 1e-5

// What the motor does with one pair of currents at one speed.
pub data Point {
  d: Int,
  q: Int,
  newton_meters: F64,
  loss_watts: F64,
  battery_watts: F64,
  load: F64,  // the largest share that's used of any limit
}

pub fn point(design: Design, rpm: Int, d: Int, q: Int) -> Point {
  motor = design.motor
  ohms = F64(motor.resistance_milliohms) / 1e3
  ld = F64(motor.d_inductance_microhenries) / 1e6
  lq = F64(motor.q_inductance_microhenries) / 1e6
  magnet = F64(motor.magnet_flux_milliwebers) / 1e3
  id = F64(d) * F64(design.axes.step_amps)
  iq = F64(q) * F64(design.axes.step_amps)

  omega = F64(rpm) * 2.0 * pi / 60.0 * F64(motor.pole_pairs)
  vd = ohms * id - omega * lq * iq
  vq = ohms * iq + omega * (magnet + ld * id)
  volts = F64(design.battery.min_volts)
  current_load = (id * id + iq * iq).sqrt() / F64(motor.max_amps)
  voltage_load = (vd * vd + vq * vq).sqrt() / (volts / F64(3).sqrt())
  battery_watts = 1.5 * (vd * id + vq * iq)
  battery_load = battery_watts / volts / F64(design.battery.max_amps)

  thousands = F64(rpm) / 1e3
  flux_share = ((magnet + ld * id).powi(2) + (lq * iq).powi(2)) / magnet.powi(2)
  idle_iron = F64(motor.hysteresis_watts) * thousands + F64(motor.eddy_watts) * thousands.powi(2)
  Point {
    d,
    q,
    newton_meters: 1.5 * F64(motor.pole_pairs) * (magnet * iq + (ld - lq) * id * iq),
    loss_watts: 1.5 * ohms * (id * id + iq * iq) + idle_iron * flux_share,
    battery_watts,
    load: max(current_load, max(voltage_load, battery_load)),
  }
}

// Floats can't tell which side of a limit a pair is on when it's this close, and the program rounds
// pi up. So the tests demand nothing of such a pair, and limits.tests has exact cases.
pub fn Point.is_clearly_permitted(self) -> Bool { @load <= 1.0 - 2e-7 }
pub fn Point.is_clearly_forbidden(self) -> Bool { @load > 1.0 + 1e-12 }

// Visits every pair on the grid.
pub fn points(design: Design, rpm: Int) -> List<Point> {
  reach = design.motor.max_amps.units / design.axes.step_amps.units
  var all = List<Point>()
  for d in -reach..=reach {
    for q in 0..=reach { all.push(point(design, rpm, d, q)) }
  }

  all
}

pub fn permitted_points(design: Design, rpm: Int) -> List<Point> {
  points(design, rpm).filter(point => point.is_clearly_permitted() and point.newton_meters >= 0.0)
}

// The least loss of the points that clearly make this torque.
pub fn least_loss(permitted: [Point], newton_meters: F64) -> F64? {
  enough = permitted.filter(point => point.newton_meters >= newton_meters * (1.0 + 1e-9))
  enough.min_by(point => point.loss_watts)?.loss_watts
}

// For grids that are too fine to visit whole. It tries every d current, with the lowest q that
// makes the torque, and returns the points that are clearly permitted.
pub fn lowest_points(design: Design, rpm: Int, newton_meters: F64) -> List<Point> {
  reach = design.motor.max_amps.units / design.axes.step_amps.units
  var lowest = List<Point>()
  for d in -reach..=reach {
    per_step = point(design, rpm, d, 1).newton_meters
    below = if per_step > 0.0 {
      (newton_meters / per_step).floor().to_int_clamped(0, reach)
    } else {
      0
    }

    var found = point(design, rpm, d, below)
    if found.newton_meters < newton_meters { found = point(design, rpm, d, below + 1) }
    if found.newton_meters >= newton_meters and found.is_clearly_permitted() { lowest.push(found) }
  }

  lowest
}

// A braking pair, whose q is negative, at a row's speed. Its load is the largest at several speeds
// from there down to rest, and includes the charging limit. That may be 0, so its share is the
// shaft's power over all that the windings and the battery can take.
pub fn uncapped_braking_point(design: Design, rpm: Int, d: Int, q: Int) -> Point {
  braking = design.braking else panic("the design has braking")
  max_charge_watts = F64(design.battery.min_volts) * F64(braking.max_charge_amps)
  copper_watts = point(design, 0, d, q).battery_watts
  var load = 0.0
  for thirds in 0..=3 {
    slower = point(design, rpm * thirds / 3, d, q)
    shaft_watts = copper_watts - slower.battery_watts
    load = max(load, slower.load)
    if shaft_watts > 0.0 {
      load = max(load, shaft_watts / (copper_watts + max_charge_watts))
    }
  }

  Point { ..point(design, rpm, d, q), load }
}

// The same, with any cap on heat as one more limit. At rest, all the power goes into the windings.
pub fn braking_point(design: Design, rpm: Int, d: Int, q: Int) -> Point {
  free = uncapped_braking_point(design, rpm, d, q)
  cap = design.braking?.max_winding_watts else return free
  copper_watts = point(design, 0, d, q).battery_watts
  if copper_watts == 0.0 { return free }
  Point { ..free, load: max(free.load, copper_watts / F64(cap)) }
}

// It coasts within the other limits, and no less d current clearly does.
pub fn is_coolest_coasting(design: Design, rpm: Int, found: Point) -> Bool {
  for d in found.d + 1..=0 {
    if uncapped_braking_point(design, rpm, d, 0).can_clearly_brake() { return false }
  }

  found.q == 0 and uncapped_braking_point(design, rpm, found.d, 0).may_brake()
}

// Nor can they tell the sign of a torque that's this near to zero.
pub fn Point.may_brake(self) -> Bool { @load <= 1.0 + 1e-12 and @newton_meters <= 1e-12 }

pub fn Point.can_clearly_brake(self) -> Bool {
  @is_clearly_permitted() and (@q == 0 or @newton_meters < -1e-12)
}

// Visits every braking pair on the grid, and returns those that are clearly permitted.
pub fn braking_points(design: Design, rpm: Int) -> List<Point> {
  reach = design.motor.max_amps.units / design.axes.step_amps.units
  var all = List<Point>()
  for d in -reach..=0 {
    for q in -reach..=0 { all.push(braking_point(design, rpm, d, q)) }
  }

  all.filter(point => point.can_clearly_brake())
}

// It brakes at least this hard, and wouldn't with one step less of q. A slack above zero leaves out
// what's too close to tell, and one below zero lets it in.
pub fn Point.meets_braking(self, newton_meters: F64, slack: F64) -> Bool {
  one_less = -@newton_meters * F64(@q + 1) / F64(@q)
  @q < 0
    and -@newton_meters >= newton_meters * (1.0 + slack)
    and one_less < newton_meters * (1.0 - slack)
}
