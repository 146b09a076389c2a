// A row's braking entries. Vector loops propose a pair for each request, and the rest is in exact
// integers: the check of that pair, and the choice for a request that has none.
part proofs/braking

import cpu/simd512
import ./braking_limits { is_permitted, spec_is_safe }
import ./braking_runs { Run }
import ./design { Design, Rpm, max_current_steps }
import ./entry { Entry }
import ./estimates { Estimator }
import ./limits { DSteps, Demand, Pair, spec_torque }
import ./search { Best, Targets, lanes }

// It brakes at least this hard, and wouldn't with one step less of q.
pub spec fn meets(design: Design, pair: Pair, wanted: Int) -> Bool {
  spec_torque(design, pair) >= wanted
    and pair.q > 0
    and spec_torque(design, Pair { d: pair.d, q: pair.q - 1 }) < wanted
}

// No permitted pair meets the request, and this is the hardest braking that's weaker.
pub spec fn is_fallback(design: Design, rpm: Int, pair: Pair, wanted: Int) -> Bool {
  opaque
  spec_torque(design, pair) < wanted and every other: Pair {
    if is_permitted(design, rpm, other) {
      not meets(design, other, wanted)
        and not (spec_torque(design, pair) < spec_torque(design, other) < wanted)
    }
  }
}

// At speed, even coasting takes d current to keep the voltage limit, and that may be over the cap
// on heat. The voltage limit comes first, so an entry may always coast with the least d that's
// safe.
pub spec fn is_coolest_coasting(design: Design, rpm: Int, pair: Pair) -> Bool {
  opaque
  pair.q == 0 and spec_is_safe(design, rpm, pair) and every d: DSteps {
    if d > pair.d { not spec_is_safe(design, rpm, Pair { d, q: 0 }) }
  }
}

// At rest, braking would push the scooter backward.
const at_rest = Entry { pair: Pair { d: 0, q: 0 }, is_unreachable: true }

pub spec fn is_sound(design: Design, rpm: Int, wanted: Int, entry: Entry) -> Bool {
  if rpm == 0 {
    return entry.is_unreachable and entry.pair.d == 0 and entry.pair.q == 0
  }

  if entry.is_unreachable {
    is_fallback(design, rpm, entry.pair, wanted)
      and (is_permitted(design, rpm, entry.pair) or is_coolest_coasting(design, rpm, entry.pair))
  } else {
    is_permitted(design, rpm, entry.pair) and meets(design, entry.pair, wanted)
  }
}

// The gentlest request is first, and it's for one step of torque.
pub spec fn is_sound_row(design: Design, rpm: Int, row: [Entry]) -> Bool {
  opaque
  row.size == design.braking_count() and every column, entry in row {
    is_sound(design, rpm, limits.spec_requested_torque(design, column + 1), entry)
  }
}

// A request is a number of steps of torque, and a row has no column for none.
fn request_in(column: Size) -> Size { column + 1 }

// Some pair has to be safe at this speed with no q current, as one is in any row of a table.
pub fn build_row(design: Design, rpm: Rpm) -> List<Entry> {
  claim is_sound_row(design, rpm, result)

  count = design.braking_count()
  var row = List.filled(count, at_rest)
  if rpm == 0 { return row }

  runs = braking_runs.find(design, rpm)
  estimator = Estimator(design, rpm)
  demands = List.filled_by(count, column => limits.requested_demand(design, request_in(column)))
  proposals = most_efficient(estimator, runs, demands)

  // The hardest request is settled first, since its fallback may serve the next one too.
  for column in reverse 0..count {
    invariant every done in column..count {
      is_sound(design, rpm, limits.spec_requested_torque(design, request_in(done)), row[done])
    }

    request = request_in(column)
    harder_column = column + 1
    row[column] = if proposals[column] is some(pair) {
      if not passes_check(design, rpm, pair, request) {
        panic("the search proposed an unsound pair")
      }

      Entry { pair, is_unreachable: false }
    } else if row.get(harder_column) is some(harder) and falls_short(design, harder.pair, request) {
      proof fallback_serves_less(
        design,
        rpm,
        harder.pair,
        limits.spec_requested_torque(design, request_in(harder_column)),
        limits.spec_requested_torque(design, request),
      )
      harder
    } else {
      Entry { pair: fallback(design, rpm, estimator, runs, request), is_unreachable: true }
    }
  }

  row
}

fn falls_short(design: Design, pair: Pair, request: Size) -> Bool {
  claim result == (spec_torque(design, pair) < limits.spec_requested_torque(design, request))

  limits.torque(design, pair) < limits.requested_torque(design, request)
}

fn passes_check(design: Design, rpm: Rpm, pair: Pair, request: Size) -> Bool {
  claim result
    == (is_permitted(design, rpm, pair)
      and meets(design, pair, limits.spec_requested_torque(design, request)))

  braking_limits.permits(design, rpm, pair)
    and not falls_short(design, pair, request)
    and pair.q > 0
    and falls_short(design, Pair { d: pair.d, q: pair.q - 1 }, request)
}

// For each demand, the pair with the least loss of those in the runs that meet it, if any does.
// Each lane takes a demand, and tries every run.
simd fn most_efficient(estimator: Estimator, runs: [Run], demands: [Demand]) -> List<Pair?> {
  simd512.enable()
  var proposals = List<Pair?>()
  for batch in demands.chunks(lanes) {
    var wanted: [Demand; lanes] = [0; lanes]
    for lane, demand in batch { wanted[lane] = demand }
    targets = Targets(wanted)
    var best = Best()
    for run in runs {
      (d, low, high) = (F32(run.d), F32(run.low), F32(run.high))
      for lane in 0..lanes {
        found = search.candidate(estimator, targets.at(lane), d)
        is_in_run = (low <= found.q) & (found.q <= high)
        best.offer(lane, if is_in_run { found.loss } else { F32.infinity() }, d, found.q)
      }
    }

    for lane in 0..batch.size {
      proposals.push(
        if best.loss[lane] < F32.infinity() { best.pair(lane).unpacked() } else { none }
      )
    }
  }

  proposals
}

// If no pair meets a demand, each run is wholly below it or wholly above. So the hardest braking
// that's weaker is at the top of a run.
fn fallback(design: Design, rpm: Rpm, estimator: Estimator, runs: [Run], request: Size) -> Pair {
  proved require braking_runs.is_complete(design, rpm, runs), request >= 1
  claim is_permitted(design, rpm, result) or is_coolest_coasting(design, rpm, result)
  claim is_fallback(design, rpm, result, limits.spec_requested_torque(design, request))

  demand = limits.requested_demand(design, request)
  var best = Pair { d: 0, q: 0 }, hardest = -1, least_loss = F32.infinity()
  for at, run in runs {
    invariant hardest < 0 or (hardest == limits.demand_met(design, best) and hardest < demand)
    invariant every done in runs[..at] { is_outside(design, done, hardest, demand) }

    flux = limits.torque_flux(design, run.d)
    met = run.high * flux
    if met >= demand {
      if (run.low - 1) * flux < demand { panic("the search missed a pair that meets a request") }
    } else if met >= hardest {
      loss = estimator.loss.sum(estimator.squares(F32(run.d), F32(run.high)))
      if met > hardest or loss < least_loss {
        (best, hardest, least_loss) = (Pair { d: run.d, q: run.high }, met, loss)
      }
    }
  }

  if hardest < 0 {
    best = coolest_coasting(design, rpm)
  } else if not braking_limits.permits(design, rpm, best) {
    panic("the search proposed an unsound fallback")
  }

  proof nothing_is_between(
    design,
    rpm,
    runs,
    best,
    demand,
    limits.spec_requested_torque(design, request),
  )
  best
}

fn coolest_coasting(design: Design, rpm: Rpm) -> Pair {
  claim is_coolest_coasting(design, rpm, result)

  for depth in 0..=max_current_steps {
    pair = Pair { d: -depth, q: 0 }
    if braking_limits.is_safe(design, rpm, pair) { return pair }
  }

  panic("no pair coasts at this speed")
}

// Its pairs are all as weak as `hardest`, or all a whole step beyond the demand.
spec fn is_outside(design: Design, run: Run, hardest: Int, demand: Int) -> Bool {
  flux = limits.torque_flux(design, run.d)
  run.high * flux <= hardest or (run.low - 1) * flux >= demand
}
