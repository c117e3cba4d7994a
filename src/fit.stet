// Estimates every clock's offset and drift together, so that the entries of each moment land as
// close to each other as they can. Every entry counts, however the devices are linked.
//
// Only the estimating uses floats. Each is in seconds from a reading of the same device, so a clock
// that's years out costs no precision.
import ./device_clock { DeviceClock, Drift, Gain }
import ./grid { Cell, Grid }
import ./least_squares { Equation, System }
import ./rate { second }
import ./times { Microseconds, Reading }

pub type Fit {
  // For each device. It's none if the device is unsynchronized.
  pub readonly clocks: List<DeviceClock?>,
  // The sum of the entries' squared errors, in seconds squared.
  pub readonly misfit: F64,
  // How much the misfit would fall without each entry. An entry that no other can check is absent.
  pub readonly strains: Map<Cell, F64>,
  problem: Problem,
  system: System,
}

pub fn Fit.of(grid: Grid, reference: Size, tolerance: Microseconds) -> Fit {
  require reference < grid.devices

  claim follows_the_rules(result.clocks, grid, reference, tolerance)

  chain_lengths = grid.chain_lengths(reference)
  problem = Problem.of(grid, reference, chain_lengths)
  may_drift = List.filled_by(
    grid.devices,
    device => device != reference and grid.may_estimate_drift(reference, device, tolerance),
  )
  system = problem.solve_believably(may_drift, tolerance)

  clocks: List<DeviceClock?> = List.filled_by(grid.devices, device => {
    if device == reference { return DeviceClock {} }
    if chain_lengths[device] is none { return none }
    DeviceClock {
      anchor: problem.anchors[device],
      offset: problem.offset(system, device),
      drift: if may_drift[device] { problem.drift(system, device) } else { none },
    }
  })

  Fit {
    clocks,
    misfit: problem.equations.sum(equation => system.residual(equation).powi(2)),
    strains: problem.strains(system),
    problem,
    system,
  }
}

// The reference isn't corrected, just the devices with a chain to it have a clock, and only a
// device with two separate moments has a drift.
pub spec fn follows_the_rules(
  clocks: [DeviceClock?],
  grid: Grid,
  reference: Int,
  tolerance: Microseconds,
) -> Bool {
  clocks.size == grid.devices and every device in 0..grid.devices {
    (clocks[device] is not none) == grid.is_linked(reference, device)
      and (device != reference or clocks[device] == some(DeviceClock {}))
      and (clocks[device]?.drift is none or grid.has_separate_moments(reference, device, tolerance))
  }
}

// An entry that's `x` seconds after its device's anchor lands `x + shift - gain * x` seconds after
// the reference's. Its equation says that it should land on the average for its moment.
type Problem {
  reference: Size,
  chain_lengths: List<Size?>,
  anchors: List<Reading>,
  equations: List<Equation>,
  // For each equation, its cell and the number of entries that its moment has.
  sources: List<(Cell, Size)>,
}

// The two unknowns of each device.
fn shift_of(device: Size) -> Size { 2 * device }
fn gain_of(device: Size) -> Size { 2 * device + 1 }

fn Problem.of(grid: Grid, reference: Size, chain_lengths: [Size?]) -> Problem {
  // A device with no chain is in no equation, so any anchor will do for it.
  anchors: List<Reading> =
    List.filled_by(grid.devices, device => grid.first_shared_reading(device, chain_lengths) else 0)

  var equations = List<Equation>(), sources = List<(Cell, Size)>()
  for moment, row in grid.rows {
    var entries = List<(Size, F64)>()
    for device, entry in row {
      if entry is some(reading) and chain_lengths[device] is not none {
        entries.push((device, seconds(reading - anchors[device])))
      }
    }

    for entry in entries {
      equations.push(equation_for(entry, entries, grid.devices))
      sources.push((Cell { moment, device: entry.0 }, entries.size))
    }
  }

  Problem { reference, chain_lengths, anchors, equations, sources }
}

fn equation_for(entry: (Size, F64), entries: [(Size, F64)], devices: Size) -> Equation {
  var equation = Equation { factors: List.filled(2 * devices, 0.0), target: 0.0 }
  for (device, x) in entries {
    weight = weight_of(device == entry.0, entries.size)
    equation.factors[shift_of(device)] = weight
    equation.factors[gain_of(device)] = -weight * x
    equation.target -= weight * x
  }

  equation
}

// What one of a moment's entries counts for in its own equation, or in another's of that moment.
fn weight_of(is_own: Bool, entries: Size) -> F64 {
  (if is_own { 1.0 } else { 0.0 }) - 1.0 / F64(entries)
}

// A drift that no clock could have comes from a wrong entry. Holding it at zero leaves that entry
// disagreeing with the others, where it will be noticed.
fn Problem.solve_believably(self, may_drift: [Bool], tolerance: Microseconds) -> System {
  var drifting = @linked_devices().filter(device => may_drift[device])
  loop {
    system = @solve(drifting, tolerance)
    wild =
      drifting.filter(device => system.solved.has(gain_of(device)) and gain(system, device) is none)
    worst = wild.max_by(device => system.value(gain_of(device)).abs()) else return system
    drifting.retain(device => device != worst)
  }
}

// Two moments that are just far enough apart, shared with the reference, give twice this.
fn min_information(tolerance: Microseconds) -> F64 {
  seconds(grid.min_separation(tolerance)).powi(2) / 8.0
}

// Solves for every offset, and then for as many of these devices' drifts as the entries determine.
// Where only the difference between two drifts is known, it goes to the device with the longer
// chain.
fn Problem.solve(self, drifting: [Size], tolerance: Microseconds) -> System {
  var system = System.new(2 * @anchors.size, @equations)

  // Less than a billionth of what there was to begin with may be nothing but rounding.
  needed = List.filled_by(
    @anchors.size,
    device => max(min_information(tolerance), system.information(gain_of(device)) * 1e-9),
  )
  for device in @linked_devices() { system.solve_for(shift_of(device)) }

  loop {
    determined = drifting.filter(
      device => not system.solved.has(gain_of(device))
        and system.information(gain_of(device)) >= needed[device]
    )
    next = determined.max_by(device => system.information(gain_of(device)) * @distance(device))
      else return system
    system.solve_for(gain_of(next))
  }
}

// The devices with a chain, other than the reference.
fn Problem.linked_devices(self) -> List<Size> {
  var devices = List<Size>()
  for device, length in @chain_lengths {
    if length is not none and device != @reference { devices.push(device) }
  }

  devices
}

fn Problem.distance(self, device: Size) -> F64 {
  F64(@chain_lengths[device] else panic("only linked devices are solved for"))
}

fn Problem.offset(self, system: System, device: Size) -> Int {
  @anchors[device] - @anchors[@reference] - microseconds(system.value(shift_of(device)))
}

fn gain(system: System, device: Size) -> Gain? {
  Gain.of(try (system.value(gain_of(device)) * F64(device_clock.gain_scale)).round().to_int())
}

// A drift is called relative if it takes up more than this share of one that's unknown.
const max_dependence = 0.1

fn Problem.drift(self, system: System, device: Size) -> Drift? {
  if not system.solved.has(gain_of(device)) { return none }
  held = @linked_devices().map(gain_of).filter(unknown => not system.solved.has(unknown))
  Drift {
    gain: gain(system, device) else panic("a wild drift is held at zero"),
    is_relative: held.any(unknown => system.dependence(gain_of(device), unknown) > max_dependence),
  }
}

// The share of a mistake in an equation's entry that would be left in that entry's own error.
fn Problem.freedom(self, system: System, at: Size) -> F64 {
  1.0 - 1.0 / F64(@sources[at].1) - system.leverage(@equations[at])
}

// An entry with no more freedom than this has nothing to check it.
const min_freedom = 1e-6

fn Problem.strains(self, system: System) -> Map<Cell, F64> {
  var strains = Map<Cell, F64>()
  for at, equation in @equations {
    freedom = @freedom(system, at)
    if freedom > min_freedom {
      strains[@sources[at].0] = system.residual(equation).powi(2) / freedom
    }
  }

  strains
}

// The entries that were fitted, row by row, each with its freedom.
pub fn Fit.freedoms(self) -> List<(Cell, F64)> {
  List.filled_by(
    @problem.sources.size,
    at => (@problem.sources[at].0, @problem.freedom(@system, at)),
  )
}

// An entry's error in seconds, and how much that changes for each second of some mistake.
pub data Effect { moment: Size, error: F64, change: F64 }

// What a mistake in the entry at this position among `freedoms` would do to every entry, if the
// same devices had drifts.
pub fn Fit.effects_of_mistake(self, at: Size) -> List<Effect> {
  (mistyped, entries) = @problem.sources[at]
  response = @system.response(@problem.equations[at])
  List.filled_by(@problem.equations.size, other => {
    (equation, cell) = (@problem.equations[other], @problem.sources[other].0)
    direct = if cell.moment == mistyped.moment { weight_of(cell == mistyped, entries) } else { 0.0 }
    Effect {
      moment: cell.moment,
      error: @system.residual(equation),
      change: direct - equation.value_at(response),
    }
  })
}

pub fn seconds(time: Int) -> F64 { F64(time) / F64(second) }

fn microseconds(time: F64) -> Int {
  (time * F64(second)).round().to_int() else panic("a linked device's offset is finite")
}
