// Decides what each device's clock is called. A device that has a chain, other than the reference,
// is disputed for any of these reasons:
//
// - A dispute reaches it, since its chains or its clock rest on the entries that are marked ?.
// - It has a drift of its own that no real clock has.
// - It would be synchronized, but wouldn't be if the user erased the ? entries.
import ./device_clock { DeviceClock }
import ./fit { Fit }
import ./grid { Cell, Grid }
import ./sync { Sync }
import ./times { Microseconds }

pub table Status | text: Str {
  reference      | "reference"
  synchronized   | "synchronized"
  relative_drift | "relative drift"
  offset_only    | "offset only"
  disputed       | "disputed"
  unsynchronized | "unsynchronized"
}

pub fn of_devices(
  found: Sync,
  entered: Grid,
  reference: Size,
  tolerance: Microseconds,
) -> List<Status> {
  require reference < entered.devices
  proved require found == Sync.of(entered, reference, tolerance)

  claim are_borne_out(result, found, entered, reference, tolerance)

  is_reached = reached_by_dispute(found, entered, reference, tolerance)
  as_typed = List.filled_by(
    entered.devices,
    device => of_clock(found.clocks[device], device == reference, is_reached[device]),
  )
  if found.disputed.is_empty() or not as_typed.has(:synchronized) { return as_typed }

  // With the ? entries erased, what's left is judged afresh, since more may come into dispute.
  rest = entered.without(found.disputed)
  if_erased = of_devices(Sync.of(rest, reference, tolerance), rest, reference, tolerance)
  List.filled_by(entered.devices, device => {
    needs_them = as_typed[device] is :synchronized and if_erased[device] is not :synchronized
    if needs_them { Status.disputed } else { as_typed[device] }
  })
}

fn of_clock(found: DeviceClock?, is_reference: Bool, is_reached_by_dispute: Bool) -> Status {
  clock = found else return :unsynchronized
  if is_reference { return :reference }
  if is_reached_by_dispute { return :disputed }
  drift = clock.drift else return :offset_only
  if drift.is_relative { return :relative_drift }
  if drift.is_plausible() { :synchronized } else { :disputed }
}

// For each device, whether it has no chain that's clear of the dispute, or would have a different
// clock without the ? entries.
fn reached_by_dispute(
  found: Sync,
  entered: Grid,
  reference: Size,
  tolerance: Microseconds,
) -> List<Bool> {
  clear_chains = found.trusted.without(doubted_cells(found, reference)).chain_lengths(reference)
  cautious = Fit.of(found.trusted.without(found.disputed), reference, tolerance)
  List.filled_by(entered.devices, device => {
    if clear_chains[device] is none { return true }
    (some(shown), some(other)) = (found.clocks[device], cautious.clocks[device]) else return true
    readings = entered.rows.filter_map(row => row[device])
    changes_kind_of_drift(shown, other) or readings.any(reading => {
      (shown.common_time(reading) - other.common_time(reading)).abs() > tolerance
    })
  })
}

// A ? entry puts all of its device's entries in doubt, unless that device is the reference.
fn doubted_cells(found: Sync, reference: Size) -> Set<Cell> {
  var doubted = copy found.disputed
  for cell in found.disputed {
    if cell.device == reference { continue }
    for moment in 0..found.trusted.rows.size { doubted.add(Cell { moment, device: cell.device }) }
  }

  doubted
}

// Whether just one of the clocks has a drift, or the other's is relative and the shown one's isn't.
fn changes_kind_of_drift(shown: DeviceClock, other: DeviceClock) -> Bool {
  match (shown.drift, other.drift) {
    (some(before), some(after)) => after.is_relative and not before.is_relative
    (none, none) => false
    else => true
  }
}

// No status says more of a clock than is known.
pub spec fn are_borne_out(
  statuses: [Status],
  found: Sync,
  entered: Grid,
  reference: Size,
  tolerance: Microseconds,
) -> Bool {
  if reference >= entered.devices or statuses.size != entered.devices { return false }
  if_erased = Sync.of(entered.without(found.disputed), reference, tolerance)
  every device, status in statuses {
    (status == :unsynchronized) == (found.clocks.get(device) is some(none)) and match status {
      :synchronized => has_real_drift(found, device) and has_real_drift(if_erased, device)
      :relative_drift => found.clocks.get(device) is some(some(clock)) and clock.drift is not none
      :reference | :offset_only | :disputed | :unsynchronized => true
    }
  }
}

// The device has a drift of its own, of up to 200 ppm, which is one part in 5,000.
spec fn has_real_drift(found: Sync, device: Int) -> Bool {
  found.clocks.get(device) is some(some(clock))
    and clock.drift is some(drift)
    and not drift.is_relative
    and drift.gain.abs() * 5000 <= device_clock.gain_scale
}
