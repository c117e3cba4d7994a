// Decides which entries get a ✓. An entry that isn't highlighted gets one only if a mistake of ten
// times the tolerance in it, early or late, would make some moment's entries disagree.
//
// There are two ways for such a mistake to hide. The offsets and drifts that the devices already
// have could absorb it, or it could give its device a drift, and pass for that.
import ./agreement { is_scattered }
import ./fit { Fit, seconds }
import ./grid { Cell, Grid }
import ./times { Microseconds, Reading }

const tolerances_to_show = 10

// The entries in which a mistake would show. `found` is the fit of `trusted`, whose entries agree.
pub fn checked_entries(
  trusted: Grid,
  found: Fit,
  reference: Size,
  tolerance: Microseconds,
) -> Set<Cell> {
  var checked = Set<Cell>()
  for at, (cell, freedom) in found.freedoms() {
    could_hide = could_be_absorbed(found, at, freedom, tolerance)
      or could_pass_for_new_drift(trusted, found, cell, reference, tolerance)
    if not could_hide { checked.add(cell) }
  }

  checked
}

// An entry's freedom is the share of a mistake that would be left in its own error. Outside this
// range, there's no need to try one. Below it, the entry all but decides its own fit. Above it, the
// mistake would stand out in the entry's own moment.
const min_checked_freedom = 0.01
const ample_freedom = 0.25

fn could_be_absorbed(found: Fit, at: Size, freedom: F64, tolerance: Microseconds) -> Bool {
  if freedom < min_checked_freedom { return true }
  if freedom > ample_freedom { return false }

  // The mistake is a little less, as its effects leave out that it moves the entry in time too.
  tolerance_seconds = seconds(tolerance)
  mistake = 0.99 * F64(tolerances_to_show) * tolerance_seconds
  effects = found.effects_of_mistake(at)
  [mistake, -mistake].any(size => effects.chunks_by(effect => effect.moment).all(moment => {
    errors = moment.map(effect => effect.error + effect.change * size)
    not errors.any(late => errors.any(early => late - early > tolerance_seconds))
  }))
}

// This happens where two of a device's moments are very nearly far enough apart to give a drift.
fn could_pass_for_new_drift(
  trusted: Grid,
  found: Fit,
  cell: Cell,
  reference: Size,
  tolerance: Microseconds,
) -> Bool {
  if cell.device == reference or found.clocks[cell.device]?.drift is not none { return false }
  reading = trusted.rows[cell.moment][cell.device] else panic("only an entry is checked")
  separation = grid.min_separation(tolerance)
  for other in trusted.rows.filter_map(row => row[cell.device]) {
    // A mistake of over a hundredth is far more drift than is believed.
    shortfall = separation - (reading - other).abs()
    if shortfall <= 0 or shortfall > separation / 100 { continue }

    mistake = max(shortfall, tolerances_to_show * tolerance) * (reading - other).sign()
    var rows = copy trusted.rows
    rows[cell.moment][cell.device] = Reading.of(reading + mistake) else continue
    clocks = Fit.of(Grid { ..trusted, rows }, reference, tolerance).clocks
    if not rows.any(row => is_scattered(row, clocks, tolerance)) { return true }
  }

  false
}
