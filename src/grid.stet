// The table as the arithmetic sees it: what each device's clock showed at each shared moment. This
// module decides which devices can be synchronized, and which may be given a drift.
import ./times { Microseconds, Reading, minute }

// One moment, with a reading for each device that caught it.
pub type Row = List<Reading?>

pub data Grid { devices: Size, rows: List<Row> } where rows.all(row => row.size == devices)

pub data Cell { moment: Size, device: Size }

// Over a shorter time than this, being out by a frame, or by the tolerance, looks like more drift
// than a real clock has.
pub fn min_separation(tolerance: Microseconds) -> Int { max(10 * minute, 7500 * tolerance) }

pub spec fn Grid.has_entry(self, cell: Cell) -> Bool {
  @rows.get(cell.moment) is some(row) and row.get(cell.device) is some(some(_))
}

pub spec fn Grid.shares(self, first: Int, other: Int) -> Bool {
  0 <= first < @devices
    and 0 <= other < @devices
    and any row in @rows { row[first] is not none and row[other] is not none }
}

// Whether a chain of exactly this many shared moments leads from the reference to the device, with
// no link that leads to `avoided`.
pub spec fn Grid.has_chain(self, reference: Int, device: Int, links: Int, avoided: Size?) -> Bool {
  if links <= 0 { return device == reference }
  avoided != device and any via in 0..@devices {
    @has_chain(reference, via, links - 1, avoided) and @shares(via, device)
  }
}

pub spec fn Grid.is_linked(self, reference: Int, device: Int) -> Bool {
  @is_linked_avoiding(reference, device, none)
}

pub spec fn Grid.is_linked_avoiding(self, reference: Int, device: Int, avoided: Size?) -> Bool {
  any links: Int { @has_chain(reference, device, links, avoided) }
}

// For each device, the length of its shortest chain to the reference, or none if it has no chain.
// No chain leads through `avoided`.
pub fn Grid.chain_lengths(self, reference: Size, avoided: Size? = none) -> List<Size?> {
  require reference < @devices

  claim result.size == @devices and result[reference] is not none
  claim every device in 0..@devices {
    (result[device] is not none) == @is_linked_avoiding(reference, device, avoided)
  }

  var lengths: List<Size?> = List.filled(@devices, none)
  lengths[reference] = 0
  loop {
    invariant every device in 0..@devices {
      if lengths[device] is some(links) { @has_chain(reference, device, links, avoided) }
    }

    (via, device) = @shortcut(lengths, avoided) else break
    lengths[device] = (lengths[via] else panic("a shortcut starts at a linked device")) + 1
  }

  prove every device in 0..@devices {
    every links: Int {
      if @has_chain(reference, device, links, avoided) { lengths[device] is not none }
    }
  } by {
    no_chain_is_missed(self, lengths, reference, device, links, avoided)
  }

  lengths
}

// Finds two devices that share a moment, where the first gives the second a chain or a shorter one.
fn Grid.shortcut(self, lengths: [Size?], avoided: Size?) -> (Size, Size)? {
  require lengths.size == @devices

  claim if result is some((via, device)) {
    @shares(via, device) and lengths[via] is not none and avoided != device
  }

  claim if result is none { @is_closed(lengths, avoided) }

  for via in 0..@devices {
    links = lengths[via] else continue
    for device in 0..@devices {
      if avoided == device { continue }
      if lengths[device] is some(known) and known <= links + 1 { continue }
      if @rows.any(row => row[via] is not none and row[device] is not none) { return (via, device) }
    }
  }

  none
}

spec fn Grid.is_closed(self, lengths: [Size?], avoided: Size?) -> Bool {
  lengths.size == @devices and every via in 0..@devices {
    every device in 0..@devices {
      if lengths[via] is not none and @shares(via, device) and avoided != device {
        lengths[device] is not none
      }
    }
  }
}

proof fn no_chain_is_missed(
  grid: Grid,
  lengths: [Size?],
  reference: Size,
  device: Int,
  links: Int,
  avoided: Size?,
) {
  require grid.is_closed(lengths, avoided), reference < grid.devices, lengths[reference] is not none
  require 0 <= device < grid.devices
  decreases links

  claim if grid.has_chain(reference, device, links, avoided) { lengths[device] is not none }

  if links > 0 {
    prove every via in 0..grid.devices {
      if grid.has_chain(reference, via, links - 1, avoided) { lengths[via] is not none }
    } by {
      no_chain_is_missed(grid, lengths, reference, via, links - 1, avoided)
    }
  }
}

// A moment says nothing about a device's clock if no other caught it, or if those that did are only
// linked through that very device.
spec fn Grid.leads_to(self, reference: Int, row: [Reading?], device: Size) -> Bool {
  any other in 0..row.size {
    other != device and row[other] is not none and @is_linked_avoiding(reference, other, device)
  }
}

spec fn Grid.are_separate(
  self,
  early: [Reading?],
  late: [Reading?],
  reference: Int,
  device: Size,
  tolerance: Microseconds,
) -> Bool {
  @leads_to(reference, early, device)
    and @leads_to(reference, late, device)
    and early.get(device) is some(some(first))
    and late.get(device) is some(some(last))
    and last - first >= 600 * 1_000_000
    and last - first >= 7500 * tolerance
}

pub spec fn Grid.has_separate_moments(
  self,
  reference: Int,
  device: Size,
  tolerance: Microseconds,
) -> Bool {
  any early in 0..@rows.size {
    any late in 0..@rows.size {
      @are_separate(@rows[early], @rows[late], reference, device, tolerance)
    }
  }
}

pub fn Grid.may_estimate_drift(
  self,
  reference: Size,
  device: Size,
  tolerance: Microseconds,
) -> Bool {
  require reference < @devices and device < @devices

  claim result == @has_separate_moments(reference, device, tolerance)

  others = @chain_lengths(reference, avoided: device)
  readings = @rows.filter_map(row => shared_reading(row, device, others))
  readings.min() is some(first)
    and readings.max() is some(last)
    and last - first >= min_separation(tolerance)
}

// The device's earliest reading at a moment that another linked device caught too.
pub fn Grid.first_shared_reading(self, device: Size, chain_lengths: [Size?]) -> Reading? {
  @rows.filter_map(row => shared_reading(row, device, chain_lengths)).min()
}

fn shared_reading(row: Row, device: Size, chain_lengths: [Size?]) -> Reading? {
  require device < row.size and chain_lengths.size == row.size

  spec is_shared = any other in 0..row.size {
    other != device and row[other] is not none and chain_lengths[other] is not none
  }

  claim result == if is_shared { row[device] } else { none }

  for other, reading in row {
    if other != device and reading is not none and chain_lengths[other] is not none {
      return row[device]
    }
  }

  none
}

pub fn Grid.filled_cells(self) -> List<Cell> {
  var cells = List<Cell>()
  for moment, row in @rows {
    for device, reading in row {
      if reading is not none { cells.push(Cell { moment, device }) }
    }
  }

  cells
}

pub fn Grid.without(self, cells: Set<Cell>) -> Grid {
  claim result.is_part_of(self)
  claim result.is_all_but(cells.keys(), self)

  rows: List<Row> = List.filled_by(@rows.size, moment => List.filled_by(@devices, device => {
    if cells.has(Cell { moment, device }) { none } else { @rows[moment][device] }
  }))

  Grid { devices: @devices, rows }
}

pub spec fn Grid.is_part_of(self, whole: Grid) -> Bool {
  @devices == whole.devices and @rows.size == whole.rows.size and every moment in 0..@rows.size {
    every device in 0..@devices {
      @rows[moment][device] is none or @rows[moment][device] == whole.rows[moment][device]
    }
  }
}

// Whether this grid has just the entries of the whole that aren't in these cells.
pub spec fn Grid.is_all_but(self, cells: [Cell], whole: Grid) -> Bool {
  @devices == whole.devices and @rows.size == whole.rows.size and every moment in 0..@rows.size {
    every device in 0..@devices {
      @rows[moment][device]
        == if cells.has(Cell { moment, device }) { none } else { whole.rows[moment][device] }
    }
  }
}
