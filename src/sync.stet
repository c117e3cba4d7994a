// Finds the entries that disagree, and synchronizes the clocks without them, so that one mistyped
// frame doesn't drag every clip out of place. Which of the other entries get a ✓ is decided in
// ticks.stet, and what all this means for each device in status.stet.
import ./agreement { all_land_together, is_scattered, land_together, landings }
import ./device_clock { DeviceClock }
import ./fit { Fit }
import ./grid { Cell, Grid, Row }
import ./ticks
import ./times { Microseconds }

pub table Verdict | is_highlighted: Bool {
  // Other entries check it, and it passes.
  agrees          | false
  // Nothing else checks it closely, so a mistake in it might not show.
  unchecked       | false
  // It disagrees with the others, and is left out.
  outvoted        | true
  // It's one of several that can't all be right, and nothing says which is wrong.
  disputed        | true
}

pub data Sync {
  // For each device. It's none if the device is unsynchronized.
  clocks: List<DeviceClock?>,
  // The entries that the clocks were estimated from.
  trusted: Grid,
  // The trusted entries in which a mistake would show.
  checked: Set<Cell>,
  disputed: Set<Cell>,
}

pub fn Sync.of(entered: Grid, reference: Size, tolerance: Microseconds) -> Sync {
  require reference < entered.devices

  claim result.trusted.is_part_of(entered)
  claim fit.follows_the_rules(result.clocks, result.trusted, reference, tolerance)

  // **A device has a clock just when it has a chain.**
  claim every device in 0..entered.devices {
    (result.clocks[device] is not none) == entered.is_linked(reference, device)
  }

  // **Drift needs two moments that are separate at this tolerance.**
  claim every device in 0..entered.devices {
    if result.clocks[device]?.drift is not none {
      result.trusted.has_separate_moments(reference, device, tolerance)
    }
  }

  // **No disagreement goes without a highlight.**
  claim result.highlights_every_disagreement(entered, tolerance)

  // **No highlight goes without a disagreement.**
  claim result.highlights_only_suspects(entered, reference, tolerance)

  question = Question { entered, reference, tolerance }
  spec agree_as_typed = not disagree(entered, reference, tolerance)
  var trial = Trial { left_out: [], trusted: entered, fit: Fit.of(entered, reference, tolerance) }
  while question.has_disagreement(trial) {
    // Whichever entries are left out, the rules on chains and drift still hold.
    invariant question.is_about(trial)
    invariant if agree_as_typed { trial.trusted == entered and trial.left_out.size == 0 }

    trial = question.without_worst(trial)
  }

  // While several wrong entries were in, a right one may have looked the worst.
  var disputed = Set<Cell>(), has_changed = false
  blamed = copy trial.left_out
  for at, cell in blamed {
    // A second thought is only acted on if the trusted entries still agree.
    invariant question.is_about(trial) and question.is_settled_by(trial)
    invariant if agree_as_typed { trial.left_out.size == 0 and disputed.size == 0 }

    // An entry is only disputed once leaving it out has settled a disagreement.
    invariant every suspect in disputed { is_suspect(suspect, entered, reference, tolerance) }

    // Until an entry goes back in, each one so far is known to disagree with the trusted ones.
    invariant has_changed
      or (trial.left_out == blamed and every done in blamed[..at] {
        spoils(done, trial.trusted, entered, reference, tolerance)
      })

    trial = question.reconsider(trial, cell, edit disputed)
    if not trial.left_out.has(cell) { has_changed = true }
  }

  // A second thought may have cleared an entry that was reconsidered before it.
  while has_changed {
    invariant question.is_about(trial) and question.is_settled_by(trial)
    invariant if agree_as_typed { trial.left_out.size == 0 }

    trial = question.with_one_more(trial) else break
  }

  prove every cell in trial.left_out { spoils(cell, trial.trusted, entered, reference, tolerance) }
  prove every cell: Cell {
    if entered.has_entry(cell) and not trial.trusted.has_entry(cell) { trial.left_out.has(cell) }
  }

  Sync {
    clocks: trial.fit.clocks,
    trusted: trial.trusted,
    checked: ticks.checked_entries(trial.trusted, trial.fit, reference, tolerance),
    disputed,
  }
}

pub spec fn Sync.highlights_every_disagreement(
  self,
  entered: Grid,
  tolerance: Microseconds,
) -> Bool {
  every moment in 0..entered.rows.size {
    every first in 0..entered.devices {
      every other in 0..entered.devices {
        @doubts(Cell { moment, device: first })
          or @doubts(Cell { moment, device: other })
          or land_together(entered.rows[moment], @clocks, first, other, tolerance)
      }
    }
  }
}

pub spec fn Sync.highlights_only_suspects(
  self,
  entered: Grid,
  reference: Size,
  tolerance: Microseconds,
) -> Bool {
  (every cell in @disputed { is_suspect(cell, entered, reference, tolerance) })
    and every cell: Cell {
      if entered.has_entry(cell) {
        // If the entries agree as they were typed, none is in doubt.
        (disagree(entered, reference, tolerance) or not @doubts(cell))
          // An entry is left out only if it disagrees with the ones that are kept.
          and (@trusted.has_entry(cell) or spoils(cell, @trusted, entered, reference, tolerance))
      }
    }
}

// Whether the clocks that best fit these entries leave two of one moment too far apart.
spec fn disagree(entries: Grid, reference: Size, tolerance: Microseconds) -> Bool {
  reference < entries.devices and not every row in entries.rows {
    all_land_together(row, Fit.of(entries, reference, tolerance).clocks, tolerance)
  }
}

// Whether `others` agree, but don't once the entry that was typed in `cell` joins them.
spec fn spoils(
  cell: Cell,
  others: Grid,
  entered: Grid,
  reference: Size,
  tolerance: Microseconds,
) -> Bool {
  opaque

  not disagree(others, reference, tolerance) and any joined: Grid {
    joined.is_part_of(entered)
      and others.is_all_but([cell], joined)
      and disagree(joined, reference, tolerance)
  }
}

spec fn is_suspect(cell: Cell, entered: Grid, reference: Size, tolerance: Microseconds) -> Bool {
  opaque

  any others: Grid { spoils(cell, others, entered, reference, tolerance) }
}

// Whether an entry is disputed or has been left out.
pub spec fn Sync.doubts(self, cell: Cell) -> Bool {
  @disputed.has(cell) or not @trusted.has_entry(cell)
}

// The verdict on a cell that has an entry.
pub fn Sync.verdict(self, cell: Cell) -> Verdict {
  claim result.is_highlighted == @doubts(cell)
  claim (result == :disputed) == @disputed.has(cell)

  if @disputed.has(cell) { return :disputed }
  if @trusted.rows[cell.moment][cell.device] is none { return :outvoted }
  if @checked.has(cell) { :agrees } else { :unchecked }
}

// When a moment happened on the reference clock: the average of its trusted entries.
pub fn Sync.time_of(self, moment: Size) -> Int? {
  landed = landings(@trusted.rows[moment], @clocks).filter_map(time => time)
  first = try landed.first()
  first + landed.sum(time => time - first) / landed.size
}

data Question { entered: Grid, reference: Size, tolerance: Microseconds }
  where reference < entered.devices

// The clocks that result from leaving some entries out.
data Trial { left_out: List<Cell>, trusted: Grid, fit: Fit }

spec fn Question.is_about(self, trial: Trial) -> Bool {
  trial.trusted.is_part_of(@entered)
    and trial.trusted.is_all_but(trial.left_out, @entered)
    and trial.fit.clocks == Fit.of(trial.trusted, @reference, @tolerance).clocks
    and fit.follows_the_rules(trial.fit.clocks, trial.trusted, @reference, @tolerance)
    and every device in 0..@entered.devices {
      (trial.fit.clocks[device] is not none) == @entered.is_linked(@reference, device)
    }
}

spec fn Question.is_settled_by(self, trial: Trial) -> Bool {
  every row in trial.trusted.rows { all_land_together(row, trial.fit.clocks, @tolerance) }
}

// Returns none if leaving these entries out would cut a device off from the reference.
fn Question.without(self, left_out: [Cell]) -> Trial? {
  claim if result is some(trial) { @is_about(trial) and trial.left_out == left_out }

  trusted = @entered.without(Set.of(left_out))
  found = Fit.of(trusted, @reference, @tolerance)
  for device, length in @entered.chain_lengths(@reference) {
    if (length is none) != (found.clocks[device] is none) { return none }
  }

  Trial { left_out, trusted, fit: found }
}

fn Question.put_back(self, trial: Trial, cell: Cell) -> Trial {
  require trial.left_out.has(cell)
  proved require @is_about(trial)

  claim @is_about(result) and trial.trusted.is_all_but([cell], result.trusted)
  claim not result.left_out.has(cell)

  @without(trial.left_out.filter(other => other != cell))
    else panic("putting an entry back breaks no chain")
}

// Puts back an entry that agrees with the trusted ones, or returns none if there's no such entry.
fn Question.with_one_more(self, trial: Trial) -> Trial? {
  proved require @is_about(trial) and @is_settled_by(trial)

  claim if result is some(next) {
    @is_about(next) and @is_settled_by(next) and trial.left_out.size > 0
  }

  claim if result is none {
    every cell in trial.left_out {
      spoils(cell, trial.trusted, @entered, @reference, @tolerance)
    }
  }

  for at, cell in trial.left_out {
    invariant every done in trial.left_out[..at] {
      spoils(done, trial.trusted, @entered, @reference, @tolerance)
    }

    restored = @put_back(trial, cell)
    if not @has_disagreement(restored) { return restored }
  }

  none
}

// Leaves out the most strained entry that can be spared.
fn Question.without_worst(self, trial: Trial) -> Trial {
  claim @is_about(result)

  for cell in trial.trusted.filled_cells()
      .sorted_by(each => -(trial.fit.strains.get(each) else 0.0)) {
    if @without(copy trial.left_out + [cell]) is some(next) { return next }
  }

  panic("entries that are all needed as links can't disagree")
}

fn Question.has_disagreement(self, trial: Trial) -> Bool {
  claim result == not @is_settled_by(trial)

  trial.trusted.rows.any(row => is_scattered(row, trial.fit.clocks, @tolerance))
}

// Puts back an entry that was left out. If that brings a disagreement, this leaves out the
// likeliest entry to have caused it, and if others are about as likely, it adds them all to
// `disputed`.
fn Question.reconsider(self, settled: Trial, cell: Cell, edit disputed: Set<Cell>) -> Trial {
  proved require @is_about(settled) and @is_settled_by(settled)

  claim @is_about(result) and @is_settled_by(result)
  claim if result.left_out.has(cell) {
    result.left_out == settled.left_out
      and result.trusted == settled.trusted
      and spoils(cell, settled.trusted, @entered, @reference, @tolerance)
  }

  claim every suspect in disputed {
    (old disputed).has(suspect) or is_suspect(suspect, @entered, @reference, @tolerance)
  }

  restored = @put_back(settled, cell)
  if not @has_disagreement(restored) { return restored }

  var best = copy settled, suspects: List<(Cell, F64)> = [(cell, @score_for_clearing(settled.fit))]
  prove spoils(cell, settled.trusted, @entered, @reference, @tolerance)
  for rival in rivals(restored.fit, cell) {
    invariant every suspect in suspects { is_suspect(suspect.0, @entered, @reference, @tolerance) }

    trial = @without([rival] + copy restored.left_out) else continue
    if @has_disagreement(trial) { continue }
    prove trial.trusted.is_all_but([rival], restored.trusted)
    prove spoils(rival, trial.trusted, @entered, @reference, @tolerance)
    suspects.push((rival, @score_for_clearing(trial.fit)))
    if @score_for_positions(trial.fit) < @score_for_positions(best.fit) { best = trial }
  }

  suspects.retain(((_, score)) => score <= @score_for_clearing(best.fit) + close_call)
  if suspects.size > 1 { disputed.extend(suspects.map(suspect => suspect.0)) }
  best
}

// The other entries that explain at least half as much of the misfit as this one does.
fn rivals(found: Fit, cell: Cell) -> List<Cell> {
  claim not result.has(cell)

  own = found.strains.get(cell) else return []
  found.strains.filter_map((other, strain) => if other != cell and strain >= own / 2.0 {
    some(other)
  } else {
    none
  })
}

const usual_gain = F64(50 * device_clock.one_ppm)

// Three standard deviations, squared.
const close_call = 9.0

// The positions follow the explanation for which this is lowest. All of a drift counts against it.
fn Question.score_for_positions(self, found: Fit) -> F64 { @score(found, allowed_gain: 0) }

// A suspect is cleared if blaming it scores well above the best explanation. A drift that a real
// clock could have doesn't count here, since it may only look large because of the clock that it
// happens to be measured against.
fn Question.score_for_clearing(self, found: Fit) -> F64 {
  @score(found, allowed_gain: device_clock.max_real_gain)
}

// Scores a fit in squared standard deviations: of its entries, which are typically a quarter of the
// tolerance out, and of the drifts that it calls for, beyond what's allowed.
fn Question.score(self, found: Fit, allowed_gain: Int) -> F64 {
  found.misfit / (fit.seconds(@tolerance) / 4.0).powi(2)
    + found.clocks
      .filter_map(clock => clock)
      .sum(clock => (F64(max(clock.gain().abs() - allowed_gain, 0)) / usual_gain).powi(2))
}
