// The colors that the screens share. Each state also has a word or a mark, for terminals with none.
import extra/tui { Style }
import ./status { Status }

pub const plain = Style {}
pub const heading = Style { bold: true }
pub const muted = Style { dim: true }
pub const good = Style { color: :green }
pub const doubtful = Style { color: :yellow }
pub const bad = Style { color: :red, bold: true }

pub table of_status(status: Status) -> Style {
  :reference                      => Style { color: :cyan }
  :synchronized                   => good
  :relative_drift or :offset_only => doubtful
  :disputed or :unsynchronized    => bad
}
