// The state of the interface, and what the user can do to it. Nothing here draws or uses files.
import ./clips { Clip }

pub data App { clips: List<Clip>, clip_row: Size = 0 }
