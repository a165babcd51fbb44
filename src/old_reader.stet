// Asks python/cleanup_log.py what a log says. old_reader.py answers the port.
import glue
import ./shorthand { Entry }

// `entry` is none if the old reader refused the line.
pub data OldLine { number: Int, entry: Entry? }

pub port OldReader {
  read(log: Str) readonly -> List<OldLine> fails glue.LibraryError
}
