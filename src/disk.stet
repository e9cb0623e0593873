// Reads and writes a round's folder.
import io
import ./lists
import ./round { Round }

pub fn read_round(folder: io.Folder) -> Round {
  lists.parse_round(folder.read_text(lists.applications_file), folder.read_text(lists.readers_file))
}
