// What each command does.
import io
import ./deal { Deal, Required }
import ./disk
import ./plan
import ./report

pub data Outcome { text: Text, needs_attention: Bool = false }

pub fn redeal(path: Path, required: Required?) -> Outcome {
  folder = io.Folder.open_to_read(path)
  round = disk.read_round(folder)
  library = disk.read_library(folder, round)
  was = Deal {}
  now = plan.fill_seats(round, Deal { ..was, required: required else was.required })
  text = report.join([
    report.changes(round, was, now),
    report.documents(library),
    report.conflicts(round),
    report.loads(round, now),
    report.shortages(round, now),
  ])
  Outcome { text, needs_attention: not now.short_applications(round).is_empty() }
}
