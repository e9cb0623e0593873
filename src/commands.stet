// What each command does.
import io
import ./deal { Deal, Required }
import ./disk { Ledger }
import ./plan
import ./refusal { Refusal }
import ./report

pub data Outcome { text: Text, needs_attention: Bool = false }

pub fn redeal(path: Path, required: Required?, applies: Bool) -> Outcome {
  folder = if applies { io.Folder.open_to_edit(path) } else { io.Folder.open_to_read(path) }
  _lock = folder.lock(shared: not applies)
  round = disk.read_round(folder)
  library = disk.read_library(folder, round)
  ledger = disk.read_ledger(folder, round)
  packets = disk.read_packets(folder, round, ledger, library)

  was = ledger.deal
  now = plan.fill_seats(round, Deal { ..was, required: required else was.required })
  filing = packets.filing_for(now, library)
  if applies {
    // The deal is saved first, so that after a crash the next run finishes the same one.
    disk.save_ledger(folder, Ledger { deal: now, editions: packets.editions })
    disk.carry_out(folder, filing, library) catch e {
      fail Refusal("{e.unquoted()}. The deal is saved: run `deal --apply` to finish the packets")
    }
  }

  text = report.join([
    report.changes(round, was, now),
    report.documents(library),
    report.conflicts(round),
    report.loads(round, now),
    report.set_aside(filing, packets),
    report.marked_and_revised(packets.marked_and_revised(now, library)),
    report.shortages(round, now),
    report.closing_line(filing, applies),
  ])
  Outcome { text, needs_attention: not now.short_applications(round).is_empty() }
}
