// All that a request leads to. A preview prints it, and `--apply` carries it out.
import ./change { Change }
import ./disk { RoundFiles }
import ./packets { Filing }
import ./requests { Request, plan_request }

pub data Plan {
  change: Change,
  filing: Filing,
  newly_barred: List<Text>,  // those who lose a review to a conflict
  to_check: List<Text>,      // the paths in packets/ that the staff have to check by hand
}

pub fn Plan.new(files: RoundFiles, request: Request) -> Plan {
  RoundFiles { round, library, ledger, packets } = files
  was = ledger.deal
  noted = packets.noted_reviews()
  now = plan_request(round, was, noted, request)
  filing = packets.filing_for(round, now, library)

  // A run that was interrupted printed nothing, so its warning falls to this one.
  newly_barred = Set.of(ledger.newly_barred + was.barred_holders(round)).keys()
  to_check = packets.hiding_places(newly_barred, filing) + packets.barred_folders(round, filing)
  Plan { change: Change { request, was, noted, now }, filing, newly_barred, to_check }
}
