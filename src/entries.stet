// The commands that only change the record: `finish`, `reopen` and `rejoin`.
import ./deal { Deal, Progress }
import ./names { find_name, find_reader, is_typed_as, names_reader }
import ./refusal { Refusal }
import ./round { Round }

// The names are as they were typed.
pub type Entry =
  | mark(reader: Text, applications: List<Text>, progress: Progress)
  | rejoin(reader: Text)

// The same people hold the same applications, and each needs as many readers as before.
pub spec fn moves_nothing(was: Deal, now: Deal) -> Bool {
  now.required == was.required and every reader: Text {
    every application: Text {
      now.holds(reader, application) == was.holds(reader, application)
    }
  }
}

// A review's progress has only changed as asked, and none is newly finished despite a conflict.
spec fn marks_only(
  round: Round,
  was: Deal,
  typed_reader: Text,
  named: [Text],
  progress: Progress,
  now: Deal,
) -> Bool {
  every reader: Text {
    every application: Text {
      if now.has_finished(reader, application) != was.has_finished(reader, application) {
        names_reader(round, typed_reader, reader)
          and (any typed in named { is_typed_as(application, typed) })
          and now.has_finished(reader, application) == (progress is :finished)
          and (progress is :unfinished or round.allows(reader, application))
      }
    }
  }
}

spec fn has_marked(deal: Deal, reader: Text, named: [Text], progress: Progress) -> Bool {
  every typed in named {
    any application, _ in deal.panels {
      is_typed_as(application, typed)
        and deal.holds(reader, application)
        and deal.has_finished(reader, application) == (progress is :finished)
    }
  }
}

// The entry has been recorded, and nothing else has.
pub spec fn follows_entry(round: Round, was: Deal, entry: Entry, now: Deal) -> Bool {
  match entry {
    :mark(typed, named, progress) => now.withdrawn == was.withdrawn
      and marks_only(round, was, typed, named, progress, now)
      and any reader, _ in round.readers {
        names_reader(round, typed, reader) and has_marked(now, reader, named, progress)
      }
    :rejoin(typed) => identical(now.panels, was.panels)
      and (any reader, _ in round.readers {
        names_reader(round, typed, reader) and not now.withdrawn.has(reader)
      })
      and (every reader in now.withdrawn { was.withdrawn.has(reader) })
      and every reader in was.withdrawn {
        now.withdrawn.has(reader) or names_reader(round, typed, reader)
      }
  }
}

// Returns what to print.
pub fn record(round: Round, edit deal: Deal, entry: Entry) -> Text {
  claim moves_nothing(old deal, deal)
  claim if succeeds { follows_entry(round, old deal, entry, deal) }

  match entry {
    :mark(reader, applications, progress) => mark(round, edit deal, reader, applications, progress)
    :rejoin(reader) => rejoin(round, edit deal, reader)
  }
}

fn mark(
  round: Round,
  edit deal: Deal,
  typed_reader: Text,
  named: [Text],
  progress: Progress,
) -> Text {
  claim moves_nothing(old deal, deal)
  claim if succeeds {
    follows_entry(round, old deal, :mark(typed_reader, named, progress), deal)
  }

  reader = find_reader(round, typed_reader)
  for at, typed in named {
    invariant has_marked(deal, reader, named[..at], progress)
    invariant marks_only(round, old deal, typed_reader, named, progress, deal)

    application =
      find_name(deal.packet(reader), typed) else fail Refusal("{typed} isn't in {reader}'s packet")
    if progress is :finished and not round.allows(reader, application) {
      fail Refusal("{reader} may no longer review {application}. Run `deal` to see why")
    }

    deal.mark(reader, application, progress)
  }

  held = deal.packet(reader).size.with_noun("review", "reviews")
  "{reader} has finished {deal.finished_count(reader)} of {held}.\n"
}

fn rejoin(round: Round, edit deal: Deal, typed_reader: Str) -> Text {
  reader = find_reader(round, typed_reader)
  deal.withdrawn.retain(name => name != reader)
  "{reader} can be dealt applications again.\n"
}
