// The sections of what the commands print. One that has nothing to say is empty.
import unicode
import ./change { Change, Reason, must_leave }
import ./deal { Deal, Review }
import ./disk { RoundFiles, aside_folder, packets_folder }
import ./packets { Delivery, Filing, Packets }
import ./plan { Plan }
import ./round { Application, Round }
import ./sharing { Library, possibly_misfiled }

pub fn of_plan(files: RoundFiles, plan: Plan, blocked: Set<Delivery>, is_applied: Bool) -> Text {
  RoundFiles { round, library, packets, .. } = files
  Plan { change, filing, to_check, .. } = plan
  join([
    changes(round, change),
    documents(library),
    documents_in_common(library),
    conflicts(round),
    loads(round, change.now),
    set_aside(filing, packets, change.noted),
    strays(filing),
    second_copies(round, filing.copies),
    shortages(round, change.now),
    blocked_copies(blocked),
    check_by_hand(to_check),
    closing_line(filing.copies.size - blocked.size, is_applied),
  ])
}

// What `status` finds wrong with the deal and its filing.
pub fn problems(round: Round, deal: Deal, filing: Filing) -> Text {
  claim if result.is_empty() {
    filing.is_empty() and every reader, _ in round.readers {
      every application in deal.packet(reader) { round.allows(reader, application) }
    }
  }

  join([
    overdue_removals(round, deal),
    overloads(round, deal),
    shortages(round, deal),
    overdue_filing(filing),
  ])
}

pub fn of_status(
  round: Round,
  deal: Deal,
  noted: Set<Review>,
  problems_found: Text,
  to_check: [Text],
) -> Text {
  join([reviews(round, deal, noted), loads(round, deal), problems_found, check_by_hand(to_check)])
}

fn join(sections: [Text]) -> Text { sections.filter(text => not text.is_empty()).join("\n") }

// The table also makes other people's names safe to show in a terminal.
fn section(title: Str, rows: [List<Text>], alignments: [unicode.Align] = []) -> Text {
  claim result.is_empty() == rows.is_empty()

  if rows.is_empty() { return "" }

  body = unicode.format_table(rows, alignments)
  "{title}\n" + body.lines().map(line => "  {line.trim_end()}\n").join("")
}

fn page_count(round: Round, application: Str) -> Text {
  if round.applications.get(application) is some(listed) {
    listed.pages.with_noun("page", "pages")
  } else {
    ""
  }
}

table label(reason: Reason) -> Str {
  :moved                  => "moved"
  :unlisted               => "no longer listed"
  :conflict               => "conflict"
  :withdrew               => "withdrew"
  :over_limit             => "over limit"
  :surplus or :rebalanced => ""
}

// What enters and leaves each packet.
pub fn changes(round: Round, change: Change) -> Text {
  Change { was, now, .. } = change
  var rows = List<List<Text>>()
  for reader, _ in round.readers {
    for name in was.packet(reader).filter(name => not now.holds(reader, name)) {
      reason = change.reason_for(round, Review { reader, application: name })
      rows.push([reader, "- {name}", page_count(round, name), label(reason)])
    }

    for name in now.packet(reader).filter(name => not was.holds(reader, name)) {
      rows.push([reader, "+ {name}", page_count(round, name)])
    }
  }

  if rows.is_empty() { return "No application changes hands.\n" }

  packets = Set.of(rows.map(row => row[0])).size
  section("Changes to {packets.with_noun("packet", "packets")}", rows, [:left, :left, :right])
}

table LoadColumn | heading: Str        | alignment: unicode.Align {
  reader         | "Reader"            | :left
  pages          | "Pages"             | :right
  limit          | "Limit"             | :right
  applications   | "Applications"      | :right
  in_subjects    | "In their subjects" | :right
  finished       | "Finished"          | :right
  withdrew       | ""                  | :left
}

fn LoadColumn.cell(self, round: Round, deal: Deal, name: Str, held: [Application]) -> Text {
  reader = round.readers[name]
  match self {
    :reader => name
    :pages => "{deal.load(round, name)}"
    :limit => if reader.limit is some(limit) { "{limit}" } else { "-" }
    :applications => "{held.size}"
    :in_subjects => "{held.count(application => reader.knows_subject(application))}"
    :finished => "{deal.finished_count(name)}"
    :withdrew => if deal.withdrawn.has(name) { "withdrew" } else { "" }
  }
}

fn loads(round: Round, deal: Deal) -> Text {
  has_limits = round.readers.any((_, reader) => reader.limit is not none)
  columns = LoadColumn.all.filter(column => has_limits or column is not :limit)
  var rows: List<List<Text>> = [columns.map(column => "{column.heading}")]
  for name, _ in round.readers {
    held = round.applications.filter((application, _) => deal.holds(name, application)).values()
    rows.push(columns.map(column => column.cell(round, deal, name, held)))
  }

  section("Packets", rows, columns.map(column => column.alignment))
}

// Lets the staff check that each declared connection was understood.
fn conflicts(round: Round) -> Text {
  var rows = List<List<Text>>()
  for reader, _ in round.readers {
    barred = round.applications.keys().filter(name => not round.allows(reader, name))
    if not barred.is_empty() { rows.push([reader, "may not read {barred.join(", ")}"]) }
  }

  section("Conflicts", rows)
}

fn documents(library: Library) -> Text {
  var counts = Map<(Text, Text), Int>()
  for _, files in library {
    for path, _ in files.shared { counts.increment(("shared", path)) }
    for path in files.withheld { counts.increment(("withheld", path)) }
  }

  var rows = List<List<Text>>()
  for (verdict, path), count in counts {
    rows.push([verdict, path, "in {count.with_noun("application", "applications")}"])
  }

  section("Documents", rows.sorted())
}

fn documents_in_common(library: Library) -> Text {
  var rows = List<List<Text>>()
  for paths in possibly_misfiled(library) { rows.push([paths.sorted().join(", ")]) }
  section("The same document in two applications: check that neither is misfiled", rows.sorted())
}

pub fn shortages(round: Round, deal: Deal) -> Text {
  pages = deal.loads(round)
  var rows = List<List<Text>>()
  for name in deal.short_applications(round) {
    kept_out = deal.candidates(round, pages, name, has_room: false)
    rows.push([
      name,
      "has {deal.reader_count(name)} of {deal.required.with_noun("reader", "readers")}",
      if kept_out.is_empty() { "" } else { "no room: {kept_out.join(", ")}" },
    ])
  }

  section("SHORT OF READERS", rows)
}

fn set_aside(filing: Filing, packets: Packets, noted: Set<Review>) -> Text {
  var rows = List<List<Text>>()
  for place, removal in filing.removals {
    has_notes = match removal {
      :review => noted.has(place.review())
      :stale => packets.is_note(place)
      :stray(_) => continue
    }

    rows.push([place.reader, place.path(), if has_notes { "has notes" } else { "" }])
  }

  section("From the packets to {aside_folder}/", rows)
}

fn strays(filing: Filing) -> Text {
  var rows = List<List<Text>>()
  for place, removal in filing.removals {
    :stray(edition) = removal else continue
    rows.push([place.reader, place.path(), "a copy of {edition.application}/{edition.document}"])
  }

  section("Renamed copies, to {aside_folder}/. Look beside them for marked ones, which stay", rows)
}

fn copies_section(title: Str, copies: [Delivery]) -> Text {
  var rows = List<List<Text>>()
  for delivery in copies { rows.push([delivery.review.reader, delivery.place().path()]) }
  section(title, rows)
}

fn second_copies(round: Round, copies: [Delivery]) -> Text {
  seconds = copies
    .filter(delivery => delivery.is_second_copy())
    .sorted_by(delivery => (delivery.review.application[..], delivery.name[..]))
  by_reader = round.readers.keys()
    .flat_map(reader => seconds.filter(delivery => delivery.review.reader == reader))
  copies_section("New versions, beside the readers' own files", by_reader)
}

fn blocked_copies(blocked: Set<Delivery>) -> Text {
  title = "NOT COPIED: rename what's in the way in the packet, and run `deal --apply`"
  copies_section(title, blocked.keys())
}

fn is_inside_any(path: Str, folders: Set<Text>) -> Bool {
  (parent, some(_)) = path.cut_last('/') else return false
  folders.has(parent) or is_inside_any(parent, folders)
}

// Lists each path once, unless it's inside another.
fn check_by_hand(paths: [Text]) -> Text {
  listed = Set.of(paths)
  var rows = List<List<Text>>()
  for path in listed.keys().sorted() {
    if not is_inside_any(path, listed) { rows.push(["{packets_folder}/{path}"]) }
  }

  section("CHECK BY HAND: these may hold a barred application", rows)
}

fn closing_line(copy_count: Int, is_applied: Bool) -> Text {
  copies = copy_count.with_noun("document", "documents")
  if is_applied { return "Applied. Copied {copies}.\n" }
  "This is a preview, with {copies} to copy. Add --apply to carry it out.\n"
}

fn reviews(round: Round, deal: Deal, noted: Set<Review>) -> Text {
  var rows = List<List<Text>>()
  for reader, _ in round.readers {
    for application in deal.packet(reader) {
      progress = if deal.has_finished(reader, application) {
        "finished"
      } else if noted.has(Review { reader, application }) {
        "has notes"
      } else {
        ""
      }

      rows.push([reader, application, page_count(round, application), progress])
    }
  }

  section("Reviews", rows, [:left, :left, :right])
}

fn overdue_removals(round: Round, deal: Deal) -> Text {
  claim if result.is_empty() {
    every reader, _ in round.readers {
      every application in deal.packet(reader) { round.allows(reader, application) }
    }
  }

  var rows = List<List<Text>>()
  for reader, _ in round.readers {
    invariant if rows.is_empty() {
      every done, _ in round.readers {
        _rest.has(done)
          or every application in deal.packet(done) { round.allows(done, application) }
      }
    }

    for application in deal.packet(reader) {
      reason = must_leave(round, deal, reader, application) else continue
      rows.push([reader, application, label(reason)])
    }
  }

  section("MUST LEAVE THE PACKETS: run `deal --apply`", rows)
}

fn overloads(round: Round, deal: Deal) -> Text {
  var rows = List<List<Text>>()
  for name, reader in round.readers {
    if reader.limit is some(limit) and deal.overloads(round, name) {
      rows.push([name, "has {deal.load(round, name).with_noun("page", "pages")}, limit {limit}"])
    }
  }

  section("OVER THEIR LIMIT: run `deal --apply`", rows)
}

fn overdue_filing(filing: Filing) -> Text {
  if filing.is_empty() { "" } else { "THE PACKETS' FILES ARE OUT OF DATE: run `deal --apply`\n" }
}
