// The half of the filing that decides what to copy in, and under which name.
part of packets

spec fn belongs_in_packet(review: Review, document: Str, deal: Deal, library: Library) -> Bool {
  deal.holds(review.reader, review.application)
    and library.get(review.application) is some(documents)
    and documents.shared.has(document)
}

fn wanted_files(deal: Deal, library: Library) -> List<PacketFile> {
  claim every file: PacketFile {
    result.has(file) == belongs_in_packet(file.review, file.path, deal, library)
  }

  var wanted = List<PacketFile>()
  for application, documents in library {
    invariant every file: PacketFile {
      wanted.has(file)
        == (belongs_in_packet(file.review, file.path, deal, library)
          and not _rest.has(file.review.application))
    }

    panel = deal.panels.get(application) else continue
    paths = documents.shared.keys()
    wanted += panel.keys().flat_map(reader => paths.map(path => PacketFile {
      review: Review { reader, application },
      path,
    }))
  }

  wanted
}

// The first is `letters/mayor (new).txt`, and the next `letters/mayor (new 2).txt`.
fn second_name(document: Str, number: Int) -> Text {
  label = if number == 1 { "(new)" } else { "(new {number})" }
  (stem, some(extension)) = document.cut_last('.') else return "{document} {label}"
  is_extension = not (stem.is_empty() or stem.ends_with("/") or extension.has('/'))
  if is_extension { "{stem} {label}.{extension}" } else { "{document} {label}" }
}

fn Packets.free_place_beside(self, taken: PacketFile, library: Library) -> PacketFile {
  claim result.review == taken.review and not @has_file(result)

  var number = 1
  loop {
    file = PacketFile { review: taken.review, path: second_name(taken.path, number) }
    if not (@has_file(file) or @subfolders.has(file) or has_shared_name(file, library)) {
      return file
    }

    number += 1
  }
}

fn has_shared_name(file: PacketFile, library: Library) -> Bool {
  is_shared(file.review.application, file.path, library)
}

// Where this file would be if it had its document's name.
fn Packets.usual_place(self, file: PacketFile) -> PacketFile {
  PacketFile { review: file.review, path: @document_of(file) }
}

// The usual places of the documents whose current version stays in the folder, clean or marked.
fn Packets.already_given(
  self,
  deal: Deal,
  library: Library,
  leaving: Set<PacketFile>,
) -> Set<PacketFile> {
  claim every usual in result { @has_current(usual, library) }

  var given = Set<PacketFile>()
  for file in @files_in_held_folders(deal) {
    usual = @usual_place(file)
    digest = current_digest(usual, library) else continue
    if @handout(file) == Handout { document: usual.path, digest } and not leaving.has(file) {
      given.add(usual)
    }
  }

  given
}

// A document takes its own name whenever that's free. Otherwise it goes beside the file that has
// it, unless the reader already has the current version, clean or marked.
fn Packets.deliveries(
  self,
  deal: Deal,
  library: Library,
  leaving: Set<PacketFile>,
) -> List<Delivery> {
  claim every delivery in result {
    belongs_in_packet(delivery.file.review, delivery.document, deal, library)
  }

  claim if result.is_empty() { @are_up_to_date(deal, library) }

  given = @already_given(deal, library, leaving)
  old_second_copies = leaving.filter(file => not has_shared_name(file, library)).keys()
  reusable = Map.of(old_second_copies, file => (@usual_place(file), file))

  files = wanted_files(deal, library)
  var deliveries = List<Delivery>()
  for at, wanted in files {
    invariant if deliveries.is_empty() {
      every done in files[..at] { given.has(done) }
    }

    if not @has_file(wanted) or leaving.has(wanted) {
      deliveries.push(Delivery { document: wanted.path, file: wanted })
    } else if not given.has(wanted) {
      file = reusable.get(wanted) else @free_place_beside(wanted, library)
      deliveries.push(Delivery { document: wanted.path, file })
    }
  }

  deliveries
}
