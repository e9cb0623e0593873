// Records which version of a document each file was, as that no longer shows once it's written on.
part of packets

// What a file was when its reader was given it, which it no longer shows once they write on it. It
// has no digest if the copy may not have been made.
pub data Handout { document: Text, digest: Digest? = none }

pub type Handouts = Map<PacketFile, Handout>

// A clean copy shows what its reader was given. For any other file, there's only the record.
pub fn Packets.handout(self, file: PacketFile) -> Handout? {
  claim if result is some(found) {
    @has_file(file)
      and (@handouts.get(file) == found
        or (@is_clean_copy(file)
          and found
            == Handout { document: @document_of(file), digest: @folders[file.review][file.path] }))
  }

  files = try @folders.get(file.review)
  digest = try files.get(file.path)
  if @is_readers_work(file) { return @handouts.get(file) }
  Handout { document: @document_of(file), digest }
}

// Some file in the same folder is this document's current version, or was until it was written on.
spec fn Packets.has_current(self, usual: PacketFile, library: Library) -> Bool {
  current_digest(usual, library) is some(digest) and any file: PacketFile {
    file.review == usual.review and @handout(file) == Handout { document: usual.path, digest }
  }
}

pub spec fn Packets.are_up_to_date(self, deal: Deal, library: Library) -> Bool {
  every usual: PacketFile {
    if belongs_in_packet(usual.review, usual.path, deal, library) { @has_current(usual, library) }
  }
}

// How many editions there are, by application and document.
fn edition_counts(editions: Set<Edition>) -> Map<(Text, Text), Int> {
  var counts = Map<(Text, Text), Int>()
  for edition in editions { counts.increment((edition.application, edition.document)) }
  counts
}

// For a round that was saved with no handouts. If a document has had several editions, nobody can
// tell which one a reader wrote on.
pub fn presumed_handouts(deal: Deal, editions: Set<Edition>) -> Handouts {
  counts = edition_counts(editions)
  var handouts: Handouts = Map()
  for edition in editions {
    Edition { application, document, digest } = edition
    panel = deal.panels.get(application) else continue
    if counts[(application, document)] > 1 { continue }

    for reader, _ in panel {
      file = PacketFile { review: Review { reader, application }, path: document }
      handouts[file] = Handout { document, digest }
    }
  }

  handouts
}

fn Packets.found_handouts(self) -> Handouts {
  claim every file, handout in result { @handout(file) == handout }

  var handouts: Handouts = Map()
  for review, files in @folders {
    for path, _ in files {
      file = PacketFile { review, path }
      handouts[file] = @handout(file) else continue
    }
  }

  handouts
}

// The record to save before the filing, which may stop anywhere. It already knows each second copy
// by name, but doesn't say that any copy has been made.
pub fn Packets.handouts_during(self, filing: Filing) -> Handouts {
  claim every file, handout in result { handout.digest is none or @handout(file) == handout }

  var handouts = @found_handouts()
  for delivery in filing.copies {
    // A file that has yet to leave goes on standing for its own document.
    document = @handout(delivery.file)?.document else delivery.document
    handouts[delivery.file] = Handout { document }
  }

  handouts
}

// The record once the filing is done, apart from the copies that were `blocked`.
pub fn Packets.handouts_after(
  self,
  filing: Filing,
  blocked: Set<Delivery>,
  library: Library,
) -> Handouts {
  claim every file, handout in result {
    @handout(file) == handout or any delivery in filing.copies {
      delivery == Delivery { document: handout.document, file }
        and not blocked.has(delivery)
        and handout.digest == current_digest(PacketFile { ..file, path: handout.document }, library)
    }
  }

  folders_out = Set.of(filing.folders_out)
  vacated = filing.vacated()
  var handouts = @found_handouts()
  handouts.retain((file, _) => not folders_out.has(file.review) and not vacated.has(file.place()))
  for delivery in filing.copies {
    if blocked.has(delivery) { continue }

    digest = library[delivery.file.review.application].shared[delivery.document]
    handouts[delivery.file] = Handout { document: delivery.document, digest }
  }

  handouts
}
