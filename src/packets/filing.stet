// Works out the filing that makes the packets on disk match a deal. It goes by what's really in
// them, so a run that was interrupted is finished by the next.
part of packets

// An exact copy, under another name, of a document that its reader may not see.
pub data Stray { place: Place, edition: Edition }

// A copy to make. The file has the document's name, unless another file keeps that.
pub data Delivery { document: Text, file: PacketFile }

pub data Filing {
  folders_out: List<Review>,
  strays_out: List<Stray> = [],
  files_out: List<PacketFile>,
  copies: List<Delivery>,
}

pub fn Filing.is_empty(self) -> Bool {
  @folders_out.is_empty()
    and @strays_out.is_empty()
    and @files_out.is_empty()
    and @copies.is_empty()
}

// The files that leave one by one, and not with their folder.
fn Filing.vacated(self) -> Set<Place> {
  Set.of(@strays_out.map(stray => stray.place) + @files_out.map(file => file.place()))
}

pub fn Packets.filing_for(self, round: Round, deal: Deal, library: Library) -> Filing {
  claim every delivery in result.copies {
    belongs_in_packet(delivery.file.review, delivery.document, deal, library)
  }

  claim if result.is_empty() { @are_up_to_date(deal, library) }
  claim every review, _ in @folders {
    result.folders_out.has(review) == not deal.holds(review.reader, review.application)
  }

  // Apart from strays, a shared document only leaves a folder that stays if it's a clean copy.
  claim every file in result.files_out {
    if belongs_in_packet(file.review, @document_of(file), deal, library) { @is_clean_copy(file) }
  }

  strays_out = @strays(round, library, @readers_files(deal))
  vacated = Set.of(strays_out.map(stray => stray.place))
  stale = Set.of(@handed_out_files(deal).filter(file => @is_stale(file, library)))
  leaving = @files_in_held_folders(deal)
    .filter(file => stale.has(file) or @is_half_written(file, library) or vacated.has(file.place()))
  Filing {
    folders_out: @folders.keys()
      .filter(review => not deal.holds(review.reader, review.application)),
    strays_out,
    files_out: leaving.filter(file => not vacated.has(file.place())),
    copies: @deliveries(deal, library, Set.of(leaving)),
  }
}

fn Packets.files_in_held_folders(self, deal: Deal) -> List<PacketFile> {
  @files_in_folders().filter(file => deal.holds(file.review.reader, file.review.application))
}

// The files, in the folders that stay, that stand for a document, past or present.
fn Packets.handed_out_files(self, deal: Deal) -> List<PacketFile> {
  counts = edition_counts(@editions)
  @files_in_held_folders(deal)
    .filter(file => counts.has((file.review.application, @document_of(file))))
}

// A run that's killed as it copies leaves a hidden file, with some or all of the document.
fn Packets.is_half_written(self, file: PacketFile, library: Library) -> Bool {
  name = file.path.cut_last('/').1 else file.path
  file_trees.is_unfinished(name)
    and not is_shared(file.review.application, @document_of(file), library)
}

fn is_shared(application: Str, document: Str, library: Library) -> Bool {
  library.get(application) is some(documents) and documents.shared.has(document)
}

// A document leaves if it's no longer shared, or if it's an unmarked copy of an older edition.
fn Packets.is_stale(self, file: PacketFile, library: Library) -> Bool {
  documents = library.get(file.review.application) else return true
  current = documents.shared.get(@document_of(file)) else return true
  @folders[file.review][file.path] != current and not @is_readers_work(file)
}

fn may_see(round: Round, library: Library, reader: Str, edition: Edition) -> Bool {
  round.allows(reader, edition.application)
    and is_shared(edition.application, edition.document, library)
}

// These contents have been shared, and only from applications that the reader may not read.
spec fn Packets.is_barred(self, round: Round, reader: Str, digest: Digest) -> Bool {
  digest != empty_digest
    and (any edition in @editions { edition.digest == digest })
    and every edition in @editions {
      if edition.digest == digest { not round.allows(reader, edition.application) }
    }
}

// The edition that has these contents, unless the reader may see one that does, as they may when
// every application has the same form.
fn Packets.off_limits(
  self,
  round: Round,
  library: Library,
  reader: Str,
  digest: Digest,
) -> Edition? {
  claim if @is_barred(round, reader, digest) { result is not none }
  claim if result is some(edition) {
    @editions.has(edition)
      and edition.digest == digest
      and not may_see(round, library, reader, edition)
  }

  if digest == empty_digest { return none }

  var found: Edition? = none
  for edition in @editions {
    if edition.digest != digest { continue }
    if may_see(round, library, reader, edition) { return none }
    found = edition
  }

  found
}

// The files that stay and aren't clean copies, so that only their contents can show what they are.
fn Packets.readers_files(self, deal: Deal) -> Map<Place, Digest> {
  var found = Map<Place, Digest>()
  for place, digest in @elsewhere { found[place] = digest else continue }

  for file in @files_in_held_folders(deal) {
    digest = @folders[file.review][file.path] else continue
    if @is_readers_work(file) { found[file.place()] = digest }
  }

  found
}

fn Packets.strays(self, round: Round, library: Library, files: Map<Place, Digest>) -> List<Stray> {
  claim every place, digest in files {
    if @is_barred(round, place.reader, digest) {
      any stray in result { stray.place == place }
    }
  }

  // A stray is an unchanged copy, so it has none of its reader's writing.
  claim every stray in result {
    files.get(stray.place) == stray.edition.digest and @editions.has(stray.edition)
  }

  var found = List<Stray>()
  for place, digest in files {
    edition = @off_limits(round, library, place.reader, digest) else continue
    found.push(Stray { place, edition })
  }

  found
}
