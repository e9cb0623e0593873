// Works out the filing that makes the packets on disk match a deal. It goes by what's really in
// them, so a run that was interrupted is finished by the next.
part of packets

// Why something goes to set-aside/.
pub type Removal =
  | review          // the folder of a review that its reader doesn't hold, with all that's in it
  | stray(Edition)  // an exact copy, under another name, of a document that its reader may not see
  | stale           // a copy that's out of date, no longer shared or half written

// The removals are made in order, and then the copies.
pub data Filing { removals: Map<Place, Removal>, copies: List<Delivery> }

pub fn Filing.is_empty(self) -> Bool { @removals.is_empty() and @copies.is_empty() }

// Whether what's here leaves the packet, by itself or with its review's folder.
fn Filing.takes_away(self, place: Place) -> Bool {
  @removals.has(place) or @removals.has(Place { reader: place.reader, top: place.top })
}

pub fn Packets.filing_for(self, round: Round, deal: Deal, library: Library) -> Filing {
  claim every delivery in result.copies {
    belongs_in_packet(delivery.review, delivery.document, deal, library)
  }

  claim if result.is_empty() { @are_up_to_date(deal, library) }
  claim every place, _ in @items {
    if @is_review_folder(place) {
      result.removals.has(place) == not deal.holds(place.reader, place.top)
    }
  }

  claim every place, removal in result.removals {
    if removal is :review { @is_review_folder(place) }
  }

  // Apart from strays, a shared document only leaves a folder that stays if it's a clean copy.
  claim every file, removal in result.removals {
    if removal is :stale
        and @document_of(file) is some(document)
        and belongs_in_packet(file.review(), document, deal, library) {
      @is_clean_copy(file)
    }
  }

  var removals = Map<Place, Removal>()
  for place, _ in @items {
    if @is_review_folder(place) and not deal.holds(place.reader, place.top) {
      removals[place] = :review
    }
  }

  held = @files_in_held_folders(deal)
  for file, edition in @strays(round, library, @readers_files(held)) {
    removals[file] = :stray(edition)
  }

  for file in @stale_files(held, library) {
    if not removals.has(file) { removals[file] = :stale }
  }

  copies = @deliveries(deal, library, held, Set.of(held.filter(file => removals.has(file))))
  Filing { removals, copies }
}

fn Packets.files_in_held_folders(self, deal: Deal) -> List<Place> {
  claim every file in result { @is_inside_review(file) }

  @items.keys().filter(place => {
    @is_inside_review(place) and @has_file(place) and deal.holds(place.reader, place.top)
  })
}

// Only a file that stands for a document, past or present, can be outdated.
fn Packets.stale_files(self, held: [Place], library: Library) -> List<Place> {
  claim every file in result { held.has(file) }
  claim every file in result {
    if @document_of(file) is some(document) and is_shared(file.top, document, library) {
      @is_clean_copy(file)
    }
  }

  counts = edition_counts(@editions)
  held.filter(file => {
    is_document = @document_of(file) is some(document) and counts.has((file.top, document))
    (is_document and @is_outdated(file, library)) or @is_half_written(file, library)
  })
}

// A document leaves if it's no longer shared, or if it's an unmarked copy of an older edition.
fn Packets.is_outdated(self, file: Place, library: Library) -> Bool {
  current = current_digest(@usual_place(file), library) else return true
  @items[file] != :file(current) and @edition_at(file) is not none
}

// A run that's killed as it copies leaves a hidden file, with some or all of the document.
fn Packets.is_half_written(self, file: Place, library: Library) -> Bool {
  path = file.below else return false
  file_trees.is_unfinished(path.cut_last('/').1 else path)
    and not has_shared_name(@usual_place(file), library)
}

fn is_shared(application: Str, document: Str, library: Library) -> Bool {
  library.get(application) is some(documents) and documents.shared.has(document)
}

fn may_see(round: Round, library: Library, reader: Str, edition: Edition) -> Bool {
  round.allows(reader, edition.application)
    and is_shared(edition.application, edition.document, library)
}

// These contents have been shared, and only from applications that the reader may not read.
spec fn Packets.is_barred(self, round: Round, reader: Str, digest: Digest) -> Bool {
  digest != empty_digest
    and (any edition in @editions { edition.digest == digest })
    and every edition in @editions {
      if edition.digest == digest { not round.allows(reader, edition.application) }
    }
}

// The edition that has these contents, unless the reader may see one that does, as they may when
// every application has the same form.
fn Packets.off_limits(
  self,
  round: Round,
  library: Library,
  reader: Str,
  digest: Digest,
) -> Edition? {
  claim if @is_barred(round, reader, digest) { result is not none }
  claim if result is some(edition) {
    @editions.has(edition)
      and edition.digest == digest
      and not may_see(round, library, reader, edition)
  }

  if digest == empty_digest { return none }

  var found: Edition? = none
  for edition in @editions {
    if edition.digest != digest { continue }
    if may_see(round, library, reader, edition) { return none }
    found = edition
  }

  found
}

// The files that stay and aren't clean copies, so that only their contents can show what they are.
fn Packets.readers_files(self, held: [Place]) -> Map<Place, Digest> {
  claim every place, digest in result { @items.get(place) == :file(digest) }

  var found = Map<Place, Digest>()
  for place, item in @items {
    if item is :file(digest) and not @is_inside_review(place) { found[place] = digest }
  }

  for file in held {
    if @is_readers_work(file) and @items[file] is :file(digest) { found[file] = digest }
  }

  found
}

fn Packets.strays(
  self,
  round: Round,
  library: Library,
  files: Map<Place, Digest>,
) -> Map<Place, Edition> {
  claim every place, digest in files {
    if @is_barred(round, place.reader, digest) { result.has(place) }
  }

  // A stray is an unchanged copy, so it has none of its reader's writing.
  claim every place, edition in result {
    files.get(place) == edition.digest and @editions.has(edition)
  }

  var found = Map<Place, Edition>()
  for place, digest in files {
    found[place] = @off_limits(round, library, place.reader, digest) else continue
  }

  found
}
