// Works out the filing that makes the packets on disk match a deal. It goes by what's really in
// them, so a run that was interrupted is finished by the next.
import file_trees
import ./deal { Deal, Review }
import ./round { Round }
import ./sharing { Digest, Library }

// One version of a document. A file in a packet that isn't a known edition is the reader's work.
pub data Edition { application: Text, document: Text, digest: Digest }

// `path` starts at the review's folder.
pub data PacketFile { review: Review, path: Text }

// The files in a review's folder, by path. A link or a special file has no digest. If the folder
// itself is a link, that's its one file, with the path "".
pub type Files = Map<Text, Digest?>

// `path` starts at the top of the reader's packet.
pub data Place { reader: Text, path: Text }

// What the packets hold now, and every edition that may have been put in them.
pub data Packets {
  folders: Map<Review, Files>,
  elsewhere: Map<Place, Digest> = Map(),  // the files outside the applications' folders
  editions: Set<Edition>,
}

// An exact copy, under another name, of a document that its reader may not see.
pub data Stray { place: Place, edition: Edition }

pub data Filing {
  folders_out: List<Review>,
  strays_out: List<Stray> = [],
  files_out: List<PacketFile>,
  copies: List<PacketFile>,
}

// All empty files are alike, so none shows where it came from.
const empty_digest = "e3b0c44298fc1c149afbf4c8996fb92427ae41e4649b934ca495991b7852b855"

fn PacketFile.place(self) -> Place {
  Place { reader: @review.reader, path: "{@review.application}/{@path}" }
}

pub fn Filing.is_empty(self) -> Bool {
  @folders_out.is_empty()
    and @strays_out.is_empty()
    and @files_out.is_empty()
    and @copies.is_empty()
}

pub fn current_editions(library: Library) -> Set<Edition> {
  var editions = Set<Edition>()
  for application, documents in library {
    for document, digest in documents.shared {
      editions.add(Edition { application, document, digest })
    }
  }

  editions
}

spec fn Packets.is_clean_copy(self, file: PacketFile) -> Bool {
  @folders.get(file.review) is some(files)
    and files.get(file.path) is some(some(digest))
    and @editions.has(Edition { application: file.review.application, document: file.path, digest })
}

spec fn Packets.shows_writing(self, review: Review) -> Bool {
  @folders.get(review) is some(files) and any path, _ in files {
    not path.starts_with(".")
      and not path.contains("/.")
      and not @is_clean_copy(PacketFile { review, path })
  }
}

// Whether the reader has added a file or written on a document. Hidden files don't count, since
// file browsers leave them.
pub fn Packets.has_notes(self, review: Review) -> Bool {
  claim result == @shows_writing(review)

  files = @folders.get(review) else return false
  files.any((path, _) => @is_note(PacketFile { review, path }))
}

pub fn Packets.is_note(self, file: PacketFile) -> Bool {
  not is_hidden(file.path) and @is_readers_work(file)
}

pub fn Packets.started_reviews(self) -> Set<Review> {
  claim every review: Review { result.has(review) == @shows_writing(review) }

  Set.of(@folders.keys().filter(review => @has_notes(review)))
}

fn is_hidden(path: Str) -> Bool { path.starts_with(".") or path.contains("/.") }

fn Packets.has_file(self, file: PacketFile) -> Bool {
  @folders.get(file.review) is some(files) and files.has(file.path)
}

fn Packets.is_readers_work(self, file: PacketFile) -> Bool {
  digest = @folders[file.review][file.path] else return true
  not @editions.has(Edition { application: file.review.application, document: file.path, digest })
}

// How many editions there are, by application and document.
fn edition_counts(editions: Set<Edition>) -> Map<(Text, Text), Int> {
  var counts = Map<(Text, Text), Int>()
  for edition in editions { counts.increment((edition.application, edition.document)) }
  counts
}

fn Packets.files_in_held_folders(self, deal: Deal) -> List<PacketFile> {
  var found = List<PacketFile>()
  for review, files in @folders {
    if not deal.holds(review.reader, review.application) { continue }

    for path, _ in files { found.push(PacketFile { review, path }) }
  }

  found
}

// The files, in the folders that stay, that have the name of a document, past or present.
fn Packets.handed_out_files(self, deal: Deal) -> List<PacketFile> {
  counts = edition_counts(@editions)
  @files_in_held_folders(deal).filter(file => counts.has((file.review.application, file.path)))
}

// A run that's killed as it copies leaves a hidden file, with some or all of the document.
fn is_half_written(file: PacketFile, library: Library) -> Bool {
  name = file.path.cut_last('/').1 else file.path
  file_trees.is_unfinished(name) and not is_shared(file.review.application, file.path, library)
}

fn is_shared(application: Str, document: Str, library: Library) -> Bool {
  library.get(application) is some(documents) and documents.shared.has(document)
}

// A document leaves if it's no longer shared, or if it's an unmarked copy of an older edition.
fn Packets.is_stale(self, file: PacketFile, library: Library) -> Bool {
  documents = library.get(file.review.application) else return true
  current = documents.shared.get(file.path) else return true
  @folders[file.review][file.path] != current and not @is_readers_work(file)
}

// A reader's files that keep out a document which they may not have seen, as it has been revised or
// is being shared for the first time. `earlier` holds the editions from before this run.
pub fn Packets.marked_and_revised(
  self,
  deal: Deal,
  library: Library,
  earlier: Set<Edition>,
) -> List<PacketFile> {
  counts = edition_counts(@editions)
  earlier_counts = edition_counts(earlier)
  @handed_out_files(deal).filter(file => {
    name = (file.review.application, file.path)
    may_be_unseen = counts[name] > 1 or not earlier_counts.has(name)
    may_be_unseen and @is_readers_work(file) and not @is_stale(file, library)
  })
}

fn may_see(round: Round, library: Library, reader: Str, edition: Edition) -> Bool {
  round.allows(reader, edition.application)
    and is_shared(edition.application, edition.document, library)
}

// These contents have been shared, and only from applications that the reader may not read.
spec fn Packets.is_barred(self, round: Round, reader: Str, digest: Digest) -> Bool {
  digest != empty_digest
    and (any edition in @editions { edition.digest == digest })
    and every edition in @editions {
      if edition.digest == digest { not round.allows(reader, edition.application) }
    }
}

// The edition that has these contents, unless the reader may see one that does, as they may when
// every application has the same form.
fn Packets.off_limits(
  self,
  round: Round,
  library: Library,
  reader: Str,
  digest: Digest,
) -> Edition? {
  claim if @is_barred(round, reader, digest) { result is not none }
  claim if result is some(edition) {
    @editions.has(edition)
      and edition.digest == digest
      and not may_see(round, library, reader, edition)
  }

  if digest == empty_digest { return none }

  var found: Edition? = none
  for edition in @editions {
    if edition.digest != digest { continue }
    if may_see(round, library, reader, edition) { return none }
    found = edition
  }

  found
}

// The files that stay and aren't clean copies, so that only their contents can show what they are.
fn Packets.readers_files(self, deal: Deal) -> Map<Place, Digest> {
  var found = copy @elsewhere
  for file in @files_in_held_folders(deal) {
    digest = @folders[file.review][file.path] else continue
    if @is_readers_work(file) { found[file.place()] = digest }
  }

  found
}

fn Packets.strays(self, round: Round, library: Library, files: Map<Place, Digest>) -> List<Stray> {
  claim every place, digest in files {
    if @is_barred(round, place.reader, digest) {
      any stray in result { stray.place == place }
    }
  }

  // A stray is an unchanged copy, so it has none of its reader's writing.
  claim every stray in result {
    files.get(stray.place) == stray.edition.digest and @editions.has(stray.edition)
  }

  var found = List<Stray>()
  for place, digest in files {
    edition = @off_limits(round, library, place.reader, digest) else continue
    found.push(Stray { place, edition })
  }

  found
}

pub spec fn belongs_in_packet(file: PacketFile, deal: Deal, library: Library) -> Bool {
  deal.holds(file.review.reader, file.review.application)
    and library.get(file.review.application) is some(documents)
    and documents.shared.has(file.path)
}

fn wanted_files(deal: Deal, library: Library) -> List<PacketFile> {
  claim every file in result { belongs_in_packet(file, deal, library) }

  var wanted = List<PacketFile>()
  for application, documents in library {
    panel = deal.panels.get(application) else continue
    for reader, _ in panel {
      for document, _ in documents.shared {
        wanted.push(PacketFile { review: Review { reader, application }, path: document })
      }
    }
  }

  wanted
}

pub fn Packets.filing_for(self, round: Round, deal: Deal, library: Library) -> Filing {
  claim every file in result.copies { belongs_in_packet(file, deal, library) }
  claim every review, _ in @folders {
    result.folders_out.has(review) == not deal.holds(review.reader, review.application)
  }

  // Apart from strays, only a clean copy leaves a folder that stays from under a shared name.
  claim every file in result.files_out {
    if belongs_in_packet(file, deal, library) { @is_clean_copy(file) }
  }

  strays_out = @strays(round, library, @readers_files(deal))
  vacated = Set.of(strays_out.map(stray => stray.place))
  stale = Set.of(@handed_out_files(deal).filter(file => @is_stale(file, library)))
  Filing {
    folders_out: @folders.keys()
      .filter(review => not deal.holds(review.reader, review.application)),
    strays_out,
    files_out: @files_in_held_folders(deal)
      .filter(file => stale.has(file) or is_half_written(file, library))
      .filter(file => not vacated.has(file.place())),
    copies: wanted_files(deal, library)
      .filter(file => not @has_file(file) or @is_stale(file, library) or vacated.has(file.place())),
  }
}
