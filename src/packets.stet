// Works out the filing that makes the packets on disk match a deal. It goes by what's really in
// them, so a run that was interrupted is finished by the next.
import file_trees
import ./deal { Deal, Review }
import ./round { Round }
import ./sharing { Digest, Library, empty_digest }

// One version of a document. A file in a packet that isn't a known edition is the reader's work.
pub data Edition { application: Text, document: Text, digest: Digest }

// `path` starts at the review's folder.
pub data PacketFile { review: Review, path: Text }

// The files in a review's folder, by path. A link or a special file has no digest. If the folder
// itself is a link, that's its one file, with the path "".
pub type Files = Map<Text, Digest?>

// `path` starts at the top of the reader's packet.
pub data Place { reader: Text, path: Text }

// What a file was when its reader was given it, which it no longer shows once they write on it. It
// has no digest if the copy may not have been made.
pub data Handout { document: Text, digest: Digest? = none }

pub type Handouts = Map<PacketFile, Handout>

// What the packets hold now, and every edition that may have been put in them.
pub data Packets {
  folders: Map<Review, Files>,
  subfolders: Set<PacketFile> = Set(),     // the folders inside those
  elsewhere: Map<Place, Digest?> = Map(),  // the files outside the applications' folders
  extras: List<Place> = [],                // all at the top of a packet but applications' folders
  unknown_packets: List<Text> = [],        // the folders in packets/ that are no reader's
  editions: Set<Edition>,
  handouts: Handouts = Map(),  // as the last run recorded them
}

// An exact copy, under another name, of a document that its reader may not see.
pub data Stray { place: Place, edition: Edition }

// A copy to make. The file has the document's name, unless another file keeps that.
pub data Delivery { document: Text, file: PacketFile }

pub data Filing {
  folders_out: List<Review>,
  strays_out: List<Stray> = [],
  files_out: List<PacketFile>,
  copies: List<Delivery>,
}

fn PacketFile.place(self) -> Place {
  Place { reader: @review.reader, path: "{@review.application}/{@path}" }
}

// The folders on the way down from the top of the packet, and then the file itself.
fn Place.names(self) -> List<Text> { @path.split('/').map(name => "{name}") }

pub fn Filing.is_empty(self) -> Bool {
  @folders_out.is_empty()
    and @strays_out.is_empty()
    and @files_out.is_empty()
    and @copies.is_empty()
}

// The files that leave one by one, and not with their folder.
fn Filing.vacated(self) -> Set<Place> {
  Set.of(@strays_out.map(stray => stray.place) + @files_out.map(file => file.place()))
}

pub fn current_editions(library: Library) -> Set<Edition> {
  var editions = Set<Edition>()
  for application, documents in library {
    for document, digest in documents.shared {
      editions.add(Edition { application, document, digest })
    }
  }

  editions
}

// The document that a file stands for. It's the one that has its name, unless it's a second copy.
fn Packets.document_of(self, file: PacketFile) -> Text {
  @handouts.get(file)?.document else file.path
}

spec fn Packets.is_clean_copy(self, file: PacketFile) -> Bool {
  @folders.get(file.review) is some(files)
    and files.get(file.path) is some(some(digest))
    and @editions.has(Edition {
      application: file.review.application,
      document: @document_of(file),
      digest,
    })
}

spec fn Packets.shows_writing(self, review: Review) -> Bool {
  @folders.get(review) is some(files) and any path, _ in files {
    not path.starts_with(".")
      and not path.contains("/.")
      and not @is_clean_copy(PacketFile { review, path })
  }
}

// Whether the reader has added a file or written on a document. Hidden files don't count, since
// file browsers leave them.
pub fn Packets.has_notes(self, review: Review) -> Bool {
  claim result == @shows_writing(review)

  files = @folders.get(review) else return false
  files.any((path, _) => @is_note(PacketFile { review, path }))
}

pub fn Packets.is_note(self, file: PacketFile) -> Bool {
  not is_hidden(file.path) and @is_readers_work(file)
}

pub fn Packets.noted_reviews(self) -> Set<Review> {
  claim every review: Review { result.has(review) == @shows_writing(review) }

  Set.of(@folders.keys().filter(review => @has_notes(review)))
}

fn is_hidden(path: Str) -> Bool { path.starts_with(".") or path.contains("/.") }

fn Packets.has_file(self, file: PacketFile) -> Bool {
  @folders.get(file.review) is some(files) and files.has(file.path)
}

fn Packets.is_readers_work(self, file: PacketFile) -> Bool {
  digest = @folders[file.review][file.path] else return true
  not @editions.has(Edition {
    application: file.review.application,
    document: @document_of(file),
    digest,
  })
}

// A clean copy shows what its reader was given. For any other file, there's only the record.
pub fn Packets.handout(self, file: PacketFile) -> Handout? {
  claim if result is some(found) {
    @has_file(file)
      and (@handouts.get(file) == found
        or (@is_clean_copy(file)
          and found
            == Handout { document: @document_of(file), digest: @folders[file.review][file.path] }))
  }

  files = try @folders.get(file.review)
  digest = try files.get(file.path)
  if @is_readers_work(file) { return @handouts.get(file) }
  Handout { document: @document_of(file), digest }
}

pub fn current_digest(usual: PacketFile, library: Library) -> Digest? {
  documents = try library.get(usual.review.application)
  documents.shared.get(usual.path)
}

// Some file in the same folder is this document's current version, or was until it was written on.
spec fn Packets.has_current(self, usual: PacketFile, library: Library) -> Bool {
  current_digest(usual, library) is some(digest) and any file: PacketFile {
    file.review == usual.review and @handout(file) == Handout { document: usual.path, digest }
  }
}

pub spec fn Packets.are_up_to_date(self, deal: Deal, library: Library) -> Bool {
  every usual: PacketFile {
    if belongs_in_packet(usual.review, usual.path, deal, library) { @has_current(usual, library) }
  }
}

// How many editions there are, by application and document.
fn edition_counts(editions: Set<Edition>) -> Map<(Text, Text), Int> {
  var counts = Map<(Text, Text), Int>()
  for edition in editions { counts.increment((edition.application, edition.document)) }
  counts
}

// For a round that was saved with no handouts. If a document has had several editions, nobody can
// tell which one a reader wrote on.
pub fn presumed_handouts(deal: Deal, editions: Set<Edition>) -> Handouts {
  counts = edition_counts(editions)
  var handouts: Handouts = Map()
  for edition in editions {
    Edition { application, document, digest } = edition
    panel = deal.panels.get(application) else continue
    if counts[(application, document)] > 1 { continue }

    for reader, _ in panel {
      file = PacketFile { review: Review { reader, application }, path: document }
      handouts[file] = Handout { document, digest }
    }
  }

  handouts
}

fn Packets.files_in_folders(self) -> List<PacketFile> {
  claim every file: PacketFile { result.has(file) == @has_file(file) }

  @folders.keys()
    .flat_map(review => @folders[review].keys().map(path => PacketFile { review, path }))
}

fn Packets.files_in_held_folders(self, deal: Deal) -> List<PacketFile> {
  @files_in_folders().filter(file => deal.holds(file.review.reader, file.review.application))
}

// The files, in the folders that stay, that stand for a document, past or present.
fn Packets.handed_out_files(self, deal: Deal) -> List<PacketFile> {
  counts = edition_counts(@editions)
  @files_in_held_folders(deal)
    .filter(file => counts.has((file.review.application, @document_of(file))))
}

// A run that's killed as it copies leaves a hidden file, with some or all of the document.
fn Packets.is_half_written(self, file: PacketFile, library: Library) -> Bool {
  name = file.path.cut_last('/').1 else file.path
  file_trees.is_unfinished(name)
    and not is_shared(file.review.application, @document_of(file), library)
}

fn is_shared(application: Str, document: Str, library: Library) -> Bool {
  library.get(application) is some(documents) and documents.shared.has(document)
}

// A document leaves if it's no longer shared, or if it's an unmarked copy of an older edition.
fn Packets.is_stale(self, file: PacketFile, library: Library) -> Bool {
  documents = library.get(file.review.application) else return true
  current = documents.shared.get(@document_of(file)) else return true
  @folders[file.review][file.path] != current and not @is_readers_work(file)
}

fn may_see(round: Round, library: Library, reader: Str, edition: Edition) -> Bool {
  round.allows(reader, edition.application)
    and is_shared(edition.application, edition.document, library)
}

// These contents have been shared, and only from applications that the reader may not read.
spec fn Packets.is_barred(self, round: Round, reader: Str, digest: Digest) -> Bool {
  digest != empty_digest
    and (any edition in @editions { edition.digest == digest })
    and every edition in @editions {
      if edition.digest == digest { not round.allows(reader, edition.application) }
    }
}

// The edition that has these contents, unless the reader may see one that does, as they may when
// every application has the same form.
fn Packets.off_limits(
  self,
  round: Round,
  library: Library,
  reader: Str,
  digest: Digest,
) -> Edition? {
  claim if @is_barred(round, reader, digest) { result is not none }
  claim if result is some(edition) {
    @editions.has(edition)
      and edition.digest == digest
      and not may_see(round, library, reader, edition)
  }

  if digest == empty_digest { return none }

  var found: Edition? = none
  for edition in @editions {
    if edition.digest != digest { continue }
    if may_see(round, library, reader, edition) { return none }
    found = edition
  }

  found
}

// The files that stay and aren't clean copies, so that only their contents can show what they are.
fn Packets.readers_files(self, deal: Deal) -> Map<Place, Digest> {
  var found = Map<Place, Digest>()
  for place, digest in @elsewhere { found[place] = digest else continue }

  for file in @files_in_held_folders(deal) {
    digest = @folders[file.review][file.path] else continue
    if @is_readers_work(file) { found[file.place()] = digest }
  }

  found
}

fn Packets.strays(self, round: Round, library: Library, files: Map<Place, Digest>) -> List<Stray> {
  claim every place, digest in files {
    if @is_barred(round, place.reader, digest) {
      any stray in result { stray.place == place }
    }
  }

  // A stray is an unchanged copy, so it has none of its reader's writing.
  claim every stray in result {
    files.get(stray.place) == stray.edition.digest and @editions.has(stray.edition)
  }

  var found = List<Stray>()
  for place, digest in files {
    edition = @off_limits(round, library, place.reader, digest) else continue
    found.push(Stray { place, edition })
  }

  found
}

spec fn belongs_in_packet(review: Review, document: Str, deal: Deal, library: Library) -> Bool {
  deal.holds(review.reader, review.application)
    and library.get(review.application) is some(documents)
    and documents.shared.has(document)
}

fn wanted_files(deal: Deal, library: Library) -> List<PacketFile> {
  claim every file: PacketFile {
    result.has(file) == belongs_in_packet(file.review, file.path, deal, library)
  }

  var wanted = List<PacketFile>()
  for application, documents in library {
    invariant every file: PacketFile {
      wanted.has(file)
        == (belongs_in_packet(file.review, file.path, deal, library)
          and not _rest.has(file.review.application))
    }

    panel = deal.panels.get(application) else continue
    paths = documents.shared.keys()
    wanted += panel.keys().flat_map(reader => paths.map(path => PacketFile {
      review: Review { reader, application },
      path,
    }))
  }

  wanted
}

// The first is `letters/mayor (new).txt`, and the next `letters/mayor (new 2).txt`.
fn second_name(document: Str, number: Int) -> Text {
  label = if number == 1 { "(new)" } else { "(new {number})" }
  (stem, some(extension)) = document.cut_last('.') else return "{document} {label}"
  is_extension = not (stem.is_empty() or stem.ends_with("/") or extension.has('/'))
  if is_extension { "{stem} {label}.{extension}" } else { "{document} {label}" }
}

fn Packets.free_place_beside(self, taken: PacketFile, library: Library) -> PacketFile {
  claim result.review == taken.review and not @has_file(result)

  var number = 1
  loop {
    file = PacketFile { review: taken.review, path: second_name(taken.path, number) }
    if not (@has_file(file) or @subfolders.has(file) or has_shared_name(file, library)) {
      return file
    }

    number += 1
  }
}

fn has_shared_name(file: PacketFile, library: Library) -> Bool {
  is_shared(file.review.application, file.path, library)
}

// Where this file would be if it had its document's name.
fn Packets.usual_place(self, file: PacketFile) -> PacketFile {
  PacketFile { review: file.review, path: @document_of(file) }
}

// The usual places of the documents whose current version stays in the folder, clean or marked.
fn Packets.already_given(
  self,
  deal: Deal,
  library: Library,
  leaving: Set<PacketFile>,
) -> Set<PacketFile> {
  claim every usual in result { @has_current(usual, library) }

  var given = Set<PacketFile>()
  for file in @files_in_held_folders(deal) {
    usual = @usual_place(file)
    digest = current_digest(usual, library) else continue
    if @handout(file) == Handout { document: usual.path, digest } and not leaving.has(file) {
      given.add(usual)
    }
  }

  given
}

// A document takes its own name whenever that's free. Otherwise it goes beside the file that has
// it, unless the reader already has the current version, clean or marked.
fn Packets.deliveries(
  self,
  deal: Deal,
  library: Library,
  leaving: Set<PacketFile>,
) -> List<Delivery> {
  claim every delivery in result {
    belongs_in_packet(delivery.file.review, delivery.document, deal, library)
  }

  claim if result.is_empty() { @are_up_to_date(deal, library) }

  given = @already_given(deal, library, leaving)
  old_second_copies = leaving.filter(file => not has_shared_name(file, library)).keys()
  reusable = Map.of(old_second_copies, file => (@usual_place(file), file))

  files = wanted_files(deal, library)
  var deliveries = List<Delivery>()
  for at, wanted in files {
    invariant if deliveries.is_empty() {
      every done in files[..at] { given.has(done) }
    }

    if not @has_file(wanted) or leaving.has(wanted) {
      deliveries.push(Delivery { document: wanted.path, file: wanted })
    } else if not given.has(wanted) {
      file = reusable.get(wanted) else @free_place_beside(wanted, library)
      deliveries.push(Delivery { document: wanted.path, file })
    }
  }

  deliveries
}

pub fn Packets.filing_for(self, round: Round, deal: Deal, library: Library) -> Filing {
  claim every delivery in result.copies {
    belongs_in_packet(delivery.file.review, delivery.document, deal, library)
  }

  claim if result.is_empty() { @are_up_to_date(deal, library) }
  claim every review, _ in @folders {
    result.folders_out.has(review) == not deal.holds(review.reader, review.application)
  }

  // Apart from strays, a shared document only leaves a folder that stays if it's a clean copy.
  claim every file in result.files_out {
    if belongs_in_packet(file.review, @document_of(file), deal, library) { @is_clean_copy(file) }
  }

  strays_out = @strays(round, library, @readers_files(deal))
  vacated = Set.of(strays_out.map(stray => stray.place))
  stale = Set.of(@handed_out_files(deal).filter(file => @is_stale(file, library)))
  leaving = @files_in_held_folders(deal)
    .filter(file => stale.has(file) or @is_half_written(file, library) or vacated.has(file.place()))
  Filing {
    folders_out: @folders.keys()
      .filter(review => not deal.holds(review.reader, review.application)),
    strays_out,
    files_out: leaving.filter(file => not vacated.has(file.place())),
    copies: @deliveries(deal, library, Set.of(leaving)),
  }
}

// It isn't hidden, and a folder that holds it, below the top level, has a barred application's
// name.
spec fn Place.shows_in_barred_folder(self, round: Round) -> Bool {
  not is_hidden(@path)
    and any depth in 1..@names().size - 1 { round.bars(@reader, @names()[depth]) }
}

// No folder that's named for a barred application, at any depth, has a reader's own visible file.
pub spec fn Packets.have_no_barred_work(self, round: Round) -> Bool {
  (every review, _ in @folders { not round.bars(review.reader, review.application) })
    and @have_no_nested_barred_work(round)
}

spec fn Packets.have_no_nested_barred_work(self, round: Round) -> Bool {
  (every place, _ in @elsewhere { not place.shows_in_barred_folder(round) })
    and every file: PacketFile {
      if @has_file(file) and not @is_clean_copy(file) {
        not file.place().shows_in_barred_folder(round)
      }
    }
}

// The outermost folder that holds this file, below the top level, and is named for a barred
// application. It's a path in packets/.
fn Place.barred_folder(self, round: Round) -> Text? {
  claim if @shows_in_barred_folder(round) { result is not none }

  names = @names()
  for depth in 1..names.size - 1 {
    if round.bars(@reader, names[depth]) { return "{@reader}/{names[..depth + 1].join("/")}" }
  }

  none
}

// The files that stay, other than unchanged documents in their own places.
fn Packets.staying_work(self, filing: Filing) -> List<Place> {
  claim if filing.is_empty() {
    (every place, _ in @elsewhere { result.has(place) }) and every file: PacketFile {
      if @has_file(file) and not @is_clean_copy(file) { result.has(file.place()) }
    }
  }

  folders_out = Set.of(filing.folders_out)
  vacated = filing.vacated()
  in_folders =
    @files_in_folders().filter(file => not folders_out.has(file.review) and @is_readers_work(file))
  prove if filing.is_empty() { folders_out.is_empty() and vacated.is_empty() }
  prove every file: PacketFile {
    if filing.is_empty() and @has_file(file) and not @is_clean_copy(file) { in_folders.has(file) }
  }

  (in_folders.map(file => file.place()) + @elsewhere.keys()).filter(place => not vacated.has(place))
}

// The folders, below the top level, in which visible work stays under a barred application's name.
pub fn Packets.barred_folders(self, round: Round, filing: Filing) -> List<Text> {
  claim if filing.is_empty() and result.is_empty() { @have_no_nested_barred_work(round) }

  visible = @staying_work(filing).filter(place => not is_hidden(place.path))
  visible.filter_map(place => place.barred_folder(round))
}

// Where these readers may have kept an application that can't be traced, as paths in packets/.
pub fn Packets.hiding_places(self, readers: [Text], filing: Filing) -> List<Text> {
  if readers.is_empty() { return [] }

  leaving = Set.of(
    filing.strays_out.map(stray => stray.place)
      + filing.folders_out.map(review => Place { reader: review.reader, path: review.application })
  )
  staying = @extras.filter(place => readers.has(place.reader) and not leaving.has(place))
  paths = staying.map(place => "{place.reader}/{place.path}") + @unknown_packets
  paths.filter(path => not is_hidden(path))
}

fn Packets.found_handouts(self) -> Handouts {
  claim every file, handout in result { @handout(file) == handout }

  var handouts: Handouts = Map()
  for review, files in @folders {
    for path, _ in files {
      file = PacketFile { review, path }
      handouts[file] = @handout(file) else continue
    }
  }

  handouts
}

// The record to save before the filing, which may stop anywhere. It already knows each second copy
// by name, but doesn't say that any copy has been made.
pub fn Packets.handouts_during(self, filing: Filing) -> Handouts {
  claim every file, handout in result { handout.digest is none or @handout(file) == handout }

  var handouts = @found_handouts()
  for delivery in filing.copies {
    // A file that has yet to leave goes on standing for its own document.
    document = @handout(delivery.file)?.document else delivery.document
    handouts[delivery.file] = Handout { document }
  }

  handouts
}

// The record once the filing is done, apart from the copies that were `blocked`.
pub fn Packets.handouts_after(
  self,
  filing: Filing,
  blocked: Set<Delivery>,
  library: Library,
) -> Handouts {
  claim every file, handout in result {
    @handout(file) == handout or any delivery in filing.copies {
      delivery == Delivery { document: handout.document, file }
        and not blocked.has(delivery)
        and handout.digest == current_digest(PacketFile { ..file, path: handout.document }, library)
    }
  }

  folders_out = Set.of(filing.folders_out)
  vacated = filing.vacated()
  var handouts = @found_handouts()
  handouts.retain((file, _) => not folders_out.has(file.review) and not vacated.has(file.place()))
  for delivery in filing.copies {
    if blocked.has(delivery) { continue }

    digest = library[delivery.file.review.application].shared[delivery.document]
    handouts[delivery.file] = Handout { document: delivery.document, digest }
  }

  handouts
}
