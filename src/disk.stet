// Reads and writes a round's folder.
import codec
import io
import json { Json }
import sha256
import ./deal { Deal, Review }
import ./lists
import ./names
import ./packets {
  Delivery, Edition, Files, Filing, Handouts, PacketFile, Packets, Place, current_editions,
  presumed_handouts,
}
import ./refusal { Refusal }
import ./round { Round, applications_file, readers_file }
import ./sharing { Digest, Documents, Library, ShareList, share_file }

const applications_folder = "applications"
pub const packets_folder = "packets"
const ledger_file = "deal.json"
pub const aside_folder = "set-aside"

// All that's remembered from one run to the next.
pub data Ledger {
  deal: Deal,
  editions: Set<Edition>,
  handouts: Handouts? = none,     // Earlier releases didn't record them.
  newly_barred: List<Text> = [],  // those who lost a review to a conflict, until it's filed
}

Ledger is Json { is_saved = true }

pub fn read_round(folder: io.Folder) -> Round {
  lists.parse_round(folder.read_text(applications_file), folder.read_text(readers_file))
}

fn read_share_list(folder: io.Folder) -> ShareList { ShareList.parse(folder.read_text(share_file)) }

pub fn read_library(folder: io.Folder, round: Round) -> Library {
  claim if succeeds {
    last read_share_list returned list and every _, documents in result {
      every document, _ in documents.shared { list.shares(document) }
    }
  }

  // An application that was left off the list would otherwise go unread, and nobody would be told.
  for entry in folder.list(applications_folder) {
    is_application = entry.stat.kind is :folder | :link and not entry.name.starts_with(".")
    if is_application and not round.applications.has(entry.name) {
      fail Refusal("{applications_folder}/{entry.name} isn't listed in {applications_file}")
    }
  }

  share_list = read_share_list(folder)
  Map.of(round.applications.keys(), name => (name, read_documents(folder, name, share_list)))
}

fn read_documents(folder: io.Folder, application: Str, share_list: ShareList) -> Documents {
  claim if succeeds {
    every document, _ in result.shared { share_list.shares(document) }
  }

  top = "{applications_folder}/{application}"
  var documents = Documents {}
  for entry in folder.walk(top, _ => true) {
    if entry.stat.kind is :folder { continue }

    if not share_list.shares(entry.name) {
      documents.withheld.push(entry.name)
    } else if entry.stat.kind is :file {
      documents.shared[entry.name] = digest_of(folder, "{top}/{entry.name}")
    } else {
      fail Refusal("{top}/{entry.name} can't be shared, as it's a link or a special file")
    }
  }

  if documents.shared.is_empty() {
    fail Refusal("{top} has no document that {share_file} lists")
  }

  documents
}

fn digest_of(folder: io.Folder, path: Str) -> Digest {
  var hash = sha256.Sha256.new()
  folder.open(path).read_with(chunk => hash.add(chunk))
  codec.hex(hash.digest())
}

pub fn read_ledger(folder: io.Folder, round: Round) -> Ledger {
  claim if succeeds { names.lists_every_holder(round, result.deal) }
  claim if succeeds { names.respells_no_withdrawal(round, result.deal) }
  claim if succeeds { names.lists_nobody_twice(round, result.deal) }

  ledger = load_ledger(folder)
  names.check_readers(round, ledger.deal)
  ledger
}

fn load_ledger(folder: io.Folder) -> Ledger {
  saved = folder.read(ledger_file) catch io.Error { reason: :missing, .. } {
    // Starting over unasked would forget which reviews are finished.
    if folder.exists(packets_folder) and not folder.list_names(packets_folder).is_empty() {
      fail Refusal(
        "{ledger_file} is missing. Restore it, or move {packets_folder} away to start over"
      )
    }

    return Ledger { deal: Deal {}, editions: Set() }
  }

  json.decode_saved<Ledger>(saved) catch e { fail Refusal("{ledger_file} is damaged: {e}") }
}

pub fn save_ledger(folder: io.Folder, ledger: Ledger) {
  claim never uses files except [io.Folder.save]
  claim before io.Folder.save(path: replaced) { replaced == "deal.json" }

  folder.save(ledger_file, json.pretty(json.encode(ledger)) + "\n")
}

fn review_folder(review: Review) -> Text { "{packets_folder}/{review.reader}/{review.application}" }

// A review's folder is one that's named for an application, past or present.
pub fn read_packets(folder: io.Folder, round: Round, ledger: Ledger, library: Library) -> Packets {
  claim if succeeds {
    every edition in ledger.editions { result.editions.has(edition) }
  }

  editions = ledger.editions.union(current_editions(library))
  applications = Set.of(editions.map(edition => edition.application))
  var folders = Map<Review, Files>(), subfolders = Set<PacketFile>()
  var elsewhere = Map<Place, Digest?>(), extras = List<Place>()
  readers = Set.of(round.readers.keys() + ledger.deal.withdrawn)
  for reader in readers {
    entries = folder.list("{packets_folder}/{reader}") catch io.Error { reason: :missing, .. } {
      continue
    }

    for entry in entries {
      is_application = applications.has(entry.name)
      if not is_application or entry.stat.kind is not :folder {
        extras.push(Place { reader, path: entry.name })
      }

      if not is_application { continue }

      review = Review { reader, application: entry.name }
      if entry.stat.kind is :folder {
        folders[review] = read_files(folder, review, edit subfolders)
      }

      if entry.stat.kind is :link { folders[review] = Map.of_pairs([("", none)]) }
    }

    for path, digest in read_rest(folder, "{packets_folder}/{reader}", applications) {
      elsewhere[Place { reader, path }] = digest
    }
  }

  handouts = ledger.handouts else presumed_handouts(ledger.deal, ledger.editions)
  unknown_packets = packet_names(folder).filter(name => not readers.has(name))
  Packets { folders, subfolders, elsewhere, extras, unknown_packets, editions, handouts }
}

fn packet_names(folder: io.Folder) -> List<Text> {
  entries = folder.list(packets_folder) catch io.Error { reason: :missing, .. } { return [] }
  entries.filter(entry => entry.stat.kind is :folder).map(entry => entry.name)
}

// The rest of a packet is its reader's business, so what they keep private there, or remove as it's
// read, doesn't stop a run. A private file has no digest. A private folder may hold anything, and
// counts as holding one such file, whose name is empty.
fn read_rest(folder: io.Folder, packet: Str, applications: Set<Text>) -> Files {
  var files: Files = Map()
  entries = folder.walk(packet, below => not applications.has(below), on_failure: (below, e) => {
    if e.reason is not :denied { fail e }
    files["{below}/"] = none
  })

  for entry in entries {
    if entry.stat.kind is :folder { continue }

    files[entry.name] = none
    if entry.stat.kind is not :file { continue }

    digest = digest_of(folder, "{packet}/{entry.name}") catch io.Error {
      reason: :denied | :missing,
      ..,
    } {
      continue
    }

    files[entry.name] = digest
  }

  files
}

fn read_files(folder: io.Folder, review: Review, edit subfolders: Set<PacketFile>) -> Files {
  top = review_folder(review)
  var files: Files = Map()
  for entry in folder.walk(top, _ => true) {
    if entry.stat.kind is :folder {
      subfolders.add(PacketFile { review, path: entry.name })
      continue
    }

    files[entry.name] = if entry.stat.kind is :file {
      digest_of(folder, "{top}/{entry.name}")
    } else {
      none
    }
  }

  files
}

// Takes out before it copies in, so that a full disk can't leave a conflict in a packet. Returns
// the copies that something of a reader's was in the way of.
pub fn carry_out(folder: io.Folder, filing: Filing, library: Library) -> Set<Delivery> {
  claim if succeeds {
    every review in filing.folders_out {
      io.Folder.rename_new(from: review_folder(review)) returned _
    }
  }

  claim if succeeds {
    every delivery in filing.copies {
      result.has(delivery)
        or copy_in(document: delivery.document, file: delivery.file) returned true
    }
  }

  for review in filing.folders_out {
    folder.rename_new(review_folder(review), next_aside_name(folder, review))
  }

  for stray in filing.strays_out {
    review = Review { reader: stray.place.reader, application: stray.edition.application }
    set_file_aside(folder, review, "{packets_folder}/{review.reader}", stray.place.path)
  }

  for file in filing.files_out {
    set_file_aside(folder, file.review, review_folder(file.review), file.path)
  }

  var blocked = Set<Delivery>()
  for delivery in filing.copies {
    if not copy_in(folder, delivery.document, delivery.file, library) { blocked.add(delivery) }
  }

  // An interrupted run may have left changes that show, but that a power cut could still undo.
  for top in [aside_folder, packets_folder] {
    if folder.exists(top) { folder.sync_tree(top) }
  }

  blocked
}

fn set_file_aside(folder: io.Folder, review: Review, top: Str, path: Str) {
  target = "{next_aside_name(folder, review)}/{path}"
  make_parent(folder, target)
  folder.rename_new("{top}/{path}", target)
}

// Makes set-aside/READER/APPLICATION, and returns the path of the first number that's free in it.
fn next_aside_name(folder: io.Folder, review: Review) -> Text {
  parent = "{aside_folder}/{review.reader}/{review.application}"
  folder.make_folders(parent)
  var number = 1
  while folder.exists("{parent}/{number}") { number += 1 }
  "{parent}/{number}"
}

fn make_parent(folder: io.Folder, path: Str) { folder.make_folders(path.cut_last('/').0) }

// Returns false if the file's name is too long, or something else has it or that of a folder above
// it. Running again wouldn't help, so to fail would keep every later document from its reader.
fn copy_in(folder: io.Folder, document: Text, file: PacketFile, library: Library) -> Bool {
  // It writes just the bytes of that document, to that file in a folder of the same application.
  claim before io.Folder.save_new(path: to, data: written) {
    to == "packets/{file.review.reader}/{file.review.application}/{file.path}"
      and last io.Folder.read(path: from) returned original
      and from == "applications/{file.review.application}/{document}"
      and written == original
  }

  claim if succeeds and result { io.Folder.save_new returned _ }

  source = "{applications_folder}/{file.review.application}/{document}"
  contents = folder.read(source)

  // A copy that isn't in the ledger would later be mistaken for the reader's work.
  if codec.hex(sha256.sha256(contents)) != library[file.review.application].shared[document] {
    fail folder.error(source, :changed)
  }

  target = "{review_folder(file.review)}/{file.path}"
  {
    make_parent(folder, target)
    folder.save_new(target, contents)
  } catch io.Error { reason: :exists | :not_folder | :link | :invalid, .. } {
    return false
  }

  true
}
