// Reads and writes a round's folder.
import codec
import io
import json { Json }
import sha256
import ./deal { Deal }
import ./lists
import ./names
import ./packets {
  Delivery, Edition, Filing, Item, Packets, Place, Removal, SavedHandouts, current_editions,
  presumed_handouts, restored_handouts,
}
import ./refusal { Refusal }
import ./round { Round, applications_file, readers_file }
import ./sharing { Digest, Documents, Library, ShareList, share_file }

const applications_folder = "applications"
pub const packets_folder = "packets"
const ledger_file = "deal.json"
pub const aside_folder = "set-aside"

// All that's remembered from one run to the next.
pub data Ledger {
  deal: Deal,
  editions: Set<Edition>,
  handouts: SavedHandouts? = none,  // Earlier releases didn't record them.
  newly_barred: List<Text> = [],    // those who lost a review to a conflict, until it's filed
}

Ledger is Json { is_saved = true }

// All that a round's folder held when it was read.
pub data RoundFiles { round: Round, library: Library, ledger: Ledger, packets: Packets }

pub fn read_all(folder: io.Folder) -> RoundFiles {
  round = read_round(folder)
  library = read_library(folder, round)
  ledger = read_ledger(folder, round)
  packets = read_packets(folder, round, ledger, library)
  RoundFiles { round, library, ledger, packets }
}

pub fn read_round(folder: io.Folder) -> Round {
  lists.parse_round(folder.read_text(applications_file), folder.read_text(readers_file))
}

fn read_share_list(folder: io.Folder) -> ShareList { ShareList.parse(folder.read_text(share_file)) }

pub fn read_library(folder: io.Folder, round: Round) -> Library {
  claim if succeeds {
    last read_share_list returned list and every _, documents in result {
      every document, _ in documents.shared { list.shares(document) }
    }
  }

  // An application that was left off the list would otherwise go unread, and nobody would be told.
  for entry in folder.list(applications_folder) {
    is_application = entry.stat.kind is :folder | :link and not entry.name.starts_with(".")
    if is_application and not round.applications.has(entry.name) {
      fail Refusal("{applications_folder}/{entry.name} isn't listed in {applications_file}")
    }
  }

  share_list = read_share_list(folder)
  Map.of(round.applications.keys(), name => (name, read_documents(folder, name, share_list)))
}

fn read_documents(folder: io.Folder, application: Str, share_list: ShareList) -> Documents {
  claim if succeeds {
    every document, _ in result.shared { share_list.shares(document) }
  }

  top = "{applications_folder}/{application}"
  var documents = Documents {}
  for entry in folder.walk(top, _ => true) {
    if entry.stat.kind is :folder { continue }

    if not share_list.shares(entry.name) {
      documents.withheld.push(entry.name)
    } else if entry.stat.kind is :file {
      documents.shared[entry.name] = digest_of(folder, "{top}/{entry.name}")
    } else {
      fail Refusal("{top}/{entry.name} can't be shared, as it's a link or a special file")
    }
  }

  if documents.shared.is_empty() {
    fail Refusal("{top} has no document that {share_file} lists")
  }

  documents
}

fn digest_of(folder: io.Folder, path: Str) -> Digest {
  var hash = sha256.Sha256.new()
  folder.open(path).read_with(chunk => hash.add(chunk))
  codec.hex(hash.digest())
}

pub fn read_ledger(folder: io.Folder, round: Round) -> Ledger {
  claim if succeeds { names.lists_every_holder(round, result.deal) }
  claim if succeeds { names.respells_no_withdrawal(round, result.deal) }
  claim if succeeds { names.lists_nobody_twice(round, result.deal) }

  ledger = load_ledger(folder)
  names.check_readers(round, ledger.deal)
  ledger
}

fn load_ledger(folder: io.Folder) -> Ledger {
  saved = folder.read(ledger_file) catch io.Error { reason: :missing, .. } {
    // Starting over unasked would forget which reviews are finished.
    if folder.exists(packets_folder) and not folder.list_names(packets_folder).is_empty() {
      fail Refusal(
        "{ledger_file} is missing. Restore it, or move {packets_folder} away to start over"
      )
    }

    return Ledger { deal: Deal {}, editions: Set() }
  }

  json.decode_saved<Ledger>(saved) catch e { fail Refusal("{ledger_file} is damaged: {e}") }
}

pub fn save_ledger(folder: io.Folder, ledger: Ledger) {
  claim never uses files except [io.Folder.save]
  claim before io.Folder.save(path: replaced) { replaced == "deal.json" }

  folder.save(ledger_file, json.pretty(json.encode(ledger)) + "\n")
}

fn path_of(place: Place) -> Text { "{packets_folder}/{place.reader}/{place.path()}" }

pub fn read_packets(folder: io.Folder, round: Round, ledger: Ledger, library: Library) -> Packets {
  claim if succeeds {
    every edition in ledger.editions { result.editions.has(edition) }
  }

  var packets = Packets(ledger.editions.union(current_editions(library)))
  readers = Set.of(round.readers.keys() + ledger.deal.withdrawn)
  for reader in readers {
    read_packet(folder, reader, packets.applications, edit packets.items)
  }

  packets.unknown_packets = packet_names(folder).filter(name => not readers.has(name))
  packets.handouts = if ledger.handouts is some(saved) {
    restored_handouts(saved)
  } else {
    presumed_handouts(ledger.deal, ledger.editions)
  }

  packets
}

fn packet_names(folder: io.Folder) -> List<Text> {
  entries = folder.list(packets_folder) catch io.Error { reason: :missing, .. } { return [] }
  entries.filter(entry => entry.stat.kind is :folder).map(entry => entry.name)
}

fn read_packet(
  folder: io.Folder,
  reader: Str,
  applications: Set<Text>,
  edit items: Map<Place, Item>,
) {
  entries = folder.list("{packets_folder}/{reader}") catch io.Error { reason: :missing, .. } {
    return
  }

  for top in entries.filter(entry => entry.stat.kind is :folder and applications.has(entry.name)) {
    path = "{packets_folder}/{reader}/{top.name}"
    for entry in folder.walk(path, _ => true) {
      items[Place { reader, top: top.name, below: entry.name }] = read_item(folder, path, entry)
    }
  }

  read_rest(folder, reader, applications, edit items)
}

// What isn't inside a review's folder is its reader's business, so what they keep private there, or
// remove as it's read, doesn't stop a run.
fn read_rest(
  folder: io.Folder,
  reader: Str,
  applications: Set<Text>,
  edit items: Map<Place, Item>,
) {
  packet = "{packets_folder}/{reader}"
  var private_folders = List<Text>()
  entries = folder.walk(packet, path => not applications.has(path), on_failure: (path, e) => {
    if e.reason is not :denied { fail e }
    private_folders.push(path)
  })

  for entry in entries {
    item = read_item(folder, packet, entry) catch io.Error { reason: :denied | :missing, .. } {
      Item.unreadable_file
    }

    items[Place.at(reader, entry.name)] = item
  }

  for path in private_folders { items[Place.at(reader, path)] = :unreadable_folder }
}

fn read_item(folder: io.Folder, parent: Str, entry: io.Entry) -> Item {
  match entry.stat.kind {
    :file => :file(digest_of(folder, "{parent}/{entry.name}"))
    :folder => :folder
    :link => :link
    else => :unreadable_file
  }
}

// Takes out before it copies in, so that a full disk can't leave a conflict in a packet. Returns
// the copies that something of a reader's was in the way of.
pub fn carry_out(folder: io.Folder, filing: Filing, library: Library) -> Set<Delivery> {
  claim if succeeds {
    every place, _ in filing.removals { io.Folder.rename_new(from: path_of(place)) returned _ }
  }

  claim if succeeds {
    every delivery in filing.copies {
      result.has(delivery) or copy_in(_, delivery, _) returned true
    }
  }

  for place, removal in filing.removals { set_aside(folder, place, removal) }

  var blocked = Set<Delivery>()
  for delivery in filing.copies {
    if not copy_in(folder, delivery, library) { blocked.add(delivery) }
  }

  // An interrupted run may have left changes that show, but that a power cut could still undo.
  for top in [aside_folder, packets_folder] {
    if folder.exists(top) { folder.sync_tree(top) }
  }

  blocked
}

// A stray is filed under the application that it's a copy from, and keeps its whole path.
fn set_aside(folder: io.Folder, place: Place, removal: Removal) {
  filed_as = match removal {
    :review | :stale => place
    :stray(edition) => Place { ..place, top: edition.application, below: place.path() }
  }

  var target = next_aside_name(folder, filed_as.reader, filed_as.top)
  if filed_as.below is some(path) {
    target += "/{path}"
    make_parent(folder, target)
  }

  folder.rename_new(path_of(place), target)
}

// Makes set-aside/READER/APPLICATION, and returns the path of the first number that's free in it.
fn next_aside_name(folder: io.Folder, reader: Str, application: Str) -> Text {
  parent = "{aside_folder}/{reader}/{application}"
  folder.make_folders(parent)
  var number = 1
  while folder.exists("{parent}/{number}") { number += 1 }
  "{parent}/{number}"
}

fn make_parent(folder: io.Folder, path: Str) { folder.make_folders(path.cut_last('/').0) }

// Returns false if the file's name is too long, or something else has it or that of a folder above
// it. Running again wouldn't help, so to fail would keep every later document from its reader.
fn copy_in(folder: io.Folder, delivery: Delivery, library: Library) -> Bool {
  // It writes just the bytes of that document, to that file in a folder of the same application.
  claim before io.Folder.save_new(path: to, data: written) {
    to == "packets/{delivery.review.reader}/{delivery.review.application}/{delivery.name}"
      and last io.Folder.read(path: from) returned original
      and from == "applications/{delivery.review.application}/{delivery.document}"
      and written == original
  }

  claim if succeeds and result { io.Folder.save_new returned _ }

  source = "{applications_folder}/{delivery.review.application}/{delivery.document}"
  contents = folder.read(source)

  // A copy that isn't in the ledger would later be mistaken for the reader's work.
  if codec.hex(sha256.sha256(contents))
      != library[delivery.review.application].shared[delivery.document] {
    fail folder.error(source, :changed)
  }

  target = path_of(delivery.place())
  {
    make_parent(folder, target)
    folder.save_new(target, contents)
  } catch io.Error { reason: :exists | :not_folder | :link | :invalid, .. } {
    return false
  }

  true
}
