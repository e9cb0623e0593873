// What the packets hold. Each part does one job with it.
part packets/notes, packets/filing, packets/deliveries, packets/hand_checks, packets/handouts

import file_trees
import ./deal { Deal, Review }
import ./round { Round }
import ./sharing { Digest, Library, empty_digest }

// One version of a document. A file in a packet that isn't a known edition is the reader's work.
pub data Edition { application: Text, document: Text, digest: Digest }

// Where something is in a reader's packet.
pub data Place {
  reader: Text,
  top: Text,            // its first name, which in a review's folder is the application's
  below: Text? = none,  // the rest of its path, unless it's at the top of the packet
}

pub type Item =
  | file(Digest)
  | link
  | unreadable_file  // a private or special one
  | folder
  | unreadable_folder

// What the packets hold now, and every edition that may have been put in them.
pub data Packets {
  items: Map<Place, Item> = Map(),
  editions: Set<Edition>,
  applications: Set<Text>,           // those of the editions, past or present
  handouts: Handouts = Map(),        // as the last run recorded them
  unknown_packets: List<Text> = [],  // the folders in packets/ that are no reader's, and go unread
}

pub fn Packets.new(take editions: Set<Edition>) -> Packets {
  applications = Set.of(editions.map(edition => edition.application))
  Packets { editions, applications }
}

// `path` starts at the top of the packet.
pub fn Place.at(reader: Str, path: Str) -> Place {
  (top, below) = path.cut('/')
  Place { reader, top, below }
}

// `path` starts at the review's folder.
pub fn Place.inside(review: Review, path: Text) -> Place {
  Place { reader: review.reader, top: review.application, below: path }
}

// The review that has its folder here, if `top` is an application's name.
pub fn Place.review(self) -> Review { Review { reader: @reader, application: @top } }

// It starts at the top of the packet.
pub fn Place.path(self) -> Text {
  if @below is some(rest) { "{@top}/{rest}" } else { @top }
}

fn is_hidden(path: Str) -> Bool { path.starts_with(".") or path.contains("/.") }

// A link counts as a file, and so does a folder that can't be read, since it may hold anything.
fn Packets.has_file(self, place: Place) -> Bool {
  @items.get(place) is some(item) and item is not :folder
}

// That's a folder that has an application's name, or a link in place of one.
pub fn Packets.is_review_folder(self, place: Place) -> Bool {
  place.below is none
    and @applications.has(place.top)
    and @items.get(place) is some(:folder | :link)
}

fn Packets.is_inside_review(self, place: Place) -> Bool {
  place.below is not none and @applications.has(place.top)
}

pub fn current_editions(library: Library) -> Set<Edition> {
  var editions = Set<Edition>()
  for application, documents in library {
    for document, digest in documents.shared {
      editions.add(Edition { application, document, digest })
    }
  }

  editions
}

// The current version of the shared document that has this place's name.
pub fn current_digest(usual: Place, library: Library) -> Digest? {
  documents = try library.get(usual.top)
  documents.shared.get(try usual.below)
}
