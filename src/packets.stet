// What the packets hold. Each part does one job with it.
part packets/notes, packets/filing, packets/deliveries, packets/hand_checks, packets/handouts

import file_trees
import ./deal { Deal, Review }
import ./round { Round }
import ./sharing { Digest, Library, empty_digest }

// One version of a document. A file in a packet that isn't a known edition is the reader's work.
pub data Edition { application: Text, document: Text, digest: Digest }

// `path` starts at the review's folder.
pub data PacketFile { review: Review, path: Text }

// The files in a review's folder, by path. A link or a special file has no digest. If the folder
// itself is a link, that's its one file, with the path "".
pub type Files = Map<Text, Digest?>

// `path` starts at the top of the reader's packet.
pub data Place { reader: Text, path: Text }

// What the packets hold now, and every edition that may have been put in them.
pub data Packets {
  folders: Map<Review, Files>,
  subfolders: Set<PacketFile> = Set(),     // the folders inside those
  elsewhere: Map<Place, Digest?> = Map(),  // the files outside the applications' folders
  extras: List<Place> = [],                // all at the top of a packet but applications' folders
  unknown_packets: List<Text> = [],        // the folders in packets/ that are no reader's
  editions: Set<Edition>,
  handouts: Handouts = Map(),  // as the last run recorded them
}

fn PacketFile.place(self) -> Place {
  Place { reader: @review.reader, path: "{@review.application}/{@path}" }
}

// The folders on the way down from the top of the packet, and then the file itself.
fn Place.names(self) -> List<Text> { @path.split('/').map(name => "{name}") }

pub fn current_editions(library: Library) -> Set<Edition> {
  var editions = Set<Edition>()
  for application, documents in library {
    for document, digest in documents.shared {
      editions.add(Edition { application, document, digest })
    }
  }

  editions
}

fn is_hidden(path: Str) -> Bool { path.starts_with(".") or path.contains("/.") }

fn Packets.has_file(self, file: PacketFile) -> Bool {
  @folders.get(file.review) is some(files) and files.has(file.path)
}

pub fn current_digest(usual: PacketFile, library: Library) -> Digest? {
  documents = try library.get(usual.review.application)
  documents.shared.get(usual.path)
}

fn Packets.files_in_folders(self) -> List<PacketFile> {
  claim every file: PacketFile { result.has(file) == @has_file(file) }

  @folders.keys()
    .flat_map(review => @folders[review].keys().map(path => PacketFile { review, path }))
}
