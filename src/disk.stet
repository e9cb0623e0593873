// Reads and writes a round's folder.
import codec
import io
import sha256
import ./lists
import ./refusal { Refusal }
import ./round { Round }
import ./sharing { Digest, Documents, Library, ShareList, share_file }

const applications_folder = "applications"

pub fn read_round(folder: io.Folder) -> Round {
  lists.parse_round(folder.read_text(lists.applications_file), folder.read_text(lists.readers_file))
}

pub fn read_library(folder: io.Folder, round: Round) -> Library {
  // An application that was left off the list would otherwise go unread, and nobody would be told.
  for entry in folder.list(applications_folder) {
    is_application = entry.stat.kind is :folder | :link and not entry.name.starts_with(".")
    if is_application and not round.applications.has(entry.name) {
      fail Refusal("{applications_folder}/{entry.name} isn't listed in {lists.applications_file}")
    }
  }

  share_list = ShareList.parse(folder.read_text(share_file))
  Map.of(round.applications.keys(), name => (name, read_documents(folder, name, share_list)))
}

fn read_documents(folder: io.Folder, application: Str, share_list: ShareList) -> Documents {
  top = "{applications_folder}/{application}"
  var documents = Documents {}
  for entry in folder.walk(top, _ => true) {
    if entry.stat.kind is :folder { continue }

    if not share_list.shares(entry.name) {
      documents.withheld.push(entry.name)
    } else if entry.stat.kind is :file {
      documents.shared[entry.name] = digest_of(folder, "{top}/{entry.name}")
    } else {
      fail Refusal("{top}/{entry.name} can't be shared, as it's a link or a special file")
    }
  }

  if documents.shared.is_empty() {
    fail Refusal("{top} has no document that {share_file} lists")
  }

  documents
}

fn digest_of(folder: io.Folder, path: Str) -> Digest {
  var hash = sha256.Sha256.new()
  folder.open(path).read_with(chunk => hash.add(chunk))
  codec.hex(hash.digest())
}
