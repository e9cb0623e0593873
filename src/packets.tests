import codec
import sha256
import ./deal { Panel, Progress }
import ./round { Application, Reader }
import ./sharing { Documents }

const adas_review = Review { reader: "Ada", application: "choir" }
const adas_folder = Place { reader: "Ada", top: "choir" }

// Cy has a conflict with the choir.
fn round() -> Round {
  Round {
    applications: Map.of(
      ["choir", "pantry"],
      name => ("{name}", Application { pages: 10, parties: [[name]] }),
    ),
    readers: Map.of_pairs([
      ("Ada", Reader {}),
      ("Ben", Reader {}),
      ("Cy", Reader { connections: ["choir"] }),
    ]),
  }
}

fn dealt_to(reader: Str) -> Deal {
  var panel: Panel = Map()
  panel[reader] = Progress.unfinished
  Deal { panels: Map.of_pairs([("choir", panel)]) }
}

// The proposal has been revised, and the bank's letter was once shared by mistake.
fn library() -> Library {
  Map.of_pairs([
    ("choir", Documents { shared: Map.of_pairs([("proposal", "new")]), withheld: ["bank"] }),
  ])
}

fn ada_has(files: [(Str, Str)]) -> Packets {
  var editions = current_editions(library())
  editions.add(Edition { application: "choir", document: "proposal", digest: "old" })
  editions.add(Edition { application: "choir", document: "bank", digest: "secret" })

  var packets = Packets(editions)
  packets.items[adas_folder] = :folder
  for (name, digest) in files {
    packets.items[Place.inside(adas_review, name)] = :file(digest)
  }

  packets
}

// Returns the documents that leave Ada's folder, and those that are copied in.
fn refiled(files: [(Str, Str)]) -> (List<Text>, List<Text>) {
  filing = ada_has(files).filing_for(round(), dealt_to("Ada"), library())
  expect filing.removals.all((_, removal) => removal is :stale)
  leaving = filing.removals.keys().filter_map(file => file.below)
  (leaving, filing.copies.map(delivery => delivery.name))
}

test "only a missing document is copied" {
  expect refiled([]) == ([], ["proposal"])
  expect refiled([("proposal", "new"), ("notes", "mine")]) == ([], [])
}

test "an old edition is replaced unless the reader has written on it" {
  expect refiled([("proposal", "old")]) == (["proposal"], ["proposal"])
  expect refiled([("proposal", "marked")]) == ([], ["proposal (new)"])
}

test "a second copy keeps its document's folder and extension" {
  expect second_name("letters/mayor.v2.txt", 1) == "letters/mayor.v2 (new).txt"
  expect second_name("part.1/README", 2) == "part.1/README (new 2)"
  expect second_name(".form", 1) == ".form (new)"
  expect second_name("letters/.form", 10) == "letters/.form (new 10)"
}

test "a document that's no longer shared leaves, marked or not" {
  expect refiled([("proposal", "new"), ("bank", each("secret", "marked"))]) == (["bank"], [])
}

test "a transfer takes out the whole folder, and the next reader gets clean copies" {
  filing = ada_has([("proposal", "marked")]).filing_for(round(), dealt_to("Ben"), library())
  bens_review = Review { reader: "Ben", application: "choir" }
  expect filing == Filing {
    removals: Map.of_pairs([(adas_folder, Removal.review)]),
    copies: [Delivery { review: bens_review, document: "proposal", name: "proposal" }],
  }
}

test "notes are added files and marked documents, but not hidden files or old editions" {
  expect ada_has([each(("notes", "mine"), ("proposal", "marked"))]).noted_reviews().has(adas_review)
  expect not ada_has([("proposal", "old"), ("letters/.DS_Store", "x")])
    .noted_reviews()
    .has(adas_review)
}

test "a form that's in every application, or an empty file, isn't taken for a barred document" {
  empty = codec.hex(sha256.sha256(""))
  documents: Library = Map.of_pairs([
    (
      "choir",
      Documents {
        shared: Map.of_pairs([("proposal", "songs"), ("form", "blank"), ("extra", empty)]),
      },
    ),
    ("pantry", Documents { shared: Map.of_pairs([("form", "blank")]) }),
  ])
  files: List<(Text, Digest)> = [("a", "songs"), ("b", "blank"), ("c", empty), ("d", "mine")]
  var packets = Packets(current_editions(documents))
  for (top, digest) in files { packets.items[Place { reader: "Cy", top }] = :file(digest) }

  proposal = Edition { application: "choir", document: "proposal", digest: "songs" }
  expect packets.filing_for(round(), Deal {}, documents).removals
    == Map.of_pairs([(Place { reader: "Cy", top: "a" }, Removal.stray(proposal))])
}

test "a link in place of a review's folder counts as notes, but a file there doesn't" {
  item: Item = each(:link, :file("mine"), :unreadable_file)
  var packets = ada_has([])
  packets.items[adas_folder] = item
  expect packets.noted_reviews().has(adas_review) == (item is :link)
  expect packets.filing_for(round(), dealt_to("Ben"), library()).takes_away(adas_folder)
    == (item is :link)
}

test "a filing takes away what's in a folder that leaves, and nothing beside it" {
  filing = ada_has([("notes", "mine")]).filing_for(round(), dealt_to("Ben"), library())
  expect filing.takes_away(Place.at("Ada", each("choir", "choir/notes")))
  expect not filing.takes_away(Place.at("Ada", each("choir done/notes", "done/choir")))
}
