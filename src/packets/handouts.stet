// Records which version of a document each file was, as that no longer shows once it's written on.
part of packets

// What a file was when its reader was given it, which it no longer shows once they write on it. It
// has no digest if the copy may not have been made.
pub data Handout { document: Text, digest: Digest? = none }

pub type Handouts = Map<Place, Handout>

// How deal.json spells a place inside a review's folder.
pub data SavedPlace { review: Review, path: Text }

pub type SavedHandouts = Map<SavedPlace, Handout>

pub fn restored_handouts(saved: SavedHandouts) -> Handouts {
  var handouts: Handouts = Map()
  for given, handout in saved { handouts[Place.inside(given.review, given.path)] = handout }
  handouts
}

pub fn saved_handouts(handouts: Handouts) -> SavedHandouts {
  claim every given, handout in result {
    handouts.get(Place.inside(given.review, given.path)) == handout
  }

  var saved: SavedHandouts = Map()
  for file, handout in handouts {
    path = file.below else panic("copies are only made inside a review's folder")
    saved[SavedPlace { review: file.review(), path }] = handout
  }

  saved
}

// A clean copy shows what its reader was given. For any other file, there's only the record.
pub fn Packets.handout(self, file: Place) -> Handout? {
  claim if result is some(found) {
    @has_file(file)
      and (@handouts.get(file) == found
        or (@is_clean_copy(file)
          and @document_of(file) == found.document
          and @items[file] is :file(digest)
          and found.digest == digest))
  }

  if @edition_at(file) is some(edition) {
    return Handout { document: edition.document, digest: edition.digest }
  }

  if @has_file(file) { @handouts.get(file) } else { none }
}

// Some file in the same folder is this document's current version, or was until it was written on.
spec fn Packets.has_current(self, usual: Place, library: Library) -> Bool {
  usual.below is some(document)
    and current_digest(usual, library) is some(digest)
    and any file: Place {
      file.review() == usual.review() and @handout(file) == Handout { document, digest }
    }
}

pub spec fn Packets.are_up_to_date(self, deal: Deal, library: Library) -> Bool {
  every review: Review {
    every document: Text {
      if belongs_in_packet(review, document, deal, library) {
        @has_current(Place.inside(review, document), library)
      }
    }
  }
}

// How many editions there are, by application and document.
fn edition_counts(editions: Set<Edition>) -> Map<(Text, Text), Int> {
  var counts = Map<(Text, Text), Int>()
  for edition in editions { counts.increment((edition.application, edition.document)) }
  counts
}

// For a round that was saved with no handouts. If a document has had several editions, nobody can
// tell which one a reader wrote on.
pub fn presumed_handouts(deal: Deal, editions: Set<Edition>) -> Handouts {
  counts = edition_counts(editions)
  var handouts: Handouts = Map()
  for edition in editions {
    Edition { application, document, digest } = edition
    panel = deal.panels.get(application) else continue
    if counts[(application, document)] > 1 { continue }

    for reader, _ in panel {
      handouts[Place { reader, top: application, below: document }] = Handout { document, digest }
    }
  }

  handouts
}

fn Packets.found_handouts(self) -> Handouts {
  claim every file, handout in result { @handout(file) == handout }

  var handouts: Handouts = Map()
  for place, _ in @items { handouts[place] = @handout(place) else continue }
  handouts
}

// The record to save before the filing, which may stop anywhere. It already knows each second copy
// by name, but doesn't say that any copy has been made.
pub fn Packets.handouts_during(self, filing: Filing) -> Handouts {
  claim every file, handout in result { handout.digest is none or @handout(file) == handout }

  var handouts = @found_handouts()
  for delivery in filing.copies {
    // A file that has yet to leave goes on standing for its own document.
    document = @handout(delivery.place())?.document else delivery.document
    handouts[delivery.place()] = Handout { document }
  }

  handouts
}

// The record once the filing is done, apart from the copies that were `blocked`.
pub fn Packets.handouts_after(
  self,
  filing: Filing,
  blocked: Set<Delivery>,
  library: Library,
) -> Handouts {
  claim every file, handout in result {
    @handout(file) == handout or any delivery in filing.copies {
      delivery.place() == file
        and delivery.document == handout.document
        and not blocked.has(delivery)
        and handout.digest == current_digest(Place { ..file, below: handout.document }, library)
    }
  }

  var handouts = @found_handouts()
  handouts.retain((file, _) => not filing.takes_away(file))
  for delivery in filing.copies {
    if blocked.has(delivery) { continue }

    digest = library[delivery.review.application].shared[delivery.document]
    handouts[delivery.place()] = Handout { document: delivery.document, digest }
  }

  handouts
}
