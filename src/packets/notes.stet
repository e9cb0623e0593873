// Tells a reader's own work from the copies that they were given.
part of packets

// The document that a file stands for. It's the one that has its name, unless it's a second copy.
fn Packets.document_of(self, file: Place) -> Text? { @handouts.get(file)?.document else file.below }

spec fn Packets.is_clean_copy(self, file: Place) -> Bool {
  @items.get(file) is some(:file(digest))
    and @document_of(file) is some(document)
    and @editions.has(Edition { application: file.top, document, digest })
}

// The edition that this is an unchanged copy of, under the name that it was given.
fn Packets.edition_at(self, place: Place) -> Edition? {
  some(:file(digest)) = @items.get(place) else return none
  edition = Edition { application: place.top, document: try @document_of(place), digest }
  if @editions.has(edition) { edition } else { none }
}

fn Packets.is_readers_work(self, place: Place) -> Bool {
  @edition_at(place) is none and @has_file(place)
}

spec fn Packets.shows_writing(self, review: Review) -> Bool {
  any place, item in @items {
    place.review() == review
      and @applications.has(review.application)
      and (item is :link or (place.below is not none and item is not :folder))
      and not place.path().starts_with(".")
      and not place.path().contains("/.")
      and not @is_clean_copy(place)
  }
}

// Whether the reader has added this file to a review, or written on it. Hidden files don't count,
// since file browsers leave them, but a link in place of the review's folder does.
pub fn Packets.is_note(self, place: Place) -> Bool {
  (@is_inside_review(place) or @is_review_folder(place))
    and @is_readers_work(place)
    and not is_hidden(place.path())
}

// The reviews that have notes.
pub fn Packets.noted_reviews(self) -> Set<Review> {
  claim every review: Review { result.has(review) == @shows_writing(review) }

  var noted = Set<Review>()
  for place, _ in @items {
    if @is_note(place) { noted.add(place.review()) }
  }

  noted
}
