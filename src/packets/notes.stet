// Tells a reader's own work from the copies that they were given.
part of packets

// The document that a file stands for. It's the one that has its name, unless it's a second copy.
fn Packets.document_of(self, file: PacketFile) -> Text {
  @handouts.get(file)?.document else file.path
}

spec fn Packets.is_clean_copy(self, file: PacketFile) -> Bool {
  @folders.get(file.review) is some(files)
    and files.get(file.path) is some(some(digest))
    and @editions.has(Edition {
      application: file.review.application,
      document: @document_of(file),
      digest,
    })
}

fn Packets.is_readers_work(self, file: PacketFile) -> Bool {
  digest = @folders[file.review][file.path] else return true
  not @editions.has(Edition {
    application: file.review.application,
    document: @document_of(file),
    digest,
  })
}

pub fn Packets.is_note(self, file: PacketFile) -> Bool {
  not is_hidden(file.path) and @is_readers_work(file)
}

spec fn Packets.shows_writing(self, review: Review) -> Bool {
  @folders.get(review) is some(files) and any path, _ in files {
    not path.starts_with(".")
      and not path.contains("/.")
      and not @is_clean_copy(PacketFile { review, path })
  }
}

// Whether the reader has added a file or written on a document. Hidden files don't count, since
// file browsers leave them.
pub fn Packets.has_notes(self, review: Review) -> Bool {
  claim result == @shows_writing(review)

  files = @folders.get(review) else return false
  files.any((path, _) => @is_note(PacketFile { review, path }))
}

pub fn Packets.noted_reviews(self) -> Set<Review> {
  claim every review: Review { result.has(review) == @shows_writing(review) }

  Set.of(@folders.keys().filter(review => @has_notes(review)))
}
