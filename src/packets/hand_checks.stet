// Finds where a barred application may remain after the filing, for the staff to check by hand.
part of packets

// It isn't hidden, and a folder that holds it, below the top level, has a barred application's
// name.
spec fn Place.shows_in_barred_folder(self, round: Round) -> Bool {
  not is_hidden(@path)
    and any depth in 1..@names().size - 1 { round.bars(@reader, @names()[depth]) }
}

// No folder that's named for a barred application, at any depth, has a reader's own visible file.
pub spec fn Packets.have_no_barred_work(self, round: Round) -> Bool {
  (every review, _ in @folders { not round.bars(review.reader, review.application) })
    and @have_no_nested_barred_work(round)
}

spec fn Packets.have_no_nested_barred_work(self, round: Round) -> Bool {
  (every place, _ in @elsewhere { not place.shows_in_barred_folder(round) })
    and every file: PacketFile {
      if @has_file(file) and not @is_clean_copy(file) {
        not file.place().shows_in_barred_folder(round)
      }
    }
}

// The outermost folder that holds this file, below the top level, and is named for a barred
// application. It's a path in packets/.
fn Place.barred_folder(self, round: Round) -> Text? {
  claim if @shows_in_barred_folder(round) { result is not none }

  names = @names()
  for depth in 1..names.size - 1 {
    if round.bars(@reader, names[depth]) { return "{@reader}/{names[..depth + 1].join("/")}" }
  }

  none
}

// The files that stay, other than unchanged documents in their own places.
fn Packets.staying_work(self, filing: Filing) -> List<Place> {
  claim if filing.is_empty() {
    (every place, _ in @elsewhere { result.has(place) }) and every file: PacketFile {
      if @has_file(file) and not @is_clean_copy(file) { result.has(file.place()) }
    }
  }

  folders_out = Set.of(filing.folders_out)
  vacated = filing.vacated()
  in_folders =
    @files_in_folders().filter(file => not folders_out.has(file.review) and @is_readers_work(file))
  prove if filing.is_empty() { folders_out.is_empty() and vacated.is_empty() }
  prove every file: PacketFile {
    if filing.is_empty() and @has_file(file) and not @is_clean_copy(file) { in_folders.has(file) }
  }

  (in_folders.map(file => file.place()) + @elsewhere.keys()).filter(place => not vacated.has(place))
}

// The folders, below the top level, in which visible work stays under a barred application's name.
pub fn Packets.barred_folders(self, round: Round, filing: Filing) -> List<Text> {
  claim if filing.is_empty() and result.is_empty() { @have_no_nested_barred_work(round) }

  visible = @staying_work(filing).filter(place => not is_hidden(place.path))
  visible.filter_map(place => place.barred_folder(round))
}

// Where these readers may have kept an application that can't be traced, as paths in packets/.
pub fn Packets.hiding_places(self, readers: [Text], filing: Filing) -> List<Text> {
  if readers.is_empty() { return [] }

  leaving = Set.of(
    filing.strays_out.map(stray => stray.place)
      + filing.folders_out.map(review => Place { reader: review.reader, path: review.application })
  )
  staying = @extras.filter(place => readers.has(place.reader) and not leaving.has(place))
  paths = staying.map(place => "{place.reader}/{place.path}") + @unknown_packets
  paths.filter(path => not is_hidden(path))
}
