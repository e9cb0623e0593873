// Finds where a barred application may remain after the filing, for the staff to check by hand.
part of packets

// The folders on the way down from the top of the packet, and then its own name.
fn Place.names(self) -> List<Text> { @path().split('/').map(name => "{name}") }

// It isn't hidden, and a folder that holds it, below the top level, has a barred application's
// name. A folder that can't be read is taken to hold something.
spec fn Place.shows_in_barred_folder(self, item: Item, round: Round) -> Bool {
  not is_hidden(@path()) and any depth in 1..@names().size {
    (depth < @names().size - 1 or item is :unreadable_folder)
      and round.bars(@reader, @names()[depth])
  }
}

// No folder that's named for a barred application, at any depth, has a reader's own visible file.
pub spec fn Packets.have_no_barred_work(self, round: Round) -> Bool {
  @have_no_nested_barred_work(round) and every place, _ in @items {
    if @is_review_folder(place) { not round.bars(place.reader, place.top) }
  }
}

spec fn Packets.have_no_nested_barred_work(self, round: Round) -> Bool {
  every place, item in @items {
    if item is not :folder and not @is_clean_copy(place) {
      not place.shows_in_barred_folder(item, round)
    }
  }
}

// The outermost folder that holds this item, below the top level, and is named for a barred
// application. It's a path in packets/.
fn Place.barred_folder(self, item: Item, round: Round) -> Text? {
  claim if @shows_in_barred_folder(item, round) { result is not none }

  names = @names()
  folder_count = if item is :unreadable_folder { names.size } else { names.size - 1 }
  for depth in 1..folder_count {
    if round.bars(@reader, names[depth]) { return "{@reader}/{names[..depth + 1].join("/")}" }
  }

  none
}

// The folders, below the top level, in which visible work stays under a barred application's name.
pub fn Packets.barred_folders(self, round: Round, filing: Filing) -> List<Text> {
  claim if filing.is_empty() and result.is_empty() { @have_no_nested_barred_work(round) }

  var found = List<Text>()
  for place, item in @items {
    if @is_readers_work(place) and not is_hidden(place.path()) and not filing.takes_away(place) {
      found.push(place.barred_folder(item, round) else continue)
    }
  }

  found
}

// Where these readers may have kept an application that can't be traced, as paths in packets/.
pub fn Packets.hiding_places(self, readers: [Text], filing: Filing) -> List<Text> {
  if readers.is_empty() { return [] }

  var paths = copy @unknown_packets
  for place, item in @items {
    if place.below is not none or not readers.has(place.reader) { continue }

    // A link in place of a review's folder could lead anywhere.
    is_accounted_for = filing.takes_away(place) or (@is_review_folder(place) and item is :folder)
    if not is_accounted_for { paths.push("{place.reader}/{place.top}") }
  }

  paths.filter(path => not is_hidden(path))
}
