// The half of the filing that decides what to copy in, and under which name.
part of packets

// A copy to make. It goes in the review's folder under the document's name, unless that's taken.
pub data Delivery { review: Review, document: Text, name: Text }

pub fn Delivery.place(self) -> Place { Place.inside(@review, @name) }

pub fn Delivery.is_second_copy(self) -> Bool { @name != @document }

spec fn belongs_in_packet(review: Review, document: Str, deal: Deal, library: Library) -> Bool {
  deal.holds(review.reader, review.application)
    and library.get(review.application) is some(documents)
    and documents.shared.has(document)
}

// The copies that the deal would need if the packets were empty.
fn wanted_copies(deal: Deal, library: Library) -> List<Delivery> {
  claim every delivery: Delivery {
    result.has(delivery)
      == (belongs_in_packet(delivery.review, delivery.document, deal, library)
        and delivery.name == delivery.document)
  }

  var wanted = List<Delivery>()
  for application, documents in library {
    invariant every delivery: Delivery {
      wanted.has(delivery)
        == (belongs_in_packet(delivery.review, delivery.document, deal, library)
          and delivery.name == delivery.document
          and not _rest.has(delivery.review.application))
    }

    panel = deal.panels.get(application) else continue
    names = documents.shared.keys()
    wanted += panel.keys().flat_map(reader => names.map(name => Delivery {
      review: Review { reader, application },
      document: name,
      name,
    }))
  }

  wanted
}

// The first is `letters/mayor (new).txt`, and the next `letters/mayor (new 2).txt`.
fn second_name(document: Str, number: Int) -> Text {
  label = if number == 1 { "(new)" } else { "(new {number})" }
  (stem, some(extension)) = document.cut_last('.') else return "{document} {label}"
  is_extension = not (stem.is_empty() or stem.ends_with("/") or extension.has('/'))
  if is_extension { "{stem} {label}.{extension}" } else { "{document} {label}" }
}

fn Packets.free_second_name(self, wanted: Delivery, library: Library) -> Text {
  claim not @items.has(Place.inside(wanted.review, result))

  var number = 1
  loop {
    name = second_name(wanted.document, number)
    place = Place.inside(wanted.review, name)
    if not (@items.has(place) or has_shared_name(place, library)) { return name }

    number += 1
  }
}

fn has_shared_name(place: Place, library: Library) -> Bool {
  place.below is some(name) and is_shared(place.top, name, library)
}

// Where this file would be if it had its document's name.
fn Packets.usual_place(self, file: Place) -> Place { Place { ..file, below: @document_of(file) } }

// The usual places of the documents whose current version stays in the folder, clean or marked.
fn Packets.already_given(self, library: Library, held: [Place], leaving: Set<Place>) -> Set<Place> {
  claim every usual in result { @has_current(usual, library) }

  var given = Set<Place>()
  for file in held {
    handout = @handout(file) else continue
    usual = Place { ..file, below: handout.document }
    digest = current_digest(usual, library) else continue
    if handout.digest == digest and not leaving.has(file) { given.add(usual) }
  }

  given
}

// A document takes its own name whenever that's free. Otherwise it goes beside the file that has
// it, unless the reader already has the current version, clean or marked. `held` has the files in
// the folders that stay, and `leaving` those of them that are set aside.
fn Packets.deliveries(
  self,
  deal: Deal,
  library: Library,
  held: [Place],
  leaving: Set<Place>,
) -> List<Delivery> {
  claim every delivery in result {
    belongs_in_packet(delivery.review, delivery.document, deal, library)
  }

  claim if result.is_empty() { @are_up_to_date(deal, library) }

  given = @already_given(library, held, leaving)
  old_second_copies = leaving.filter(file => not has_shared_name(file, library)).keys()
  reusable = Map.of(old_second_copies, file => (@usual_place(file), file))

  copies = wanted_copies(deal, library)
  var deliveries = List<Delivery>()
  for at, wanted in copies {
    invariant if deliveries.is_empty() {
      every done in copies[..at] { given.has(done.place()) }
    }

    usual = wanted.place()
    if not @has_file(usual) or leaving.has(usual) {
      deliveries.push(wanted)
    } else if not given.has(usual) {
      name = reusable.get(usual)?.below else @free_second_name(wanted, library)
      deliveries.push(Delivery { ..wanted, name })
    }
  }

  prove every review: Review {
    every document: Text {
      if belongs_in_packet(review, document, deal, library) {
        copies.has(Delivery { review, document, name: document })
      }
    }
  }

  deliveries
}
