// When two spellings are the same name, in the lists, in the saved deal and on the command line.
import text_search
import unicode
import ./deal { Deal }
import ./refusal { Refusal }
import ./round { Round, applications_file, readers_file }

// Ignores only case. It tells applications apart, and a command tries it first for a reader.
fn strict_key(name: Str) -> Text { unicode.name_key(name) }

// Ignores case, accents, spacing and punctuation. It's for readers, connections and subjects, as a
// conflict that's missed does more harm than one that's imagined.
pub fn loose_key(name: Str) -> Text { words(name).join("") }

// A word ends at a space or at punctuation. An invisible mark, such as a soft hyphen, is skipped.
pub fn words(name: Str) -> List<Text> {
  var spaced = ""
  for c in text_search.fold(name.replace("&", " and ")).chars {
    if unicode.is_default_ignorable(c) { continue }

    spaced.push_char(if c.is_space() or unicode.is_punctuation_or_symbol(c) { ' ' } else { c })
  }

  spaced.words().map(word => "{word}")
}

// The position of the first name that repeats an earlier one, by its strict key. No list may have
// one. Readers' loose keys are left to `check_spellings`, which needs the deal.
pub fn first_repeat(names: [Text]) -> Size? {
  claim if result is some(at) { at < names.size } else { names.all_distinct(name => name) }

  var seen = Set<Text>()
  for at, name in names {
    if not seen.add(strict_key(name)) { return at }
  }

  none
}

// The rules look readers up by their exact names, so the list has to spell them as the deal does.
pub fn check_readers(round: Round, deal: Deal) {
  check_spellings(round, deal)
  check_holders_are_listed(round, deal)
  check_withdrawn_spellings(round, deal)
}

// Earlier releases took two spellings for two readers. A deal that has both needs both rows.
pub spec fn lists_nobody_twice(round: Round, deal: Deal) -> Bool {
  every first, _ in round.readers {
    every second, _ in round.readers {
      if first != second and loose_key(first) == loose_key(second) { deal.includes(second) }
    }
  }
}

fn check_spellings(round: Round, deal: Deal) {
  claim succeeds == lists_nobody_twice(round, deal)

  keys = Map.of(round.readers.keys(), name => (name, loose_key(name)))
  prove every name, _ in round.readers { keys.get(name) == loose_key(name) }
  for first, first_key in keys {
    invariant every done, done_key in keys {
      _rest.has(done) or every other, other_key in keys {
        if done != other and done_key == other_key { deal.includes(other) }
      }
    }

    for second, second_key in keys {
      if first_key == second_key and first != second and not deal.includes(second) {
        fail Refusal(
          "{readers_file}: {first} is listed twice, the second time as {second}. "
            + "Merge that row into {first}'s, or add to its name if they're two people"
        )
      }
    }
  }
}

pub spec fn lists_every_holder(round: Round, deal: Deal) -> Bool {
  every _, panel in deal.panels {
    every reader, _ in panel { round.readers.has(reader) }
  }
}

fn check_holders_are_listed(round: Round, deal: Deal) {
  claim succeeds == lists_every_holder(round, deal)

  for _, panel in deal.panels {
    for reader, _ in panel {
      if not round.readers.has(reader) {
        fail Refusal(
          "{reader} has a packet, and so has to stay in {readers_file}, even to withdraw"
        )
      }
    }
  }
}

pub spec fn respells_no_withdrawal(round: Round, deal: Deal) -> Bool {
  every withdrawn in deal.withdrawn {
    every listed, _ in round.readers {
      if loose_key(listed) == loose_key(withdrawn) { round.readers.has(withdrawn) }
    }
  }
}

fn check_withdrawn_spellings(round: Round, deal: Deal) {
  claim succeeds == respells_no_withdrawal(round, deal)

  for withdrawn in deal.withdrawn {
    if round.readers.has(withdrawn) { continue }

    for listed, _ in round.readers {
      if loose_key(listed) == loose_key(withdrawn) {
        fail Refusal(
          "{withdrawn} withdrew, and has to keep that spelling in {readers_file}, "
            + "where {listed} would count as a new reader"
        )
      }
    }
  }
}

pub spec fn is_typed_as(name: Str, typed: Str) -> Bool {
  unicode.name_key(name) == unicode.name_key(typed)
}

// Failing a match that only differs in case, it's the one reader with some spelling of that name.
pub spec fn names_reader(round: Round, typed: Str, reader: Text) -> Bool {
  round.readers.has(reader)
    and (is_typed_as(reader, typed) or every other, _ in round.readers {
      not is_typed_as(other, typed) and (loose_key(other) == loose_key(typed)) == (other == reader)
    })
}

pub spec fn is_listed(round: Round, typed: Str) -> Bool {
  any reader, _ in round.readers { names_reader(round, typed, reader) }
}

pub fn find_reader(round: Round, typed: Str) -> Text {
  claim succeeds == is_listed(round, typed)
  claim if succeeds { names_reader(round, typed, result) }

  names = round.readers.keys()
  if find_name(names, typed) is some(reader) { return reader }

  alike = names.filter(name => loose_key(name) == loose_key(typed))
  reader = alike.first() else fail Refusal("{typed} isn't in {readers_file}")
  if alike.any(other => other != reader) { fail Refusal("{typed} could be {alike.join(" or ")}") }

  reader
}

pub fn find_application(round: Round, typed: Str) -> Text {
  find_name(round.applications.keys(), typed)
    else fail Refusal("{typed} isn't in {applications_file}")
}

pub fn find_name(names: [Text], typed: Str) -> Text? {
  names.first_where(name => strict_key(name) == strict_key(typed))
}
