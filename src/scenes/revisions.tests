// Documents that are revised or arrive late, and the second copies that spare a reader's writing.
import codec
import sha256
import server/scenarios { main_host, read_file, remove_file, run_command, write_file }
import ./helpers { output_of, packet_files }
import ./rounds { ben_barred, second_copy, with_clinic, with_dealt_round, with_second_copy }

test "a revision is copied beside the version that a reader wrote on" with scenarios {
  with_clinic(() => {
    write_file("r/packets/Ben/clinic/proposal.txt", "Who drives?")
    write_file("r/applications/clinic/proposal.txt", "Revised")
    expect output_of("r deal --apply") == """
      No application changes hands.

      Documents
        shared  proposal.txt  in 1 application

      Packets
        Reader  Pages  Applications  In their subjects  Finished
        Ada        10             1                  0         0
        Ben        10             1                  0         0

      From the packets to set-aside/
        Ada  clinic/proposal.txt

      New versions, beside the readers' own files
        Ben  clinic/proposal (new).txt

      Applied. Copied 2 documents.

      """
    expect read_file("r/packets/Ben/clinic/proposal.txt") == "Who drives?"
    expect read_file("r/packets/Ben/clinic/proposal (new).txt") == "Revised"
  })
}

test "a revised document replaces clean copies, but not one with notes on it" with scenarios {
  with_dealt_round(() => {
    write_file("r/packets/Ada/choir/proposal.txt", "Songs (which?)")
    for revision in ["Hymns", "Carols"] {
      write_file("r/applications/choir/proposal.txt", revision)
      expect output_of("r deal --apply").contains("own files\n  Ada  choir/proposal (new).txt\n\n")
      expect read_file("r/packets/Ada/choir/proposal (new).txt") == revision
      expect read_file("r/packets/Ada/choir/proposal.txt") == "Songs (which?)"
      expect read_file("r/packets/Ben/choir/proposal.txt") == revision
    }

    expect read_file("r/set-aside/Ben/choir/2/proposal.txt") == "Hymns"
  })
}

test "a late document is copied beside a reader's own files, under the first name that's free"
    with scenarios {
  with_clinic(() => {
    write_file("r/packets/Ada/clinic/proposal.txt", "Good")
    write_file("r/packets/Ben/clinic/budget.txt", "Ben's own sums")
    write_file("r/packets/Ben/clinic/budget (new).txt", "More of Ben's sums")
    write_file("r/applications/clinic/budget.txt", "The clinic's budget")
    expect output_of("r deal --apply").ends_with("""
      0

      New versions, beside the readers' own files
        Ben  clinic/budget (new 2).txt

      Applied. Copied 2 documents.

      """)
    expect read_file("r/packets/Ben/clinic/budget.txt") == "Ben's own sums"
    expect read_file("r/packets/Ben/clinic/budget (new).txt") == "More of Ben's sums"
    expect read_file("r/packets/Ben/clinic/budget (new 2).txt") == "The clinic's budget"
    expect output_of("r status").starts_with(
      "Reviews\n  Ada  clinic  10 pages  has notes\n  Ben  clinic  10 pages  has notes\n"
    )
  })
}

test "a reader's file that has the name of a late document is reported" with scenarios {
  with_dealt_round(() => {
    write_file("r/packets/Ada/choir/letters/vicar.txt", "Ask for this")
    write_file("r/packets/Ada/choir/proposal.txt", "Songs (which?)")
    write_file("r/applications/choir/letters/vicar.txt", "They sing well")
    expect output_of("r deal --apply")
      .contains("own files\n  Ada  choir/letters/vicar (new).txt\n\n")
    expect read_file("r/packets/Ada/choir/letters/vicar.txt") == "Ask for this"
    expect read_file("r/packets/Ben/choir/letters/vicar.txt") == "They sing well"
  })
}

test "a second copy isn't notes until it's written on" with scenarios {
  with_second_copy(() => {
    remove_file("r/packets/Ben/clinic/proposal.txt")
    _ = output_of("r deal --apply")
    expect not output_of("r status").contains("has notes")

    write_file(second_copy, "Better")
    expect output_of("r status").contains("Ben  clinic  10 pages  has notes")
  })
}

test "a second copy that's written on stays, and only a revision brings another" with scenarios {
  with_second_copy(() => {
    write_file(second_copy, "Better")
    _ = output_of("r finish Ben clinic")
    expect output_of("r deal --apply").ends_with("Copied 0 documents.\n")

    for revision in ["Third", "Fourth"] {
      write_file("r/applications/clinic/proposal.txt", revision)
      _ = output_of("r deal --apply")
      expect read_file("r/packets/Ben/clinic/proposal (new 2).txt") == revision
      expect read_file(second_copy) == "Better" and packet_files().size == 4
    }
  })
}

test "a second copy leaves when it's barred or no longer shared, marked or not" with scenarios {
  text = each("Revised", "Better")
  (list, changed) = each(("r/share.txt", "budget.txt"), ("r/readers.csv", ben_barred))
  with_second_copy(() => {
    write_file(second_copy, text)
    write_file("r/applications/clinic/budget.txt", "Sums")
    write_file(list, changed)
    _ = output_of("r deal --apply")
    expect not packet_files().any(path => path.starts_with("Ben/clinic/proposal"))
    expect read_file("r/set-aside/Ben/clinic/1/proposal (new).txt") == text
  })
}

test "an empty folder or another document can take a second copy's name" with scenarios {
  is_folder = each(true, false)
  with_clinic(() => {
    if is_folder {
      main_host().edit_disk((edit fake) => { fake.folders[second_copy] = true })
    } else {
      write_file("r/share.txt", "*.txt")
      write_file("r/applications/clinic/proposal (new).txt", "Another")
    }

    write_file("r/packets/Ben/clinic/proposal.txt", "Who drives?")
    write_file("r/applications/clinic/proposal.txt", "Revised")
    _ = output_of("r deal --apply")
    expect read_file("r/packets/Ben/clinic/proposal (new 2).txt") == "Revised"
    _ = output_of("r status")
  })
}

test "a second copy doesn't keep out a later document that has its name" with scenarios {
  with_second_copy(() => {
    write_file("r/share.txt", "*.txt")
    write_file("r/applications/clinic/proposal (new).txt", "Another")
    _ = output_of("r deal --apply")
    expect read_file(second_copy) == "Revised"
    expect read_file("r/packets/Ben/clinic/proposal (new) (new).txt") == "Another"
    _ = output_of("r status")
  })
}

fn saved_edition(document: Str, text: Str) -> Text {
  digest = codec.hex(sha256.sha256(text))
  "\{\"application\": \"clinic\", \"document\": \"{document}\", \"digest\": \"{digest}\"}"
}

test "in an earlier release's round, a marked document with several versions is copied once"
    with scenarios {
  editions = [
    saved_edition("proposal.txt", "A draft"),
    saved_edition("proposal.txt", "About the clinic."),
    saved_edition("budget.txt", "Sums"),
  ]
  with_clinic(() => {
    write_file("r/applications/clinic/budget.txt", "Sums")
    _ = output_of("r deal --apply")
    write_file(
      "r/deal.json",
      `{"deal": {"required": 2, "withdrawn": [], `
        + `"panels": {"clinic": {"Ada": "unfinished", "Ben": "unfinished"}}}, `
        + "\"editions\": [{editions.join(", ")}]}",
    )
    write_file("r/packets/Ben/clinic/proposal.txt", "Who drives?")
    write_file("r/packets/Ben/clinic/budget.txt", "Too much")
    _ = output_of("r finish Ada clinic")
    expect run_command("r status").exit_code == 3

    expect output_of("r deal --apply")
      .ends_with("own files\n  Ben  clinic/proposal (new).txt\n\nApplied. Copied 1 document.\n")
    write_file(second_copy, "The same")
    write_file("r/packets/Ada/clinic/proposal.txt", "Good")
    expect output_of("r deal --apply").ends_with("Copied 0 documents.\n")
  })
}
