// How readers' names may be spelled, in their list and on the command line.
import server/scenarios { CommandResult, run_command, write_file }
import ./helpers { expect_every_command, expect_no_move, output_of, refused, write_readers }
import ./rounds { readers, with_both_spellings, with_dealt_round, with_lists }

test "a reader with a packet can't just vanish from the list" with scenarios {
  with_dealt_round(() => {
    write_file("r/readers.csv", readers.replace("Ada", "Adah"))
    expect run_command("r deal --apply")
      == refused("Ada has a packet, and so has to stay in readers.csv, even to withdraw")
  })
}

test "mending the spelling of a reader's name doesn't undo their withdrawal" with scenarios {
  with_dealt_round(() => {
    _ = output_of("r withdraw Ada --apply")
    write_file("r/readers.csv", readers.replace("Ada", "ADA"))
    expect run_command("r rebalance --apply") == refused(
      "Ada withdrew, and has to keep that spelling in readers.csv, "
        + "where ADA would count as a new reader"
    )

    write_file("r/readers.csv", readers.replace("Ada,arts,\n", ""))
    _ = output_of("r status")
  })
}

fn twice_refused(extra: Str, first: Str) -> CommandResult {
  refused(
    "readers.csv: {first} is listed twice, the second time as {extra}. "
      + "Merge that row into {first}'s, or add to its name if they're two people"
  )
}

test "every command refuses a reader who is listed under two spellings" with scenarios {
  (first, second) = each(("Mary Jo", "Mary-Jo"), ("José", "Jose"))
  with_lists(["choir,5,,", "clinic,5,,Ruth Okafor"], ["{first},,Ruth Okafor", "{second},,"], () => {
    expect_every_command(twice_refused(second, first))
  })
}

test "a second spelling can't join a round, whether the first holds reviews or has withdrawn"
    with scenarios {
  extra = each("Ádá", "A da", "A\u{a0}da", "Ada.")
  command = each("r status", "r withdraw Ada --apply")
  next_row = each("Ada,", "Di,")
  with_dealt_round(() => {
    _ = output_of(command)
    write_file("r/readers.csv", readers.replace(next_row, "{extra},,\n{next_row}"))
    expect_every_command(twice_refused(extra, "Ada"))
  })
}

test "applications' names may differ by just their punctuation" with scenarios {
  with_lists(["a-b,5,,", "ab,5,,"], ["Ada,,"], () => { _ = output_of("r deal --readers 1") })
}

test "a round opens with two spellings only while each holds a review or has withdrawn"
    with scenarios {
  with_both_spellings(() => {
    _ = output_of("r withdraw Mary-Jo --apply")
    _ = output_of("r status")

    write_readers(["Mary Jo,,", "Mary-Jo,,", "Ben,,", "MaryJo,,"])
    expect_every_command(twice_refused("MaryJo", "Mary Jo"))

    write_readers(["Mary Jo,,", "Mary-Jo,,", "Ben,,"])
    _ = output_of("r rejoin Mary-Jo")
    expect_every_command(twice_refused("Mary-Jo", "Mary Jo"))

    write_readers(["Mary Jo,,", "Ben,,"])
    _ = output_of("r status")
  })
}

test "commands find a reader however they're spelled, but not an application" with scenarios {
  with_lists(["youth-choir,5,,"], ["José,,", "Mary Jo,,"], () => {
    _ = output_of("r deal --readers 1 --apply")
    expect output_of("r finish Jose youth-choir") == "José has finished 1 of 1 review.\n"
    expect output_of("r reopen JOSE youth-choir") == "José has finished 0 of 1 review.\n"
    expect output_of("r move youth-choir jose Mary-Jo --apply").contains("Mary Jo  + youth-choir")
    expect output_of("r withdraw maryjo --apply").contains("Mary Jo  - youth-choir")
    expect output_of("r rejoin Máry.Jo") == "Mary Jo can be dealt applications again.\n"

    expect run_command("r rejoin Mary") == refused("Mary isn't in readers.csv")
    expect run_command("r finish Jose youthchoir") == refused("youthchoir isn't in José's packet")
    expect_no_move("youthchoir Jose MaryJo", "youthchoir isn't in applications.csv")
  })
}

test "where a round has two spellings, a command takes the one that's typed, and doesn't guess"
    with scenarios {
  with_both_spellings(() => {
    expect output_of("r finish mary-jo clinic") == "Mary-Jo has finished 1 of 1 review.\n"
    expect run_command("r withdraw MaryJo --apply") == refused("MaryJo could be Mary Jo or Mary-Jo")
  })
}
