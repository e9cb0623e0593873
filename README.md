# Grant reading packet dealer

Deals grant applications into reviewers' packets. It evens out the pages, prefers readers who know
the subject, avoids conflicts of interest, and repairs the deal when someone withdraws.

## Try it

    stet build
    cp -r example tmp/round
    tmp/main tmp/round deal                     # preview the packets
    tmp/main tmp/round deal --apply             # copy the documents in
    tmp/main tmp/round finish Ben senior-meals  # record a finished review
    tmp/main tmp/round withdraw Ben             # preview the transfers
    tmp/main tmp/round withdraw Ben --apply
    tmp/main tmp/round status

| Command | What it does |
|-|-|
| `deal [--readers N]` | Finds N readers (3 at first) for each application. Run it again after any change to the lists or the documents. It only moves what has to move. |
| `withdraw READER...` | Passes their unfinished reviews to a few others. Record any finished ones first. |
| `rebalance` | Evens out the loads, as after a reader joins. Reviews that are finished or have notes stay. |
| `finish READER APPLICATION...` | Records finished reviews. `reopen` undoes it. |
| `rejoin READER` | Lets a reader who withdrew be dealt applications again. |
| `status` | Lists each packet, and anything that needs attention. |

The first three only preview, until you add `--apply`. To spare other packets, `withdraw` and a later
`deal` let a few go up to 10% above the average load. `--slack 25` disturbs fewer, and `--slack 0`
spreads the work evenly. If a run is interrupted, run it again.

The exit code is 1 for a failure and 2 for a wrong command line. It's 3 if the command worked but
an application is short of readers, something in a packet was in the way of a copy, or `status` found
something to do.

## A round's folder

You provide these. [example/](example) has each.

| Name | Contents |
|-|-|
| `applications/NAME/` | Each application's documents. |
| `applications.csv` | The columns `application` (its folder's name), `pages`, `subjects` and `parties` (the groups and people behind it). |
| `readers.csv` | The columns `reader`, `subjects` and `connections` (applications or parties). |
| `share.txt` | The documents meant for reviewers, one pattern to a line, such as `proposal.pdf` or `letters/*`. |

Put semicolons between the items in a cell. In both lists, a comma separates subjects just as a
semicolon does.

A connection that matches nothing is refused as a likely typo, unless it ends in a question mark, as
`Rotary Club?` does. That still counts if the club applies. But a connection that ends in a question
mark and is worded differently from the party, such as `Ruth Okafor (sister)?`, bars nothing. So check
the conflicts that the preview lists.

A comma in a connection may separate two names or be part of one, and the program doesn't guess. If
any of its comma-separated parts would bar the reader from an application that their connections as
written don't, every command refuses to run, question mark or not. Put semicolons between names, or
leave out the comma if it's one name. So the listed party `Acme, Inc.` is accepted as a connection
unless another application's party also has the part `Inc.`, and `Acme Inc.` matches it either way.

The program makes these.

| Name | Contents |
|-|-|
| `packets/READER/APPLICATION/` | The copies. Readers can add notes here, or write on the documents. |
| `set-aside/READER/APPLICATION/N/` | Whatever has left a packet, with its notes. It's for the staff. |
| `deal.json` | Who reads what, and who has finished or withdrawn. |

## What's proved

For the lists and the saved deal as they were read, every plan keeps these rules:
- Nobody holds, or is copied a document of, an application with which they have a conflict.
- Each application has exactly the required number of different readers, or has fewer and is on the
  list of short ones. It only has fewer if everyone who may be asked already holds it.
- A finished review of a listed application stays with its reader, unless they have a conflict.
- A reader who withdrew holds only reviews that they had finished.

If a reader's row is accepted, they have a conflict with every application that's matched by one of
their connections, or by a comma-separated part of one. Splitting a cell into those is only tested.

Also, a preview saves, copies and moves nothing, and the program makes no call that deletes or
replaces a file, other than to save `deal.json`.

## What's only tested

- Reading the lists, matching the spellings of connections, and what's printed.
- That a comma is refused only where it may hide a conflict.
- Which documents `share.txt` selects, and that the files in the packets end up matching the plan,
  even after a crash, a power cut or two runs at once.
- That notes are noticed and set aside, and that a withdrawal takes nothing from anyone else.
- How even the loads are, and how few packets a repair disturbs. The search doesn't promise the best
  answer. On test rounds of 80 applications and 12 readers, loads are within 3% of the average, and a
  withdrawal adds to at most 6 of the other 11 packets.

A conflict that's declared late leaves the packet at the next `--apply`. Until then `status` reports it.
