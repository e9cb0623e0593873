# Grant reading packet dealer

This command helps a foundation's staff share out grant applications among volunteer readers. It gives each
application several readers, evens out their pages, prefers those who know the subject and avoids conflicts of
interest. It copies just the documents that are meant for reviewers into a folder for each reader, called their
packet. When someone withdraws, it passes their work to a few others, and keeps any notes.

## An ordinary round

Build the program, copy the example round, and preview a deal.

    stet build
    cp -r example tmp/round
    tmp/main tmp/round deal

The preview lists who gets what, and which documents are shared or withheld. It ends like this:

    Conflicts
      Ada     may not read pantry-freezer, youth-choir
      Carmen  may not read clinic-van
      Dev     may not read mural-project

    Packets
      Reader  Pages  Applications  In their subjects  Finished
      Ada        99             5                  3         0
      Ben        97             4                  3         0
      Carmen    100             5                  3         0
      Dev        93             5                  4         0
      Ella       94             5                  3         0

    This is a preview, with 27 documents to copy. Add --apply to carry it out.

Now make the packets. Suppose that Ben then finishes one review, and has to withdraw.

    tmp/main tmp/round deal --apply
    tmp/main tmp/round finish Ben senior-meals
    tmp/main tmp/round withdraw Ben --apply

His finished review still counts, and the rest are passed on:

    Changes to 4 packets
      Ben     - clinic-van      34 pages  withdrew
      Ben     - creek-cleanup   15 pages  withdrew
      Ben     - pantry-freezer  26 pages  withdrew
      Carmen  + creek-cleanup   15 pages
      Dev     + pantry-freezer  26 pages
      Ella    + clinic-van      34 pages

### A round's folder

You provide the first four of these, as [example/](example) shows, and the program makes the rest. In the two
lists, put semicolons between the items in a cell.

| Name | Contents |
|-|-|
| `applications/NAME/` | Each application's documents. |
| `applications.csv` | The columns `application` (its folder's name), `pages`, `subjects` and `parties` (the groups and people behind it). |
| `readers.csv` | The columns `reader`, `subjects` and `connections` (applications or parties). It may also have `limit`. |
| `share.txt` | The documents meant for reviewers, one pattern to a line, such as `proposal.pdf` or `letters/*`. |
| `packets/READER/APPLICATION/` | The copies. Readers can add notes here, or write on the documents. |
| `set-aside/READER/APPLICATION/N/` | Whatever has left a packet, with its notes. It's for the staff, and the next reader doesn't see it. |
| `deal.json` | Who reads what, who has finished or withdrawn, and which versions each reader was given. |

### The commands

| Command | What it does |
|-|-|
| `deal [--readers N]` | Finds N readers for each application. N is 3 at first, and is remembered. Run it again after any change to the lists or the documents. It only moves what has to move. |
| `withdraw READER...` | Passes their unfinished reviews to a few others. Record any finished ones first. |
| `rebalance` | Evens out the loads, as after a reader joins. Reviews that are finished or have notes stay. |
| `move APPLICATION FROM TO` | Passes that one review from the reader FROM to the reader TO. |
| `finish READER APPLICATION...` | Records finished reviews. `reopen` undoes it. |
| `rejoin READER` | Lets a reader who withdrew be dealt applications again. |
| `status` | Lists each packet, and anything that needs attention. |

The first four print a plan, and only carry it out if you add `--apply`. If a run is interrupted, run it again.

To spare other packets, `withdraw` and a later `deal` let a few go up to 10% above the average load.
`--slack 25` disturbs fewer, and `--slack 0` spreads the work evenly.

The exit code is 1 for a failure and 2 for a wrong command line. It's 3 if the command worked but an
application is short of readers, something in a packet was in the way of a copy, there's something to check by
hand, or `status` found something to do.

## Rarer matters

[NOTES.md](NOTES.md) has the finer rules behind each of these.

### How a connection matches

A connection bars its reader from an application if it matches the application's whole name, or whole,
neighboring words of one party. So `Ann Lee` matches `Dr. Ann Lee`, but neither `Joann Lee` nor `Ann Leeson`.
The connection `Dr. Ann Lee` doesn't match the party `Ann Lee`, so declare the bare name.

A connection that matches nothing is refused as a likely typo, unless it ends in a question mark, as
`Rotary Club?` does. That still counts if the club applies. But `Ann Lee (sister)?` bars nothing, so **check the
conflicts that the preview lists.**

### Commas in the lists

A comma separates subjects just as a semicolon does. In a connection, it may separate two names or be part of
one, and the program doesn't guess. If a semicolon in its place would bar another application, every command
refuses to run, question mark or not. Put semicolons between names, or leave the comma out of a single name,
since `Acme Inc.` matches `Acme, Inc.` anyway.

### A conflict that's declared late

The application leaves the packet at the next `--apply`, even if its review is finished, and someone else reads
it. Until then `status` reports it. Copies that the reader has renamed or moved within their packet leave too,
unless they've also written on them. Those can't be traced, and nor can a packet that has been renamed.

So the plan says where to look, under `CHECK BY HAND`. **Keep that list, since it isn't repeated once the plan
is applied.** The exception is a folder that has the barred application's name, such as
`packets/Ben/done/senior-meals`. Every plan and `status` list that until you move it out of the packet. **Other
marked copies, zipped packets and an application's former name can go unreported.**

### Sharing documents, and taking them back

In `share.txt`, `letters/**/*.txt` enters subfolders, but `letters/*` and `letters/**.txt` don't. Square
brackets are a pattern, and accents must be encoded as they are in the file's name. A line can therefore miss
the file that it spells out, so check the plan's `Documents`.

A document that's no longer shared leaves the packets at the next `--apply`, but **copies that were both marked
and renamed stay.** A name that was once shared also goes on sending readers' own files of that name to
`set-aside/`.

If exactly two applications have an identical shared document, the plan warns that one may be misfiled. **The
documents are still copied, whatever the conflicts.**

### Revised documents

A revision replaces the clean copies at the next `--apply`, but doesn't recall renamed copies of the old
version. If a reader wrote on an earlier version, or has a file of their own with the document's name, their
file stays. The document is copied beside it as `proposal (new).txt`, and the plan says so.

Whatever is saved over a copy counts as the version that the reader was last given. So someone who saves the
old text over a revision doesn't get that revision again.

### What counts as notes

A review has notes if its folder has any file but hidden ones and unchanged documents, under the names that
they were given. So Windows' `desktop.ini` counts as notes, and keeps `rebalance` from moving a review. Writing
in a folder that the reader has renamed doesn't count.

### Limits on a reader's pages

A reader's `limit` is the most pages that they'll take, finished reviews included. It's a whole number from 0
to 1,000,000, or blank for no limit. **A heading such as `page limit` is ignored,** like any unknown column.

If a limit is lowered or a page count corrected, `status` lists the reader under `OVER THEIR LIMIT`. The next
`deal`, `withdraw` or `rebalance` takes back what doesn't fit, marks it `over limit` and passes it on. Finished
reviews stay, and those with notes go last. After you raise a limit, run `rebalance` to even out the loads.

When room is scarce, **the search may not find the best packing,** so an application can be short where another
deal would have fitted everything in. Its line names those whom only their limit keeps from it, as in
`no room: Ada, Ben`. **A first deal with too little room can leave applications with no reader at all.** To
share the shortage out, apply `deal --readers 1`, then `deal --readers 2`, then `deal --readers 3`.

### Moving one review

`move` gives TO fresh copies, and sets FROM's folder aside with any notes. It ignores subjects and even loads.
A plain `deal` leaves the review there, but `rebalance` may move it again. A move is refused if:
- a name isn't listed, FROM doesn't hold the application, or TO already does. If that's because the move was
  interrupted, `deal --apply` finishes it.
- TO has a conflict with it, has withdrawn, or has no room for it.
- FROM has finished it, and has no conflict with it. `reopen` it first.
- some other review would still have to change hands, as after a change to the lists. Run `deal --apply` first.
- it would give FROM room for an application that's short. Lower FROM's limit first, if they shouldn't take
  that one.

### Spelling and changing names

A command finds a reader whatever the case, accents, spacing or punctuation, so `finish Jose` finds `José`. An
application's name may differ only in case.

Two spellings of a reader, such as `Mary Jo` and `Mary-Jo`, are refused as `listed twice`. A round in which an
earlier release dealt to both still opens, but **they count as two readers, each with their own conflicts.** To
mend that, put all the connections in both rows, and withdraw one of them.

A reader who holds a review has to stay in `readers.csv` under the same name. **Renaming an application forgets
its finished reviews.**

## What's proved

The proofs start from the lists, the saved deal and the packets' files as the program read them. They end where
it asks for a file to be saved, copied or moved. A reader here is one row of `readers.csv`, so `Ben` and
`Ben Ray` are two readers, each with their own conflicts.

**Every deal that `deal`, `withdraw`, `rebalance` or `move` saves** keeps these rules:
- Nobody holds an application with which they have a conflict.
- Each application has exactly the required number of different readers, or has fewer and is on the list of
  short ones. It only has fewer if every other reader has a conflict with it, has withdrawn or has no room.
- A reader who is above their limit holds only finished reviews, and has been given nothing new.
- A finished review of a listed application stays with its reader, unless they have a conflict.
- A reader who withdrew holds only reviews that they had finished.
- It only has two spellings of a reader if the deal before it had both.
- Only `--readers` changes the required number. Only `withdraw` changes who has withdrawn, and it adds just the
  readers that it names.

**`deal` and `withdraw` take no review away, and `rebalance` takes none that has notes,** unless:
- its reader has withdrawn or has a conflict with it, or its application is no longer listed.
- its application had more readers than are now required. Unfinished reviews without notes go first.
- it doesn't fit within its reader's limit, beside the reviews that they keep. If it has notes, only the ones
  that are finished or have notes count against it.

Once the round's files are read, these three commands always find a plan, unless a name fits no listed reader
or more than one, or an application has more readers than are required.

**`move`** passes the review that it names from FROM to TO, unfinished, and changes no other. The rules for
every deal are checked on each move, which is refused if it would break one. Once its names are found, it's
only refused for that, or because FROM doesn't hold the application or TO does.

**`finish`, `reopen` and `rejoin`** save the change that they're given, and no other. They never change who
holds what, or finish a review that has a conflict.

**The files in the packets** keep these rules:
- Every file that's put in is an exact copy of a document that matches a pattern of `share.txt`. It goes to a
  reader who holds its application, and has no conflict with it.
- When `--apply` runs to its end, each `packets/READER/APPLICATION` that it found has been moved out if that
  reader has a conflict with that application. Whatever is moved goes to `set-aside/`.
- An unchanged copy of a barred document is recognized under any name, and in any version that was shared. That
  leaves out an empty file, and one that was also shared for an application that the reader may read.
- The program never deletes or replaces a file, other than to save `deal.json`.
- A preview, `status` and a move that's refused as above save, copy and move nothing.

**`status` only finds nothing to do** if each review's folder has the current version of every shared document.
A copy still counts once its reader has changed it, though in an earlier release's round its version is then a
guess. Nor does `status` pass while a folder that's named for a barred application, at any depth of a packet,
has a visible file other than an unchanged document in its own place.

**Every command refuses to run** if `readers.csv` lacks someone who holds a review, or if someone who withdrew
is only listed with different case, accents, spacing or punctuation.

**If the lists are accepted,** each reader is barred from every application that one of their connections
matches, or that a comma-separated part of one does. A bare `?` beside a name doesn't count as either.

## What's only tested

**It isn't proved that a packet has nothing of a barred application,** since a marked copy can stay elsewhere
in it, and nothing is found inside a folder that can't be read. These jobs are only tested:
- Reading the command line and `share.txt`, splitting the lists into names, words and limits, and matching
  spellings and patterns.
- Accepting valid input: a harmless comma, the listed names in a `move`, and a valid `finish`, `reopen` or
  `rejoin`.
- Finding the folders and files in the packets, and which application each folder is named for.
- Finding and moving out renamed copies, half-written ones and documents that are no longer shared.
- Keeping notes in place or with their review, making second copies, and leaving the files as the plan says.
  The tests have readers change their files between commands, and add crashes, power cuts and two runs at once.
- Reading `deal.json` back, including an earlier release's.
- Printing, and choosing the exit code. That includes every warning, and the reports from `status` of other
  conflicts, shortages and readers above their limits.
- Choosing which reviews a limit takes back and who gets scarce room, and leaving a moved review where it is.
  Raising `--readers` one at a time is tested on just one small round.
- Evening out the loads, and disturbing few packets. The search doesn't promise the best answer.

On test rounds of 80 applications and 12 readers, a first deal's loads are within 3% of the average, and a
withdrawal adds to at most 6 packets. The same holds among the other nine when three readers are limited to
half a load. No application there is short if the limits have 1% to spare.

Before each copy, the program also checks that the document hasn't changed since the run began.
