#!/bin/sh
# Tests the output and exit codes of the built program, $PROGRAM. It runs in an empty folder.
set -eu

# Runs a command, saves what it prints in the files out and err, and checks its exit code.
expect_exit() {
  expected_code=$1
  shift
  code=0
  "$@" > out 2> err || code=$?
  if [ "$code" != "$expected_code" ]; then
    echo "$*: expected exit code $expected_code, but got $code: $(cat err)"
    exit 1
  fi
}

expect_text() {
  grep -qF -- "$2" "$1" || { echo "expected '$2' in $1, but got: $(cat "$1")"; exit 1; }
}

mkdir -p round/applications/choir
echo Songs > round/applications/choir/proposal.txt
echo 'Account 1234' > round/applications/choir/bank.txt
printf 'proposal.txt\nbudget.txt\n' > round/share.txt
printf 'application,pages,subjects,parties\nchoir,10,,\n' > round/applications.csv
printf 'reader,subjects,connections\nAda,,\nBen,,\nCy,,choir\n' > round/readers.csv

expect_exit 3 "$PROGRAM" round deal
expect_text out 'choir  has 2 of 3 readers'

# A link with a shared name can't smuggle a withheld document into a packet.
ln -s bank.txt round/applications/choir/budget.txt
expect_exit 1 "$PROGRAM" round deal
expect_text err "budget.txt can't be shared"
rm round/applications/choir/budget.txt

# A reader's link in place of a folder isn't followed, and doesn't hold up the next reader's copy.
expect_exit 0 "$PROGRAM" round deal --readers 2 --apply
rm -r round/packets/Ada/choir round/packets/Ben/choir
mkdir -p round/packets/Cy/inbox
ln -s ../Cy/inbox round/packets/Ada/choir
expect_exit 3 "$PROGRAM" round deal --apply
expect_text out 'Ada  choir/proposal.txt'
expect_text round/packets/Ben/choir/proposal.txt Songs
expect_exit 1 test -e round/packets/Cy/inbox/proposal.txt
rm round/packets/Ada/choir
expect_exit 0 "$PROGRAM" round deal --apply
expect_text round/packets/Ada/choir/proposal.txt Songs

# A link inside the folder counts as notes.
ln -s elsewhere round/packets/Ada/choir/notes.txt
expect_exit 0 "$PROGRAM" round status
expect_text out 'Ada  choir  10 pages  has notes'

# A second copy whose name would be too long is reported, and doesn't hold up the next reader's.
long=$(printf '%0250d' 0).txt
echo "$long" >> round/share.txt
echo Hymns > "round/applications/choir/$long"
echo Mine > "round/packets/Ada/choir/$long"
expect_exit 3 "$PROGRAM" round deal --apply
expect_text out 'NOT COPIED'
expect_text "round/packets/Ben/choir/$long" Hymns
mv "round/packets/Ada/choir/$long" round/packets/Ada/choir/mine.txt
expect_exit 0 "$PROGRAM" round deal --apply

# A link that stands in for an application's folder leaves with a conflict, as the folder would.
mv round/packets/Ben/choir elsewhere
ln -s ../../../elsewhere round/packets/Ben/choir
printf 'reader,subjects,connections\nAda,,\nBen,,choir\nCy,,\n' > round/readers.csv
expect_exit 0 "$PROGRAM" round deal --apply
expect_exit 1 test -e round/packets/Ben/choir/proposal.txt
expect_exit 0 test -L round/set-aside/Ben/choir/1
expect_text elsewhere/proposal.txt Songs

# Any other link may lead to a barred application, so it's listed, and left where it is.
ln -s ../../../elsewhere round/packets/Cy/shortcut
printf 'reader,subjects,connections\nAda,,\nBen,,\nCy,,choir\n' > round/readers.csv
expect_exit 3 "$PROGRAM" round deal --apply
expect_text out '  packets/Cy/shortcut'
expect_exit 0 test -L round/packets/Cy/shortcut

# In a folder that has a barred application's name, a link counts as a file.
mkdir -p round/packets/Cy/old/choir
expect_exit 0 "$PROGRAM" round status
ln -s ../../../../../elsewhere/proposal.txt round/packets/Cy/old/choir/proposal.txt
expect_exit 3 "$PROGRAM" round status
expect_text out '  packets/Cy/old/choir'

expect_exit 1 "$PROGRAM" missing deal
expect_text err 'no such file or folder'

expect_exit 0 "$PROGRAM" --help
expect_text out usage
