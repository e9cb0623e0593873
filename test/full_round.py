#!/usr/bin/env python3
"""Takes a round of 80 applications and 12 readers through the built program, and checks the
rules against the files that end up in the packets. Two arguments choose another size."""
import os
import random
import subprocess
import sys
from pathlib import Path

application_count, reader_count = map(int, sys.argv[1:] or (80, 12))
rng = random.Random(1)
top = Path("round")
subjects = ["arts", "food", "health", "housing", "nature", "youth"]
pages = {f"app-{n:03}": rng.randint(5, 60) for n in range(application_count)}
conflicts = {f"Reader {n}": rng.sample(list(pages), 3) for n in range(reader_count)}
known = {}  # each reader's subjects


def write(path, text):
    (top / path).parent.mkdir(parents=True, exist_ok=True)
    (top / path).write_text(text)


def write_readers(limits):
    write("readers.csv", "reader,subjects,connections,limit\n" + "".join(
        f"{name},{';'.join(known[name])},{';'.join(barred)},{limits.get(name, '')}\n"
        for name, barred in conflicts.items()))


def make_round():
    write("share.txt", "proposal.txt\n")
    write("applications.csv", "application,pages,subjects,parties\n" + "".join(
        f"{name},{count},{rng.choice(subjects)},\n" for name, count in pages.items()))
    known.update({name: rng.sample(subjects, 2) for name in conflicts})
    write_readers({})
    for name in pages:
        write(f"applications/{name}/proposal.txt", f"Proposal of {name}")
        write(f"applications/{name}/bank.txt", "Withheld")


def dealer(*arguments):
    """Runs a command, checks the rules that always hold, and returns each reader's packet."""
    subprocess.run([os.environ["PROGRAM"], top, *arguments], check=True, stdout=subprocess.DEVNULL)
    packets = {reader: set() for reader in conflicts}
    for folder in top.glob("packets/*/*"):
        assert folder.name not in conflicts[folder.parent.name], folder
        assert (folder / "proposal.txt").read_text() == f"Proposal of {folder.name}", folder
        assert not (folder / "bank.txt").exists(), folder
        packets[folder.parent.name].add(folder.name)
    for name in pages:
        assert sum(name in packet for packet in packets.values()) == 3, name
    return packets


def loads(packets):
    return [sum(pages[name] for name in packet) for packet in packets.values()]


make_round()
dealt = dealer("deal", "--apply")
assert max(loads(dealt)) <= 1.03 * min(loads(dealt)), loads(dealt)

leaver = "Reader 0"
finished, started = sorted(dealt[leaver])[:2]
write(f"packets/{leaver}/{started}/notes.txt", "Halfway")
dealer("finish", leaver, finished)
repaired = dealer("withdraw", leaver, "--apply")
assert repaired.pop(leaver) == {finished}
assert (top / f"set-aside/{leaver}/{started}/1/notes.txt").read_text() == "Halfway"
assert all(dealt[reader] <= packet for reader, packet in repaired.items())
assert sum(dealt[reader] != packet for reader, packet in repaired.items()) <= reader_count // 2
assert max(loads(repaired)) <= 1.1 * sum(loads(repaired)) / len(repaired), loads(repaired)

dealer("rejoin", leaver)
rebalanced = dealer("rebalance", "--apply")
assert finished in rebalanced[leaver]
assert max(loads(rebalanced)) - min(loads(rebalanced)) <= 60, loads(rebalanced)
dealer("status")

# One review is moved by hand, and a plain deal leaves it there.
giver, taker = "Reader 4", "Reader 5"
moved = min(rebalanced[giver] - rebalanced[taker] - set(conflicts[taker]))
rebalanced[giver].remove(moved)
rebalanced[taker].add(moved)
assert dealer("move", moved, giver, taker, "--apply") == rebalanced
assert dealer("deal", "--apply") == rebalanced

# Three readers find that they only have time for half of what they hold.
limits = {reader: load // 2 for reader, load in list(zip(rebalanced, loads(rebalanced)))[:3]}
write_readers(limits)
noted = min(rebalanced["Reader 1"])
write(f"packets/Reader 1/{noted}/notes.txt", "Halfway")
limited = dealer("deal", "--apply")
assert finished in limited[leaver] and noted in limited["Reader 1"]
for (reader, packet), load in zip(limited.items(), loads(limited)):
    assert load <= limits.get(reader, load), reader
    kept = sum(pages[name] for name in packet & rebalanced[reader])
    for name in rebalanced[reader] - packet:
        assert kept + pages[name] > limits[reader], (reader, name)
dealer("status")
