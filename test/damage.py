#!/usr/bin/env python3
"""Damages the built spooler's data. A simulated one reads every row as it starts, so only the built
one can come upon damage later."""
import contextlib
import glob
import os
import random
import re
import shutil
import string
import subprocess
import time
from concurrent.futures import ThreadPoolExecutor

from harness import expect, expect_printed_once, printer, request, spooler, submit

rng = random.Random(1)
THREE = ["X1:1", "X1:2", "X1:3"]
FILLER = ["".join(rng.choices(string.ascii_lowercase, k=190)) for _ in range(10_000)]


def eventually(is_true, what):
    deadline = time.monotonic() + 30
    while not is_true():
        assert time.monotonic() < deadline, f"it never came true that {what}"
        time.sleep(0.05)


def expect_storage_failed():
    eventually(lambda: request("PRINTER") == ["OK storage_failed"], "PRINTER says storage_failed")


def contents(path):
    with open(path, "rb") as file:
        return file.read()


def tables(data):
    return glob.glob(f"{data}/store/*.table")


def rewrite(path, new):
    with open(path, "wb") as file:
        file.write(new)


def overwrite(data, old, new):
    [path] = [path for path in tables(data) if old in contents(path)]
    rewrite(path, contents(path).replace(old, new))


def bury(numbers):
    """Adds canceled batches. Twelve push what came before out of memory, and into a table."""
    for i in numbers:
        expect(submit(f"old-{i}", FILLER), ["OK accepted 10000"])
        expect(request(f"CANCEL old-{i}"), [f"OK old-{i} canceled labels=10000 done=0 kept=0"])


def stop_with_table(process, data):
    eventually(lambda: tables(data), "the store has written a table")
    process.terminate()
    expect(process.wait(10), 0)


def long_history():
    with spooler("history", "5s") as process:
        bury(range(4))
        expect(submit("old-3x", THREE), ["OK accepted 3"])
        expect(submit("urgent", ["Q1"]), ["OK accepted 1"])
        bury(range(4, 12))
        stop_with_table(process, "history")


def expect_held_up_by_damage(data):
    with printer(f"{data}.txt", "--roll", "R"):
        expect_storage_failed()
        expect(request("LABELS old-3x"), ["ERR storage"])
        expect(submit("old-3x", THREE), ["ERR storage"])
        with ThreadPoolExecutor(2) as pool:
            expect(list(pool.map(request, ["HOLD old-3x", "CANCEL old-3x"])), [["ERR storage"]] * 2)
        expect(request("STATUS old-3x"), ["OK old-3x queued labels=3 done=0 kept=0"])
        expect(request("PRINTER"), ["OK storage_failed"])
    expect(contents(f"{data}.txt"), b"")
    assert b"printing was interrupted: saved data is damaged" in contents(f"{data}.log")


def damaged_label():
    shutil.copytree("history", "damaged")
    overwrite("damaged", b"X1:1", b"Y1:1")
    with open("damaged.log", "wb") as log:
        with spooler("damaged", "5s", log):
            expect_held_up_by_damage("damaged")

        with contextlib.ExitStack() as later:
            with spooler("damaged", "5s", log) as process:
                expect(request("RUSH urgent"), ["OK urgent queued labels=1 done=0 kept=0"])
                later.enter_context(printer("mended.txt", "--roll", "R"))
                expect_printed_once("urgent", ["Q1"], "mended.txt")
                expect_storage_failed()
                process.terminate()
                expect(process.wait(10), 0)

            overwrite("damaged", b"Y1:1", b"X1:1")
            with spooler("damaged", "5s", log):
                expect_printed_once("old-3x", THREE, "mended.txt")
    expected = b"R-1 urgent 1 Q1\nR-2 old-3x 1 X1:1\nR-3 old-3x 2 X1:2\nR-4 old-3x 3 X1:3\n"
    expect(contents("mended.txt"), expected)


def table_cut_short():
    shutil.copytree("history", "cut")
    with open("cut.log", "wb") as log, spooler("cut", "5s", log) as process:
        for path in tables("cut"):
            os.truncate(path, 4096)
        expect_held_up_by_damage("cut")

    # This time it's found at the start.
    expect(subprocess.run(process.args, timeout=30).returncode, 4)


# These end up finished, stopped, sent, held and waiting, each in its own part of the table.
BATCHES = {f"old-{i}x": [f"X{i}:1", f"X{i}:2"] for i in range(1, 6)}
ANSWERS = ["REPRINT old-2x 2 R-4", "KEEP old-3x 1 R-5"]
REQUESTS = [
    *ANSWERS,
    *(f"{word} {name}" for word in ["LABELS", "HOLD", "RELEASE", "RUSH"] for name in BATCHES),
    *(f"BATCH {name}\nLABEL {one}\nLABEL {two}\nEND" for name, (one, two) in BATCHES.items()),
]


def busy_history():
    with spooler("busy", "60s") as process:
        with printer("busy.txt", "--roll", "R", "--fault", "4=jam", "--fault", "5=lose_reply"):
            for name, texts in BATCHES.items():
                expect(submit(name, texts), ["OK accepted 2"])
            eventually(lambda: b"X3:1" in contents("busy.txt"), "the sent label has come out")
        expect(request("HOLD old-4x"), ["OK old-4x held labels=2 done=0 kept=0"])
        bury(range(12))
        stop_with_table(process, "busy")


def see_through(name):
    """Returns the batch's status once it has finished or been canceled."""
    request(f"RELEASE {name}")
    [status] = request(f"WAIT {name}")
    if " stopped " in status:
        request(next(answer for answer in ANSWERS if name in answer))
        [status] = request(f"WAIT {name}")
    return status


def survives(table, damaged):
    """The table is damaged under the running spooler, and mended once it has stopped."""
    shutil.rmtree("round", ignore_errors=True)
    shutil.copytree("busy", "round")
    path = table.replace("busy", "round")
    cancel = f"CANCEL {rng.choice(list(BATCHES))}"
    asked = rng.sample([cancel, *REQUESTS], k=len(REQUESTS) + 1)

    with contextlib.ExitStack() as later:
        with spooler("round", "5s", subprocess.DEVNULL) as process, ThreadPoolExecutor(4) as pool:
            rewrite(path, damaged)
            later.enter_context(printer("round.txt", "--roll", "S"))
            replies = {text: lines[0] for text, lines in zip(asked, pool.map(request, asked))}
            for text, reply in replies.items():
                assert re.fullmatch("OK .*|ERR (storage|stale|canceled)", reply), (text, reply)
            at_rest = [["OK idle"], ["OK storage_failed"]]
            eventually(lambda: request("PRINTER") in at_rest, "only damage holds up the line")
            process.terminate()
            expect(process.wait(10), 0)

        rewrite(path, contents(table))
        with spooler("round", "5s", subprocess.DEVNULL):
            for name, texts in BATCHES.items():
                status = see_through(name)
                came_out = (contents("busy.txt") + contents("round.txt")).decode().splitlines()
                printed = [line.split()[3] for line in came_out if line.split()[1] == name]
                if cancel.endswith(name) and replies[cancel].startswith("OK"):
                    expect(printed, texts[: len(printed)])
                else:
                    expect((status.split()[2], printed), ("finished", texts))


def any_damage():
    """Whichever label or blank is hit, each request gets a reply, and each label comes out once."""
    [table] = [path for path in tables("busy") if b"X1:1" in contents(path)]
    whole = contents(table)
    for place in re.finditer(rb"X\d:\d|R-\d", whole):
        damaged = bytearray(whole)
        damaged[place.start()] ^= 1 << rng.randrange(8)
        survives(table, damaged)
    for _ in range(3):
        survives(table, whole[: rng.randrange(len(whole))])


long_history()
damaged_label()
table_cut_short()
busy_history()
any_damage()
