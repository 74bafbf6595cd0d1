#!/usr/bin/env python3
"""Runs the built spooler and printer, for what a simulation can't show: real sockets, real kills
and the largest batch."""
import subprocess
import time
from concurrent.futures import ThreadPoolExecutor

from harness import PORT, expect, expect_printed_once, printer, request
from harness import spooler, spooler_command, submit

# As many texts as a batch may have, each as long as it may be.
LARGEST = [f"{i:05} ".ljust(200, "x") for i in range(10_000)]


def largest_batch():
    name = "n" * 64
    with printer("largest.txt"), spooler("largest", "5s") as process:
        expect(submit(name, [*LARGEST, "one more"]), ["ERR size"])
        expect(submit(name, LARGEST), ["OK accepted 10000"])
        expect(submit(name, LARGEST), ["OK repeated 10000"])
        expect_printed_once(name, LARGEST, "largest.txt")
        process.terminate()
        expect(process.wait(10), 0)


def largest_batch_held_and_canceled():
    def halt(word, standing):
        """Returns how many labels are done once that has taken effect."""
        time.sleep(0.3)
        [reply] = request(f"{word} big")
        done = int(reply.split()[4].removeprefix("done="))
        [status] = request("WAIT big")
        allowed = [done, done + 1] if " then=" in reply else [done]
        assert status in [f"OK big {standing} labels=10000 done={n} kept=0" for n in allowed], status
        return int(status.split()[4].removeprefix("done="))

    with printer("halted.txt", "--print-time", "20ms"):
        with spooler("halted", "5s"):
            expect(submit("big", LARGEST), ["OK accepted 10000"])
            done = halt("HOLD", "held")
            expect(submit("urgent", ["Q1"]), ["OK accepted 1"])
            expect_printed_once("urgent", ["Q1"], "halted.txt")
            expect(request("RELEASE big"), [f"OK big queued labels=10000 done={done} kept=0"])
            done = halt("CANCEL", "canceled")

        with spooler("halted", "5s"):
            expect(request("BATCHES"), ["OK 0"])
            listed = request("LABELS big")

    with open("halted.txt", encoding="utf-8") as file:
        rows = [line.split(" ", 3) for line in file.read().splitlines()]
    printed = [f"{number} done {blank} {text}" for blank, name, number, text in rows if name == "big"]
    canceled = [f"{i + 1} canceled * {LARGEST[i]}" for i in range(done, 10_000)]
    expect(listed, ["OK 10000", *printed, *canceled])


def rush_in_longest_line():
    names = [f"panel-{i}" for i in range(9_998)]

    with spooler("rushed", "5s"), ThreadPoolExecutor(20) as pool:
        expect(submit("big", LARGEST), ["OK accepted 10000"])
        shares = ["\n".join(f"BATCH {name}\nLABEL N\nEND" for name in names[i::20]) for i in range(20)]
        expect(sum(pool.map(request, shares), []), ["OK accepted 1"] * len(names))
        expect(submit("urgent", ["K1", "K2"]), ["OK accepted 2"])
        _, *others, urgent = request("BATCHES")
        expect(request("RUSH urgent"), ["OK urgent queued labels=2 done=0 kept=0"])

    with spooler("rushed", "5s"):
        expect(request("BATCHES"), ["OK 10000", urgent, *others])
        with printer("rushed.txt", "--roll", "R", "--print-time", "500ms"):
            expect_printed_once("urgent", ["K1", "K2"], "rushed.txt")
            expect(request("LABELS urgent"), ["OK 2", "1 done R-1 K1", "2 done R-2 K2"])


def second_spooler():
    def exit_code(*options):
        return subprocess.run(spooler_command(*options), timeout=30).returncode

    other_port = f"127.0.0.1:{PORT + 2}"
    with spooler("first", "5s"):
        expect(submit("a", ["X1:1", "X1:2", "X1:3"]), ["OK accepted 3"])
        expect(exit_code("first", "5s", other_port), 3)
        expect(exit_code("second", "5s"), 1)
        expect(exit_code("second", "0s", other_port), 2)
        expect(request("STATUS a"), ["OK a queued labels=3 done=0 kept=0"])


def noise_and_kills():
    names = [f"panel-{i}" for i in range(20)]
    texts = ["PE", "PE", "C1 10µF", " X1:4 ", "END"]
    with printer("noisy.txt", "--noise", "10", "--print-time", "5ms"):
        with spooler("noisy", "100ms"), ThreadPoolExecutor(len(names)) as pool:
            for reply in pool.map(lambda name: submit(name, texts), names):
                expect(reply, ["OK accepted 5"])

        # Each of these ends in a kill.
        for round in range(10):
            with spooler("noisy", "100ms"):
                time.sleep(0.013 * round)

        with spooler("noisy", "100ms"):
            for name in names:
                expect_printed_once(name, texts, "noisy.txt")
            expect(request("BATCHES"), ["OK 0"])


largest_batch()
largest_batch_held_and_canceled()
rush_in_longest_line()
second_spooler()
noise_and_kills()
