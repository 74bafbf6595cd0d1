"""What the scripts share. The test runner sets PROGRAM, BIN and PORT."""
import contextlib
import os
import socket
import subprocess

PORT = int(os.environ["PORT"])
SPOOLER = f"127.0.0.1:{PORT}"
PRINTER = f"127.0.0.1:{PORT + 1}"


@contextlib.contextmanager
def running(command, **options):
    with subprocess.Popen(command, **options) as process:
        try:
            yield process
        finally:
            process.kill()


def spooler_command(data, timeout, listen=SPOOLER):
    flags = ["--listen", listen, "--printer", PRINTER, "--data", data, "--timeout", timeout]
    return [os.environ["PROGRAM"], *flags]


@contextlib.contextmanager
def spooler(data, timeout, log=None):
    with running(spooler_command(data, timeout), stdout=subprocess.PIPE, stderr=log) as process:
        assert process.stdout.readline().startswith(b"listening on"), "the spooler didn't start"
        yield process


@contextlib.contextmanager
def printer(output, *flags):
    command = [os.path.join(os.environ["BIN"], "printer"), "--listen", PRINTER, *flags]
    with open(output, "wb") as file, running(command, stdout=file) as process:
        yield process


def request(text):
    """Returns the lines of the reply."""
    with socket.create_connection(("127.0.0.1", PORT), timeout=90) as connection:
        connection.sendall(f"{text}\n".encode())
        connection.shutdown(socket.SHUT_WR)
        return connection.makefile(encoding="utf-8").read().splitlines()


def submit(name, texts):
    return request("\n".join([f"BATCH {name}", *(f"LABEL {text}" for text in texts), "END"]))


def expect(actual, expected):
    assert actual == expected, f"got {str(actual)[:300]}, expected {str(expected)[:300]}"


def expect_printed_once(name, texts, output):
    for _ in range(5):
        [status] = request(f"WAIT {name}")
        if " queued " not in status:
            break
    expect(status, f"OK {name} finished labels={len(texts)} done={len(texts)} kept=0")

    with open(output, encoding="utf-8") as file:
        rows = [line.split(" ", 3) for line in file.read().splitlines()]
    rows = [row for row in rows if row[1] == name]
    expect([row[2:] for row in rows], [[str(i + 1), text] for i, text in enumerate(texts)])
    listed = [f"{number} done {blank} {text}" for blank, _, number, text in rows]
    expect(request(f"LABELS {name}"), [f"OK {len(texts)}", *listed])
