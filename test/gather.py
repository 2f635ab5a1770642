#!/usr/bin/env python3
"""Gathers ten years of trips and everyday pictures with the built program, half of them new."""
import datetime
import os
import pathlib
import subprocess
import time

DAYS = int(os.environ.get("DAYS", 3650))
ALBUM = pathlib.Path("album")

messages = []  # (day, line, file name)
expected = {}  # how the name of each picture's folder begins


def date_of(day):
    return datetime.date(2015, 1, 1) + datetime.timedelta(days=day)


def send(day, minute, sender, text, folder=None):
    name = f"IMG-{date_of(day):%Y%m%d}-WA{minute:04}.jpg" if folder else None
    body = f"{name} (file attached)\n{text}" if name else text
    line = f"{date_of(day):%d/%m/%Y}, {minute // 60:02}:{minute % 60:02} - {sender}: {body}\n"
    messages.append((day, line, name))
    if name:
        expected[name] = folder
    return name


# Every ten days begin with a trip of four, and have one event and one late reply.
for day in range(DAYS):
    trip, month = f"{date_of(day - day % 10)} ", f"{date_of(day):%Y-%m} everyday"
    send(day, 360, "Gran", "garden", month)
    for minute in range(600, 650):
        send(day, minute, "Cy", f"chatter about number {minute}")
    if day % 10 < 4 or day % 10 == 6:
        folder = trip if day % 10 < 4 else f"{date_of(day)} "
        names = [send(day, 660 + at, "Ana", "sights", folder) for at in range(8)]
        send(day, 1320, "Ana", "supper", trip if day % 10 < 4 else month)
        if day % 10 == 3:
            quoted = names[0]
    elif day % 10 == 8:
        send(day, 900, "Ben", f"> {quoted}", trip)
send(DAYS, 720, "Ben", "ok")


def unpack(start, end):
    chosen = [message for message in messages if start <= message[0] < end]
    (ALBUM / "chat.txt").write_text("".join(line for _, line, _ in chosen))
    for _, _, name in chosen:
        if name:
            (ALBUM / name).write_text(name)


def run(*options):
    started = time.monotonic()
    command = [os.environ["PROGRAM"], *options, ALBUM]
    moves = subprocess.run(command, check=True, capture_output=True, text=True).stdout.splitlines()
    print(f"{len(moves)} moves with {options}: {time.monotonic() - started:.1f} s")
    return moves


ALBUM.mkdir()
unpack(0, DAYS // 2)
run()
unpack(DAYS // 2, DAYS + 1)
assert run("--gather", "--dry-run") == run("--gather")
assert run("--gather") == [] and run() == []

found = list(ALBUM.rglob("*.jpg"))
assert sorted(path.name for path in found) == sorted(expected)
assert all(path.parent.name.startswith(expected[path.name]) for path in found)
folders = [path for path in ALBUM.iterdir() if path.is_dir() and path.name != ".occasions"]
assert len(folders) == len(set(expected.values())), "a folder was split, or left empty"
