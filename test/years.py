#!/usr/bin/env python3
"""Sorts ten years of a busy chat with the built program, then an overlapping export of it, and
clears the extra copies."""
import datetime
import os
import pathlib
import random
import subprocess
import time

DAYS = int(os.environ.get("DAYS", 3650))
PADDING = bytes(int(os.environ.get("PICTURE_BYTES", 0)))
ALBUM = pathlib.Path("album")
PEOPLE = ["Ana", "Ben", "Cy", "Gran"]

rng = random.Random(1)
words = ["".join(rng.choices("aeioulmnprst", k=6)) for _ in range(20000)]
messages = []  # (day, line, file name, contents); a picture's contents say where it belongs


def send(day, minute, text, contents=None):
    when = datetime.datetime(2015, 1, 1) + datetime.timedelta(days=day, minutes=minute)
    name = f"IMG-{when:%Y%m%d}-WA{minute:04}.jpg" if contents else None
    body = f"{name} (file attached)\n{text}" if name else text
    line = f"{when:%d/%m/%Y, %H:%M} - {rng.choice(PEOPLE)}: {body}\n"
    messages.append((day, line, name, contents))
    return name


first_pictures = {}
for day in range(DAYS):
    send(day, 420, "Good morning", f"greetings {day % 50}")
    for minute in range(480, 530):
        send(day, minute, " ".join(rng.choices(words, k=8)))
    if day % 3 == 0:
        names = [send(day, 840 + at, rng.choice(words), f"{day} {at}") for at in range(15)]
        first_pictures[day] = names[0]
    elif day - 31 in first_pictures:
        send(day, 1200, f"> {first_pictures[day - 31]}", f"{day - 31} late")


def import_days(start, end):
    chosen = [message for message in messages if start <= message[0] < end]
    (ALBUM / "chat.txt").write_text("".join(line for _, line, _, _ in chosen))
    for _, _, name, contents in chosen:
        if name:
            (ALBUM / name).write_bytes(contents.encode() + PADDING)
    run(f"{len(chosen)} messages")


def run(what, *options):
    started = time.monotonic()
    command = [os.environ["PROGRAM"], *options, ALBUM]
    printed = subprocess.run(command, check=True, stdout=subprocess.PIPE, text=True).stdout
    print(f"{what}: {time.monotonic() - started:.1f} s")
    return printed


def pictures():
    found = [path for path in ALBUM.rglob("*.jpg") if ".occasions" not in path.parts]
    by_contents = {path.read_bytes().rstrip(b"\0").decode(): path for path in found}
    assert len(by_contents) == len(found), "a picture is there twice"
    return by_contents


ALBUM.mkdir()
import_days(0, DAYS * 2 // 3)
before = pictures()
import_days(DAYS // 3, DAYS)
run("nothing new")
after = pictures()

assert after.keys() == {contents for _, _, _, contents in messages if contents}
assert all(after[contents] == path for contents, path in before.items())
belongings = {(contents.split()[0], path.parent.name) for contents, path in after.items()}
assert ("greetings", "Greetings") in belongings
assert len(belongings) == len(first_pictures) + 1, "an occasion was split"
assert len({folder for _, folder in belongings}) == len(belongings), "occasions were mixed"

sizes = [path.stat().st_size for path in (ALBUM / ".occasions/copies").iterdir()]
numbers = f"{len(sizes)} ({sum(sizes)} bytes)\n"
assert run("counting copies", "--clear-copies", "-n") == f"Extra copies to clear: {numbers}"
assert run(f"clearing {len(sizes)} copies", "--clear-copies") == f"Extra copies cleared: {numbers}"
assert not (ALBUM / ".occasions/copies").exists() and pictures() == after
import_days(0, DAYS // 10)
assert pictures() == after
