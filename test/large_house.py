#!/usr/bin/env python3
"""Types large houses with the largest amounts into the built program, takes every suggestion, and
checks each printout, which goes to a pipe, against the values that were typed."""
import random, re, subprocess, sys, threading
from terminal import DOWN, LEFT, PROGRAM, RIGHT, UP, Terminal

SIZE = int(sys.argv[1]) if len(sys.argv) > 1 else 30
MAX_CENTS = 9_999_999_999_99

rng = random.Random(1)


def typed(cents):
    return f"{cents // 100}.{cents % 100:02}\r"


def printout_after(keys):
    terminal = Terminal()

    def watch_screen():
        while terminal.read():  # The program would wait if nobody read its screen.
            pass

    with terminal.running([PROGRAM], stdout=subprocess.PIPE) as program:
        terminal.wait_for_board()
        for job in (watch_screen, lambda: terminal.press(keys)):
            threading.Thread(target=job, daemon=True).start()
        printout = program.communicate(timeout=120)[0].decode()

    assert program.returncode == 0
    return printout


def random_house(places):
    """Returns values for SIZE guests, and keys that enter them and end on the last."""
    values = [[rng.randint(0, MAX_CENTS) for _ in places] for _ in range(SIZE)]
    keys = RIGHT + "+" * (len(places) - 3) + LEFT * (len(places) - 1)
    keys += DOWN * 4 + "".join(f"{count}\r" for count in places)
    keys += UP * 3 + LEFT * len(places) + "+" * (SIZE - 3) + UP * SIZE
    keys += typed(MAX_CENTS) + "\r" * len(places)
    keys += "".join("\r" + "".join(map(typed, row)) for row in values)
    return values, keys


def check_house(places):
    """Has SIZE guests settle in rooms with these places."""
    values, keys = random_house(places)
    keys += "s" * SIZE + "q\r"  # Nobody moves twice, so there are no more suggestions than that.
    printout = printout_after(keys)
    assert "\x1b" not in printout and "\nFair. " in printout

    rows = re.findall(r"^Room (\d+) +Guest (\d+) +(\S+)$", printout, re.MULTILINE)
    room_of = {int(guest) - 1: int(room) - 1 for room, guest, _ in rows}
    share = {int(guest) - 1: int(re.sub("[,.]", "", paid)) for _, guest, paid in rows}
    assert len(rows) == SIZE and sorted(room_of) == list(range(SIZE))
    assert sum(share.values()) == MAX_CENTS
    for room, count in enumerate(places):
        paid = [share[guest] for guest, own in room_of.items() if own == room]
        price = min(paid if len(paid) == count else share.values())
        assert len(paid) <= count and all(each <= price + 1 for each in paid)
        for guest, own in room_of.items():
            assert values[guest][room] - price <= values[guest][own] - share[guest] + 1
    for guest, own in room_of.items():
        assert f"\nFor Guest {guest + 1}\n  You have Room {own + 1} " in printout


def check_pins():
    """Pins every third guest in a single room, and has the others settle around them."""
    values, keys = random_house([1] * SIZE)
    pinned = sorted(range(SIZE - 1, -1, -3))
    printout = printout_after(keys + (UP * 3).join("p" * len(pinned)) + "s" * SIZE + "q\r")
    listed = ", ".join(f"Guest {guest + 1} in Room {guest + 1}" for guest in pinned)
    assert f"\nPinned: {listed}.\n" in printout and "\nNot fair. Pins block " in printout

    rows = re.findall(r"^Room (\d+) +Guest (\d+) ", printout, re.MULTILINE)
    room_of = {int(guest) - 1: int(room) - 1 for room, guest in rows}
    assert len(room_of) == SIZE and all(room_of[guest] == guest for guest in pinned)
    others = [(values[guest], room) for guest, room in room_of.items() if guest not in pinned]
    for mine, here in others:
        for theirs, there in others:
            assert mine[there] + theirs[here] <= mine[here] + theirs[there]


check_pins()
check_house([1] * SIZE)
check_house([2] * (SIZE // 2 + 1))
check_house([20] * SIZE)
