#!/usr/bin/env python3
"""Types a large house with the largest amounts into the built program, takes every suggestion, and
checks the printout, which goes to a pipe, against the values that were typed."""
import fcntl, os, pty, random, re, struct, subprocess, sys, termios, threading

SIZE = int(sys.argv[1]) if len(sys.argv) > 1 else 30
MAX_CENTS = 9_999_999_999_99

rng = random.Random(1)
values = [[rng.randint(0, MAX_CENTS) for _ in range(SIZE)] for _ in range(SIZE)]


def typed(cents):
    return f"{cents // 100}.{cents % 100:02}\r"


keys = "+" * (SIZE - 3) + typed(MAX_CENTS) + "\r" * SIZE
keys += "".join("\r" + "".join(map(typed, row)) for row in values)
keys += "s" * (SIZE // 2) + "q\r"  # Nobody moves twice, so there are no more circles than that.

keyboard, terminal = pty.openpty()
fcntl.ioctl(terminal, termios.TIOCSWINSZ, struct.pack("HHHH", 24, 80, 0, 0))


def take_terminal():
    os.setsid()
    fcntl.ioctl(0, termios.TIOCSCTTY, 0)


program = subprocess.Popen(
    [os.environ["PROGRAM"]], stdin=terminal, stdout=subprocess.PIPE, preexec_fn=take_terminal
)
is_drawn = threading.Event()


def watch_screen():
    screen = b""
    while b"Sleeps here" not in screen:
        screen += os.read(keyboard, 65536)
    is_drawn.set()
    while os.read(keyboard, 65536):  # The program would wait if nobody read its screen.
        pass


def type_keys():
    is_drawn.wait()
    unsent = keys.encode()
    while unsent:
        unsent = unsent[os.write(keyboard, unsent):]


for job in (watch_screen, type_keys):
    threading.Thread(target=job, daemon=True).start()
try:
    printout = program.communicate(timeout=120)[0].decode()
finally:
    program.kill()

assert program.returncode == 0
assert "\x1b" not in printout and "\nFair. " in printout

rows = re.findall(r"^Room (\d+) +Guest (\d+) +(\S+)$", printout, re.MULTILINE)
room_of = {int(guest) - 1: int(room) - 1 for room, guest, _ in rows}
price = {int(room) - 1: int(re.sub("[,.]", "", share)) for room, _, share in rows}
assert sorted(room_of) == sorted(price) == list(range(SIZE))
assert sum(price.values()) == MAX_CENTS
for guest, own in room_of.items():
    deals = [values[guest][room] - price[room] for room in range(SIZE)]
    assert max(deals) <= deals[own] + 1
    assert f"\nFor Guest {guest + 1}\n  You have Room {own + 1} " in printout
