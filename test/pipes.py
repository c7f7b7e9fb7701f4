#!/usr/bin/env python3
"""Prints the settled example in each way that's meant to work, and checks the printout and the
terminal's settings afterward."""
import fcntl, os, pathlib, pty, select, struct, subprocess, tempfile, termios

PROGRAM = os.path.abspath(os.environ["PROGRAM"])


def take_terminal():
    os.setsid()
    fcntl.ioctl(0, termios.TIOCSCTTY, 0)


def read_until(keyboard, text):
    screen = b""
    while text not in screen:
        assert select.select([keyboard], [], [], 30)[0], f"it didn't show {text}"
        screen += os.read(keyboard, 65536)
    return screen


def printed_by(redirection, folder):
    """Returns what's left on the terminal once the board has closed."""
    keyboard, terminal = pty.openpty()
    fcntl.ioctl(terminal, termios.TIOCSWINSZ, struct.pack("HHHH", 24, 80, 0, 0))
    settings = termios.tcgetattr(terminal)
    shell = subprocess.Popen(
        ["sh", "-c", f'"$0" {redirection}; echo "exit $?."; read line', PROGRAM],
        stdin=terminal, stdout=terminal, cwd=folder, preexec_fn=take_terminal,
    )
    try:
        read_until(keyboard, b"Sleeps here")
        os.write(keyboard, b"xssq\r")
        screen = read_until(keyboard, b"exit 0.")
        assert termios.tcgetattr(terminal) == settings, redirection
    finally:
        shell.kill()
        shell.wait()

    text = screen.decode().replace("\r\n", "\n").rpartition("\x1b[?1049l")[2]
    return text[text.index("Vacation House"):text.index("exit 0.")]


with tempfile.TemporaryDirectory() as folder:
    printout = printed_by("", folder)
    assert "\nSea view  Ana & Ben  1,118.00\n" in printout and "\nFor June\n" in printout
    for redirection in ["> saved && cat saved", "| cat", "| tee copied"]:
        assert printed_by(redirection, folder) == printout, redirection
    for name in ["saved", "copied"]:
        assert pathlib.Path(folder, name).read_text(encoding="utf-8") == printout

# A pager in the pipeline would share the terminal with the board, so the help steers us from it.
usage = subprocess.run([PROGRAM, "--help"], capture_output=True, text=True, check=True).stdout
assert "save the printout and page the file" in " ".join(usage.split()), usage
