#!/usr/bin/env python3
"""Prints the settled example in each way that's meant to work, and checks the printout and the
terminal's settings afterward."""
import pathlib, subprocess, tempfile
from terminal import PROGRAM, Terminal


def printed_by(redirection, folder):
    """Returns what's left on the terminal once the board has closed."""
    terminal = Terminal()
    settings = terminal.settings()
    shell = ["sh", "-c", f'"$0" {redirection}; echo "exit $?."; read line', PROGRAM]
    with terminal.running(shell, stdout=terminal.device, cwd=folder):
        terminal.wait_for_board()
        terminal.press("xssq\r")
        screen = terminal.read_until(b"exit 0.")
        assert terminal.settings() == settings, redirection

    text = screen.decode().replace("\r\n", "\n").rpartition("\x1b[?1049l")[2]
    return text[text.index("Vacation House"):text.index("exit 0.")]


with tempfile.TemporaryDirectory() as folder:
    printout = printed_by("", folder)
    assert "\nSea view  Ana & Ben  1,118.00\n" in printout and "\nFor June\n" in printout
    for redirection in ["> saved && cat saved", "| cat", "| tee copied"]:
        assert printed_by(redirection, folder) == printout, redirection
    for name in ["saved", "copied"]:
        assert pathlib.Path(folder, name).read_text(encoding="utf-8") == printout

# A pager in the pipeline would share the terminal with the board, so the help steers us from it.
usage = subprocess.run([PROGRAM, "--help"], capture_output=True, text=True, check=True).stdout
assert "save the printout and page the file" in " ".join(usage.split()), usage
