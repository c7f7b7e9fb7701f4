"""A terminal of 80 by 24, for the scripts to run the built program on."""
import contextlib, fcntl, os, pty, select, struct, subprocess, termios

PROGRAM = os.path.abspath(os.environ["PROGRAM"])
UP, DOWN, RIGHT, LEFT = "\x1b[A", "\x1b[B", "\x1b[C", "\x1b[D"


class Terminal:
    def __init__(self):
        self.our_end, self.device = pty.openpty()
        fcntl.ioctl(self.device, termios.TIOCSWINSZ, struct.pack("HHHH", 24, 80, 0, 0))

    @contextlib.contextmanager
    def running(self, command, **options):
        """Gives this terminal to a command, which is killed if it outlasts the block."""

        def take_terminal():
            os.setsid()
            fcntl.ioctl(0, termios.TIOCSCTTY, 0)

        process = subprocess.Popen(command, stdin=self.device, preexec_fn=take_terminal, **options)
        try:
            yield process
        finally:
            process.kill()
            process.wait()

    def settings(self):
        return termios.tcgetattr(self.device)

    def press(self, keys):
        unsent = keys.encode()
        while unsent:
            unsent = unsent[os.write(self.our_end, unsent):]

    def read(self):
        return os.read(self.our_end, 65536)

    def read_until(self, text):
        screen = b""
        while text not in screen:
            assert select.select([self.our_end], [], [], 30)[0], f"it didn't show {text}"
            screen += self.read()
        return screen

    def wait_for_board(self):
        self.read_until(b"Sleeps here")
