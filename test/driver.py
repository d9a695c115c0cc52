"""Runs the built program, $PROGRAM, on a pseudo-terminal."""
import fcntl
import os
import pty
import select
import struct
import subprocess
import termios

DOWN, RIGHT, LEFT, HOME, END, BACKSPACE = "\x1b[B", "\x1b[C", "\x1b[D", "\x1b[H", "\x1b[F", "\x7f"


class Papercut:
    def __init__(self, *arguments):
        self.keyboard, terminal = pty.openpty()
        fcntl.ioctl(terminal, termios.TIOCSWINSZ, struct.pack("4H", 24, 80, 0, 0))
        command = [os.environ["PROGRAM"], *arguments]
        self.process = subprocess.Popen(command, stdin=terminal, stdout=terminal)
        os.close(terminal)
        self.press("", "Running")

    def press(self, keys, expected):
        """Types the keys, and waits for the text to be written to the terminal."""
        os.write(self.keyboard, keys.encode())
        screen = b""
        while expected.encode() not in screen:
            output = self._read()
            assert output, f"it ended after showing {screen}"
            screen += output

    def _read(self):
        if not select.select([self.keyboard], [], [], 120)[0]:
            self.process.kill()
            raise TimeoutError("the program stopped answering")
        try:
            return os.read(self.keyboard, 65536)
        except OSError:
            return b""  # On Linux, this is how a read says that the program has ended.

    def finish(self, keys):
        """Types the keys, which should end the program, and returns its exit code."""
        os.write(self.keyboard, keys.encode())
        self.last_output = b""
        while output := self._read():
            self.last_output += output
        return self.process.wait()
