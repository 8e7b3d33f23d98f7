"""Runs the built program, $PROGRAM, on a terminal of 80 by 24, and types into it."""
import fcntl
import os
import pty
import select
import struct
import subprocess
import termios
import time

CTRL_C = b"\x03"

# No one key takes this many seconds, even on the largest floor.
KEY_TIME_LIMIT = 120


class Planner:
    """Use it in a `with`, which kills the program if it's still running at the end."""

    def __init__(self, folder="plant"):
        self.keyboard, terminal = pty.openpty()
        fcntl.ioctl(terminal, termios.TIOCSWINSZ, struct.pack("4H", 24, 80, 0, 0))
        os.set_blocking(self.keyboard, False)
        command = [os.environ["PROGRAM"], "week.csv", folder]
        self.program = subprocess.Popen(command, stdin=terminal, stdout=terminal)
        os.close(terminal)

    def __enter__(self):
        return self

    def __exit__(self, *_):
        self.program.kill()
        self.close_terminal()

    def relay(self, keys, seconds, until=None):
        """Passes on keys as fast as they're taken, and returns the output.

        It stops when the time is up, the output has the text `until`, or the program ends.
        """
        deadline, output = time.monotonic() + seconds, b""
        while (left := deadline - time.monotonic()) > 0 and not (until and until in output):
            writers = [self.keyboard] if keys else []
            has_output, has_room, _ = select.select([self.keyboard], writers, [], left)
            try:
                if has_room:
                    keys = keys[os.write(self.keyboard, keys):]
                if has_output:
                    output += os.read(self.keyboard, 65536)
            except BlockingIOError:
                pass
            except OSError:
                break  # On Linux, this is how a read says that the program has closed the terminal.
        return output

    def press(self, keys, expected):
        """Types the keys, waits for the text, and prints how long that took."""
        started = time.monotonic()
        output = self.relay(keys, KEY_TIME_LIMIT, until=expected)
        assert expected in output, f"no {expected} in {output}"
        print(f"{keys}: {time.monotonic() - started:.2f} s")

    def close_terminal(self):
        if self.keyboard is not None:
            os.close(self.keyboard)
            self.keyboard = None

    def finish(self, seconds, keys=b"", signal=None):
        """Sends the keys or the signal, and returns the exit status, which has to come in time."""
        started = time.monotonic()
        if signal:
            self.program.send_signal(signal)
        if self.keyboard is not None:
            self.relay(keys, seconds)
        status = self.program.wait(max(started + seconds - time.monotonic(), 0))
        print(f"exit with {status}: {time.monotonic() - started:.2f} s")
        return status
