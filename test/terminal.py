"""Runs the built program on a terminal of its own, for the scripts in this folder."""
import fcntl, os, pty, select, signal, struct, subprocess, termios, time

redraw = "\x0c"  # Otherwise only the cells that have changed are sent.
left_screen = "\x1b[?1049l"


def attach():
    """Makes it the child's controlling terminal, so that closing it sends SIGHUP, as in a shell."""
    fcntl.ioctl(0, termios.TIOCSCTTY, 0)
    signal.signal(signal.SIGHUP, signal.SIG_DFL)


class Terminal:
    """Use it in a `with`, which kills the program if it's still running at the end.

    `patience` is how many seconds any one wait may take. Other options go to Popen."""

    def __init__(self, *arguments, columns=80, patience=30, env={}, **options):
        self.patience = patience
        self.our_side, its_side = pty.openpty()
        fcntl.ioctl(its_side, termios.TIOCSWINSZ, struct.pack("HHHH", 24, columns, 0, 0))
        self.program = subprocess.Popen(
            [os.environ["PROGRAM"], *arguments], env={**os.environ, "TERM": "xterm", **env},
            stdin=its_side, stdout=its_side, stderr=its_side,
            start_new_session=True, preexec_fn=attach, **options,
        )
        os.close(its_side)

    def __enter__(self):
        return self

    def __exit__(self, *_):
        self.program.kill()

    def wait_for(self, expected):
        deadline, output = time.monotonic() + self.patience, b""
        while expected.encode() not in output:
            left = deadline - time.monotonic()
            assert left > 0 and select.select([self.our_side], [], [], left)[0], f"no {expected}: {output}"
            try:
                output += os.read(self.our_side, 65536)
            except OSError:
                raise AssertionError(f"it ended with no {expected}: {output}") from None

    def press(self, keys, expected):
        os.write(self.our_side, keys.encode())
        self.wait_for(expected)

    def hang_up(self):
        os.close(self.our_side)

    def exit_code(self):
        """Waits for the program to end. If a signal ended it, this is minus that signal."""
        return self.program.wait(self.patience)

    def quit(self):
        self.press("q", left_screen)
        assert self.exit_code() == 0
