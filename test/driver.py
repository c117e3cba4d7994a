"""Runs the built program on a terminal of its own."""
import fcntl
import os
import pty
import struct
import termios


def export(folder, started_in="."):
    """Presses x and q once the table is drawn, and returns all that the program wrote."""
    child, terminal = pty.fork()
    if child == 0:
        fcntl.ioctl(0, termios.TIOCSWINSZ, struct.pack("4H", 24, 80, 0, 0))
        os.chdir(started_in)
        os.execv(os.environ["PROGRAM"], ["clocktable", folder])

    output = b""
    while b"quit" not in output:
        output += os.read(terminal, 65536)
    os.write(terminal, b"xq")
    try:
        while chunk := os.read(terminal, 65536):
            output += chunk
    except OSError:
        pass  # This is how Linux reports that the program has closed its terminal.
    assert os.waitpid(child, 0)[1] == 0, output
    return output.decode()
