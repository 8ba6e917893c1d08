#!/usr/bin/env python3
"""Types into the built program, $PROGRAM, on a pseudo-terminal."""
import fcntl
import os
import pty
import select
import signal
import struct
import subprocess
import termios
import threading
from pathlib import Path

TABLE = "Variety,Yield (t/ha)\nAvalon,9.45\nBrio,9.10\nLSD,0.35\n"
DISMISS, QUIT, RELOAD, SAVE = "\x04", "\x11", "\x12", "\x13"

report, results = Path("report.txt"), Path("results.csv")


class Editor:
    def __init__(self):
        self.keyboard, terminal = pty.openpty()
        fcntl.ioctl(terminal, termios.TIOCSWINSZ, struct.pack("4H", 24, 80, 0, 0))
        command = [os.environ["PROGRAM"], report, results]
        self.process = subprocess.Popen(command, stdin=terminal, stdout=terminal)
        os.close(terminal)
        self.press("", "report.txt")

    def press(self, keys, expected):
        """Types the keys, and waits until the expected text is drawn."""
        os.write(self.keyboard, keys.encode())
        drawn = b""
        while expected.encode() not in drawn:
            assert select.select([self.keyboard], [], [], 60)[0], (expected, drawn)
            drawn += os.read(self.keyboard, 65536)

    def quit(self):
        """Returns the exit code."""
        os.write(self.keyboard, QUIT.encode())
        try:
            while os.read(self.keyboard, 65536):
                pass
        except OSError:
            pass  # On Linux, this is how a read says that the program has closed the terminal.
        return self.process.wait(60)


def a_new_report_is_saved_and_follows_the_results():
    results.write_text(TABLE)
    editor = Editor()
    editor.press("Avalon outyielded Brio." + SAVE, "Saved.")
    results.write_text("Variety,Yield (t/ha)\nAvalon,9.44\nBrio,9.10\nLSD,0.35\n")
    editor.press("", "longer")
    assert editor.quit() == 0
    assert report.read_text() == "Avalon outyielded Brio."


def closing_the_terminal_keeps_what_was_typed():
    results.write_text(TABLE)
    report.write_text("Avalon outyielded Brio.")
    editor = Editor()
    editor.press("*", "saved")
    os.close(editor.keyboard)
    editor.process.send_signal(signal.SIGHUP)
    editor.process.wait(60)
    assert report.read_text() == "*Avalon outyielded Brio."


def ctrl_d_is_a_key_and_not_the_end_of_the_input():
    results.write_text(TABLE)
    report.write_text("Avalon beat Brio.")
    editor = Editor()
    editor.press(DISMISS + SAVE, "Saved.")
    assert editor.quit() == 0
    assert report.read_text() == "Avalon beat Brio.{dismissed}"


def a_reload_does_not_wait_to_read_a_named_pipe_again():
    os.mkfifo(results)
    threading.Thread(target=results.write_text, args=[TABLE], daemon=True).start()
    report.write_text("Avalon outyielded Brio.")
    editor = Editor()
    try:
        editor.press(RELOAD, "earlier")
        editor.press("!" + SAVE, "Saved.")
    finally:
        editor.process.kill()
    assert report.read_text() == "!Avalon outyielded Brio."


# Each test starts in an empty folder of its own.
top = Path.cwd()
for test in [
    a_new_report_is_saved_and_follows_the_results,
    closing_the_terminal_keeps_what_was_typed,
    ctrl_d_is_a_key_and_not_the_end_of_the_input,
    a_reload_does_not_wait_to_read_a_named_pipe_again,
]:
    folder = top / test.__name__
    folder.mkdir()
    os.chdir(folder)
    test()
