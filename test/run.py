#!/usr/bin/env python3
"""Types into the built program, $PROGRAM, on a pseudo-terminal."""
import fcntl
import os
import pty
import select
import signal
import struct
import subprocess
import termios
import threading
from pathlib import Path

report, results = Path("report.txt"), Path("results.csv")


class Editor:
    def __init__(self):
        self.keyboard, terminal = pty.openpty()
        fcntl.ioctl(terminal, termios.TIOCSWINSZ, struct.pack("4H", 24, 80, 0, 0))
        command = [os.environ["PROGRAM"], report, results]
        self.process = subprocess.Popen(command, stdin=terminal, stdout=terminal)
        os.close(terminal)
        self.press("", "report.txt")

    def press(self, keys, expected):
        """Types the keys, and waits until the expected text is drawn."""
        os.write(self.keyboard, keys.encode())
        drawn = b""
        while expected.encode() not in drawn:
            assert select.select([self.keyboard], [], [], 60)[0], (expected, drawn)
            drawn += os.read(self.keyboard, 65536)

    def finish(self):
        try:
            while os.read(self.keyboard, 65536):
                pass
        except OSError:
            pass  # On Linux, this is how a read says that the program has closed the terminal.
        return self.process.wait(60)


results.write_text("Variety,Yield (t/ha)\nAvalon,9.45\nBrio,9.10\nLSD,0.35\n")
editor = Editor()
editor.press("Avalon outyielded Brio.\x13", "Saved.")
results.write_text(results.read_text().replace("9.45", "9.44"))
editor.press("", "longer")
os.write(editor.keyboard, b"\x11")
assert editor.finish() == 0
assert report.read_text() == "Avalon outyielded Brio."

# Closing the terminal keeps what was typed.
editor = Editor()
editor.press("*", "saved")
os.close(editor.keyboard)
editor.process.send_signal(signal.SIGHUP)
editor.process.wait(60)
assert report.read_text() == "*Avalon outyielded Brio."

# The terminal passes Ctrl-D on as a key, and not as the end of the input.
kept = report.read_text()
report.write_text("Avalon beat Brio.")
editor = Editor()
editor.press("\x04\x13", "Saved.")
os.write(editor.keyboard, b"\x11")
assert editor.finish() == 0
assert report.read_text() == "Avalon beat Brio.{dismissed}"
report.write_text(kept)

# Results from a named pipe can only be read once, so the editor mustn't wait to read them again.
table = results.read_text()
results.unlink()
os.mkfifo(results)
threading.Thread(target=results.write_text, args=[table], daemon=True).start()
editor = Editor()
try:
    editor.press("\x12", "earlier")
    editor.press("!\x13", "Saved.")
finally:
    editor.process.kill()
assert report.read_text() == "!*Avalon outyielded Brio."
