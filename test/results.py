# Runs the built program, with its real vector instructions, and reads what it wrote.
import fcntl
import json
import os
import struct
import subprocess
import tempfile
from collections import namedtuple
from fractions import Fraction
from pathlib import Path

PROJECT = Path(__file__).resolve().parent.parent
FILE_NAMES = "table.bin", "table.csv", "efficiency.csv", "top_speed.csv"
MARK = 0x8000

# `files` has each file's bytes, by its name.
Results = namedtuple("Results", "design printed files table")

# The request is the size of a torque. The currents are in amps, and a braking entry's q is negative.
Entry = namedtuple("Entry", "rpm wanted d q is_marked")


# table.bin, as a controller reads it. `drive` and `braking` each list their entries a row at a time.
class Table:
    def __init__(self, data):
        header = struct.unpack_from("<4s4HI", data)
        self.magic, self.rows, self.columns, milliamps, self.step_rpm, millinewton_meters = header
        self.step_amps = Fraction(milliamps, 1000)
        self.step_torque = Fraction(millinewton_meters, 1000)

        drive_end = 16 + 4 * self.rows * self.columns
        self.drive = self._entries(data[16:drive_end], range(self.columns), q_sign=1)
        if self.magic == b"SCT1":
            assert len(data) == drive_end
            self.braking_columns, self.braking = 0, []
        else:
            assert self.magic == b"SCT2"
            (self.braking_columns,) = struct.unpack_from("<I", data, drive_end)
            requests = range(1, self.braking_columns + 1)
            self.braking = self._entries(data[drive_end + 4 :], requests, q_sign=-1)

    def _entries(self, data, requests, q_sign):
        assert len(data) == 4 * self.rows * len(requests)
        torques = [request * self.step_torque for request in requests]
        places = ((row * self.step_rpm, wanted) for row in range(self.rows) for wanted in torques)
        return [
            Entry(rpm, wanted, d * self.step_amps, q_sign * (word % MARK) * self.step_amps, word >= MARK)
            for (rpm, wanted), (d, word) in zip(places, struct.iter_unpack("<hH", data))
        ]


def run(design_path):
    # The scripts run side by side, and a run uses every core. Runs are timed, so they take turns.
    with tempfile.TemporaryDirectory(dir=".") as folder, open(__file__) as turn:
        fcntl.flock(turn, fcntl.LOCK_EX)
        command = [os.environ["PROGRAM"], design_path, folder]
        printed = subprocess.check_output(command, text=True, timeout=20)
        files = {name: Path(folder, name).read_bytes() for name in FILE_NAMES}

    design = json.loads(design_path.read_text(), parse_float=Fraction)
    return Results(design, printed, files, Table(files["table.bin"]))
