#!/usr/bin/env python3
# Runs the built program, with its real vector instructions, on the example and on the largest
# design that it accepts, with and without braking. Then reads table.bin as a controller would, and
# checks it in exact fractions.
import csv
import fcntl
import hashlib
import json
import math
import os
import struct
import subprocess
from fractions import Fraction
from pathlib import Path

HERE = Path(__file__).resolve().parent
PI = Fraction(314159265358979324, 10**17)  # a hair high


class Motor:
    def __init__(self, design, number):
        motor, battery = design["motor"], design["battery"]
        self.number = number
        self.poles = motor["pole_pairs"]
        self.ohms = number(motor["resistance_milliohms"]) / 10**3
        self.ld = number(motor["d_inductance_microhenries"]) / 10**6
        self.lq = number(motor["q_inductance_microhenries"]) / 10**6
        self.magnet = number(motor["magnet_flux_milliwebers"]) / 10**3
        self.iron = number(motor["hysteresis_watts"]), number(motor["eddy_watts"])
        self.max_amps = number(motor["max_amps"])
        self.volts = number(battery["min_volts"])
        self.max_watts = self.volts * number(battery["max_amps"])
        if "braking" in design:
            self.max_charge_watts = self.volts * number(design["braking"]["max_charge_amps"])
            cap = design["braking"].get("max_winding_watts")
            self.max_heat = math.inf if cap is None else number(cap)

    def torque(self, d, q):
        return 3 * self.poles * (self.magnet + (self.ld - self.lq) * d) * q / 2

    def load(self, rpm, d, q):
        speed = self.number(PI) * rpm * self.poles / 30
        vd = self.ohms * d - speed * self.lq * q
        vq = self.ohms * q + speed * (self.magnet + self.ld * d)
        return max(
            (d * d + q * q) / self.max_amps**2,
            3 * (vd * vd + vq * vq) / self.volts**2,
            3 * (vd * d + vq * q) / 2 / self.max_watts,
        )

    def heat(self, d, q):
        return 3 * self.ohms * (d * d + q * q) / 2

    # The most that a braking pair uses of any limit but the cap, at this speed and at rest.
    def braking_load(self, rpm, d, q):
        shaft_watts = -self.torque(d, q) * self.number(PI) * rpm / 30
        room_watts = self.max_charge_watts + self.heat(d, q)
        charge = shaft_watts / room_watts if q else 0
        return max(self.load(rpm, d, q), self.load(0, d, q), charge)

    def loss(self, rpm, d, q):
        idle = self.iron[0] * rpm / 1000 + self.iron[1] * rpm * rpm / 1000**2
        flux_squared = (self.magnet + self.ld * d) ** 2 + (self.lq * q) ** 2
        return 1.5 * self.ohms * (d * d + q * q) + idle * flux_squared / self.magnet**2


# The least loss of any pair that's clearly permitted and clearly makes the torque.
def least_loss(motor, step, rpm, wanted):
    reach = int(motor.max_amps / step) + 1
    least = math.inf
    for d in (n * step for n in range(-reach, reach + 1)):
        q = math.ceil(wanted * (1 + 1e-9) / motor.torque(d, step)) * step
        if motor.load(rpm, d, q) <= 1 - 4e-7:
            least = min(least, motor.loss(rpm, d, q))
    return least


# The same for each of many speeds. The limits are multiplied out, so that most of the work is shared.
def least_losses(motor, step, speeds, wanted):
    reach = int(motor.max_amps / step) + 1
    pairs = []
    for d in (n * step for n in range(-reach, reach + 1)):
        q = math.ceil(wanted * (1 + 1e-9) / motor.torque(d, step)) * step
        if motor.load(0, d, q) <= 1 - 4e-7:
            flux_squared = (motor.magnet + motor.ld * d) ** 2 + (motor.lq * q) ** 2
            pairs.append((1.5 * motor.ohms * (d * d + q * q), flux_squared, motor.torque(d, q)))

    ohms = motor.ohms
    max_watts, max_volts_squared = motor.max_watts * (1 - 4e-7), motor.volts**2 / 3 * (1 - 4e-7)
    for rpm in speeds:
        shaft = math.pi * rpm / 30
        speed_squared, iron = (shaft * motor.poles) ** 2, motor.loss(rpm, 0, 0) / motor.magnet**2
        yield min(
            (
                copper + iron * flux_squared
                for copper, flux_squared, torque in pairs
                if copper + shaft * torque <= max_watts
                and ohms * (copper + 2 * shaft * torque) / 1.5 + speed_squared * flux_squared
                <= max_volts_squared
            ),
            default=math.inf,
        )


def check_every_loss(motor, step, reached):
    for wanted, column in reached.items():
        speeds = [rpm for rpm, _, _ in column]
        for (rpm, d, q), least in zip(column, least_losses(motor, step, speeds, float(wanted))):
            assert motor.loss(rpm, d, q) <= least * (1 + 1e-5) < math.inf, (rpm, wanted)


def check(path, shape, checks_every_loss):
    subprocess.run([os.environ["PROGRAM"], path, "results"], check=True)
    design = json.loads(path.read_text(), parse_float=Fraction)
    exact, rough = Motor(design, Fraction), Motor(design, float)
    data = Path("results/table.bin").read_bytes()
    magic, rows, columns, milliamps, step_rpm, millinewton_meters = struct.unpack_from("<4s4HI", data)
    assert (magic, (rows, columns), len(data)) == (b"SCT1", shape, 16 + 4 * rows * columns)

    step = Fraction(milliamps, 1000)
    entries = list(struct.iter_unpack("<hH", data[16:]))
    reached = {}
    for n, (d_steps, word) in enumerate(entries):
        rpm, wanted = n // columns * step_rpm, Fraction(n % columns * millinewton_meters, 1000)
        d, q, is_marked = d_steps * step, (word & 0x7FFF) * step, word >= 0x8000
        assert exact.load(rpm, d, q) <= 1, (rpm, wanted)
        assert is_marked == (exact.torque(d, q) < wanted), (rpm, wanted)
        if not is_marked:
            reached.setdefault(wanted, []).append((rpm, d, q))

        # Looking for a better pair is slow here, so it's done for a spread of entries.
        if n % (len(entries) // 41) == 0:
            if is_marked:
                most = float(exact.torque(d, q))
                assert least_loss(rough, float(step), rpm, most) == math.inf, (rpm, wanted)
            else:
                least = least_loss(rough, float(step), rpm, float(wanted))
                assert rough.loss(rpm, d, q) <= least * (1 + 1e-5), (rpm, wanted)

    check_table_speeds("results")
    if checks_every_loss:
        check_every_loss(rough, float(step), reached)


# Each d current's first pair that clearly brakes harder than this, if it's clearly permitted.
def first_braking_pairs(motor, step, rpm, wanted):
    for d in (-n * step for n in range(int(motor.max_amps / step) + 1)):
        q = -(math.floor(wanted * (1 + 1e-9) / motor.torque(d, step)) + 1) * step
        if motor.heat(d, q) <= motor.max_heat * (1 - 1e-9) and motor.braking_load(rpm, d, q) <= 1 - 4e-7:
            yield d, q


def check_braking_rivals(motor, step, rpm, wanted, d, q, is_marked):
    losses = [
        motor.loss(rpm, rival_d, rival_q)
        for rival_d, rival_q in first_braking_pairs(motor, step, rpm, wanted)
        if -motor.torque(rival_d, rival_q + step) < wanted * (1 - 1e-9)
    ]
    if is_marked:
        assert not losses, (rpm, wanted)
        harder = first_braking_pairs(motor, step, rpm, -motor.torque(d, q))
        assert all(-motor.torque(*pair) >= wanted * (1 - 1e-9) for pair in harder), (rpm, wanted)
    else:
        assert motor.loss(rpm, d, q) <= min(losses) * (1 + 1e-5), (rpm, wanted)


# The scripts run side by side, and a run uses every core. So the timed ones take turns.
def run_in_time(*args):
    with open(__file__) as turn:
        fcntl.flock(turn, fcntl.LOCK_EX)
        return subprocess.check_output([os.environ["PROGRAM"], *args], text=True, timeout=20)


# The design is the last one that was checked, with braking added.
def check_braking(path, requests):
    drive = Path("results/table.bin").read_bytes()
    printed = run_in_time(path, "braking")
    design = json.loads(path.read_text(), parse_float=Fraction)
    exact, rough = Motor(design, Fraction), Motor(design, float)
    data = Path("braking/table.bin").read_bytes()
    assert data[: len(drive) + 4] == b"SCT2" + drive[4:] + struct.pack("<I", requests)

    rows, columns, milliamps, step_rpm, millinewton_meters = struct.unpack_from("<4HI", data, 4)
    step = Fraction(milliamps, 1000)
    entries = list(struct.iter_unpack("<hH", data[len(drive) + 4 :]))
    assert len(entries) == rows * requests and set(entries[:requests]) == {(0, 0x8000)}
    hot = []
    for n, (d_steps, word) in enumerate(entries[requests:], requests):
        rpm = n // requests * step_rpm
        wanted = Fraction((n % requests + 1) * millinewton_meters, 1000)
        d, q, is_marked = d_steps * step, -(word & 0x7FFF) * step, word >= 0x8000
        assert d <= 0 and exact.braking_load(rpm, d, q) <= 1, (rpm, wanted)
        assert exact.torque(d, q) <= 0 and -exact.torque(d, q + step) < wanted, (rpm, wanted)
        assert is_marked == (-exact.torque(d, q) < wanted), (rpm, wanted)
        if exact.heat(d, q) > exact.max_heat:
            # It only coasts, and needs every step of its d current.
            assert q == 0 and exact.load(rpm, d + step, 0) > 1 - 4e-7, (rpm, wanted)
            hot.append((rpm, exact.heat(d, q)))
        if n % (len(entries) // 41) == 0:
            check_braking_rivals(rough, float(step), rpm, *map(float, (wanted, d, q)), is_marked)

    for row in range(rows):
        d_steps, word = struct.unpack_from("<hH", drive, 16 + 4 * row * columns)
        heat = exact.heat(d_steps * step, (word & 0x7FFF) * step)
        if heat > exact.max_heat:
            hot.append((row * step_rpm, heat))
    check_warning(printed, hot)
    check_table_speeds("braking")


# Each hot entry, for braking or a closed throttle, is given as its speed and its heat.
def check_warning(printed, hot):
    expected = []
    if hot:
        speeds, heats = zip(*hot)
        count = "1 entry" if len(hot) == 1 else f"{len(hot)} entries"
        watts = math.ceil(max(heats))
        expected = [f"Over the cap while coasting: {count} from {min(speeds)} rpm, with up to {watts} W"]
    assert printed.partition("\nBraking: ")[2].splitlines()[1:] == expected, (printed, expected)


# The table gives each torque unmarked in every row up to its table_rpm, and in no faster one.
def check_table_speeds(folder):
    data = Path(folder, "table.bin").read_bytes()
    rows, columns, _, step_rpm = struct.unpack_from("<4H", data, 4)
    entries = list(struct.iter_unpack("<hH", data[16 : 16 + 4 * rows * columns]))
    lines = list(csv.DictReader(Path(folder, "top_speed.csv").read_text().splitlines()))
    assert len(lines) == columns
    for column, line in enumerate(lines):
        unmarked = [row * step_rpm for row, (_, word) in enumerate(entries[column::columns]) if word < 0x8000]
        assert line["table_rpm"] == str(max(unmarked, default="")), line
        assert unmarked == list(range(0, int(line["table_rpm"] or -1) + 1, step_rpm)), line


# The digest is of all four files, so that no byte of them changes by accident.
def check_unchanged(folder, digest):
    names = "table.bin", "table.csv", "efficiency.csv", "top_speed.csv"
    contents = b"".join(Path(folder, name).read_bytes() for name in names)
    assert hashlib.sha256(contents).hexdigest() == digest


if __name__ == "__main__":
    check(HERE.parent / "examples/commuter.json", (61, 45), checks_every_loss=True)
    check_unchanged("results", "4d8375cb5a8b547febb13d54654e1077e81bbbec4899a90f8152316d106de5d9")
    check_braking(HERE.parent / "examples/commuter_braking.json", 30)
    check_unchanged("braking", "a2c3f1c1cbaf0b425df99e08ecf5d1b4e6db970ee376eaa5425c49bfcd06de9d")

    check(HERE / "largest.json", (256, 256), checks_every_loss=False)
    check_unchanged("results", "e2f28cb46fd057200d19667f5e29f3a64969ab9d124c0d9e86c9de53a23d94cf")
    check_braking(HERE / "largest_braking.json", 255)
    check_unchanged("braking", "dd08adf641aee20c08bbabcb177f3ec449b06158b8bcc1bb888aa332d00e833d")
