# What the scripts check of a run's results. Limits and marks are checked in exact fractions.
import csv
import hashlib
import math
import struct
from fractions import Fraction

from equations import CLEARLY_WITHIN, Motor, first_braking_pairs, least_loss, least_losses
from results import FILE_NAMES

# Looking for a better pair is slow here, so it's done for about this many entries of a table. The
# number divides no table's count of rows, so the entries fall in many columns.
SAMPLE_COUNT = 41


def is_sampled(n, entries):
    return n % (len(entries) // SAMPLE_COUNT) == 0


def check_drive(results, shape):
    table = results.table
    exact, rough = Motor(results.design, Fraction), Motor(results.design, float)
    assert (table.magic, (table.rows, table.columns)) == (b"SCT1", shape)

    step = float(table.step_amps)
    for n, (rpm, wanted, d, q, is_marked) in enumerate(table.drive):
        assert exact.load(rpm, d, q) <= 1, (rpm, wanted)
        assert is_marked == (exact.torque(d, q) < wanted), (rpm, wanted)
        if is_sampled(n, table.drive):
            if is_marked:
                most = float(exact.torque(d, q))
                assert least_loss(rough, step, rpm, most) == math.inf, (rpm, wanted)
            else:
                least = least_loss(rough, step, rpm, float(wanted))
                assert rough.loss(rpm, d, q) <= least * (1 + 1e-5), (rpm, wanted)

    check_table_speeds(results)


# No unmarked drive entry could have a lower loss. This is too slow for the largest design.
def check_every_loss(results):
    table, motor = results.table, Motor(results.design, float)
    for column in range(table.columns):
        entries = table.drive[column :: table.columns]
        reached = [entry for entry in entries if not entry.is_marked]
        speeds = [entry.rpm for entry in reached]
        losses = least_losses(motor, float(table.step_amps), speeds, float(entries[0].wanted))
        for (rpm, wanted, d, q, _), least in zip(reached, losses):
            assert motor.loss(rpm, d, q) <= least * (1 + 1e-5) < math.inf, (rpm, wanted)


# `drive_only` is the results of the same design without its braking section.
def check_braking(results, drive_only, requests):
    table = results.table
    exact, rough = Motor(results.design, Fraction), Motor(results.design, float)
    start = b"SCT2" + drive_only.files["table.bin"][4:] + struct.pack("<I", requests)
    assert results.files["table.bin"].startswith(start)

    step = table.step_amps
    for n, (rpm, wanted, d, q, is_marked) in enumerate(table.braking):
        if rpm == 0:
            assert (d, q, is_marked) == (0, 0, True), wanted
            continue
        assert d <= 0 and exact.braking_load(rpm, d, q) <= 1, (rpm, wanted)
        assert exact.torque(d, q) <= 0 and -exact.torque(d, q + step) < wanted, (rpm, wanted)
        assert is_marked == (-exact.torque(d, q) < wanted), (rpm, wanted)
        if exact.heat(d, q) > exact.max_heat:
            # It only coasts, and needs every step of its d current.
            assert q == 0 and exact.load(rpm, d + step, 0) > CLEARLY_WITHIN, (rpm, wanted)
        if is_sampled(n, table.braking):
            check_braking_rivals(rough, float(step), rpm, *map(float, (wanted, d, q)), is_marked)

    check_warning(results)
    check_table_speeds(results)


def check_braking_rivals(motor, step, rpm, wanted, d, q, is_marked):
    losses = [
        motor.loss(rpm, rival_d, rival_q)
        for rival_d, rival_q in first_braking_pairs(motor, step, rpm, wanted)
        if -motor.torque(rival_d, rival_q + step) < wanted * (1 - 1e-9)
    ]
    if is_marked:
        assert not losses, (rpm, wanted)
        harder = first_braking_pairs(motor, step, rpm, -motor.torque(d, q))
        assert all(-motor.torque(*pair) >= wanted * (1 - 1e-9) for pair in harder), (rpm, wanted)
    else:
        assert motor.loss(rpm, d, q) <= min(losses) * (1 + 1e-5), (rpm, wanted)


# The run reports just the braking and closed-throttle entries that are over the cap.
def check_warning(results):
    table, motor = results.table, Motor(results.design, Fraction)
    closed_throttle = table.drive[:: table.columns]
    heats = ((entry.rpm, motor.heat(entry.d, entry.q)) for entry in table.braking + closed_throttle)
    hot = [(rpm, heat) for rpm, heat in heats if heat > motor.max_heat]
    expected = []
    if hot:
        count = "1 entry" if len(hot) == 1 else f"{len(hot)} entries"
        slowest, watts = min(rpm for rpm, _ in hot), math.ceil(max(heat for _, heat in hot))
        expected = [f"Over the cap while coasting: {count} from {slowest} rpm, with up to {watts} W"]
    printed = results.printed
    assert printed.partition("\nBraking: ")[2].splitlines()[1:] == expected, (printed, expected)


# The table gives each torque unmarked in every row up to its table_rpm, and in no faster one.
def check_table_speeds(results):
    table = results.table
    lines = list(csv.DictReader(results.files["top_speed.csv"].decode().splitlines()))
    assert len(lines) == table.columns
    for column, line in enumerate(lines):
        unmarked = [entry.rpm for entry in table.drive[column :: table.columns] if not entry.is_marked]
        assert line["table_rpm"] == str(max(unmarked, default="")), line
        assert unmarked == list(range(0, int(line["table_rpm"] or -1) + 1, table.step_rpm)), line


# The digest is of all four files, so that no byte of them changes by accident.
def check_digest(results, digest):
    found = hashlib.sha256(b"".join(results.files[name] for name in FILE_NAMES)).hexdigest()
    assert found == digest, found
