#!/usr/bin/env python3
# Checks the results for the example and for the largest design, with and without braking.
from checks import check_braking, check_digest, check_drive, check_every_loss
from results import PROJECT, run

drive = run(PROJECT / "examples/commuter.json")
check_drive(drive, shape=(61, 45))
check_every_loss(drive)
check_digest(drive, "4d8375cb5a8b547febb13d54654e1077e81bbbec4899a90f8152316d106de5d9")

braking = run(PROJECT / "examples/commuter_braking.json")
check_braking(braking, drive, requests=30)
check_digest(braking, "a2c3f1c1cbaf0b425df99e08ecf5d1b4e6db970ee376eaa5425c49bfcd06de9d")

drive = run(PROJECT / "test/largest.json")
check_drive(drive, shape=(256, 256))
check_digest(drive, "e2f28cb46fd057200d19667f5e29f3a64969ab9d124c0d9e86c9de53a23d94cf")

braking = run(PROJECT / "test/largest_braking.json")
check_braking(braking, drive, requests=255)
check_digest(braking, "dd08adf641aee20c08bbabcb177f3ec449b06158b8bcc1bb888aa332d00e833d")
