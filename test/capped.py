#!/usr/bin/env python3
# Makes controller.py's checks of braking with a cap on heat, for the example and the largest design.
import json
import os
import subprocess
from pathlib import Path

from controller import HERE, check_braking


def check_caps(drive_path, braking_path, requests, caps):
    subprocess.run([os.environ["PROGRAM"], drive_path, "results"], check=True)
    design = json.loads(braking_path.read_text())
    for watts in caps:
        design["braking"]["max_winding_watts"] = watts
        Path("capped.json").write_text(json.dumps(design))
        check_braking(Path("capped.json"), requests)


# At the example's top speeds, even coasting takes over 100 W.
examples = HERE.parent / "examples"
check_caps(examples / "commuter.json", examples / "commuter_braking.json", 30, (0, 100, 275))
check_caps(HERE / "largest.json", HERE / "largest_braking.json", 255, (0, 300))
