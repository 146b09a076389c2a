#!/usr/bin/env python3
# Makes controller.py's checks of braking with a cap on heat, for the example and the largest design.
import json
import os
import subprocess
from pathlib import Path

from controller import HERE, check_braking, check_unchanged


# Each cap has the digest of its files.
def check_caps(drive_path, braking_path, requests, caps):
    subprocess.run([os.environ["PROGRAM"], drive_path, "results"], check=True)
    design = json.loads(braking_path.read_text())
    for watts, digest in caps.items():
        design["braking"]["max_winding_watts"] = watts
        Path("capped.json").write_text(json.dumps(design))
        check_braking(Path("capped.json"), requests)
        check_unchanged("braking", digest)


# At the example's top speeds, even coasting takes over 100 W.
examples = HERE.parent / "examples"
check_caps(examples / "commuter.json", examples / "commuter_braking.json", 30, {
    0: "bd9a605a91b351365cd7721ce79449dcc9a5d5b00c319a6b36d11253925bae35",
    100: "70d9f4698cdbe5000c8d83bbdef8d24725dc313fbf2811aa1871c9c4dde6a985",
    275: "450e1be21e6919d49367003adcc55a2d7a5ff80f50f93a868e37a8a3b167abea",
})
check_caps(HERE / "largest.json", HERE / "largest_braking.json", 255, {
    0: "9d9c55323f23cc3750913230c6de351e9e33ca2424450704900606ce1cbe12f5",
    300: "34a845b2d04bc1b0082f7ac6a44dd7a302ff66a31a3d3cb71a89ca1595935b2c",
})
