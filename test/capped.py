#!/usr/bin/env python3
# Checks braking with a cap on heat, for the example and for the largest design.
import json
from pathlib import Path

from checks import check_braking, check_digest
from results import PROJECT, run


# Each cap has the digest of its files.
def check_caps(drive_path, braking_path, requests, caps):
    drive = run(PROJECT / drive_path)
    design = json.loads((PROJECT / braking_path).read_text())
    for watts, digest in caps.items():
        design["braking"]["max_winding_watts"] = watts
        Path("capped.json").write_text(json.dumps(design))
        capped = run(Path("capped.json"))
        check_braking(capped, drive, requests)
        check_digest(capped, digest)


# At the example's top speeds, even coasting takes over 100 W.
check_caps("examples/commuter.json", "examples/commuter_braking.json", 30, {
    0: "bfb6060fa9535ebb85b3cd7c6fa3792b1c60520b23594f7456b8bd71d659e959",
    100: "2a4d495de5c4a783cf41dd2107187908e09d1d8a80568d71b4f4f566892b0ec6",
    275: "c28be6a6ca15b34ce873d9cb31f89b50863e1215c944b4ae88d12ec52a602229",
})
check_caps("test/largest.json", "test/largest_braking.json", 255, {
    0: "e8263e3b3016e166eb7ed11a10d99f301cdcf411917b1e993d65c87b674bca3d",
    300: "018af5eba8f958425d859d83ed1bccf533be8642f4c5fe5bc7a7d94745b15511",
})
