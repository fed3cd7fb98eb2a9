#!/usr/bin/env python3
"""Opens surveys far larger than a village's in the built program, $PROGRAM, and edits them."""
import fcntl
import json
import os
import pty
import select
import struct
import subprocess
import termios
import time

MATERIALS = ["clay", "sand", "rock"]


def survey(well_count, layer_count):
    sites = []
    for n in range(well_count):
        layers = [
            {"material": MATERIALS[k % 3], "bottom_cm": 100 * (k + 1) + n * k % 90}
            for k in range(layer_count)
        ]
        well = {
            "name": f"W{n}",
            "position_cm": n * 10_000,
            "ground_cm": n * 37 % 900,
            "layers": layers,
            "water": {"wet_cm": 300, "dries_up": True} if n == 1 else {"wet_cm": 300, "dry_cm": 900},
            "intake_cm": 800 if n == well_count - 1 else 1500,
        }
        links = [{"left": k, "right": k} for k in range(layer_count) if k % 4 != 3]
        sites.append({"well": well, "links": links if n + 1 < well_count else []})
    return {"section": {"sites": sites}}


def one_pair(well_count, layer_count):
    """The same, but every well is short except the outermost two, which are linked."""
    wells = survey(well_count, layer_count)
    sites = wells["section"]["sites"]
    for site in sites[1:-1]:
        site["well"]["is_short"] = True
    sites[0]["pair_links"] = [{"left": k, "right": k} for k in range(layer_count)]
    return wells


def run(keys):
    """Types the keys, which end by quitting, and returns all that was drawn."""
    keyboard, terminal = pty.openpty()
    fcntl.ioctl(terminal, termios.TIOCSWINSZ, struct.pack("4H", 60, 200, 0, 0))
    program = subprocess.Popen([os.environ["PROGRAM"], "wells.json"], stdin=terminal, stdout=terminal)
    os.close(terminal)

    drawn = b""
    try:
        while True:
            assert select.select([keyboard], [], [], 60)[0], "the program stopped drawing"
            drawn += os.read(keyboard, 65536)
            if keys and b"quit" in drawn:
                os.write(keyboard, keys)
                keys = b""
    except OSError:
        pass  # On Linux, this is how a read says that the program has closed the terminal.
    except AssertionError:
        program.kill()
        raise

    assert program.wait() == 0
    return drawn


for well_count, layer_count in [(1000, 30), (3, 500)]:
    with open("wells.json", "w") as file:
        json.dump(survey(well_count, layer_count), file)

    # Slide, zoom, unlink the first layers, delete the third well, and undo and redo both.
    start = time.monotonic()
    drawn = run(b"\x1b[Czzl l\t\tdyuurrq")
    print(f"{well_count} wells of {layer_count} layers: {time.monotonic() - start:.2f} s")

    # The well that dries up is flagged, and so is the last, even when it's far off the screen.
    assert f"2 INTAKES ABOVE DRY SEASON WATER: W1, W{well_count - 1}".encode() in drawn
    with open("wells.json") as file:
        sites = json.load(file)["section"]["sites"]
    assert [site["well"]["name"] for site in sites] == [f"W{n}" for n in range(well_count) if n != 2]
    assert sites[1]["well"]["water"]["dries_up"]
    assert sites[0]["links"][0] == {"left": 1, "right": 1}

for well_count, layer_count in [(1000, 30), (3, 500)]:
    with open("wells.json", "w") as file:
        json.dump(one_pair(well_count, layer_count), file)

    # Slide, unlink and relink the first layers, unlink the pair's, and delete the second well.
    start = time.monotonic()
    run(b"\x1b[Cl  \x1b[Z l\tdyurq")
    print(f"a pair of {layer_count} layers, in {well_count} wells: {time.monotonic() - start:.2f} s")

    with open("wells.json") as file:
        sites = json.load(file)["section"]["sites"]
    assert len(sites) == well_count - 1
    kept = sites[0]["links" if len(sites) == 2 else "pair_links"]
    assert kept == [{"left": k, "right": k} for k in range(1, layer_count)]
