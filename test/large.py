#!/usr/bin/env python3
"""Takes a piano through a maze of 36 rooms, which is far more than a home has."""
import os
import random
import subprocess
from pathlib import Path

ROOMS, ROOM = 6, 300
rng = random.Random(1)
lines = ["piano 150 by 60", "start 150,150 0", f"end {ROOMS * ROOM - 150},{ROOMS * ROOM - 150} 90"]
for at in range(0, ROOMS * ROOM + 1, ROOM):
    lines += [f"wall 0,{at} {ROOMS * ROOM},{at} thick 10", f"wall {at},0 {at},{ROOMS * ROOM} thick 10"]

seen, trail = {(0, 0)}, [(0, 0)]
while trail:
    x, y = trail[-1]
    beside = [(x + 1, y), (x - 1, y), (x, y + 1), (x, y - 1)]
    new = [room for room in beside if room not in seen and 0 <= min(room) and max(room) < ROOMS]
    if not new:
        trail.pop()
        continue
    room = rng.choice(new)
    seen.add(room)
    trail.append(room)
    east, north, offset = max(x, room[0]) * ROOM, max(y, room[1]) * ROOM, rng.randrange(20, 200)
    if room[0] == x:
        lines.append(f"door {east + offset},{north} {east + offset + 80},{north}")
    else:
        lines.append(f"door {east},{north + offset} {east},{north + offset + 80}")

Path("plan").write_text("\n".join(lines))
run = subprocess.run([os.environ["PROGRAM"], "--doors", "plan", "route.svg"], capture_output=True, text=True)
assert run.returncode == 0, run.stdout + run.stderr
moves = run.stdout.count("Nearest wall")
instructions = run.stdout.rpartition("\n\n")[2]
doors = instructions.count("the doorway")
assert run.stdout.count("\nThrough the doorway, in move ") == doors
assert Path("route.svg").read_text().count("<g id='move-") == moves
assert moves <= 4 * doors, f"{moves} moves is too many for {doors} doors"
