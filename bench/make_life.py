"""Usage: python3 make_life.py FOLDER [FLIGHTS]

Makes up the load that the program is timed on: the whole life of a six-cylinder engine, in hops of
15 to 55 minutes with the odd empty cell or gap. FOLDER gets logs/, replacements.csv, red_lines.csv,
whose limits are seldom crossed, and cautions.csv, which adds limits that cruise hovers around.
"""
import math
import random
import sys
from datetime import datetime, timedelta
from multiprocessing import Pool
from pathlib import Path

FIRST_FLIGHT = datetime(2018, 8, 1)
PROBES = [f"{kind}{number}" for kind in ("cht", "egt") for number in range(1, 7)]
HEADER = "time,rpm,map,oat,altitude,airspeed,fuel_flow,oil_temp," + ",".join(PROBES)
RED_LINES = "channel,limit\ncht,238\negt,900\nrpm,2700\noil_temp,116\n"
CAUTIONS = "cht,193\negt,813\nrpm,2432\noil_temp,98\n"


def start_of(number):
    return FIRST_FLIGHT + timedelta(days=number // 4, hours=number % 4 * 2)


def phases(rng):
    """Each is its seconds, rpm, manifold pressure, airspeed, climb in feet a second, and EGT."""
    seconds = rng.randint(15 * 60, 55 * 60)
    rpm, pressure = rng.choice([(2200, 21), (2300, 22), (2400, 24)])
    climb = min(rng.randint(200, 420), seconds // 6)
    cruise = seconds - 2 * climb - 250
    return [
        (120, 900, 12, 0, 0, 520),
        (40, rng.gauss(2660, 11), 28, 50, 0, 690),
        (climb, 2500, 25, 100, 12, 705),
        (cruise, rng.gauss(rpm, 15), rng.gauss(pressure, 0.3), 135, 0, 770),
        (climb, 2200, 16, 125, -12, 650),
        (90, 900, 12, 0, 0, 520),
    ]


def write_flight(folder, number, count):
    rng = random.Random(number)
    start = start_of(number) + timedelta(seconds=rng.randrange(3600))
    ground_heat = 23 - 11 * math.cos(number / 4 / 365 * math.tau) + rng.uniform(-12, 12)
    mixture = rng.gauss(0, 5)
    cht_offsets = [0, 4, 2 + 14 * number / count, -3, 6, -5]
    egt_offsets = [0, -12, 8 + 30 * number / count, 15, -6, 4]

    def noisy(value, spread):
        return value + spread * (2 * rng.random() - 1)

    rows, height, head, exhaust = [], 0, 90, 450
    for seconds, rpm, pressure, airspeed, climb, egt in phases(rng):
        power = rpm * pressure / 75_000
        for _ in range(seconds):
            height += climb
            oat = ground_heat - height / 500
            head += (85 + oat + 125 * power - airspeed / 8 - head) / 45
            exhaust += (egt + mixture + oat / 2 - exhaust) / 8
            rows.append([
                f"{(start + timedelta(seconds=len(rows))).isoformat()}Z",
                f"{noisy(rpm, 12):.0f}",
                f"{noisy(pressure, 0.12):.2f}",
                f"{noisy(oat, 0.3):.1f}",
                f"{600 + height + airspeed / 4 * math.sin(len(rows) / 20):.0f}",
                f"{noisy(airspeed, airspeed / 40):.0f}",
                f"{noisy(85 * power, 0.5):.1f}",
                f"{noisy(70 + oat / 2 + 15 * power, 0.3):.1f}",
                *[f"{noisy(head + offset, 0.6):.1f}" for offset in cht_offsets],
                *[f"{noisy(exhaust + offset, 4):.0f}" for offset in egt_offsets],
            ])

    for _ in range(rng.randrange(20)):
        rng.choice(rows)[rng.randrange(1, 20)] = ""
    if rng.random() < 0.1:
        gap = rng.randrange(len(rows))
        del rows[gap:gap + rng.randint(1, 30)]

    lines = [HEADER] + [",".join(row) for row in rows]
    Path(folder, "logs", f"{start:%Y-%m-%d-%H%M}.csv").write_text("\n".join(lines) + "\n")


def main(folder, flights="12000"):
    count = int(flights)
    Path(folder, "logs").mkdir(parents=True, exist_ok=True)
    Path(folder, "red_lines.csv").write_text(RED_LINES)
    Path(folder, "cautions.csv").write_text(RED_LINES + CAUTIONS)
    rng = random.Random(0)
    replacements = [
        f"{start_of(rng.randrange(count)).isoformat()}Z,{rng.choice(PROBES)}\n" for _ in range(12)
    ]
    Path(folder, "replacements.csv").write_text("time,probe\n" + "".join(replacements))
    with Pool() as pool:
        pool.starmap(write_flight, [(folder, number, count) for number in range(count)])


if __name__ == "__main__":
    if not 2 <= len(sys.argv) <= 3:
        sys.exit(__doc__)
    main(*sys.argv[1:])
