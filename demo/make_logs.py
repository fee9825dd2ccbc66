"""Usage: python3 make_logs.py FOLDER [FLIGHTS]

Makes up a six-cylinder engine's logs, from late winter into summer, with these things to find:
- Cylinder 3 slowly runs hotter.
- The egt2 probe has a loose lead in the last four flights.
- The cht5 probe is replaced on November 10, by one that reads lower.
- The propeller overspeeds on one takeoff, and the oil overheats after one landing.
"""
import math
import random
import sys
from datetime import datetime, timedelta
from pathlib import Path

SEASON_START, SEASON_DAYS = datetime(2026, 8, 1), 150
CHT5_REPLACED = datetime(2026, 11, 10, 7, 30)
CYLINDERS = range(1, 7)
HEADER = ",".join(
    ["time", "rpm", "map", "oat", "altitude", "airspeed", "fuel_flow", "oil_temp"]
    + [f"{kind}{number}" for kind in ("cht", "egt") for number in CYLINDERS]
)


def phases(rng):
    """Each is its seconds, rpm, manifold pressure, airspeed, climb in feet a second, and EGT."""
    rpm, pressure = rng.choice([(2300, 22), (2400, 24)])
    climb = rng.randint(240, 420)
    return [
        (180, 900, 12, 0, 0, 520),
        (40, 2680, 28, 50, 0, 690),
        (climb, 2500, 25, 100, 12, 705),
        (rng.randint(120, 2100), rpm + rng.gauss(0, 12), pressure + rng.gauss(0, 0.2), 135, 0, 770),
        (climb, 2200, 16, 125, -12, 650),
        (150, 900, 12, 0, 0, 520),
    ]


def flight(number, count):
    rng = random.Random(number)
    progress = number / count
    start = SEASON_START + timedelta(minutes=round(progress * SEASON_DAYS * 1440))
    ground_heat = 18 + 14 * progress + rng.uniform(-11, 11)
    mixture = rng.gauss(0, 5)
    cht_offsets = [0, 4, 2 + 18 * progress, -3, 6 - 14 * (start >= CHT5_REPLACED), -5]
    egt_offsets = [0, -12, 8 + 38 * progress, 15, -6, 4]

    def noisy(value, spread):
        return value + spread * (2 * rng.random() - 1)

    plan = phases(rng)
    duration = sum(phase[0] for phase in plan)
    lines, second, height, head, exhaust = [HEADER], 0, 0, 90, 450
    for seconds, rpm, pressure, airspeed, climb, egt in plan:
        power = rpm * pressure / 75_000
        for _ in range(seconds):
            height += climb
            oat = ground_heat - height / 500
            head += (85 + oat + 125 * power - airspeed / 8 - head) / 45
            exhaust += (egt + mixture + oat / 2 - exhaust) / 8
            overspeed = 65 * (number == count // 3 and 190 <= second < 197)
            hot_oil = number == count - 9 and duration - 60 <= second < duration - 20
            egts = [noisy(exhaust + offset, 4) for offset in egt_offsets]
            if number >= count - 4:
                egts[1] -= rng.choice([0, 0, 0, 150])

            cells = [
                f"{(start + timedelta(seconds=second)).isoformat()}Z",
                f"{noisy(rpm + overspeed, 12):.0f}",
                f"{noisy(pressure, 0.12):.2f}",
                f"{noisy(oat, 0.3):.1f}",
                f"{600 + height + airspeed / 4 * math.sin(second / 20):.0f}",
                f"{noisy(airspeed, airspeed / 40):.0f}",
                f"{noisy(85 * power, 0.5):.1f}",
                f"{noisy(118 if hot_oil else 70 + oat / 2 + 15 * power, 0.3):.1f}",
            ]
            cells += [f"{noisy(head + offset, 0.6):.1f}" for offset in cht_offsets]
            cells += [f"{value:.0f}" for value in egts]
            lines.append(",".join(cells))
            second += 1

    return f"{start:%Y-%m-%d-%H%M}.csv", "\n".join(lines) + "\n"


def main(folder, count="200"):
    Path(folder).mkdir(parents=True, exist_ok=True)
    for number in range(int(count)):
        name, text = flight(number, int(count))
        Path(folder, name).write_text(text)


if __name__ == "__main__":
    if not 2 <= len(sys.argv) <= 3:
        sys.exit(__doc__)
    main(*sys.argv[1:])
