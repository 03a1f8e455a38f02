# Helpers for the scripts here: made-up flights, and a check of a researcher's messages against them.
import json, os, random, subprocess, time
from datetime import datetime
from itertools import groupby

PROGRAM = os.environ["PROGRAM"]

# Two areas that the birds of `fly` wander in and out of.
WETLAND, MEADOW = "51.5,12.5,52.5,13.5", "52,11,54,13"


def fly(birds, fixes_each, seed):
    """Returns positions in order of time, for birds that wander around 52 N, 13 E."""
    rng = random.Random(seed)
    places = [(52000, 13000)] * birds
    positions = []
    for step in range(fixes_each):
        when = time.strftime("%Y-%m-%dT%H:%M:%S.000Z", time.gmtime(1_800_000_000 + 60 * step))
        for bird, (lat, lon) in enumerate(places):
            lat += rng.randint(-400, 400) + (52000 - lat) // 50
            lon += rng.randint(-400, 400) + (13000 - lon) // 50
            places[bird] = (lat, lon)
            species = "crane" if bird % 4 == 3 else "stork"
            positions.append((species, f"B{bird}", when, lat / 1000, lon / 1000))
    return positions


def write_csv(path, positions):
    with open(path, "w") as file:
        file.writelines("%s,%s,%s,%s,%s\n" % position for position in positions)


def run(*arguments, exit_code=0, input=None):
    done = subprocess.run([PROGRAM, *arguments], input=input, capture_output=True, text=True)
    assert done.returncode == exit_code, (arguments, done.returncode, done.stderr)
    return done.stdout


def visits(positions, area, min_stay=0, min_absence=0):
    south, west, north, east = map(float, area.split(","))
    text = "species,bird,entered,left\n"
    for (species, bird), track in groupby(sorted(positions), lambda position: position[:2]):
        stays, inside = [], []
        for is_inside, fixes in groupby(track, lambda p: south <= p[3] <= north and west <= p[4] <= east):
            times = [position[2] for position in fixes]
            if is_inside:
                inside += times
            elif inside and seconds_spanned(times) >= min_absence:
                stays.append((inside, times[0]))
                inside = []
        for times, left in stays + [(inside, "")]:
            if times and seconds_spanned(times) >= min_stay:
                text += f"{species},{bird},{times[0]},{left}\n"
    return text


def seconds_spanned(times):
    first, last = (datetime.fromisoformat(when[:-1]) for when in (times[0], times[-1]))
    return (last - first).total_seconds()


def audit(name, lines, positions, all_species, area, min_stay=0, min_absence=0):
    """Checks that the messages have each matching position once, and add up to the right visits."""
    received = []
    for number, line in enumerate(lines.splitlines(), 1):
        message = json.loads(line)
        assert message["number"] == number, f"{name}: message {number} is out of place"
        for at in message["positions"]:
            received.append((message["species"], at["bird"], at["time"], at["lat"], at["lon"]))

    matching = sorted(position for position in positions if position[0] in all_species)
    assert sorted(received) == matching, f"{name}: got {len(received)} of {len(matching)} positions"
    expected = visits(matching, area, min_stay, min_absence)
    assert run("visits", input=lines) == expected, f"{name}: the notices give the wrong visits"
    assert run("recount", "hub", name) == expected, f"{name}: the recount is wrong"
