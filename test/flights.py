# Helpers for the scripts here: made-up flights, and a check of a researcher's messages against them.
import json, os, random, subprocess, time

PROGRAM = os.environ["PROGRAM"]


def fly(birds, fixes_each, seed):
    """Returns positions in order of time, for birds that wander around 52 N, 13 E."""
    rng = random.Random(seed)
    places = [(52000, 13000)] * birds
    positions = []
    for step in range(fixes_each):
        when = time.strftime("%Y-%m-%dT%H:%M:%S.000Z", time.gmtime(1_800_000_000 + 60 * step))
        for bird, (lat, lon) in enumerate(places):
            lat += rng.randint(-400, 400) + (52000 - lat) // 50
            lon += rng.randint(-400, 400) + (13000 - lon) // 50
            places[bird] = (lat, lon)
            species = "crane" if bird % 4 == 3 else "stork"
            positions.append((species, f"B{bird}", when, lat / 1000, lon / 1000))
    return positions


def write_csv(path, positions):
    with open(path, "w") as file:
        file.writelines("%s,%s,%s,%s,%s\n" % position for position in positions)


def run(*arguments, exit_code=0, input=None):
    done = subprocess.run([PROGRAM, *arguments], input=input, capture_output=True, text=True)
    assert done.returncode == exit_code, (arguments, done.returncode, done.stderr)
    return done.stdout


def visits(positions, area):
    south, west, north, east = map(float, area.split(","))
    rows = []
    for species, bird, when, lat, lon in sorted(positions):
        was_inside = bool(rows) and rows[-1][:2] == [species, bird] and rows[-1][3] == ""
        is_inside = south <= lat <= north and west <= lon <= east
        if is_inside and not was_inside:
            rows.append([species, bird, when, ""])
        if was_inside and not is_inside:
            rows[-1][3] = when
    return "species,bird,entered,left\n" + "".join(",".join(row) + "\n" for row in rows)


def audit(name, lines, positions, all_species, area):
    """Checks that the messages have each matching position once, and add up to the right visits."""
    received = []
    for number, line in enumerate(lines.splitlines(), 1):
        message = json.loads(line)
        assert message["number"] == number, f"{name}: message {number} is out of place"
        for at in message["positions"]:
            received.append((message["species"], at["bird"], at["time"], at["lat"], at["lon"]))

    matching = sorted(position for position in positions if position[0] in all_species)
    assert sorted(received) == matching, f"{name}: got {len(received)} of {len(matching)} positions"
    expected = visits(matching, area)
    assert run("visits", input=lines) == expected, f"{name}: the notices give the wrong visits"
    assert run("recount", "hub", name) == expected, f"{name}: the recount is wrong"
