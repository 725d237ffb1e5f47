"""Makes the text of a saved book, from real places or made-up ones."""
import json
import subprocess


def survey(area):
    """Every place of the first country that's wholly inside the area."""
    edges = [str(area[edge]) for edge in ["left", "top", "right", "bottom"]]
    lines = subprocess.check_output(["stet", "run", "slow/places.stet", "--", *edges], text=True).splitlines()
    return [json.loads(line) for line in lines]


def area_round(x, y, across, down):
    return {"left": x - across, "top": y - down, "right": x + across, "bottom": y + down}


def made_up_peak(x, y, size):
    spot = {"x": x, "y": y}
    return {"kind": "peak", "anchor": spot, "spot": spot, "bounds": area_round(x, y, 7, 7), "size": size}


def book_of(entries, seed=2018):
    return json.dumps({"seed": seed, "entries": entries}, separators=",:")
