#!/usr/bin/env python3
# Runs the built program on far more functions than a hotel has, and on the largest numbers it takes.
import json
import os
import re
import subprocess
import time

LARGEST = 1_000_000_000
SEATINGS = ["rounds", "cabaret", "classroom", "boardroom"]
PIECES = ["round_table", "trestle_table", "cocktail_table", "chair", "bar_counter", "stage_deck",
          "dance_floor_panel", "lectern"]


def make_hotel(room_count, area, crew_size):
    sections = [{"name": name, "area": area} for name in "ABC"]
    course = {"name": "Main", "dish": "Pie", "prep_minutes": LARGEST, "minutes": 5}
    return {
        "name": "Big",
        "rooms": [{"name": f"Room {n}", "sections": sections} for n in range(room_count)],
        "menus": [{"name": "Lunch", "courses": [course]}],
        "furniture": {"chair": 1000},
        "staff": {"porters": 10, "servers": 10, "bartenders": 10},
        "crew_size": crew_size,
    }


def clock(minutes):
    return f"{minutes // 60 % 24:02}:{minutes % 60:02}" + ("+1" if minutes >= 1440 else "")


def make_function(room, turn, minutes, guests, extra):
    start = clock(turn * minutes)
    return {
        "name": f"Function {room}.{turn}",
        "room": f"Room {room}",
        "sections": [[], ["A"], ["B", "C"]][turn % 3],
        "start": start,
        "end": clock((turn + 1) * minutes - 1),
        "guests": guests,
        "seating": SEATINGS[turn % 4],
        "extras": {piece: extra for piece in PIECES},
        "meal": {"menu": "Lunch", "style": "buffet", "serve": start, "spares": extra},
        "bar": {"package": "full"},
    }


def run(label, hotel, functions, options=()):
    with open("hotel.json", "w") as file:
        json.dump(hotel, file)
    with open("orders.json", "w") as file:
        json.dump({"date": "2027-06-12", "functions": functions}, file)
    began = time.monotonic()
    command = [os.environ["PROGRAM"], "hotel.json", "orders.json", *options]
    sheets = subprocess.run(command, check=True, stdout=subprocess.PIPE, encoding="utf-8").stdout
    print(f"{label}: {time.monotonic() - began:.1f} s")
    copies = 2 if "--crews" in options else 1  # A job is on its crew's list as well as the schedule.
    assert sheets.count("  Set Room ") == copies * len(functions)
    return sheets


def run_with_crews(label, hotel, functions, crews):
    staff = {**hotel["staff"], "porters": crews * hotel["crew_size"]}
    sheets = run(f"{label}, crews: {crews:,}", {**hotel, "staff": staff}, functions, ["--crews"])
    assert "Short of porters" not in sheets
    assert "\nCrew 1: " in sheets and f"\nCrew {crews + 1}: " not in sheets


# A ready_by has to be less than 24 hours before its function's start.
def earliest_ready_by(start):
    if not start.endswith("+1"):
        return "00:00"
    return clock(int(start[:2]) * 60 + int(start[3:5]) + 1)


def run_early(label, hotel, functions, crews):
    early = [{**function, "ready_by": earliest_ready_by(function["start"])} for function in functions]
    sheets = run(f"{label}, early", hotel, early)
    wanted = re.findall(r" Wanted by (\S+)\n", sheets)
    assert sorted(wanted) == sorted(function["ready_by"] for function in early)
    run_with_crews(f"{label}, early", hotel, early, crews)


hotel = make_hotel(500, 100, 4)
functions = [make_function(room, turn, 90, 100, 1) for room in range(500) for turn in range(20)]
assert "\n1010000  Pie\n" in run("10,000 functions", hotel, functions)
for crews in [1, 300]:
    run_with_crews("10,000 functions", hotel, functions, crews)
run_early("10,000 functions", hotel, functions, 300)

hotel = make_hotel(2, LARGEST, 1)
functions = [make_function(room, turn, 720, LARGEST, LARGEST) for room in range(2) for turn in range(4)]
assert "\n16000000000  Pie\n" in run("the largest numbers", hotel, functions)
for crews in [1, LARGEST]:
    run_with_crews("the largest numbers", hotel, functions, crews)
run_early("the largest numbers", hotel, functions, 1)

for options in [[], ["--crews"]]:
    assert run("no functions", make_hotel(0, 1, 1), [], options).count(" SHEET: ") == 6
