"""A large city's morning, for the scripts beside this."""
import collections
import datetime
import math
import os
import pathlib
import random

RIDES, DRIVERS, PLACES = 5000, 1200, 300
Ride = collections.namedtuple("Ride", "pickup start end")
Driver = collections.namedtuple("Driver", "base start end")

dice = random.Random(1)
points = [(dice.uniform(0, 40), dice.uniform(0, 40)) for _ in range(PLACES)]
travel = [[0 if a == b else 5 + int(math.dist(a, b) * dice.uniform(1, 1.5)) for b in points] for a in points]
rides, drivers = {}, {}
for number in range(RIDES):
    home = dice.randrange(1, PLACES)
    rides[f"R{number}"] = Ride(dice.randrange(240, 660), *dice.choice([(home, 0), (home, 0), (0, home)]))
for number in range(DRIVERS):
    start = dice.randrange(150, 420)
    drivers[f"D{number}"] = Driver(dice.randrange(PLACES), start, start + dice.randrange(240, 480))

tomorrow = datetime.datetime.now(datetime.timezone.utc).date() + datetime.timedelta(days=1)


def stamp(minute):
    return f"{tomorrow}T{minute // 60:02}:{minute % 60:02}Z"


def write(name, header, rows):
    pathlib.Path("day", name).write_text("\n".join([header, *rows]) + "\n")


def write_day():
    os.mkdir("day")
    write("rides.csv", "ride,passenger,phone,pickup,from,to",
          (f"{name},Someone,phone-{name},{stamp(r.pickup)},P{r.start},P{r.end}" for name, r in rides.items()))
    write("drivers.csv", "driver,phone,base,start,end",
          (f"{name},phone-{name},P{d.base},{stamp(d.start)},{stamp(d.end)}" for name, d in drivers.items()))
    write("travel.csv", "from,to,minutes",
          (f"P{a},P{b},{travel[a][b]}" for a in range(PLACES) for b in range(PLACES)))


def check_drivable(driver, names):
    hours = drivers[driver]
    place, free_at = hours.base, hours.start
    for ride in sorted(rides[name] for name in names):
        assert free_at + travel[place][ride.start] <= ride.pickup, (driver, names)
        place, free_at = ride.end, ride.pickup + travel[ride.start][ride.end]
    assert free_at <= hours.end, (driver, names)
