#!/usr/bin/env python3
# Runs the built program on a large city's evening, over real sockets, and kills it on the way. What
# the phones received is then checked against the input's own numbers.
import collections
import datetime
import math
import os
import pathlib
import random
import subprocess
import sys
import time

sys.dont_write_bytecode = True
sys.path.insert(0, str(pathlib.Path(__file__).resolve().parent.parent / "example"))
from demo import Gateway

RIDES, DRIVERS, PLACES = 5000, 1200, 300
Ride = collections.namedtuple("Ride", "pickup start end")
Driver = collections.namedtuple("Driver", "base start end")

dice = random.Random(1)
points = [(dice.uniform(0, 40), dice.uniform(0, 40)) for _ in range(PLACES)]
travel = [[0 if a == b else 5 + int(math.dist(a, b) * dice.uniform(1, 1.5)) for b in points] for a in points]
rides, drivers = {}, {}
for number in range(RIDES):
    home = dice.randrange(1, PLACES)
    rides[f"R{number}"] = Ride(dice.randrange(240, 660), *dice.choice([(home, 0), (home, 0), (0, home)]))
for number in range(DRIVERS):
    start = dice.randrange(150, 420)
    drivers[f"D{number}"] = Driver(dice.randrange(PLACES), start, start + dice.randrange(240, 480))

tomorrow = datetime.datetime.now(datetime.timezone.utc).date() + datetime.timedelta(days=1)


def stamp(minute):
    return f"{tomorrow}T{minute // 60:02}:{minute % 60:02}Z"


def write(name, header, rows):
    pathlib.Path("day", name).write_text("\n".join([header, *rows]) + "\n")


os.mkdir("day")
write("rides.csv", "ride,passenger,phone,pickup,from,to",
      (f"{name},Someone,phone-{name},{stamp(r.pickup)},P{r.start},P{r.end}" for name, r in rides.items()))
write("drivers.csv", "driver,phone,base,start,end",
      (f"{name},phone-{name},P{d.base},{stamp(d.start)},{stamp(d.end)}" for name, d in drivers.items()))
write("travel.csv", "from,to,minutes",
      (f"P{a},P{b},{travel[a][b]}" for a in range(PLACES) for b in range(PLACES)))


class TimedGateway(Gateway):
    """Keeps the first offer, with the time that it arrived."""

    first_offer = None

    def answer(self, offer):
        self.first_offer = self.first_offer or (offer, time.time())
        super().answer(offer)


program = os.environ["PROGRAM"]
gateway = TimedGateway(offer_seconds=8)
started = time.time()
cutoff = datetime.datetime.now(datetime.timezone.utc) + datetime.timedelta(seconds=40)
first = gateway.start_dispatch(program, "day", cutoff, stdout=subprocess.DEVNULL)
while len(gateway.replies) < 300 and first.poll() is None:
    time.sleep(0.05)
first.kill()
first.wait()

# Linking is most of the wait for the first offer, on any machine, and mustn't use up its time.
offer, arrived = gateway.first_offer
expires = datetime.datetime.fromisoformat(offer["expires"].replace("Z", "+00:00")).timestamp()
time_lost = gateway.offer_seconds - (expires - arrived)
assert time_lost < (arrived - started) / 2, f"lost {time_lost:.1f} s of the {arrived - started:.1f} s wait"

second = gateway.start_dispatch(program, "day", cutoff, stdout=subprocess.PIPE, text=True)
try:
    report, _ = second.communicate(timeout=180)
finally:
    second.kill()


def check_drivable(driver, names):
    hours = drivers[driver]
    place, free_at = hours.base, hours.start
    for ride in sorted(rides[name] for name in names):
        assert free_at + travel[place][ride.start] <= ride.pickup, (driver, names)
        place, free_at = ride.end, ride.pickup + travel[ride.start][ride.end]
    assert free_at <= hours.end, (driver, names)


asked = {(reply["driver"], name) for reply in gateway.replies for name in reply["accept"]}
promised, told, waiting = {}, {}, set()
mornings = collections.defaultdict(set)
for message in list(gateway.messages.values()):
    driver = message.get("driver")
    if message["kind"] == "offer":
        check_drivable(driver, mornings[driver] | set(message["rides"]))
    elif message["kind"] == "receipt":
        mornings[driver].update(message["rides"])
        check_drivable(driver, mornings[driver])
        for name in message["rides"]:
            assert (driver, name) in asked and promised.setdefault(name, driver) == driver, message
        waiting -= {(driver, name) for name in message["rides"] + message["missed"]}
        waiting |= {(driver, name) for name in message["waiting"]}
    else:
        [name] = message["rides"]
        assert name not in told and message["to"] == f"phone-{name}", message
        told[name] = driver

assert not waiting, waiting
assert promised and told == {name: promised.get(name) for name in rides}
assert second.returncode == (0 if len(promised) == RIDES else 1), second.returncode
assert f"Covered {len(promised):,} of " in report
assert subprocess.run([program, "status", "day"], capture_output=True, text=True).stdout == report
print(report.splitlines()[-1], f"{len(gateway.messages)} messages were sent.")
