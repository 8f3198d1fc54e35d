#!/usr/bin/env python3
# Has several operators change a large city's evening at once, before and after the cutoff, and kills
# the dispatch on the way. Everyone's last message then has to agree with the report.
import collections
import concurrent.futures
import datetime
import os
import pathlib
import random
import subprocess
import sys
import time

sys.dont_write_bytecode = True
sys.path.insert(0, str(pathlib.Path(__file__).resolve().parent.parent / "example"))
from city import check_drivable, drivers, rides, stamp, write_day
from demo import Gateway

OPERATORS = 3

write_day()
program = os.environ["PROGRAM"]
gateway = Gateway(offer_seconds=8)
cutoff = datetime.datetime.now(datetime.timezone.utc) + datetime.timedelta(seconds=25)
made, moved, seconds = {}, [], []


def run(verb, *names):
    started = time.time()
    result = subprocess.run([program, verb, "day", *names], capture_output=True, text=True)
    seconds.append(time.time() - started)
    return result


# Keeps `rides` up to date, which the checks below go by.
def move(ride, minute):
    result = run("move", ride, stamp(minute))
    if result.returncode == 2:
        assert "couldn't make the new time" in result.stderr, result
        return
    assert result.returncode == (3 if "Run dispatch again" in result.stdout else 0), result
    rides[ride] = rides[ride]._replace(pickup=minute)
    moved.append(ride)


# Each operator has rides of their own, so `made` has the last change to each.
def operate(number):
    dice = random.Random(number)
    own = list(rides)[number::OPERATORS]
    for ride in own:
        if time.time() > cutoff.timestamp() + 8:
            return
        retimed = dice.choice(own[len(own) // 2:])
        move(retimed, rides[retimed].pickup + dice.choice([-40, -5, 5, 40]))
        lines = run("who", ride).stdout.splitlines()
        driver = dice.choice(lines).split()[0]
        plan = dice.choice([["cancel"], ["assign"], ["assign", "release"], ["assign", "cancel"]])
        for verb in plan if driver in drivers else ["cancel"]:
            result = run(verb, ride) if verb == "cancel" else run(verb, ride, driver)
            if result.returncode == 2:
                # The driver may have been offered another ride since `who` listed them.
                assert "it clashes with" in result.stderr, result
                break
            assert result.returncode == (3 if "Run dispatch again" in result.stdout else 0), result
            made[ride] = (verb, driver)
        time.sleep(0.2)


def finish(dispatch):
    try:
        report, _ = dispatch.communicate(timeout=180)
        assert dispatch.returncode in (0, 1), dispatch.returncode
        return report
    finally:
        dispatch.kill()


first = gateway.start_dispatch(program, "day", cutoff, stdout=subprocess.DEVNULL)
while not os.path.exists("day/evening.state") and first.poll() is None:
    time.sleep(0.05)
with concurrent.futures.ThreadPoolExecutor() as pool:
    operators = [pool.submit(operate, number) for number in range(OPERATORS)]
    while len(gateway.replies) < 300 and first.poll() is None:
        time.sleep(0.05)
    first.kill()
    assert first.wait() == -9, first.returncode
    finish(gateway.start_dispatch(program, "day", cutoff, stdout=subprocess.PIPE))
    for operator in operators:
        operator.result()
report = finish(gateway.start_dispatch(program, "day", cutoff, stdout=subprocess.PIPE, text=True))

holders, mornings = {}, collections.defaultdict(set)
for line in report.splitlines()[:-1]:
    if line.startswith("  "):
        holders[line.split()[0]] = heading
        mornings[heading].add(line.split()[0])
    else:
        heading = line.removesuffix(":").split(" (")[0]

for ride, (verb, driver) in made.items():
    expected = {"cancel": "Cancelled", "assign": driver}.get(verb)
    assert holders[ride] == expected if expected else holders[ride] != driver, (ride, verb, driver)

last = {m["to"]: m for m in list(gateway.messages.values()) if m["kind"] != "offer"}
for ride in rides:
    message = last[f"phone-{ride}"]
    told = {"cancellation": "Cancelled", "warning": "No driver"}.get(message["kind"]) or message["driver"]
    assert told == holders[ride], message
    present = f"{ride} at {stamp(rides[ride].pickup).replace('T', ' ').removesuffix('Z')}"
    assert present in message["text"] and f"  {present}" in report, message
    if told in drivers:
        assert present in last[f"phone-{told}"]["text"], (present, last[f"phone-{told}"])
for driver in drivers:
    assert set(last.get(f"phone-{driver}", {"rides": []})["rides"]) == mornings[driver], driver
    check_drivable(driver, mornings[driver])

assert made and moved and max(seconds) < 15, max(seconds)
print(f"{len(made)} rides were changed, and {len(moved)} moved.",
      f"The slowest of {len(seconds)} commands took {max(seconds):.1f} s.")
