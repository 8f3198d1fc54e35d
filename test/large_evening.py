#!/usr/bin/env python3
# Runs the built program on a large city's evening, over real sockets, and kills it on the way. What
# the phones received is then checked against the input's own numbers.
import collections
import datetime
import os
import pathlib
import subprocess
import sys
import time

sys.dont_write_bytecode = True
sys.path.insert(0, str(pathlib.Path(__file__).resolve().parent.parent / "example"))
from city import RIDES, check_drivable, rides, write_day
from demo import Gateway


class TimedGateway(Gateway):
    """Keeps the first offer, with the time that it arrived."""

    first_offer = None

    def answer(self, offer):
        self.first_offer = self.first_offer or (offer, time.time())
        super().answer(offer)


write_day()
program = os.environ["PROGRAM"]
gateway = TimedGateway(offer_seconds=8)
started = time.time()
cutoff = datetime.datetime.now(datetime.timezone.utc) + datetime.timedelta(seconds=40)
first = gateway.start_dispatch(program, "day", cutoff, stdout=subprocess.DEVNULL)
while len(gateway.replies) < 300 and first.poll() is None:
    time.sleep(0.05)
first.kill()
first.wait()

# Linking is most of the wait for the first offer, on any machine, and mustn't use up its time.
offer, arrived = gateway.first_offer
expires = datetime.datetime.fromisoformat(offer["expires"].replace("Z", "+00:00")).timestamp()
time_lost = gateway.offer_seconds - (expires - arrived)
assert time_lost < (arrived - started) / 2, f"lost {time_lost:.1f} s of the {arrived - started:.1f} s wait"

second = gateway.start_dispatch(program, "day", cutoff, stdout=subprocess.PIPE, text=True)
try:
    report, _ = second.communicate(timeout=180)
finally:
    second.kill()

asked = {(reply["driver"], name) for reply in gateway.replies for name in reply["accept"]}
promised, told, waiting = {}, {}, set()
mornings = collections.defaultdict(set)
for message in list(gateway.messages.values()):
    driver = message.get("driver")
    if message["kind"] == "offer":
        check_drivable(driver, mornings[driver] | set(message["rides"]))
    elif message["kind"] == "receipt":
        mornings[driver].update(message["rides"])
        check_drivable(driver, mornings[driver])
        for name in message["rides"]:
            assert (driver, name) in asked and promised.setdefault(name, driver) == driver, message
        waiting -= {(driver, name) for name in message["rides"] + message["missed"]}
        waiting |= {(driver, name) for name in message["waiting"]}
    else:
        [name] = message["rides"]
        assert name not in told and message["to"] == f"phone-{name}", message
        told[name] = driver

assert not waiting, waiting
assert promised and told == {name: promised.get(name) for name in rides}
assert second.returncode == (0 if len(promised) == RIDES else 1), second.returncode
assert f"Covered {len(promised):,} of " in report
assert subprocess.run([program, "status", "day"], capture_output=True, text=True).stdout == report
print(report.splitlines()[-1], f"{len(gateway.messages)} messages were sent.")
