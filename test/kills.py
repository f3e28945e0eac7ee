#!/usr/bin/env python3
"""Kills the built program at random moments, and checks what it had confirmed after each kill."""
import datetime
import os
import random
import subprocess
import time

COMMAND = [os.environ["PROGRAM"], "store"]
rng = random.Random(1)


def run(*arguments):
    return subprocess.run(COMMAND + list(arguments), capture_output=True, text=True)


def is_confirmed_before_kill(*arguments):
    process = subprocess.Popen(COMMAND + list(arguments), stdout=subprocess.DEVNULL)
    time.sleep(rng.uniform(0, 2 * usual_seconds))
    process.kill()
    assert process.wait() in (0, -9)
    return process.returncode == 0


def stored():
    result = run("read")
    assert result.returncode == 0, result.stderr
    return set(result.stdout.splitlines())


started = time.monotonic()
assert run("init", "--max-age", "1", "--quota", "1M").returncode == 0
usual_seconds = time.monotonic() - started

sent, protected = set(), set()
for number in range(100):
    day = datetime.date(2020, 1, 1) + datetime.timedelta(number)
    first, second, late = (f"{day}T0{hour}:00:00.000Z north 180" for hour in range(3))
    sent |= {first, second, late}

    assert run("add", *first.split()).returncode == 0
    confirmed = {first, second} if is_confirmed_before_kill("add", *second.split()) else {first}
    assert confirmed <= stored() <= sent

    if number % 2 == 0 and is_confirmed_before_kill("hold", "audit", str(day)):
        protected |= confirmed

    is_confirmed_before_kill("expire")
    survivors = stored()
    assert protected <= survivors <= sent
    if first in survivors:
        assert confirmed <= survivors and run("add", *late.split()).returncode == 0
    else:
        assert second not in survivors and run("add", *late.split()).returncode == 1

assert run("expire").returncode == 0
day_files = {name for name in os.listdir("store") if name.endswith(".day")}
assert day_files == {f"{line[:10]}.day" for line in stored()}
print(f"{len(protected)} readings were confirmed and held")
