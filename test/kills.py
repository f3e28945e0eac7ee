#!/usr/bin/env python3
"""Kills the built program at random moments, and then at each system call that changes a file."""
import datetime
import itertools
import os
import pathlib
import random
import resource
import shutil
import signal
import subprocess
import time

COMMAND = [os.environ["PROGRAM"], "store"]
STORE = pathlib.Path("store")
HELD, OLD, OLDER, NEW = "2020-01-03", "2020-01-02", "2020-01-01", "2020-01-04"
CHANGING_CALLS = ["write", "pwrite64", "ftruncate", "fsync", "?renameat", "renameat2", "unlinkat"]


def run(*arguments, input=""):
    return subprocess.run(COMMAND + list(arguments), input=input, capture_output=True, text=True)


def output_of(*arguments, input=""):
    result = run(*arguments, input=input)
    assert result.returncode == 0, result
    return result.stdout


def stored():
    return set(output_of("read").splitlines())


def day_files():
    return {path.stem: path.read_text() for path in STORE.glob("*.day")}


def kill_at_random():
    """Checks after each kill that the store has all that it had confirmed."""
    rng = random.Random(1)
    started = time.monotonic()
    output_of("init", "--max-age", "1", "--quota", "1M")
    usual_seconds = time.monotonic() - started

    def is_confirmed_before_kill(*arguments):
        process = subprocess.Popen(COMMAND + list(arguments), stdout=subprocess.DEVNULL)
        time.sleep(rng.uniform(0, 2 * usual_seconds))
        process.kill()
        assert process.wait() in (0, -9)
        return process.returncode == 0

    sent, protected = set(), set()
    for number in range(100):
        day = datetime.date(2020, 1, 1) + datetime.timedelta(number)
        first, second, late = (f"{day}T0{hour}:00:00.000Z north 180" for hour in range(3))
        sent |= {first, second, late}

        output_of("add", *first.split())
        confirmed = {first, second} if is_confirmed_before_kill("add", *second.split()) else {first}
        assert confirmed <= stored() <= sent

        if number % 2 == 0 and is_confirmed_before_kill("hold", "audit", str(day)):
            protected |= confirmed

        is_confirmed_before_kill("expire")
        survivors = stored()
        assert protected <= survivors <= sent
        if first in survivors:
            assert confirmed <= survivors and run("add", *late.split()).returncode == 0
        else:
            assert second not in survivors and run("add", *late.split()).returncode == 1

    output_of("expire")
    assert set(day_files()) == {line[:10] for line in stored()}
    print(f"{len(protected)} readings were confirmed and held")


def line(day, hour):
    return f"{day}T0{hour}:00:00.000Z north 180\n"


def reset_store():
    """Makes a store with two old days, and a held one whose file has a torn end."""
    shutil.rmtree(STORE)
    output_of("init", "--max-age", "1", "--quota", "1M")
    output_of("add", input=line(OLDER, 0) + line(OLD, 0) + line(HELD, 0))
    output_of("hold", "audit", HELD)
    (STORE / f"{HELD}.day").write_text(line(HELD, 0) + "2020-")


def state():
    return output_of("status"), output_of("read")


def views():
    """Unlike state(), this allows for damage."""
    return [(ran.returncode, ran.stdout) for ran in map(run, ["status", "read", "check"])]


def is_killed_at(call, number, arguments, input="", max_file_size=None):
    """Has strace kill the command just before it makes this call for the numberth time."""
    def limit_files():
        resource.setrlimit(resource.RLIMIT_FSIZE, (max_file_size, max_file_size))

    strace = ["strace", "-f", "-o", os.devnull, "-e", f"inject={call}:signal=KILL:when={number}"]
    result = subprocess.run(
        strace + COMMAND + arguments,
        input=input,
        capture_output=True,
        text=True,
        preexec_fn=limit_files if max_file_size else None,
    )
    assert result.returncode in (0, -signal.SIGKILL), result
    return result.returncode != 0


def each_kill(prepare, arguments, input=""):
    """Kills the command at each call in turn, on a store that prepare() has just made.

    After each kill it yields where that landed, so that the caller can check what's left. A run
    that gets to its end has to leave what one without strace does.
    """
    prepare()
    output_of(*arguments, input=input)
    finished = views()

    for call in CHANGING_CALLS:
        for number in itertools.count(1):
            prepare()
            if not is_killed_at(call, number, arguments, input):
                assert views() == finished, (arguments, call)
                break

            yield arguments, call, number


def check_late_readings_and_cleanup():
    for day in (OLDER, OLD, HELD):
        before = stored()
        is_kept = line(day, 0).strip() in before
        assert run("add", input=line(day, 9)).returncode == (0 if is_kept else 1)
        assert stored() == (before | {line(day, 9).strip()} if is_kept else before)

    output_of("expire")
    assert set("".join(day_files().values()).splitlines()) == stored()


def kill_at_each_call(arguments, input=""):
    """Returns what each kill left: whether the command had taken effect, and the day files."""
    reset_store()
    before = state()
    output_of(*arguments, input=input)
    after = state()

    left = []
    for where in each_kill(reset_store, arguments, input):
        now = state()
        assert now in (before, after), (where, now)
        left.append((now == after, day_files()))
        check_late_readings_and_cleanup()

    assert {has_effect for has_effect, _ in left} == {False, True}, arguments
    return left


def kill_while_making_reserve():
    """Wherever the kill lands, the next expiry leaves only the store's own files."""
    def lose_reserve():
        reset_store()
        (STORE / "reserve").unlink()

    for where in each_kill(lose_reserve, ["add"], line(NEW, 0)):
        output_of("expire")
        names = set(os.listdir(STORE))
        assert names <= {"catalog", "reserve", "stamp", f"{HELD}.day"}, (where, names)


def kill_at_chosen_calls():
    """Fails unless kills really land between two days' writes, inside a line and in a deletion."""
    batch = line(HELD, 1) + line(NEW, 0)
    untouched = {OLDER: line(OLDER, 0), OLD: line(OLD, 0)}
    left = kill_at_each_call(["add"], batch)
    assert (False, {**untouched, HELD: line(HELD, 0) + line(HELD, 1)}) in left
    assert (False, {**untouched, HELD: line(HELD, 0) + line(HELD, 1), NEW: line(NEW, 0)}) in left

    # A limit on a file's size cuts the first write short, and the kill comes before the second.
    reset_store()
    before, torn = state(), line(HELD, 0) + line(HELD, 1)[:-2]
    assert is_killed_at("write", 2, ["add"], batch, max_file_size=len(torn))
    assert day_files()[HELD] == torn and state() == before
    check_late_readings_and_cleanup()

    left = kill_at_each_call(["expire"])
    files_left = {len(files.keys() & {OLDER, OLD}) for has_effect, files in left if has_effect}
    assert files_left == {0, 1, 2}

    kill_at_each_call(["hold", "second", OLD])
    kill_at_each_call(["release", "audit"])
    kill_at_each_call(["limits", "--quota", "2M"])


def kill_on_damaged_day(arguments):
    """Wherever the kill lands, the day is dealt with or as it was, and a second run finishes."""
    def damage_store():
        reset_store()
        shutil.copytree(STORE, "backup", dirs_exist_ok=True)
        (STORE / f"{HELD}.day").write_text("junk")
        output_of("add", input=line(HELD, 1) + line(HELD, 0))
        if arguments[0] == "discard":
            output_of("release", "audit")

    damage_store()
    before, files_before = views(), day_files()
    output_of(*arguments)
    after, files_after = views(), day_files()

    effects = set()
    for where in each_kill(damage_store, arguments):
        now = views()
        effects.add(now == after)
        is_untouched = now == before and files_before.items() <= day_files().items()
        assert now == after or is_untouched, where
        output_of(*arguments)
        assert (views(), day_files()) == (after, files_after), where

    assert effects == {False, True}


kill_at_random()
if shutil.which("strace") and subprocess.run(["strace", "-o", os.devnull, "true"]).returncode == 0:
    kill_at_chosen_calls()
    kill_while_making_reserve()
    kill_on_damaged_day(["restore", "backup"])
    kill_on_damaged_day(["discard", HELD])
else:
    pathlib.Path(os.environ["SKIP_FILE"]).write_text("the kills at chosen calls need strace")
