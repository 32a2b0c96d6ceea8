#!/usr/bin/env python3
"""Runs the built program against the practice modem, with real time, sockets, pipes and signals."""
import contextlib
import json
import os
import re
import socket
import subprocess
import sys
import threading
import time
from concurrent.futures import ThreadPoolExecutor

sys.dont_write_bytecode = True
from practice_modem import Sea


def fleet_of(timeouts, packet_bytes):
    """Each window is about 1.5 s. The robots are named r0, r1 and so on."""
    modem = dict(packet_bytes=packet_bytes, call_seconds=0.1, reply_seconds=0.1, max_range=200)
    robots = [
        dict(name=f"r{i}", address=i, top_speed=2, surfaces_after_seconds=timeout)
        for i, timeout in enumerate(timeouts)
    ]
    return dict(ship_speed=1, modem=modem, robots=robots)


@contextlib.contextmanager
def voyage(name, fleet, silent=(), stdout=subprocess.PIPE, options=()):
    with open(f"{name}.json", "w") as file:
        json.dump(fleet, file)
    sea = Sea(fleet, silent, say=lambda _: None)
    with socket.create_server(("127.0.0.1", 0)) as listener:
        listener.settimeout(20)
        address = f"127.0.0.1:{listener.getsockname()[1]}"
        command = [os.environ["PROGRAM"], f"{name}.json", "--modem", address, *options]
        ship = subprocess.Popen(command, stdin=subprocess.PIPE, stdout=stdout, text=True)
        try:
            threading.Thread(target=sea.serve, args=[listener.accept()[0]], daemon=True).start()
            yield ship, sea
        finally:
            ship.kill()
            ship.wait()
    assert not sea.faults, sea.faults


def wait_until(condition):
    deadline = time.monotonic() + 45
    while not condition():
        assert time.monotonic() < deadline, "gave up waiting"
        time.sleep(0.1)


def stop(ship):
    ship.terminate()
    output, _ = ship.communicate(timeout=20)
    assert ship.returncode == 0, ship.returncode
    return output


def commands_and_a_lost_robot():
    with voyage("small", fleet_of([15, 15, 60], 16), silent=["r2"]) as (ship, sea):
        ship.stdin.write("r0 dive 40\nr0 goto 12 70\nr2 abort\n")
        ship.stdin.flush()
        wait_until(lambda: len(sea.calls) >= 14)
        assert sea.robots[0].obeyed == ["dive 40", "goto 12 70"], sea.robots[0].obeyed
        assert not sea.robots[0].has_surfaced() and not sea.robots[1].has_surfaced()
        assert [name for _, name in sea.calls].count("r2") > 3, sea.calls
        output = stop(ship)
        assert "r0: confirmed #2 goto 12 70\n" in output and "r2: LOST" in output, output
        assert output.endswith("r2: never confirmed #1 abort\n"), output


def a_flood_of_commands_with_output_that_nobody_reads():
    with voyage("flood", fleet_of([15, 15], 65535)) as (ship, sea):
        sent, deadline = 0, time.monotonic() + 45
        while sent < 100_000 or len(sea.calls) < 14:
            assert time.monotonic() < deadline, "gave up waiting"
            ship.stdin.write(f"r0 {sent:0255}\n")
            sent += 1
        assert not any(robot.has_surfaced() for robot in sea.robots.values())
        output = stop(ship)
        assert "lines were dropped" in output and "CONTACT AGE" in output

        # The first 1,000 all fit, and after those, as many as each confirmation makes room for.
        obeyed = [int(command) for command in sea.robots[0].obeyed]
        assert len(obeyed) > 1000 and obeyed[:1000] == list(range(1000))
        left = re.findall(r"^r0: never confirmed #(\d+) (\d+)$", output, re.MULTILINE)
        assert 0 < len(left) <= 1000 and output.endswith(f"{left[-1][1]}\n"), len(left)
        queued = dict(enumerate(obeyed, 1)) | {int(number): int(text) for number, text in left}
        assert list(queued) == list(range(1, len(queued) + 1))
        assert list(queued.values()) == sorted(set(queued.values()))


def the_largest_fleet_with_every_queue_full():
    with voyage("large", fleet_of([12] + [600] * 255, 32)) as (ship, sea):
        for i in range(256):
            ship.stdin.write(f"r{i} {'x' * 28}\n" * 1001)
        ship.stdin.flush()
        wait_until(lambda: len(sea.calls) >= 14)
        assert not sea.robots[0].has_surfaced()
        output = stop(ship)
        assert output.count("\nr255 ") >= 1 and output.count("r255: never confirmed") == 1000


def the_largest_fleet_with_every_command_withdrawn():
    fleet = fleet_of([12] + [600] * 255, 32)
    with open("withdrawn.log", "w") as log:
        with voyage("withdrawn", fleet, stdout=log, options=["--expire-after", "9s"]) as (ship, sea):
            for i in range(256):
                ship.stdin.write(f"r{i} {'x' * 28}\n" * 999 + f"/urgent r{i} stop\n")
                ship.stdin.write(f"/cancel r{i} {'all' if i % 2 else 1000}\n")
            ship.stdin.write("/urgent r255 abort\n")
            ship.stdin.flush()
            typed_at = time.monotonic()
            wait_until(lambda: len(sea.calls) >= 14 and time.monotonic() > typed_at + 15)
            assert not sea.robots[0].has_surfaced() and sea.robots[255].obeyed == ["abort"]
            stop(ship)
    with open("withdrawn.log") as log:
        output = log.read()
    assert "r255: confirmed #1001 abort\n" in output and "never confirmed" not in output
    assert "r254: expired #999 x" in output


def the_largest_fleet_with_a_flood_of_requests():
    fleet = fleet_of([12] + [600] * 255, 32)
    with open("requests.log", "w") as log:
        with voyage("requests", fleet, silent=["r254"], stdout=log) as (ship, sea):
            deadline = time.monotonic() + 45
            while len(sea.calls) < 14:
                assert time.monotonic() < deadline, "gave up waiting"
                ship.stdin.write("".join(f"/call r{i}\n" for i in reversed(range(1, 256))))
                ship.stdin.flush()
                time.sleep(0.02)
            assert not sea.robots[0].has_surfaced()
            stop(ship)
    called = [name for _, name in sea.calls if name != "r0"]
    assert len(called) > 8 and called == [f"r{255 - i}" for i in range(len(called))], called
    with open("requests.log") as log:
        output = log.read()
    assert output.count("r255: answered the requested call at 199 m\n") == 1
    assert output.count("r254: no reply to the requested call\n") == 1
    assert output.count("r1: call requested\n") == 1 and "r1: call already requested\n" in output


with ThreadPoolExecutor() as pool:
    tests = [
        commands_and_a_lost_robot,
        a_flood_of_commands_with_output_that_nobody_reads,
        the_largest_fleet_with_every_queue_full,
        the_largest_fleet_with_every_command_withdrawn,
        the_largest_fleet_with_a_flood_of_requests,
    ]
    for result in [pool.submit(test) for test in tests]:
        result.result()
