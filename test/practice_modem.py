"""A stand-in for the modem and the robots, in real time, for trying rollcall without a ship."""
import argparse
import json
import random
import socket
import threading
import time

SOUND_SPEED = 1500


class Robot:
    def __init__(self, entry, distance):
        self.name = entry["name"]
        self.timeout = entry["surfaces_after_seconds"]
        self.top_speed = entry["top_speed"]
        self.distance = distance
        self.answered_at = None
        self.unanswered = 0
        self.heard_at = time.monotonic()
        self.longest_silence = 0
        self.previous_numbers = set()
        self.obeyed = []

    def hear(self, packet, now):
        """Returns the commands that are new."""
        self.longest_silence = max(self.longest_silence, now - self.heard_at)
        self.heard_at = now
        number, rest, commands = int.from_bytes(packet[1:3], "big"), packet[3:], {}
        while rest:
            assert len(rest) > rest[0], "a command was cut"
            commands[number] = rest[1 : 1 + rest[0]].decode()
            number, rest = (number + 1) % 65536, rest[1 + rest[0] :]
        new = [text for number, text in commands.items() if number not in self.previous_numbers]
        self.previous_numbers = set(commands)
        self.obeyed += new
        return new

    def has_surfaced(self):
        return max(self.longest_silence, time.monotonic() - self.heard_at) > self.timeout


class Sea:
    def __init__(self, fleet, silent=(), loss=0, say=print):
        self.modem, self.ship_speed = fleet["modem"], fleet["ship_speed"]
        spacing = self.modem["max_range"] / (len(fleet["robots"]) + 1)
        self.robots = {
            entry["address"]: Robot(entry, max(int(spacing * (i + 1)), 1))  # 0 would mean unknown.
            for i, entry in enumerate(fleet["robots"])
        }
        self.silent, self.loss, self.say = silent, loss, say
        self.busy_until = self.reserved_until = 0
        self.calls = []
        self.faults = []

    def fault(self, text):
        self.faults.append(text)
        self.say(f"FAULT: {text}")

    def time_owed(self, robot, now):
        """Returns the least time that the ship has to keep free from the start of a call."""
        farthest = edge = self.modem["max_range"]
        if robot.answered_at is not None:
            drift = (robot.top_speed + self.ship_speed) * (now - robot.answered_at)
            farthest = min(robot.distance + drift + robot.unanswered * edge / 10, edge)
        return self.modem["call_seconds"] + 2 * farthest / 1400 + self.modem["reply_seconds"] + 0.5

    def carry(self, address, packet):
        """Returns the reply's line and its delay, or None if the call or the reply is lost."""
        now, robot = time.monotonic(), self.robots[address]
        self.calls.append((now, robot.name))
        if now < self.busy_until:
            self.fault(f"the call to {robot.name} went out over a reply")
        elif now < self.reserved_until:
            self.fault(f"the call to {robot.name} went out in a reserved window")
        if len(packet) > self.modem["packet_bytes"]:
            self.fault(f"the call to {robot.name} has {len(packet)} bytes")
        travel = robot.distance / SOUND_SPEED
        heard_at = now + self.modem["call_seconds"] + travel
        self.busy_until = heard_at + self.modem["reply_seconds"] + travel
        self.reserved_until = now + self.time_owed(robot, now)
        robot.unanswered += 1
        if robot.name in self.silent or random.random() < self.loss:
            return None
        for command in robot.hear(packet, heard_at):
            self.say(f"{robot.name} obeys: {command}")
        if random.random() < self.loss:
            return None
        robot.answered_at, robot.unanswered = heard_at, 0
        return f"REPLY {address} {robot.distance} {packet[:1].hex()}\n", self.busy_until - now

    def serve(self, ship):
        """Answers one connection until the ship hangs up."""

        def send(line):
            try:
                ship.sendall(line.encode())
            except OSError:
                pass  # The loop below ends too.

        try:
            for line in ship.makefile():
                _, address, packet = line.split()
                reply = self.carry(int(address), bytes.fromhex(packet))
                send("SENDING\n")
                if reply:
                    threading.Timer(reply[1], send, [reply[0]]).start()
        except ConnectionResetError:
            pass


def main():
    parser = argparse.ArgumentParser(description=__doc__)
    parser.add_argument("fleet", type=argparse.FileType())
    parser.add_argument("port", type=int)
    parser.add_argument("--silent", action="append", default=[], help="a robot that never answers")
    parser.add_argument("--loss", type=float, default=0, help="the share of packets that are lost")
    options = parser.parse_args()
    fleet = json.load(options.fleet)
    with socket.create_server(("127.0.0.1", options.port)) as listener:
        listener.settimeout(600)
        ship, _ = listener.accept()
        Sea(fleet, options.silent, options.loss).serve(ship)


if __name__ == "__main__":
    main()
