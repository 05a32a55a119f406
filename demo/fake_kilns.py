"""Plays the kilns of a config file, for trying the supervisor without equipment.

usage: python3 demo/fake_kilns.py CONFIG

They're toy kilns, which heat and cool in seconds. It stops by itself after half an hour.
"""
import asyncio
import json
import math
import sys
import time

ROOM_CELSIUS = 20
WATTS_PER_DEGREE = 100
TIME_CONSTANT_SECONDS = 30


class Kiln:
    def __init__(self):
        self.celsius = ROOM_CELSIUS
        self.watts = 0
        self.newest_command = (0, 0)
        self.has_sensor = True
        self.updated = time.monotonic()

    def catch_up(self):
        now = time.monotonic()
        settled = ROOM_CELSIUS + self.watts / WATTS_PER_DEGREE
        decay = math.exp((self.updated - now) / TIME_CONSTANT_SECONDS)
        self.celsius = settled + (self.celsius - settled) * decay
        self.updated = now

    def answer(self, line):
        self.catch_up()
        verb, *words = line.split()
        numbers = [int(word) for word in words]
        if verb == "READ":
            return f"TEMP {numbers[0]} {self.celsius:.1f}" if self.has_sensor else "FAULT"

        if tuple(numbers[:2]) > self.newest_command:
            self.newest_command = tuple(numbers[:2])
            if verb == "SET":
                self.watts = numbers[2]
        return "POWER {} {} {}".format(*self.newest_command, self.watts)


async def listen(kiln, port, after_each=lambda: None):
    """Answers for a kiln's sensor or heater on a loopback port, and returns the server."""

    async def talk(reader, writer):
        try:
            while line := await reader.readline():
                writer.write(f"{kiln.answer(line.decode())}\n".encode())
                after_each()
        except (ConnectionError, asyncio.CancelledError):
            pass
        writer.close()

    return await asyncio.start_server(talk, "127.0.0.1", port)


async def play(config):
    for entry in config["kilns"]:
        kiln = Kiln()
        for device in ("sensor", "heater"):
            await listen(kiln, int(entry[device].rpartition(":")[2]))
    await asyncio.sleep(1800)


if __name__ == "__main__":
    with open(sys.argv[1]) as file:
        asyncio.run(play(json.load(file)))
