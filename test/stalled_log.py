#!/usr/bin/env python3
"""Runs the built program, $PROGRAM, with output that can't be written, beside one hot kiln.

The output is a pipe that's full, a disk that's full, or a file whose writes strace holds up.
"""
import asyncio
import fcntl
import json
import os
import pathlib
import shutil
import subprocess
import sys
import time

sys.dont_write_bytecode = True
sys.path.insert(0, str(pathlib.Path(__file__).resolve().parent.parent / "demo"))
import fake_kilns

PROGRAM = os.environ["PROGRAM"]
RUN = [PROGRAM, "run", "--config", "factory.json", "--state", "state"]
STALL_SECONDS = 20

kiln = fake_kilns.Kiln()
servers = []


async def write_config():
    servers.extend([await fake_kilns.listen(kiln, 0), await fake_kilns.listen(kiln, 0)])
    sensor, heater = (f"127.0.0.1:{server.sockets[0].getsockname()[1]}" for server in servers)
    entry = {"name": "north", "rated_watts": 40_000, "max_celsius": 180, "sensor": sensor}
    entry |= {"heater": heater, "cooling": [{"watts": 5000, "hold": "1s"}]}
    pathlib.Path("factory.json").write_text(json.dumps({"cap_watts": 70_000, "kilns": [entry]}))


def full_pipe():
    _, pipe = os.pipe()
    os.write(pipe, b"x" * fcntl.fcntl(pipe, fcntl.F_SETPIPE_SZ, 4096))
    return pipe


async def command(verb):
    arguments = [PROGRAM, verb, "--state", "state"]
    return await asyncio.to_thread(subprocess.run, arguments, capture_output=True, timeout=10)


async def expect_cooling(output, end, exit_code, seconds_to_exit, arguments=RUN):
    kiln.watts = 30_000
    supervisor = subprocess.Popen(arguments, stdout=output, stderr=output)
    try:
        deadline = time.monotonic() + 15
        while kiln.watts > 0:
            assert time.monotonic() < deadline, "the kiln wasn't cooled"
            await asyncio.sleep(0.1)
        if end == "handover":
            assert (await command("handover")).returncode == 0
        elif end == "shutdown":
            supervisor.terminate()
        assert await asyncio.to_thread(supervisor.wait, seconds_to_exit) == exit_code
    finally:
        supervisor.kill()


async def stall_a_file():
    strace = ["strace", "-f", "-o", "trace", "-P", os.path.abspath("log")]
    if not shutil.which("strace") or subprocess.run([*strace, "true"]).returncode != 0:
        print("strace doesn't work here, so no file was stalled")
        return

    os.chmod("state", 0o755)  # so that there's a warning for standard error too
    strace += ["-e", f"inject=write,writev:delay_enter={STALL_SECONDS}s"]
    with open("log", "a") as log:
        # strace itself outlasts the first writes, but there's no time for another after them.
        await expect_cooling(log, "handover", 4, STALL_SECONDS + 5, [*strace, *RUN])


async def main():
    await write_config()
    await expect_cooling(full_pipe(), "handover", 4, 8)
    await expect_cooling(full_pipe(), "shutdown", 0, 15)
    await expect_cooling(open("/dev/full", "w"), "shutdown", 0, 8)
    await stall_a_file()
    pathlib.Path("state/firings.json").write_text("{")
    await expect_cooling(full_pipe(), None, 2, 10)


asyncio.run(main())
