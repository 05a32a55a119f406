#!/usr/bin/env python3
"""Fires 100 kilns with the built program, $PROGRAM, on real sockets and in real time.

The cap suits half of them, one loses its sensor, and nobody reads the log until the end.
Then all of them are fired at once, and carried across a handover and a kill.
Last, all of them are withdrawn at once, and reinstated after a kill once they answer again.
"""
import asyncio
import fcntl
import json
import os
import pathlib
import signal
import subprocess
import sys
import time

sys.dont_write_bytecode = True
sys.path.insert(0, str(pathlib.Path(__file__).resolve().parent.parent / "demo"))
import fake_kilns

PROGRAM = os.environ["PROGRAM"]
KILN_COUNT = 100
CAP = 500_000

kilns = [fake_kilns.Kiln() for _ in range(KILN_COUNT)]
servers = []
peak = 0


def note_peak():
    global peak
    peak = max(peak, sum(kiln.watts for kiln in kilns))


async def address_for(kiln):
    server = await fake_kilns.listen(kiln, 0, note_peak)
    servers.append(server)
    return f"127.0.0.1:{server.sockets[0].getsockname()[1]}"


async def write_files():
    entries = [
        {
            "name": f"k{index}",
            "rated_watts": 40_000,
            "max_celsius": 1300,
            "sensor": await address_for(kiln),
            "heater": await address_for(kiln),
            "cooling": [{"watts": 5000, "hold": "1s"}],
            "tuning": {"proportional_band": 40, "integral_time": "10s", "swing_time": "2s"},
        }
        for index, kiln in enumerate(kilns)
    ]
    steps = [
        {"type": "ramp", "to": 50, "per_hour": 36_000},
        {"type": "soak", "at": 50, "band": 10, "hold": "3s"},
    ]
    config = {"cap_watts": CAP, "lost_after": "10s", "kilns": entries}
    pathlib.Path("factory.json").write_text(json.dumps(config))
    pathlib.Path("tiles.json").write_text(json.dumps({"reserve_watts": 10_000, "steps": steps}))


async def command(*words):
    arguments = [PROGRAM, *words, "--state", "state"]
    return await asyncio.to_thread(subprocess.run, arguments, capture_output=True, text=True)


async def wait_for_status(text, count):
    deadline = time.monotonic() + 90
    while (status := (await command("status")).stdout).count(text) != count:
        assert time.monotonic() < deadline, f"expected {count} of {text!r} in:\n{status}"
        await asyncio.sleep(0.2)
    return status


async def fire_them_all():
    await wait_for_status(", off", KILN_COUNT)
    for index in range(KILN_COUNT):
        result = await command("queue", f"k{index}", "--program", "tiles.json")
        assert result.returncode == 0, result.stderr
        while index == 0 and kilns[0].has_sensor:
            kilns[0].has_sensor = kilns[0].watts == 0
            await asyncio.sleep(0.05)

    await wait_for_status("firing 1 failed: the sensor was lost", 1)
    await wait_for_status(" done", KILN_COUNT - 1)


def start_supervisor(**streams):
    return subprocess.Popen(
        [PROGRAM, "run", "--config", "factory.json", "--state", "state"], **streams
    )


async def fire_and_shut_down():
    supervisor = start_supervisor(stdout=subprocess.PIPE)
    try:
        if hasattr(fcntl, "F_SETPIPE_SZ"):
            fcntl.fcntl(supervisor.stdout, fcntl.F_SETPIPE_SZ, 4096)  # so that it fills up
        await asyncio.wait_for(fire_them_all(), 240)
        supervisor.send_signal(signal.SIGTERM)
        log, _ = await asyncio.to_thread(supervisor.communicate, timeout=60)
    finally:
        supervisor.kill()

    assert supervisor.returncode == 0, supervisor.returncode
    assert CAP / 2 < peak <= CAP, peak
    assert all(kiln.watts == 0 for kiln in kilns)
    assert log.count(b" done\n") == KILN_COUNT - 1 and log.endswith(b"supervisor: stopped\n")


async def resume_them_all():
    steps = [
        {"type": "ramp", "to": 60, "per_hour": 360_000, "band": 100},
        {"type": "soak", "at": 60, "band": 100, "hold": "1h"},
    ]
    program = {"reserve_watts": CAP // KILN_COUNT, "resume_within": "2m", "steps": steps}
    pathlib.Path("tiles.json").write_text(json.dumps(program))
    kilns[0].has_sensor = True
    supervisor = start_supervisor(stdout=subprocess.DEVNULL)
    try:
        await wait_for_status(", off", KILN_COUNT)
        for index in range(KILN_COUNT):
            await command("queue", f"k{index}", "--program", "tiles.json")
        await wait_for_status("step 2 of 2", KILN_COUNT)

        result = await command("handover")
        assert (result.returncode, result.stdout) == (0, "handed over\n"), result
        assert await asyncio.to_thread(supervisor.wait, 30) == 4
        for _ in range(2):
            supervisor = start_supervisor(stdout=subprocess.DEVNULL)
            await wait_for_status(" running\n", KILN_COUNT)
            supervisor.kill()
            supervisor.wait()
    finally:
        supervisor.kill()

    assert peak <= CAP and any(kiln.watts > 0 for kiln in kilns)


async def cool_them_though_the_read_hangs():
    os.remove("state/firings.json")
    os.mkfifo("state/firings.json")
    supervisor = start_supervisor(stdout=subprocess.DEVNULL, stderr=subprocess.PIPE)
    try:
        _, complaint = await asyncio.to_thread(supervisor.communicate, timeout=60)
    finally:
        supervisor.kill()

    assert supervisor.returncode == 2 and b"couldn't be read in 10s" in complaint, complaint
    assert all(kiln.watts == 0 for kiln in kilns)


async def ask_of_all(verb, exit_code=0):
    results = await asyncio.gather(*(command(verb, f"k{index}") for index in range(KILN_COUNT)))
    assert all(result.returncode == exit_code for result in results), results


async def repair_them_all():
    os.remove("state/firings.json")
    supervisor = start_supervisor(stdout=subprocess.DEVNULL)
    try:
        await wait_for_status(", off", KILN_COUNT)
        await ask_of_all("withdraw")
        supervisor.kill()
        supervisor.wait()

        for server in servers:
            server.close()
        supervisor = start_supervisor(stdout=subprocess.PIPE)
        status = await wait_for_status(": out of service\n", KILN_COUNT)
        assert status.endswith(f"total: 0 W of {CAP} W\n"), status
        supervisor.send_signal(signal.SIGTERM)
        log, _ = await asyncio.to_thread(supervisor.communicate, timeout=60)
        assert supervisor.returncode == 0 and b"failing" not in log, log

        supervisor = start_supervisor(stdout=subprocess.DEVNULL)
        await wait_for_status(": out of service\n", KILN_COUNT)
        await ask_of_all("reinstate", exit_code=1)
        supervisor.kill()
        supervisor.wait()

        await write_files()  # which switches the equipment on, at new ports
        supervisor = start_supervisor(stdout=subprocess.DEVNULL)
        await wait_for_status(": out of service\n", KILN_COUNT)
        await asyncio.sleep(5)
        await ask_of_all("reinstate")
        await wait_for_status("0 W, off", KILN_COUNT)
    finally:
        supervisor.kill()


async def main():
    await write_files()
    await fire_and_shut_down()
    await resume_them_all()
    await cool_them_though_the_read_hangs()
    await repair_them_all()


asyncio.run(main())
