#!/usr/bin/env python3
"""Lets one machine of 20,000 in line go silent, in real time and with the default limits.

Run it in an empty folder, with the built program in PROGRAM and a free port in PORT.
"""
import asyncio
import os
import shutil
import sys
import time

sys.dont_write_bytecode = True
sys.path.insert(0, os.path.join(os.path.dirname(os.path.abspath(__file__)), "..", "test"))
from fleets import flapping, load_dense_map, load_large_map, machines, queue_reboots
from harness import Client, call_from_each, report, run_all, timed, with_server, write_agent_tokens


async def keep_calling(names, reply, until):
    while (began := time.monotonic()) < until:
        await call_from_each(names, reply)
        await asyncio.sleep(min(began + 30, until) - time.monotonic())


async def health_of(name):
    operator = await Client.connect("OPERATOR", "ann")
    return (await operator.listing(f"SHOW {name}"))[0].split()[2]


async def dense_fleet(server):
    await load_dense_map()
    await queue_reboots(machines)
    assert await report("m0", "CALL") == "OK OUTAGE 1 k:reboot"
    assert await report("m5", "CALL") == "OK WAIT db"
    await keep_calling(machines[1:5] + machines[6:], "OK WAIT db", until=time.monotonic() + 125)
    assert await timed(server, "SHOW", health_of("m5"), limit=5) == "health=silent"
    for request in ["CONFIRM k", "HEALTHY 1"]:
        assert await timed(server, request, report("m0", request), limit=5) == "OK"


async def call_during_flapping(server):
    await load_large_map()
    await run_all(["SERVICE pair 1", "MACHINE x spare pair", "MACHINE g spare pair"], connections=1)
    await call_from_each("xg", "OK IDLE")
    await queue_reboots(["x", "g"] + machines[:-1])
    async with flapping("m19999", 0.1):
        await asyncio.sleep(1)
        agent, called_at = await Client.connect("AGENT", "g"), time.monotonic()
        agent.writer.write(b"CALL\n")
        await asyncio.sleep(0.5)
        agent.writer.close()
        await asyncio.sleep(88)

    await keep_calling(machines[1:-1], "OK WAIT all", until=called_at + 100)
    await asyncio.sleep(called_at + 125 - time.monotonic())
    assert await health_of("g") == "health=silent"
    assert await report("x", "CALL") == "OK WAIT pair"


write_agent_tokens(machines + ["x", "g"])
for work in [dense_fleet, call_during_flapping]:
    shutil.rmtree("data", ignore_errors=True)
    with_server(work)
