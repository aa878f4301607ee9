#!/usr/bin/env python3
"""Rolls 4,000 orders out to 2,000 machines through the built server, which is killed halfway.

The agents keep their own count of what's really running, and check each release against it.
"""
import asyncio
import collections
import random
import sys
import time

sys.dont_write_bytecode = True
from harness import Client, report, run_all, start_server, write_agent_tokens

rng = random.Random(1)
machines = [f"m{i}" for i in range(2000)]
replicas = {name: ["storage"] + [f"s{rng.randrange(100)}" for _ in range(3)] for name in machines}
running = collections.Counter(service for name in machines for service in replicas[name])
required = {service: count - max(count // 10, 6) for service, count in running.items()}
orders = ["kernel:reboot", "disk:repair"]
finished = set()
waits = 0


async def ask(name, request, slots):
    """Sends one report on a new connection, and repeats it until it's answered."""
    while True:
        try:
            async with slots:
                return await report(name, request)
        except OSError:
            await asyncio.sleep(0.2)


async def run_agent(name, slots):
    global waits
    while (reply := await ask(name, "CALL", slots)).startswith("OK WAIT"):
        waits += 1
        await asyncio.sleep(rng.uniform(0.2, 1))

    _, _, outage, *bundle = reply.split()
    assert sorted(bundle) == sorted(orders), f"{name} got {reply}"
    running.subtract(replicas[name])
    for service in replicas[name]:
        assert running[service] >= required[service], f"releasing {name} left {service} short"

    for order in bundle:
        assert await ask(name, f"CONFIRM {order.split(':')[0]}", slots) == "OK"
    assert await ask(name, "CALL", slots) == f"OK OUTAGE {outage}"
    running.update(replicas[name])
    assert await ask(name, f"HEALTHY {outage}", slots) == "OK"
    assert await ask(name, "CALL", slots) == "OK IDLE"
    finished.add(name)


async def kill_halfway():
    global server
    while len(finished) < len(machines) // 2:
        await asyncio.sleep(0.01)
    server.kill()
    server.wait()
    server = start_server()


async def main():
    await run_all(f"SERVICE {service} {count}" for service, count in required.items())
    await run_all(f"MACHINE {name} r{i // 40} {' '.join(replicas[name])}" for i, name in enumerate(machines))
    await run_all(f"ORDER {name} {order.replace(':', ' ')}" for name in machines for order in orders)

    began = time.monotonic()
    slots = asyncio.Semaphore(200)
    await asyncio.gather(kill_halfway(), *(run_agent(name, slots) for name in machines))
    print(f"the rollout took {time.monotonic() - began:.1f} s, and agents were told to wait {waits} times")

    operator = await Client.connect("OPERATOR", "ann")
    lines = await operator.listing("MACHINES")
    assert len(lines) == len(machines) and all(line.endswith("pending=0 unconfirmed=0") for line in lines)


write_agent_tokens(machines)
server = start_server()
try:
    asyncio.run(asyncio.wait_for(main(), 240))
    server.terminate()
    assert server.wait(20) == 0, "the server didn't stop cleanly"
finally:
    server.kill()
