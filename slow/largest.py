#!/usr/bin/env python3
"""Fills the quotas for services, machines, racks, replicas and one bundle, and times each request.
At the end it puts the whole fleet in line.

Run it in an empty folder, with the built program in PROGRAM and a free port in PORT.
"""
import asyncio
import os
import sys
import time

sys.dont_write_bytecode = True
sys.path.insert(0, os.path.join(os.path.dirname(os.path.abspath(__file__)), "..", "test"))
from harness import Client, run_all, start_server, write_agent_tokens

machines = [f"m{i}" for i in range(50_000)]
services = [f"service-{i}" for i in range(10_000)]


def machine_line(i):
    replicas = [services[0]] + [services[(i * 255 + k) % len(services)] for k in range(255)]
    return f"MACHINE {machines[i]} r{i // 1000} {' '.join(replicas)}"


async def timed(label, work):
    began = time.monotonic()
    result = await work
    print(f"{label}: {time.monotonic() - began:.3f} s", flush=True)
    return result


async def everyone_calls(replies="OK IDLE"):
    names = iter(machines)

    async def work():
        for name in names:
            agent = await Client.connect("AGENT", name)
            assert (await agent.ask("CALL")).startswith(replies)
            agent.writer.close()

    await asyncio.gather(*(work() for _ in range(100)))


async def fill():
    await timed("load services", run_all(f"SERVICE {name} 1" for name in services))
    await timed("load machines", run_all(machine_line(i) for i in range(len(machines))))
    await timed("first calls", everyone_calls())
    await timed("second calls", everyone_calls())
    await timed("load orders", run_all(f"ORDER m0 {i:0128} reboot" for i in range(1000)))

    operator = await Client.connect("OPERATOR", "ann")
    for request in ["SERVICE one-more 1", "MACHINE one-more spare"]:
        assert await operator.ask(request) == "ERR over_quota"
    for request, count in [
        ("SERVICES", 10_000), ("MACHINES", 50_000), ("HOSTS service-0", 50_000),
        ("RACK r1", 1000), ("ORDERS m0", 1000), ("WHY m0", 0),
    ]:
        assert len(await timed(request, operator.listing(request))) == count
    assert await timed("DROP", operator.ask("DROP service-9999")) == "ERR in_use"
    assert await timed("DOWN RACK", operator.ask("DOWN RACK r1")) == "OK"

    agent = await Client.connect("AGENT", "m0")
    assert len((await timed("release", agent.ask("CALL"))).split()) == 3 + 1000
    await timed("requeue the bundle", run_all(f"REQUEUE m0 {i:0128}" for i in range(1000)))
    assert await operator.listing("SHOW m0") == ["m0 rack=r0 health=maintenance pending=1000 unconfirmed=0"]
    outage = (await agent.ask("CALL")).split()[2]
    assert len((await timed("release again", agent.ask(f"BROKEN {outage}"))).split()) == 3 + 1000


async def call_after_silence():
    # Marking them all takes longer than the silence limit, which is a second here.
    agent = await Client.connect("AGENT", "m1")
    assert await timed("a call after the whole fleet went quiet", agent.ask("CALL")) == "ERR try_again"
    operator = await Client.connect("OPERATOR", "ann")
    lines = await timed("MACHINES, as the rest are marked", operator.listing("MACHINES"))
    assert sum("health=silent" in line for line in lines) >= 50_000 - 1002
    agent = await Client.connect("AGENT", "m1")
    assert await agent.ask("CALL") == "OK IDLE"


async def fill_the_line():
    await timed("an order for each", run_all(f"ORDER {name} k reboot" for name in machines))
    await run_all(["SERVICE service-0 60000"])
    await timed("calls, with none to spare", everyone_calls(("OK WAIT", "OK OUTAGE")))
    operator = await Client.connect("OPERATOR", "ann")
    assert await timed("URGENT", operator.ask("URGENT m49999 k")) == "OK"

    # If m1 were to call, every machine would begin to hold its copies.
    await run_all(["CANCEL m1 k", "RETIRE m1", "MACHINE m1 r0 service-0 service-0"], connections=1)
    counts = {line.split()[0]: int(line.split("healthy=")[1]) for line in await operator.listing("SERVICES")}
    await run_all([f"SERVICE service-0 {counts['service-0']}"])
    assert await timed("WHY, for a silent machine that all wait for", operator.listing("WHY m1"))

    await timed("SERVICE", run_all(f"SERVICE {name} {count - 2}" for name, count in counts.items()))
    for label in ["QUEUE, as all begin to hold", "QUEUE"]:
        lines = await timed(label, operator.listing("QUEUE"))
        assert len(lines) == 49_999 and lines[0] == "m49999 urgent ready"
    await run_all(["CANCEL m2 k"])
    assert await timed("REQUEUE, from the front to the back", operator.ask("REQUEUE m2 k")) == "OK"
    last = next(line.split()[0] for line in reversed(lines) if line.endswith("waiting"))
    assert await timed("WHY", operator.listing(f"WHY {last}"))
    agent = await Client.connect("AGENT", last)
    assert (await timed("a call from the back", agent.ask("CALL"))).startswith("OK WAIT")
    assert await timed("DOWN RACK, which stops all from holding", operator.ask("DOWN RACK r2")) == "OK"
    assert (await timed("a call after that", agent.ask("CALL"))).startswith("OK WAIT")


write_agent_tokens(machines)
for work, silence_limit in [(fill, "1h"), (call_after_silence, "1s"), (fill_the_line, "1h")]:
    began = time.monotonic()
    server = start_server("--silence-limit", silence_limit)
    print(f"start: {time.monotonic() - began:.1f} s")
    try:
        asyncio.run(asyncio.wait_for(work(), 900))
        with open(f"/proc/{server.pid}/status") as status:
            print(*(line.strip() for line in status if line.startswith("VmHWM")))
    finally:
        server.kill()
        server.wait()
