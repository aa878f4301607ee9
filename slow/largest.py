#!/usr/bin/env python3
"""Fills the quotas for services, machines, racks, replicas and one bundle, and times each request.
At the end it puts the whole fleet in line.

Run it in an empty folder, with the built program in PROGRAM and a free port in PORT.
"""
import os
import sys

sys.dont_write_bytecode = True
sys.path.insert(0, os.path.join(os.path.dirname(os.path.abspath(__file__)), "..", "test"))
from harness import Client, call_from_each, run_all, timed, with_server, write_agent_tokens

machines = [f"m{i}" for i in range(50_000)]
services = [f"service-{i}" for i in range(10_000)]


def machine_line(i):
    replicas = [services[0]] + [services[(i * 255 + k) % len(services)] for k in range(255)]
    return f"MACHINE {machines[i]} r{i // 1000} {' '.join(replicas)}"


def everyone_calls(pattern="OK IDLE"):
    return call_from_each(machines, pattern, connections=100)


async def fill(server):
    await timed(server, "load services", run_all(f"SERVICE {name} 1" for name in services))
    await timed(server, "load machines", run_all(machine_line(i) for i in range(len(machines))))
    await timed(server, "first calls", everyone_calls())
    await timed(server, "second calls", everyone_calls())
    await timed(server, "load orders", run_all(f"ORDER m0 {i:0128} reboot" for i in range(1000)))

    operator = await Client.connect("OPERATOR", "ann")
    for request in ["SERVICE one-more 1", "MACHINE one-more spare"]:
        assert await operator.ask(request) == "ERR over_quota"
    for request, count in [
        ("SERVICES", 10_000), ("MACHINES", 50_000), ("HOSTS service-0", 50_000),
        ("RACK r1", 1000), ("ORDERS m0", 1000), ("WHY m0", 0),
    ]:
        assert len(await timed(server, request, operator.listing(request))) == count
    assert await timed(server, "DROP", operator.ask("DROP service-9999")) == "ERR in_use"
    assert await timed(server, "DOWN RACK", operator.ask("DOWN RACK r1")) == "OK"

    agent = await Client.connect("AGENT", "m0")
    assert len((await timed(server, "release", agent.ask("CALL"))).split()) == 3 + 1000
    await timed(server, "requeue the bundle", run_all(f"REQUEUE m0 {i:0128}" for i in range(1000)))
    assert await operator.listing("SHOW m0") == ["m0 rack=r0 health=maintenance pending=1000 unconfirmed=0"]
    outage = (await agent.ask("CALL")).split()[2]
    assert len((await timed(server, "release again", agent.ask(f"BROKEN {outage}"))).split()) == 3 + 1000


async def call_after_silence(server):
    # Marking them all takes longer than the silence limit, which is a second here.
    agent = await Client.connect("AGENT", "m1")
    assert await timed(server, "a call after the whole fleet went quiet", agent.ask("CALL")) == "ERR try_again"
    operator = await Client.connect("OPERATOR", "ann")
    lines = await timed(server, "MACHINES, as the rest are marked", operator.listing("MACHINES"))
    assert sum("health=silent" in line for line in lines) >= 50_000 - 1002
    agent = await Client.connect("AGENT", "m1")
    assert await agent.ask("CALL") == "OK IDLE"


async def fill_the_line(server):
    await timed(server, "an order for each", run_all(f"ORDER {name} k reboot" for name in machines))
    await run_all(["SERVICE service-0 60000"])
    await timed(server, "calls, with none to spare", everyone_calls("OK (WAIT|OUTAGE) .*"))
    operator = await Client.connect("OPERATOR", "ann")
    assert await timed(server, "URGENT", operator.ask("URGENT m49999 k")) == "OK"

    # If m1 were to call, every machine would begin to hold its copies.
    await run_all(["CANCEL m1 k", "RETIRE m1", "MACHINE m1 r0 service-0 service-0"], connections=1)
    counts = {line.split()[0]: int(line.split("healthy=")[1]) for line in await operator.listing("SERVICES")}
    await run_all([f"SERVICE service-0 {counts['service-0']}"])
    assert await timed(server, "WHY, for a silent machine that all wait for", operator.listing("WHY m1"))

    await timed(server, "SERVICE", run_all(f"SERVICE {name} {count - 2}" for name, count in counts.items()))
    for label in ["QUEUE, as all begin to hold", "QUEUE"]:
        lines = await timed(server, label, operator.listing("QUEUE"))
        assert len(lines) == 49_999 and lines[0] == "m49999 urgent ready"
    await run_all(["CANCEL m2 k"])
    assert await timed(server, "REQUEUE, from the front to the back", operator.ask("REQUEUE m2 k")) == "OK"
    last = next(line.split()[0] for line in reversed(lines) if line.endswith("waiting"))
    assert await timed(server, "WHY", operator.listing(f"WHY {last}"))
    agent = await Client.connect("AGENT", last)
    assert (await timed(server, "a call from the back", agent.ask("CALL"))).startswith("OK WAIT")
    assert await timed(server, "DOWN RACK, which stops all from holding", operator.ask("DOWN RACK r2")) == "OK"
    assert (await timed(server, "a call after that", agent.ask("CALL"))).startswith("OK WAIT")


async def run_and_print_memory(work, server):
    await work(server)
    with open(f"/proc/{server.pid}/status") as status:
        print(*(line.strip() for line in status if line.startswith("VmHWM")))


write_agent_tokens(machines)
for work, silence_limit in [(fill, "1h"), (call_after_silence, "1s"), (fill_the_line, "1h")]:
    with_server(lambda server: run_and_print_memory(work, server), "--silence-limit", silence_limit, timeout=900)
