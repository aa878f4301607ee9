#!/usr/bin/env python3
"""Puts 20,000 machines of 20 replicas in line, with one service on all of them, and times the calls."""
import asyncio
import sys

sys.dont_write_bytecode = True
from harness import Client, run_all, timed, with_server, write_agent_tokens

machines = [f"m{i}" for i in range(20_000)]
services = [f"s{i}" for i in range(2_000)]


async def call_from_each(names):
    """Returns the machines that were told of an outage."""
    names, released = iter(names), set()

    async def work():
        for name in names:
            agent = await Client.connect("AGENT", name)
            reply = await agent.ask("CALL")
            assert reply.startswith(("OK WAIT", "OK OUTAGE")), reply
            if reply.startswith("OK OUTAGE"):
                released.add(name)
            agent.writer.close()

    await asyncio.gather(*(work() for _ in range(50)))
    return released


async def main(server):
    await run_all([f"SERVICE all {len(machines)}"] + [f"SERVICE {name} 0" for name in services])
    await run_all(
        f"MACHINE {name} r{i // 40} all {' '.join(services[(i * 19 + k) % len(services)] for k in range(19))}"
        for i, name in enumerate(machines)
    )
    await run_all(f"ORDER {name} k reboot" for name in machines)
    operator = await Client.connect("OPERATOR", "ann")

    assert not await timed(server, "first calls, with none to spare", 30, call_from_each(machines))
    lines = await timed(server, "QUEUE", 5, operator.listing("QUEUE"))
    line = [text.split()[0] for text in lines]
    assert lines == [f"{name} routine stuck" for name in line] and sorted(line) == sorted(machines)

    # Now every machine holds its copies, and each call depends on at least half of the line.
    half = len(line) // 2
    assert await operator.ask(f"SERVICE all {half}") == "OK"
    lines = await timed(server, "QUEUE, as all begin to hold", 10, operator.listing("QUEUE"))
    assert lines == [f"{name} routine {'ready' if i < half else 'waiting'}" for i, name in enumerate(line)]
    await timed(server, "QUEUE", 5, operator.listing("QUEUE"))
    assert await timed(server, "WHY", 5, operator.listing(f"WHY {line[-1]}")) == [
        f"all required={half} elsewhere={len(line) - 1} held={len(line) - 1} ahead={','.join(line[:5])} down="
    ]
    assert await timed(server, "calls, last in line first", 30, call_from_each(reversed(line))) == set(line[:half])


write_agent_tokens(machines)
with_server(main, "--silence-limit", "1h")
