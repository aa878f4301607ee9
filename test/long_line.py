#!/usr/bin/env python3
"""Puts 20,000 machines of 20 replicas in line, with one service on all of them, and times the calls."""
import sys

sys.dont_write_bytecode = True
from harness import Client, call_from_each, run_all, timed, with_server, write_agent_tokens

machines = [f"m{i}" for i in range(20_000)]
services = [f"s{i}" for i in range(2_000)]


async def released_by_calls(names):
    """Has each machine call, and returns those that were told of an outage."""
    replies = await call_from_each(names, "OK (WAIT|OUTAGE) .*")
    return {name for name, reply in replies.items() if reply.startswith("OK OUTAGE")}


async def main(server):
    await run_all([f"SERVICE all {len(machines)}"] + [f"SERVICE {name} 0" for name in services])
    await run_all(
        f"MACHINE {name} r{i // 40} all {' '.join(services[(i * 19 + k) % len(services)] for k in range(19))}"
        for i, name in enumerate(machines)
    )
    await run_all(f"ORDER {name} k reboot" for name in machines)
    operator = await Client.connect("OPERATOR", "ann")

    assert not await timed(server, "first calls, with none to spare", released_by_calls(machines), limit=30)
    lines = await timed(server, "QUEUE", operator.listing("QUEUE"), limit=5)
    line = [text.split()[0] for text in lines]
    assert lines == [f"{name} routine stuck" for name in line] and sorted(line) == sorted(machines)

    # Now every machine holds its copies, and each call depends on at least half of the line.
    half = len(line) // 2
    assert await operator.ask(f"SERVICE all {half}") == "OK"
    lines = await timed(server, "QUEUE, as all begin to hold", operator.listing("QUEUE"), limit=10)
    assert lines == [f"{name} routine {'ready' if i < half else 'waiting'}" for i, name in enumerate(line)]
    await timed(server, "QUEUE", operator.listing("QUEUE"), limit=5)
    assert await timed(server, "WHY", operator.listing(f"WHY {line[-1]}"), limit=5) == [
        f"all required={half} elsewhere={len(line) - 1} held={len(line) - 1} ahead={','.join(line[:5])} down="
    ]
    assert await timed(server, "calls, last in line first", released_by_calls(reversed(line)), limit=30) == set(line[:half])


write_agent_tokens(machines)
with_server(main, "--silence-limit", "1h")
