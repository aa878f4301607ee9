#!/usr/bin/env python3
"""Queues orders for 20,000 machines until memory is short, and then runs accidents and outages.

The memory limit is the first argument, or else 64M.
"""
import asyncio
import sys

sys.dont_write_bytecode = True
from fleets import load_large_map, machines
from harness import Client, fill_memory, report, with_server, write_agent_tokens


async def check_the_line(server):
    operator = await Client.connect("OPERATOR", "ann")
    assert await report("m9", "CALL") == "OK WAIT all"
    assert [line.split()[0] for line in await operator.listing("WHY m9")] == ["all"]
    assert (await operator.listing("QUEUE"))[0] == "m0 routine ready"
    assert await operator.ask("MACHINE m1 all s1") == "ERR rack_is_service"


async def finish_outage(name, number):
    _, word, outage, *bundle = (await report(name, "CALL")).split()
    assert (word, outage) == ("OUTAGE", str(number))
    for order in bundle:
        assert await report(name, f"CONFIRM {order.split(':')[0]}") == "OK"
    assert await report(name, f"HEALTHY {number}") == "OK"
    return bundle


async def first_start(server):
    await load_large_map()
    await fill_memory(machines)
    await check_the_line(server)

    operator = await Client.connect("OPERATOR", "ann")
    for outage, send_down in enumerate([lambda: operator.ask("DOWN MACHINE m5"), lambda: report("m5", "DOWN")], 1):
        assert await send_down() == "OK"
        assert await report("m0", "CALL") == "OK WAIT all"
        assert await finish_outage("m5", outage) == []


async def second_start(server):
    await fill_memory(machines)
    await check_the_line(server)
    for outage, name in enumerate(machines[:5], 3):
        assert await finish_outage(name, outage)


async def after_silence(server):
    operator = await Client.connect("OPERATOR", "ann")
    await asyncio.sleep(10)
    assert (await operator.listing("SHOW m5"))[0].startswith("m5 rack=r0 health=silent")
    assert [line.split()[0] for line in await operator.listing("WHY m5")] == ["all"]
    assert await report("m5", "CALL") == "OK WAIT all"


write_agent_tokens(machines)
memory = sys.argv[1] if len(sys.argv) > 1 else "64M"
for work, silence_limit in [(first_start, "1h"), (second_start, "1h"), (after_silence, "10s")]:
    with_server(work, "--silence-limit", silence_limit, memory=memory)
