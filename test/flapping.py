#!/usr/bin/env python3
"""Times the calls of a line of 20,000 machines while one machine keeps failing and recovering."""
import asyncio
import sys

sys.dont_write_bytecode = True
from fleets import flapping, load_large_map, machines, queue_reboots
from harness import Client, call_from_each, report, run_all, timed, with_server, write_agent_tokens


async def main(server):
    await load_large_map()
    await queue_reboots(machines[:-1])
    assert await report("m9000", "CALL") == "OK WAIT all"

    # With a count to keep, each of a machine's services has to know who holds its copies.
    for required, pause in [(0, 1), (0, 0.1), (20, 0.5)]:
        await run_all(f"SERVICE s{i} {required}" for i in range(2_000))
        async with flapping("m19999", pause):
            callers = machines[100:-1] if required == 0 else machines[1:10_000]
            await timed(server, f"calls, with pauses of {pause} s", call_from_each(callers, "OK WAIT all"), limit=30)

    await run_all(["SERVICE own 0", "MACHINE x spare own"], connections=1)
    assert await report("x", "CALL") == "OK IDLE"
    await run_all(["ORDER x disk repair", "URGENT x disk"], connections=1)
    operator = await Client.connect("OPERATOR", "ann")
    async with flapping("m19999", 0.1):
        await asyncio.sleep(1)
        assert (await timed(server, "QUEUE", operator.listing("QUEUE"), limit=5))[0] == "x urgent ready"
        reply = await timed(server, "an urgent repair", report("x", "CALL"), limit=5)
        assert reply.startswith("OK OUTAGE") and reply.endswith(" disk:repair")


write_agent_tokens(machines + ["x"])
with_server(main, "--silence-limit", "1h")
