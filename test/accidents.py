#!/usr/bin/env python3
"""Draws fleets of many shapes, in which every service can spare just one machine, and fills memory
with their orders. Whatever then stops the line or starts it again has to be saved quickly, and so
does the call after it.
"""
import collections
import os
import random
import shutil
import sys

sys.dont_write_bytecode = True
from harness import Client, call_from_each, fill_memory, report, run_all, timed, with_server, write_agent_tokens

machines = [f"m{i}" for i in range(3_000)]


async def try_fleet(server, rng, size):
    services = [f"s{i}" for i in range(rng.choice([1, 8, 500]))]
    replicas = {name: ["all"] + rng.choices(services, k=size - 1) for name in machines}
    print(f"{size} replicas on each machine, of {len(services) + 1} services", flush=True)
    counts = [collections.Counter(copies) for copies in replicas.values()]
    required = {name: sum(it[name] for it in counts) - max(it[name] for it in counts) for name in ["all"] + services}
    await run_all(f"SERVICE {name} {count}" for name, count in required.items())
    await run_all(f"MACHINE {name} r{i // 10} {' '.join(replicas[name])}" for i, name in enumerate(machines))
    await call_from_each(machines, "OK IDLE")
    await fill_memory(machines)
    operator = await Client.connect("OPERATOR", "ann")

    async def recover(*names):
        for name in names:
            assert await report(name, f"HEALTHY {(await report(name, 'CALL')).split()[2]}") == "OK"
        return "OK"

    async def check(event, front):
        assert await event() == "OK"
        assert (await report("m2999", "CALL")).startswith("OK WAIT all")
        assert (await operator.listing("WHY m2999"))[0].startswith("all ")
        assert (await operator.listing("QUEUE"))[0] == f"m0 routine {front}"

    for label, stop, start in [
        ("DOWN MACHINE", lambda: operator.ask("DOWN MACHINE m5"), lambda: recover("m5")),
        ("DOWN", lambda: report("m5", "DOWN"), lambda: recover("m5")),
        ("DOWN RACK", lambda: operator.ask("DOWN RACK r1"), lambda: recover(*machines[10:20])),
        ("SERVICE", lambda: operator.ask("SERVICE all 3000"), lambda: operator.ask("SERVICE all 2999")),
    ]:
        await timed(server, label, check(stop, "stuck"), limit=2)
        await timed(server, "and back", check(start, "ready"), limit=2)
    assert (await report("m0", "CALL")).startswith("OK OUTAGE")


write_agent_tokens(machines)
rng = random.Random(int(os.environ.get("SEED", 1)))
for size in [1, 20, 100, 256]:
    shutil.rmtree("data", ignore_errors=True)
    with_server(lambda server: try_fleet(server, rng, size), "--silence-limit", "1h", memory="48M")
