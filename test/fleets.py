"""Two fleets of 20,000 machines in which one accident stops the whole line from holding its copies."""
import asyncio
import contextlib
import random

from harness import Client, call_from_each, run_all

machines = [f"m{i}" for i in range(20_000)]


async def load_dense_map():
    """db can spare one machine. x hosts only a service of its own."""
    await run_all(["SERVICE db 5119744", "SERVICE own 0"])
    await run_all(["MACHINE x spare own"] + [f"MACHINE {name} r{i // 40}{' db' * 256}" for i, name in enumerate(machines)])
    await call_from_each(["x"] + machines, "OK IDLE")


async def load_large_map(required=0):
    """`all` can spare one machine. Each of the other services has about 190 hosts."""
    rng, services = random.Random(1), [f"s{i}" for i in range(2_000)]
    await run_all(["SERVICE all 19999"] + [f"SERVICE {name} {required}" for name in services])
    await run_all(f"MACHINE {name} r{i // 40} all {' '.join(rng.sample(services, 19))}" for i, name in enumerate(machines))
    await call_from_each(machines, "OK IDLE")


async def queue_reboots(names):
    """The first hundred are queued in order, and the rest all at once."""
    orders = [f"ORDER {name} k reboot" for name in names]
    await run_all(orders[:100], connections=1)
    await run_all(orders[100:])


@contextlib.asynccontextmanager
async def flapping(name, pause):
    """The machine keeps failing and recovering, and is healthy again at the end."""
    agent, is_over = await Client.connect("AGENT", name), False

    async def flap():
        while not is_over:
            assert await agent.ask("DOWN") == "OK"
            outage = (await agent.ask("CALL")).split()[2]
            await asyncio.sleep(pause)
            assert await agent.ask(f"HEALTHY {outage}") == "OK"
            await asyncio.sleep(pause)

    task = asyncio.create_task(flap())
    yield
    is_over = True
    await task
