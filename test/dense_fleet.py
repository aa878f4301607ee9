#!/usr/bin/env python3
"""Reports an accident in a line of 20,000 machines that each host 256 copies of one service."""
import sys

sys.dont_write_bytecode = True
from fleets import load_dense_map, machines, queue_reboots
from harness import Client, report, timed, with_server, write_agent_tokens


async def main(server):
    await load_dense_map()
    await queue_reboots(machines)
    assert await timed(server, "a first call from the line", report("m9", "CALL"), limit=30) == "OK WAIT db"

    operator = await Client.connect("OPERATOR", "ann")
    assert await timed(server, "DOWN MACHINE", operator.ask("DOWN MACHINE m5"), limit=5) == "OK"
    assert await timed(server, "a call from outside the line", report("x", "CALL"), limit=5) == "OK IDLE"
    assert await operator.listing("SHOW m5") == ["m5 rack=r0 health=failed pending=1 unconfirmed=0"]
    assert await timed(server, "a call from the front", report("m0", "CALL"), limit=5) == "OK WAIT db"

    assert await timed(server, "HEALTHY", report("m5", "HEALTHY 1"), limit=5) == "OK"
    assert await timed(server, "a release", report("m0", "CALL"), limit=5) == "OK OUTAGE 2 k:reboot"


write_agent_tokens(machines + ["x"])
with_server(main, "--silence-limit", "1h")
