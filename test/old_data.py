#!/usr/bin/env python3
"""Starts the server on data that was saved before there was a line.

There db requires 2, and a to d host it. d has taken a bundle. Then c and b were given orders, in
that order, and a was given one that was canceled.
"""
import asyncio
import os
import sys
import time
import zipfile

sys.dont_write_bytecode = True
from harness import Client, start_server, write_agent_tokens


async def first_start():
    operator = await Client.connect("OPERATOR", "ann")
    assert await operator.listing("SHOW d") == ["d rack=r health=maintenance pending=0 unconfirmed=1"]
    assert await operator.listing("ORDERS b") == ["z reboot pending", "y repair pending"]
    assert await operator.ask("SERVICE db 3") == "OK"
    assert await operator.ask("ORDER a new reboot") == "OK pending"
    for name in "abc":
        agent = await Client.connect("AGENT", name)
        assert await agent.ask("CALL") == "OK WAIT db"

    assert await operator.listing("SERVICES") == ["db required=3 healthy=3"]
    assert await operator.listing("QUEUE") == [f"{name} routine waiting" for name in "bca"]
    for request in ["URGENT a new", "URGENT c k", "URGENT b y"]:
        assert await operator.ask(request) == "OK"


async def second_start():
    operator = await Client.connect("OPERATOR", "ann")
    assert await operator.listing("SHOW d") == ["d rack=r health=late pending=0 unconfirmed=1"]
    assert await operator.listing("QUEUE") == [f"{name} urgent stuck" for name in "bca"]

    # The orders that had been released or canceled were never given a number for the line.
    for request in ["CANCEL a new", "REQUEUE d k", "REQUEUE a k"]:
        assert await operator.ask(request) == "OK"


async def third_start():
    operator = await Client.connect("OPERATOR", "ann")
    assert await operator.listing("ORDERS a") == ["k reboot pending", "new reboot canceled urgent"]
    assert await operator.listing("SHOW d") == ["d rack=r health=late pending=1 unconfirmed=0"]
    assert await operator.listing("QUEUE") == [
        "b urgent stuck", "c urgent stuck", "d routine away", "a routine stuck",
    ]


def run(work, outage_limit):
    server = start_server("--outage-limit", outage_limit)
    try:
        asyncio.run(asyncio.wait_for(work(), 60))
    finally:
        server.kill()
        server.wait()


zipfile.ZipFile(os.path.join(os.path.dirname(os.path.abspath(__file__)), "saved", "before_the_line.zip")).extractall()
write_agent_tokens("abcd")
run(first_start, "1m")
time.sleep(2)
run(second_start, "2s")
run(third_start, "2s")
