#!/usr/bin/env python3
"""Starts the server on data that was saved before there was a line.

There db requires 2, and a to d host it. d has taken a bundle. Then c and b were given orders, in
that order, and a was given one that was canceled.
"""
import os
import sys
import time
import zipfile

sys.dont_write_bytecode = True
from harness import Client, report, with_server, write_agent_tokens


async def first_start(server):
    operator = await Client.connect("OPERATOR", "ann")
    assert await operator.listing("SHOW d") == ["d rack=r health=maintenance pending=0 unconfirmed=1"]
    assert await operator.listing("ORDERS b") == ["z reboot pending", "y repair pending"]
    assert await operator.ask("SERVICE db 3") == "OK"
    assert await operator.ask("ORDER a new reboot") == "OK pending"
    for name in "abc":
        assert await report(name, "CALL") == "OK WAIT db"

    assert await operator.listing("SERVICES") == ["db required=3 healthy=3"]
    assert await operator.listing("QUEUE") == [f"{name} routine waiting" for name in "bca"]
    for request in ["URGENT a new", "URGENT c k", "URGENT b y"]:
        assert await operator.ask(request) == "OK"


async def second_start(server):
    operator = await Client.connect("OPERATOR", "ann")
    assert await operator.listing("SHOW d") == ["d rack=r health=late pending=0 unconfirmed=1"]
    assert await operator.listing("QUEUE") == [f"{name} urgent stuck" for name in "bca"]

    # The orders that had been released or canceled were never given a number for the line.
    for request in ["CANCEL a new", "REQUEUE d k", "REQUEUE a k"]:
        assert await operator.ask(request) == "OK"


async def third_start(server):
    operator = await Client.connect("OPERATOR", "ann")
    assert await operator.listing("ORDERS a") == ["k reboot pending", "new reboot canceled urgent"]
    assert await operator.listing("SHOW d") == ["d rack=r health=late pending=1 unconfirmed=0"]
    assert await operator.listing("QUEUE") == [
        "b urgent stuck", "c urgent stuck", "d routine away", "a routine stuck",
    ]


zipfile.ZipFile(os.path.join(os.path.dirname(os.path.abspath(__file__)), "saved", "before_the_line.zip")).extractall()
write_agent_tokens("abcd")
with_server(first_start, "--outage-limit", "1m", timeout=60)
time.sleep(2)
with_server(second_start, "--outage-limit", "2s", timeout=60)
with_server(third_start, "--outage-limit", "2s", timeout=60)
