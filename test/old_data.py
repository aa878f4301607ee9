#!/usr/bin/env python3
"""Starts the server on data that earlier servers saved. In both sets, db requires 2, a to d host it,
and d has taken a bundle.

In before_the_line.zip, c and b were then given orders, in that order, and a was given one that was
canceled. In with_the_line.zip, a, b and c were given orders, and c's was marked urgent.
"""
import os
import shutil
import sys
import time
import zipfile

sys.dont_write_bytecode = True
from harness import Client, call_from_each, report, with_server, write_agent_tokens


async def first_start(server):
    operator = await Client.connect("OPERATOR", "ann")
    assert await operator.listing("SHOW d") == ["d rack=r health=maintenance pending=0 unconfirmed=1"]
    assert await operator.listing("ORDERS b") == ["z reboot pending", "y repair pending"]
    assert await operator.ask("SERVICE db 3") == "OK"
    assert await operator.ask("ORDER a new reboot") == "OK pending"
    await call_from_each("abc", "OK WAIT db")

    assert await operator.listing("SERVICES") == ["db required=3 healthy=3"]
    assert await operator.listing("QUEUE") == [f"{name} routine waiting" for name in "bca"]
    for request in ["URGENT a new", "URGENT c k", "URGENT b y"]:
        assert await operator.ask(request) == "OK"


async def second_start(server):
    operator = await Client.connect("OPERATOR", "ann")
    assert await operator.listing("SHOW d") == ["d rack=r health=late pending=0 unconfirmed=1"]
    assert await operator.listing("QUEUE") == [f"{name} urgent stuck" for name in "bca"]

    # The orders that had been released or canceled were never given a number for the line.
    for request in ["CANCEL a new", "REQUEUE d k", "REQUEUE a k"]:
        assert await operator.ask(request) == "OK"


async def third_start(server):
    operator = await Client.connect("OPERATOR", "ann")
    assert await operator.listing("ORDERS a") == ["k reboot pending", "new reboot canceled urgent"]
    assert await operator.listing("SHOW d") == ["d rack=r health=late pending=1 unconfirmed=0"]
    assert await operator.listing("QUEUE") == [
        "b urgent stuck", "c urgent stuck", "d routine away", "a routine stuck",
    ]


async def start_with_a_line(server):
    operator = await Client.connect("OPERATOR", "ann")
    assert await operator.listing("SHOW d") == ["d rack=r health=late pending=0 unconfirmed=1"]

    # Nothing is released while db needs every copy.
    assert await operator.ask("SERVICE db 4") == "OK"
    await call_from_each("abc", "OK WAIT db")
    for request in ["CONFIRM k", "HEALTHY 1"]:
        assert await report("d", request) == "OK"

    assert await operator.ask("SERVICE db 2") == "OK"
    assert await operator.listing("QUEUE") == ["c urgent ready", "a routine ready", "b routine waiting"]
    assert await operator.listing("WHY b") == ["db required=2 elsewhere=3 held=2 ahead=c,a down="]
    assert await report("c", "CALL") == "OK OUTAGE 2 disk:repair"


def unpack(name):
    shutil.rmtree("data", ignore_errors=True)
    zipfile.ZipFile(os.path.join(os.path.dirname(os.path.abspath(__file__)), "saved", name)).extractall()


write_agent_tokens("abcd")
unpack("before_the_line.zip")
with_server(first_start, "--outage-limit", "1m", timeout=60)
time.sleep(2)
with_server(second_start, "--outage-limit", "2s", timeout=60)
with_server(third_start, "--outage-limit", "2s", timeout=60)

unpack("with_the_line.zip")
with_server(start_with_a_line, "--outage-limit", "2s", timeout=60)
