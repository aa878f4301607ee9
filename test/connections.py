#!/usr/bin/env python3
"""One agent opens all the connections that it can. Everyone else still has to get through."""
import asyncio
import resource
import sys

sys.dont_write_bytecode = True
from harness import PORT, report, run_all, token_of, with_server, write_agent_tokens

MAX_FILES = 1024


async def main(server):
    held = []
    while True:
        reader, writer = await asyncio.open_connection("127.0.0.1", PORT)
        writer.write(f"AUTH AGENT {token_of('greedy')}\n".encode())
        if (reply := await reader.readline()) != b"OK\n":
            break
        held.append(writer)
    assert reply == b"ERR try_again\n", reply

    await run_all(["MACHINE other r1"], connections=1)
    assert await report("other", "DOWN") == "OK"


resource.setrlimit(resource.RLIMIT_NOFILE, (MAX_FILES, MAX_FILES))  # The server inherits this.
write_agent_tokens(["greedy", "other"])
with_server(main, timeout=60)
