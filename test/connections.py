#!/usr/bin/env python3
"""One agent opens all the connections that it can. Everyone else still has to get through."""
import asyncio
import resource
import sys

sys.dont_write_bytecode = True
from harness import PORT, Client, run_all, start_server, token_of, write_agent_tokens

MAX_FILES = 1024


async def main():
    held = []
    while True:
        reader, writer = await asyncio.open_connection("127.0.0.1", PORT)
        writer.write(f"AUTH AGENT {token_of('greedy')}\n".encode())
        if (reply := await reader.readline()) != b"OK\n":
            break
        held.append(writer)
    assert reply == b"ERR try_again\n", reply

    await run_all(["MACHINE other r1"], connections=1)
    other = await Client.connect("AGENT", "other")
    assert await other.ask("DOWN") == "OK"


resource.setrlimit(resource.RLIMIT_NOFILE, (MAX_FILES, MAX_FILES))  # The server inherits this.
write_agent_tokens(["greedy", "other"])
server = start_server()
try:
    asyncio.run(asyncio.wait_for(main(), 60))
finally:
    server.kill()
    server.wait()
