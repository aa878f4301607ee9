"""Starts the built server and talks to it. PROGRAM and PORT come from the environment."""
import asyncio
import itertools
import os
import re
import subprocess
import time

PORT = int(os.environ["PORT"])


def token_of(name):
    return f"token-for-tests-{name}"


def write_agent_tokens(machines):
    with open("agents", "w") as file:
        file.writelines(f"{name} 0 {token_of(name)}\n" for name in machines)


def start_server(*flags, memory=None):
    began = time.monotonic()
    server = subprocess.Popen(
        [os.environ["PROGRAM"], "--listen", f"127.0.0.1:{PORT}", "--data", "data", "--agents", "agents", *flags],
        env={**os.environ, "OPERATOR_TOKENS": f"ann:{token_of('ann')}", **({"STET_MEMORY": memory} if memory else {})},
        stdout=subprocess.PIPE,
    )
    assert server.stdout.readline().startswith(b"listening"), "the server didn't start"
    print(f"start: {time.monotonic() - began:.1f} s", flush=True)
    return server


class Client:
    @classmethod
    async def connect(cls, role, name):
        client = cls()
        client.reader, client.writer = await asyncio.open_connection("127.0.0.1", PORT, limit=1 << 20)
        assert await client.ask(f"AUTH {role} {token_of(name)}") == "OK"
        return client

    async def read_line(self):
        line = await self.reader.readline()
        if not line.endswith(b"\n"):
            raise ConnectionError("the server closed the connection")
        return line.decode().rstrip("\n")

    async def ask(self, request):
        self.writer.write(f"{request}\n".encode())
        return await self.read_line()

    async def listing(self, request):
        status, count = (await self.ask(request)).split()
        assert status == "OK", f"{request} gave {count}"
        return [await self.read_line() for _ in range(int(count))]


async def run_all(requests, connections=32):
    """Sends an operator's requests, in no fixed order. They all have to succeed."""
    requests = iter(requests)

    async def work():
        client = await Client.connect("OPERATOR", "ann")
        for request in requests:
            reply = await client.ask(request)
            assert reply.startswith("OK"), f"{request[:80]} gave {reply}"
        client.writer.close()

    await asyncio.gather(*(work() for _ in range(connections)))


async def fill_memory(machines):
    """Gives each machine an order in turn until one is refused. The first hundred are queued in order."""
    orders = (f"ORDER {name} {turn:0100} reboot" for turn in itertools.count() for name in machines)
    accepted = 0

    async def work(requests):
        nonlocal accepted
        operator = await Client.connect("OPERATOR", "ann")
        for request in requests:
            if (reply := await operator.ask(request)) != "OK pending":
                assert reply == "ERR try_again", reply
                return
            accepted += 1

    await work(itertools.islice(orders, 100))
    await asyncio.gather(*(work(orders) for _ in range(32)))
    await work(orders)
    print(f"{accepted} orders were accepted", flush=True)


async def report(name, request):
    """Sends one of an agent's reports, on a new connection."""
    agent = await Client.connect("AGENT", name)
    try:
        return await agent.ask(request)
    finally:
        agent.writer.close()


async def call_from_each(names, pattern, connections=50):
    """Returns each machine's reply. The whole of it has to match the regular expression."""
    names, replies = iter(names), {}

    async def work():
        for name in names:
            replies[name] = await report(name, "CALL")
            assert re.fullmatch(pattern, replies[name]), f"{name} got {replies[name]}"

    await asyncio.gather(*(work() for _ in range(connections)))
    return replies


async def timed(server, label, work, limit=None):
    """Any limit is on the server's own CPU time, since the gate runs its scripts side by side."""

    def server_seconds():
        with open(f"/proc/{server.pid}/stat") as stat:
            return sum(map(int, stat.read().split()[13:15])) / os.sysconf("SC_CLK_TCK")

    began, used_before = time.monotonic(), server_seconds()
    result = await work
    used = server_seconds() - used_before
    print(f"{label}: {time.monotonic() - began:.3f} s, with {used:.2f} s of the server's CPU", flush=True)
    assert limit is None or used < limit, f"{label} took over {limit} s"
    return result


def with_server(work, *flags, memory=None, timeout=240):
    """Starts the server, runs `work(server)`, and kills it."""
    server = start_server(*flags, memory=memory)
    try:
        asyncio.run(asyncio.wait_for(work(server), timeout))
    finally:
        server.kill()
        server.wait()
