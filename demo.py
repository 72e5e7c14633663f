#!/usr/bin/env python3
"""Plays a tool and a far-away tractor through a running relay, and prints what the tool sees.

Usage: demo.py PORT TOOL_TOKEN TRACTOR_TOKEN
"""
import asyncio
import sys
import time

SHARED = "silence=5000 wait=7fss78 tool-here=3e80 tractor-here=7e00"
READING = b"\x62\xf1\x90" + b"1RW8400RCLD123456"


class Adapter:
    """One connection to the relay. All that it sends is held up by `delay` seconds."""

    async def dial(self, port, hello, delay):
        self.reader, self.writer = await asyncio.open_connection("127.0.0.1", port)
        self.delay = delay
        self.say(hello)

    def say(self, line):
        asyncio.get_running_loop().call_later(self.delay, self.writer.write, f"{line}\n".encode())

    async def hear(self):
        """Returns the words of the next line that isn't a ping."""
        while True:
            words = (await self.reader.readline()).decode().split()
            if not words or words[0] == "bye":
                raise ConnectionError(f"the relay hung up: {' '.join(words)}")
            if words[0] != "ping":
                return words
            self.say(f"pong {words[1]}")


async def play_tractor(port, token):
    tractor = Adapter()
    await tractor.dial(port, f"tractor {token} idle=2000 {SHARED}", delay=0.6)
    while (words := await tractor.hear()) != ["unlinked"]:
        if words[0] == "request":
            tractor.say(f"reply {words[1]} {len(READING)} {READING.hex()}")


async def play_tool(port, token):
    tool = Adapter()
    await tool.dial(port, f"tool {token} answer=50 patience=500 frame=7 gap=20 {SHARED}", delay=0)
    began = time.monotonic()

    def show(arrow, line):
        print(f"{time.monotonic() - began:6.3f} {arrow} {line}")

    async def exchange(line, *last_words):
        show(">", line)
        tool.say(line)
        for word in last_words:
            while (words := await tool.hear())[0] != word:
                show("<", " ".join(words))
            show("<", " ".join(words))

    await exchange("here", "linked")
    await exchange("start seed key,deadline=500,work=20", "not-started")
    await exchange("start read-vin,deadline=2000,bytes=20", "started")
    await exchange("request 1 22f190", "reply", "part", "part")
    tool.writer.close()


async def main(port, tool_token, tractor_token):
    both = asyncio.gather(play_tool(int(port), tool_token), play_tractor(int(port), tractor_token))
    await asyncio.wait_for(both, 20)


if len(sys.argv) != 4:
    sys.exit(__doc__)
asyncio.run(main(*sys.argv[1:]))
