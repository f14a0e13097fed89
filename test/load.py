#!/usr/bin/env python3
# Runs the built broker with hundreds of listeners, amendments, a kill, lost data, and the largest inputs that it allows.
# The test runner sets PROGRAM and PORT, and starts this in an empty folder.
import json
import os
import shutil
import socket
import subprocess
import time

ADDRESS = ("127.0.0.1", int(os.environ["PORT"]))
CLINICS = 500
DISTRICTS = 10


def start():
    command = [os.environ["PROGRAM"], "--listen", "%s:%d" % ADDRESS, "--tokens", "tokens"]
    server = subprocess.Popen(command, stdout=subprocess.PIPE)
    assert server.stdout.readline().startswith(b"listening"), "the broker didn't start"
    return server


class Client:
    def __init__(self, holder):
        self.socket = socket.create_connection(ADDRESS, timeout=60)
        self.input = self.socket.makefile("rb")
        assert self.ask(f"LOGIN secret-token-of-{holder}") == f"OK {holder}"

    def line(self):
        return self.input.readline().decode().removesuffix("\n")

    def ask(self, command, body=b""):
        self.socket.sendall(command.encode() + b"\n" + body)
        return self.line()

    # Returns the report's lines, or the refusal.
    def publish(self, name, table, template, command="PUBLISH"):
        table, template = table.encode(), template.encode()
        began = time.monotonic()
        reply = self.ask(f"{command} {name} {len(table)} {len(template)}", table + template)
        print(f"{command} {name}: {len(table):,} bytes of table in {time.monotonic() - began:.2f} s")
        return [self.line() for _ in range(int(reply[3:]))] if reply.startswith("OK") else reply

    # Tries an amendment and then makes it, and returns the reply that both got.
    def amend(self, name, table, template):
        template += "[correction en]\nNEW:\n"
        tried = self.publish(name, table, template, "TRY")
        assert self.publish(name, table, template, "AMEND") == tried
        return tried

    # Confirms the next copy, checks its parts' sizes and labels, and returns its text.
    def receive(self, size):
        _, number, _, count = self.line().split()
        text = ""
        for index in range(int(count)):
            part = json.loads(self.line())
            label = f"({index + 1}/{count}) "
            assert part.startswith(label) and len(part.encode()) <= size, part
            text += part[len(label):]
        assert self.ask(f"ACK {number}") == "OK"
        return text


def listen(holders):
    clients = [Client(holder) for holder in holders]
    for client in clients:
        assert client.ask("SUBSCRIBE en 140 bytes") == "OK" and client.ask("LISTEN") == "OK"
    return clients


def count(report, status):
    assert isinstance(report, list), report
    return sum(line.split(" ", 2)[2] == status for line in report)


def both_levels(wording):
    return f"[clinic en]\n{wording}\n[district en]\n{wording}\n"


def check_delivery(clients):
    rows = [(clinic, item, clinic * item) for clinic in range(CLINICS) for item in range(100)]
    for index, client in enumerate(clients):
        if index < CLINICS:
            own = rows[100 * index:100 * index + 100]
        else:
            own = [row for row in rows if row[0] % DISTRICTS == index - CLINICS]
        totals = [0] * 100
        for _, item, boxes in own:
            totals[item] += boxes
        assert client.receive(140) == "; ".join(f"é{i}: {n:,}" for i, n in enumerate(totals))


# Three clinics in two districts get one more box.
def check_amendment(office, clients, table, template):
    changed = [7, 17, 499]
    for clinic in changed:
        row = f"c{clinic},d{clinic % DISTRICTS},é0,"
        table = table.replace(f"{row}0\n", f"{row}1\n")
    report = office.amend("first", table, template)
    assert count(report, "waiting correction 1") == 5 and count(report, "delivered") == len(clients) - 5
    for index, boxes in [(clinic, 1) for clinic in changed] + [(CLINICS + 7, 2), (CLINICS + 9, 1)]:
        assert clients[index].receive(140).startswith(f"NEW:\né0: {boxes}; é1: ")
    assert all(client.ask("STATUS") == "OK en 140 bytes" for client in clients)


def check_largest(office):
    # The most rows, columns and clinics, in nearly the most bytes, under the most tags.
    header = "clinic,district,item:text," + ",".join(f"n{i}:number" for i in range(61)) + "\n"
    rows = (f"c{i % 5000},d{i % DISTRICTS},{i:030}" + ",1" * 61 + "\n" for i in range(50_000))
    table = header + "".join(rows)
    for name, wording in [
        ("sums", "{n60}; " * 500),
        ("groups", "{distinct item}; " * 500),
        ("lists", "{each item}{if n0 > 1}x{end}{else}none {end}" * 250),
        ("names", "{each item}" + "{if item = clinic}x{end}" * 499 + "{else}none{end}"),
    ]:
        assert count(office.publish(name, table, both_levels(wording)), "waiting") == CLINICS + DISTRICTS

    # The largest table again, with a correction for everyone.
    report = office.amend("sums", table, both_levels("{n60}, " * 500))
    assert count(report, "waiting correction 1") == CLINICS + DISTRICTS

    # Just under the most text that a bulletin may have, and then over it.
    table = "clinic,district\n" + "".join(f"c{i},d0\n" for i in range(CLINICS))
    assert count(office.publish("text", table, both_levels("é 1,2 " * 4780)), "waiting") == CLINICS + 1
    assert office.publish("more", table, both_levels("é 1,2 " * 4800)).startswith("ERR full")
    assert count(office.amend("text", table, both_levels("é 1,3 " * 4780)), "waiting correction 1") == CLINICS + 1
    # It's the notices that take this one over.
    assert office.amend("text", table, both_levels("é 1,4 " * 4784)).startswith("ERR full")


# Nearly the most text that a bulletin may have, in plain letters, which saves each copy twice.
def check_plain(office, holders):
    for name in ["sums", "groups", "lists", "names", "text"]:
        assert office.ask(f"WITHDRAW {name}") == "OK"
    clients = [Client(holder) for holder in holders[:CLINICS]]
    assert all(client.ask("SUBSCRIBE en 160 plain") == "OK" for client in clients)
    table = "clinic,district\n" + "".join(f"c{i},d1\n" for i in range(CLINICS))
    written, plain = "cœur… 1,2 " * 2570 + "fin", "coeur... 1,2 " * 2570 + "fin"
    assert count(office.publish("plain", table, f"[clinic en]\n{written}\n"), "waiting") == CLINICS
    assert count(office.amend("plain", table, f"[clinic en]\n{written}.\n"), "waiting correction 1") == CLINICS
    assert clients[0].ask("LISTEN") == "OK" and clients[0].receive(160) == f"NEW:\n{plain}."
    assert clients[1].ask("SUBSCRIBE en 140 bytes") == "OK"
    assert clients[1].ask("LISTEN") == "OK" and clients[1].receive(140) == f"NEW:\n{written}."


# The most clinics with the longest names, and nearly the most text, as lists of dates. The rest of
# the largest template is joined lines.
def check_lists(office, holders):
    assert office.ask("WITHDRAW plain") == "OK"
    client = Client(holders[2])
    assert client.ask("SUBSCRIBE en 160 plain") == "OK"
    names = [f"c{i}" for i in range(CLINICS)] + [f"{i:064}" for i in range(CLINICS, 5000)]
    table = "clinic,district\n" + "".join(f"{name},d1\n" for name in names)
    written = "01/02/2027,\u00a0" * 2570 + "fin"
    template = f"[clinic en]\n{written}" + "\\\n" * 114_000 + "\n"
    assert count(office.publish("dates", table, template), "waiting") == CLINICS
    assert client.ask("LISTEN") == "OK" and client.receive(160) == written.replace("\u00a0", " ")

    shorter = table.removesuffix(f"{names[-1]},d1\n")
    for command in ["PUBLISH", "TRY", "AMEND"]:
        assert office.publish("dates", shorter, template, command).startswith(f"ERR changed clinic {names[-1]} ")
        assert office.publish("dates", table, template[:-2], command).startswith("ERR template line 114001: ")
    assert count(office.amend("dates", table, template + "!\n"), "waiting correction 1") == CLINICS


# Uses up numbers as fast as it can, and returns one clinic's first and last. They mustn't overtake
# the clock, since that's all that a broker with no data has to go by.
def race_through_numbers(holders):
    client, office = listen(holders)[0], Client("office/o")
    table, template = "clinic,district\nc0,d0", "[clinic en]\nx\n"
    request = f"PUBLISH race {len(table)} {len(template)}\n{table}{template}".encode()
    office.socket.sendall(request * 20)
    for _ in range(20):
        assert count([office.line() for _ in range(int(office.line()[3:]))], "waiting") == 1
    assert count(office.publish("last", table, template), "waiting") == 1
    first = int(client.line().split()[1])
    client.line()
    assert client.ask(f"ACK {first}") == "OK"
    last = int(client.line().split()[1])
    assert last == first + 20 * len(holders) and last < time.time() * 1e6
    return first, last


def main():
    holders = [f"clinic/c{i}" for i in range(CLINICS)] + [f"district/d{i}" for i in range(DISTRICTS)]
    with open("tokens", "w") as file:
        file.writelines(f"{holder} 0 secret-token-of-{holder}\n" for holder in holders + ["office/o"])

    table = "clinic,district,item,boxes:number\n" + "".join(
        f"c{clinic},d{clinic % DISTRICTS},é{item},{clinic * item}\n"
        for clinic in range(CLINICS)
        for item in range(100)
    )
    template = both_levels("{each item}{item}: {boxes}{between}; {end}")

    server = start()
    try:
        clients, office = listen(holders), Client("office/o")
        assert count(office.publish("first", table, template), "waiting") == len(holders)
        check_delivery(clients)
        check_amendment(office, clients, table, template)

        assert count(office.publish("second", table, template), "waiting") == len(holders)
        server.kill()
        server.wait()
        for client in clients:
            client.input.close()
            client.socket.close()
        server = start()
        check_delivery(listen(holders))

        office = Client("office/o")
        assert count(office.publish("second", table, template), "delivered") == len(holders)
        check_largest(office)
        check_plain(office, holders)
        check_lists(office, holders)

        server.terminate()
        assert server.wait(timeout=20) == 0, "the broker didn't stop cleanly"

        highest = 0
        for _ in range(2):
            shutil.rmtree("data")
            server = start()
            first, last = race_through_numbers(holders)
            assert highest < first and last < 2**53
            highest = last
            server.kill()
            server.wait()
    finally:
        server.kill()


main()
