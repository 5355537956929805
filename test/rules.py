#!/usr/bin/env python3
"""Runs the built program on two million rules with --first-match, and checks every row of rules.csv."""
import bisect
import csv
import os
import random
import socket
import subprocess

LAST = 2**32 - 1
LINES = 2_000_000


def dotted(address):
    return socket.inet_ntoa(address.to_bytes(4, "big"))


def check(folder, rules, alerts=()):
    """Each rule is its kind, first and last address, status, addresses, alerts and overruling line."""
    with open("in", "w") as file:
        file.writelines(f"{kind} {dotted(a)}-{dotted(b)}\n" for kind, a, b, *_ in rules)
        file.writelines(f"alert {dotted(a)}-{dotted(b)}\n" for a, b in alerts)
    command = [os.environ["PROGRAM"], "in", "--first-match", "-o", folder, "--zoom", "0"]
    with open("out", "w") as out:
        _, status, usage = os.wait4(subprocess.Popen(command, stdout=out).pid, 0)
    assert status == 0

    # This is time spent computing, which other load hardly changes. It's about 4 s.
    assert usage.ru_utime < 40, (folder, usage.ru_utime)

    with open(f"{folder}/rules.csv", newline="") as file:
        rows = csv.reader(file)
        next(rows)
        for line, (row, (kind, _, _, status, addresses, hits, other)) in enumerate(zip(rows, rules, strict=True), 1):
            assert row == ["in", str(line), kind, status, str(addresses), str(hits), f"in:{other}" if other else ""], row

    with open("out") as out:
        printed = out.read().splitlines()
    opened, blocked = (sum(rule[4] for rule in rules if rule[0] == kind) for kind in ("allow", "deny"))
    assert printed[3:6] == [f"open         {opened:,}", f"blocked      {blocked:,}", "conflict     0"], printed


def wide_dead_rules_over_many_hosts():
    """Each dead line lies over thousands of runs, and a deny's overruler may be at the far end of them."""
    hosts = sorted(random.sample(range(LAST), 400_000))
    kinds = ["allow" if i % 100_000 == 99_999 else "deny" for i in range(len(hosts))]
    openings = [(host, i + 1) for i, host in enumerate(hosts) if kinds[i] == "allow"]
    alerts = [(0, LAST)] * 100_000
    rules = [(kind, host, host, "live", 1, len(alerts), None) for kind, host in zip(kinds, hosts)]
    rest = 2**32 - len(hosts)
    rules.append(("deny", 0, LAST, "live", rest, rest * len(alerts), None))
    while len(rules) + len(alerts) < LINES:
        a, b = sorted([random.getrandbits(32), random.getrandbits(32)])
        at = bisect.bisect_left(openings, (a, 0))
        other = openings[at][1] if at < len(openings) and openings[at][0] <= b else None
        rules.append(("deny", a, b, "overruled" if other else "redundant", 0, 0, other))
    check("wide", rules, alerts)


def each_rule_is_wider_than_the_last():
    """They all overlap, and each decides one address at either end."""
    middle = 2**31
    check("nested", [(("allow", "deny")[i % 2], middle - i - 1, middle + i, "live", 2, 0, None) for i in range(LINES)])


random.seed(1)
wide_dead_rules_over_many_hosts()
each_rule_is_wider_than_the_last()
