#!/usr/bin/env python3
"""Runs the most risks that are allowed through the built server.

An argument gives the side of the mesh. By default it's the smallest that has airways enough.
"""
import fractions, sys, threading, time

from harness import Client, Server, timed
from mines import MAX_RISKS, load_with_doors, mesh, name_of


def try_risks(airways):
    """The most tries that are allowed, in a mine with one fan, while another planner works."""
    with Server(f"risks-{len(airways)}"):
        planner, other = Client(timeout=3600), Client()
        doors = load_with_doors(planner, airways, MAX_RISKS - 1)
        planner.accept(["COMMIT", "BEGIN"])

        rows = []
        label = f"{len(airways)} airways: {MAX_RISKS} risks"
        risks = threading.Thread(target=lambda: rows.extend(timed(label, lambda: planner.rows("risks"))))
        risks.start()
        time.sleep(0.1)
        timed("another's CHECK and COMMIT", lambda: other.accept(["BEGIN", "CHECK", "COMMIT"]))
        assert risks.is_alive(), "the other planner had to wait"
        risks.join()

        listed = {row[0]: row[1:] for row in rows}
        assert list(listed) == sorted(listed) and f"{name_of(1)}:off" in listed
        for door in doors[::100]:
            planner.accept([f"DOOR {door} open"])
            short = planner.rows("starved")
            planner.accept([f"DOOR {door} shut"])
            if short:
                area, _, need, fresh = min(short, key=lambda row: fractions.Fraction(row[3]) / fractions.Fraction(row[2]))
            assert listed.get(f"{door}:open") == (["starved", str(len(short)), area, need, fresh] if short else None)

        planner.accept([f"DOOR {name_of(0)} 0.000001"])
        assert planner.ask("CURSOR c risks").startswith("ERR limit ")


if __name__ == "__main__":
    try_risks(mesh(side=int(sys.argv[1]) if sys.argv[1:] else 23))
