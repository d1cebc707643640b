#!/usr/bin/env python3
"""Runs the most upsets and risks that are allowed through the built server."""
import fractions, threading, time

from harness import Client, Server, timed
from largest import MAX_AREAS, declarations, mesh, name_of

MAX_UPSETS, MAX_SETTINGS, MAX_RISKS = 16, 8, 1_000


def load_with_doors(planner, airways, door_count):
    """Fits shut doors, and areas that need nine tenths of what they get. Returns the doors' airways."""
    doors = [name_of(index) for index in range(2, len(airways), (len(airways) - 2) // door_count)][:door_count]
    planner.accept(["BEGIN"] + declarations(airways) + [f"DOOR {name} 50" for name in doors])
    served = [row[0] for row in planner.rows("flows") if float(row[3]) > 0.05]
    served = served[:: max(len(served) // MAX_AREAS, 1)][:MAX_AREAS]
    planner.accept([f"AREA {name} {name} 1" for name in served])
    planner.accept([f"AREA {row[0]} {row[1]} {0.9 * float(row[3]):.6f}" for row in planner.rows("supply")])
    return doors


def try_upsets(make):
    """A full mine has all the upsets that it may, and each has all the settings that it may."""
    label = make.__name__
    with Server(f"upsets-{label}") as server:
        planner = Client()
        doors = load_with_doors(planner, make(), MAX_UPSETS * MAX_SETTINGS)
        groups = {f"u{at:02}": doors[at::MAX_UPSETS] for at in range(MAX_UPSETS)}

        def set_upsets(position):
            planner.accept([f"UPSET {name} 100 " + " ".join(f"{door}:{position}" for door in group)
                            for name, group in groups.items()])

        set_upsets("open")
        rows = timed(f"{label}: exposed", lambda: planner.rows("exposed"))
        failing = sorted({row[0] for row in rows})
        refusal = timed(f"{label}: refusal for upsets", lambda: planner.ask("COMMIT"))
        assert refusal == f"ERR exposed {failing[0]} and {len(failing) - 1} more would fail", refusal

        # An upset at 100 percent starves just the areas that opening its doors by hand does.
        planner.accept(["SAVEPOINT s"] + [f"DOOR {door} open" for door in groups[failing[-1]]])
        by_hand = [[failing[-1], "starved", area, need, fresh] for area, _, need, fresh in planner.rows("starved")]
        assert [row for row in rows if row[0] == failing[-1]] == by_hand
        planner.accept(["ROLLBACK TO s"])

        set_upsets("shut")
        upsets = planner.rows("upsets")
        assert timed(f"{label}: CHECK with upsets", lambda: planner.ask("CHECK")).endswith(" exposed=0")
        assert timed(f"{label}: commit with upsets", lambda: planner.ask("COMMIT")) == "OK revision=1"

        server.restart()
        planner = Client()
        assert planner.ask("BEGIN") == "OK revision=1" and planner.rows("upsets") == upsets


def try_risks(airways):
    """The most tries that are allowed, in a mine with one fan, while another planner works."""
    with Server(f"risks-{len(airways)}"):
        planner, other = Client(timeout=3600), Client()
        doors = load_with_doors(planner, airways, MAX_RISKS - 1)
        planner.accept(["COMMIT", "BEGIN"])

        rows = []
        label = f"{len(airways)} airways: {MAX_RISKS} risks"
        risks = threading.Thread(target=lambda: rows.extend(timed(label, lambda: planner.rows("risks"))))
        risks.start()
        time.sleep(0.1)
        timed("another's CHECK and COMMIT", lambda: other.accept(["BEGIN", "CHECK", "COMMIT"]))
        assert risks.is_alive(), "the other planner had to wait"
        risks.join()

        listed = {row[0]: row[1:] for row in rows}
        assert list(listed) == sorted(listed) and f"{name_of(1)}:off" in listed
        for door in doors[::100]:
            planner.accept([f"DOOR {door} open"])
            short = planner.rows("starved")
            planner.accept([f"DOOR {door} shut"])
            if short:
                area, _, need, fresh = min(short, key=lambda row: fractions.Fraction(row[3]) / fractions.Fraction(row[2]))
            assert listed.get(f"{door}:open") == (["starved", str(len(short)), area, need, fresh] if short else None)

        planner.accept([f"DOOR {name_of(0)} 0.000001"])
        assert planner.ask("CURSOR c risks").startswith("ERR limit ")


if __name__ == "__main__":
    try_upsets(mesh)
    try_risks(mesh(side=23))
