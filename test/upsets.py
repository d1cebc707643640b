#!/usr/bin/env python3
"""Runs the most upsets that are allowed through the built server."""
from harness import Client, Server, timed
from mines import MAX_SETTINGS, MAX_UPSETS, load_with_doors, mesh


def try_upsets(make):
    """A full mine has all the upsets that it may, and each has all the settings that it may."""
    label = make.__name__
    with Server(f"upsets-{label}") as server:
        planner = Client()
        doors = load_with_doors(planner, make(), MAX_UPSETS * MAX_SETTINGS)
        groups = {f"u{at:02}": doors[at::MAX_UPSETS] for at in range(MAX_UPSETS)}

        def set_upsets(position):
            planner.accept([f"UPSET {name} 100 " + " ".join(f"{door}:{position}" for door in group)
                            for name, group in groups.items()])

        set_upsets("open")
        rows = timed(f"{label}: exposed", lambda: planner.rows("exposed"))
        failing = sorted({row[0] for row in rows})
        refusal = timed(f"{label}: refusal for upsets", lambda: planner.ask("COMMIT"))
        assert refusal == f"ERR exposed {failing[0]} and {len(failing) - 1} more would fail", refusal

        # An upset at 100 percent starves just the areas that opening its doors by hand does.
        planner.accept(["SAVEPOINT s"] + [f"DOOR {door} open" for door in groups[failing[-1]]])
        by_hand = [[failing[-1], "starved", area, need, fresh] for area, _, need, fresh in planner.rows("starved")]
        assert [row for row in rows if row[0] == failing[-1]] == by_hand
        planner.accept(["ROLLBACK TO s"])

        set_upsets("shut")
        upsets = planner.rows("upsets")
        assert timed(f"{label}: CHECK with upsets", lambda: planner.ask("CHECK")).endswith(" exposed=0")
        assert timed(f"{label}: commit with upsets", lambda: planner.ask("COMMIT")) == "OK revision=1"

        server.restart()
        planner = Client()
        assert planner.ask("BEGIN") == "OK revision=1" and planner.rows("upsets") == upsets


if __name__ == "__main__":
    try_upsets(mesh)
