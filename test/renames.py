#!/usr/bin/env python3
"""Renames every airway of the largest mines in the built server, while another planner has a session.

The test runner sets PROGRAM and PORT.
"""
from largest import Client, all_fans, mesh, name_of, start_server
from upsets import MAX_SETTINGS, MAX_UPSETS, load_with_doors, timed


def rename_all(planner, count):
    """Gives each airway the next one's name, and the last a new one."""
    planner.accept([f"RENAME TUNNEL {name_of(at)} {name_of(at + 1)}" for at in reversed(range(count))])


def before_renames(name):
    return name_of(int(name) - 1)


def try_mesh():
    """Much of a mesh's air runs against its declared direction, which a rename mustn't make a reversal."""
    airways = mesh()
    server = start_server("renames-mesh")
    try:
        planner, other = Client(), Client()
        load_with_doors(planner, airways, 1)
        planner.accept(["COMMIT", "BEGIN"])
        flows, areas = planner.rows("flows"), planner.rows("areas")
        assert any(float(row[3]) < -0.01 for row in flows)
        other.accept(["BEGIN"] + [f"AREA {name} {airway} 0.001" for name, airway, _ in areas])

        timed("mesh: renames", lambda: rename_all(planner, len(airways)))
        assert planner.rows("reversed") == []
        assert timed("mesh: their commit", lambda: planner.ask("COMMIT")) == "OK revision=2"
        assert timed("mesh: another's commit", lambda: other.ask("COMMIT")) == "OK revision=3"

        server.kill()
        server.wait()
        server = start_server("renames-mesh")
        planner = Client()
        assert planner.ask("BEGIN") == "OK revision=3"
        assert [[before_renames(name), *rest] for name, *rest in planner.rows("flows")] == flows
        assert [[name, before_renames(airway), need] for name, airway, need in planner.rows("areas")] == [
            [name, airway, "0.001"] for name, airway, _ in areas]
    finally:
        server.kill()
        server.wait()


def try_full_mine():
    """It has all the airways, fans, areas and upsets that it may."""
    airways = all_fans()
    server = start_server("renames-full")
    try:
        planner, other = Client(), Client()
        doors = load_with_doors(planner, airways, MAX_UPSETS * MAX_SETTINGS)
        planner.accept([f"UPSET u{at:02} 1 " + " ".join(f"{door}:shut" for door in doors[at::MAX_UPSETS])
                        for at in range(MAX_UPSETS)])
        planner.accept(["COMMIT", "BEGIN"])
        other.accept(["BEGIN"])
        settings = planner.rows("airways")

        timed("full: renames", lambda: rename_all(planner, len(airways)))
        renamed = {view: planner.rows(view) for view in ["airways", "areas", "upsets"]}
        assert [[before_renames(name), *rest] for name, *rest in renamed["airways"]] == settings
        assert timed("full: their commit", lambda: planner.ask("COMMIT")) == "OK revision=2"
        assert timed("full: another's REFRESH", lambda: other.ask("REFRESH")) == "OK revision=2"
        assert {view: other.rows(view) for view in renamed} == renamed
    finally:
        server.kill()
        server.wait()


if __name__ == "__main__":
    try_mesh()
    try_full_mine()
