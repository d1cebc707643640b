#!/usr/bin/env python3
"""Renames, replaces and moves every airway of the largest mines, while other planners have sessions."""
from harness import Client, Server, timed
from mines import MAX_AREAS, MAX_SETTINGS, MAX_UPSETS, all_fans, declarations, load_with_doors, mesh, name_of


def rename_all(planner, count):
    """Gives each airway the next one's name, and the last a new one."""
    planner.accept([f"RENAME TUNNEL {name_of(at)} {name_of(at + 1)}" for at in reversed(range(count))])


def before_renames(name):
    return name_of(int(name) - 1)


def try_mesh():
    """Much of a mesh's air runs against its declared direction, which a rename mustn't make a reversal."""
    airways = mesh()
    with Server("renames-mesh") as server:
        planner, other = Client(), Client()
        load_with_doors(planner, airways, 1)
        planner.accept(["COMMIT", "BEGIN"])
        flows, areas = planner.rows("flows"), planner.rows("areas")
        assert any(float(row[3]) < -0.01 for row in flows)
        other.accept(["BEGIN"] + [f"AREA {name} {airway} 0.001" for name, airway, _ in areas])

        timed("mesh: renames", lambda: rename_all(planner, len(airways)))
        assert planner.rows("reversed") == []
        assert timed("mesh: their commit", lambda: planner.ask("COMMIT")) == "OK revision=2"
        assert timed("mesh: another's commit", lambda: other.ask("COMMIT")) == "OK revision=3"

        server.restart()
        planner = Client()
        assert planner.ask("BEGIN") == "OK revision=3"
        assert [[before_renames(name), *rest] for name, *rest in planner.rows("flows")] == flows
        assert [[name, before_renames(airway), need] for name, airway, need in planner.rows("areas")] == [
            [name, airway, "0.001"] for name, airway, _ in areas]


def try_full_mine():
    """It has all the airways, fans, areas and upsets that it may."""
    airways = all_fans()
    with Server("renames-full"):
        planner, other = Client(), Client()
        doors = load_with_doors(planner, airways, MAX_UPSETS * MAX_SETTINGS)
        planner.accept([f"UPSET u{at:02} 1 " + " ".join(f"{door}:shut" for door in doors[at::MAX_UPSETS])
                        for at in range(MAX_UPSETS)])
        planner.accept(["COMMIT", "BEGIN"])
        other.accept(["BEGIN"])
        settings = planner.rows("airways")

        timed("full: renames", lambda: rename_all(planner, len(airways)))
        renamed = {view: planner.rows(view) for view in ["airways", "areas", "upsets"]}
        assert [[before_renames(name), *rest] for name, *rest in renamed["airways"]] == settings
        assert timed("full: their commit", lambda: planner.ask("COMMIT")) == "OK revision=2"
        assert timed("full: another's REFRESH", lambda: other.ask("REFRESH")) == "OK revision=2"
        assert {view: other.rows(view) for view in renamed} == renamed


def commit_mesh(planner):
    """Commits a mesh as revision 1, and begins a session on it. Returns its airways and their names."""
    airways = mesh()
    planner.accept(["BEGIN"] + declarations(airways) + ["COMMIT", "BEGIN"])
    return airways, [name_of(at) for at in range(len(airways))]


def begin_with_crews(staffer):
    staffer.accept(["BEGIN"])
    served = [row[0] for row in staffer.rows("flows") if float(row[3]) > 0.05]
    staffer.accept([f"AREA {name} {name} 0.001" for name in served[:MAX_AREAS]])


def try_putting_back():
    """Every airway is dropped under one name, and so they come back last first."""
    with Server("renames-put-back"):
        planner = Client()
        airways, names = commit_mesh(planner)
        for name in names:
            planner.accept([f"RENAME TUNNEL {name} pile", "DROP TUNNEL pile"])
        timed("put back: REFRESH", lambda: planner.accept(["REFRESH"]))
        for name in reversed(names):
            planner.accept(["TUNNEL pile a b 1", f"RENAME TUNNEL pile {name}"])
        planner.accept(declarations(airways))
        assert planner.rows("reversed") == []
        planner.accept(["COMMIT"])


def try_replacing():
    """Every airway is replaced by an equal new one, which others' crews and drops mustn't land on."""
    with Server("renames-replaced"):
        planner, staffer, dropper = Client(), Client(), Client()
        airways, names = commit_mesh(planner)
        settings = planner.rows("airways")
        drops = [f"DROP TUNNEL {name}" for name in names]
        begin_with_crews(staffer)
        dropper.accept(["BEGIN"] + drops)

        planner.accept(drops + ["COMMIT", "BEGIN"] + declarations(airways) + ["COMMIT"])
        assert timed("replaced: the crews' commit", lambda: staffer.ask("COMMIT")).startswith("ERR conflict")
        assert timed("replaced: the drops' commit", lambda: dropper.ask("COMMIT")) == "OK revision=4"
        planner.accept(["BEGIN"])
        assert planner.rows("airways") == settings


def try_moving():
    """Another planner's new crews stay in airways that keep an end, and conflict once they keep none."""
    with Server("renames-moved"):
        planner, staffer = Client(), Client()
        airways, _ = commit_mesh(planner)
        begin_with_crews(staffer)
        staffer.accept(["SAVEPOINT s"])

        # No airway of a mesh joins two even junctions, so this leaves each of them an end.
        planner.accept(declarations(moved(airways, lambda at: at % 2 == 0 and 0 < at < airways[1].start)))
        assert timed("moved: reversed", lambda: planner.rows("reversed")) == []
        planner.accept(["COMMIT"])
        timed("moved: the crews' REFRESH", lambda: staffer.accept(["REFRESH", "ROLLBACK TO s"]))

        planner.accept(["BEGIN"] + declarations(moved(airways, lambda at: True)) + ["COMMIT"])
        assert timed("moved: the crews' commit", lambda: staffer.ask("COMMIT")).startswith("ERR conflict")


def moved(airways, is_moved):
    """Gives some junctions new names, which moves their airways and leaves the flows as they were."""
    def junction(at):
        return f"new{at}" if at != "surface" and is_moved(at) else at

    return [it._replace(start=junction(it.start), end=junction(it.end)) for it in airways]


if __name__ == "__main__":
    try_mesh()
    try_full_mine()
    try_putting_back()
    try_replacing()
    try_moving()
