#!/usr/bin/env python3
"""Runs the largest mines through the built server, and checks its flows with separate arithmetic."""
import collections, time
from concurrent.futures import ThreadPoolExecutor

from harness import Client, Server, measured, timed
from mines import MAX_AIRWAYS, MAX_AREAS, all_fans, declarations, ladder, mesh, name_of, recirculating_ladder


def pressure_lost(airway, flow):
    lost = airway.resistance * flow * abs(flow)
    for (low, high_pressure), (high, low_pressure) in zip(airway.fan or [], (airway.fan or [])[1:]):
        if low <= flow <= high:
            return lost - high_pressure - (low_pressure - high_pressure) * (flow - low) / (high - low)
    assert not airway.fan, "a fan is off its curve"
    return lost


def check_laws(airways, flows):
    surplus, exits = collections.Counter(), collections.defaultdict(list)
    for airway, flow in zip(airways, flows):
        surplus[airway.start] -= flow
        surplus[airway.end] += flow
        lost = pressure_lost(airway, flow)
        rounding = abs(pressure_lost(airway, flow + 1e-6) - lost)
        exits[airway.start].append((airway.end, lost, rounding))
        exits[airway.end].append((airway.start, -lost, rounding))
    assert max(map(abs, surplus.values())) <= 0.01, "a junction doesn't balance"

    # Every path to a junction has to give it the same pressure, but for the rounding of its flows.
    found, queue = {"surface": (0, 0)}, ["surface"]
    for junction in queue:
        pressure, error = found[junction]
        for other, lost, rounding in exits[junction]:
            if other not in found:
                found[other] = (pressure - lost, error + rounding)
                queue.append(other)
            allowed = 0.01 + error + rounding + found[other][1]
            assert abs(pressure - lost - found[other][0]) <= allowed, "a loop hasn't settled"


def fresh_air(airways, flows, watched):
    """Traces an airway's air back to the surface, by taking the junctions out one at a time."""
    sources, targets = collections.defaultdict(collections.Counter), collections.defaultdict(set)
    for index, (airway, flow) in enumerate(zip(airways, flows)):
        start, end = (airway.start, airway.end) if flow > 0 else (airway.end, airway.start)
        if flow and end != "surface":
            start = "(spent)" if index == watched else start
            sources[end][start] += abs(flow)
            targets[start].add(end)
    junctions = list(sources)
    sources["(crew)"][airways[watched].start] = 1
    targets[airways[watched].start].add("(crew)")

    for junction in junctions:
        upstream = sources.pop(junction)
        upstream.pop(junction, None)
        for target in targets.pop(junction, set()) & sources.keys():
            part = sources[target].pop(junction) / sum(upstream.values())
            for source, amount in upstream.items():
                sources[target][source] += part * amount
                targets[source].add(target)
    return flows[watched] * sources["(crew)"]["surface"]


def check_supply(airways, flows, rows, recirculates):
    supply = {int(row[1]): float(row[3]) for row in rows}
    if not recirculates:
        assert all(fresh == flows[index] for index, fresh in supply.items()), "fresh air was lost"
        return

    assert any(fresh < 0.9 * flows[index] for index, fresh in supply.items()), "none recirculates"
    for index in list(supply)[::40]:
        # It's rounded down to a millionth. The billionths are for this script's floats.
        shortfall = fresh_air(airways, flows, index) - supply[index]
        assert -1e-9 <= shortfall <= 1e-6 + 1e-9, f"airway {index} is out by {shortfall}"


def commit_beside(planner, other):
    """Another planner is served while a commit is worked out. Returns its reply, and their longest wait."""
    waits = [0]
    with ThreadPoolExecutor() as pool:
        commit = pool.submit(planner.ask, "COMMIT")
        while not commit.done():
            reply, wait = measured(lambda: other.ask("REVISION"))
            assert reply.startswith("OK")
            waits.append(wait)
            time.sleep(0.01)
    return commit.result(), max(waits)


def try_mine(make):
    airways = make()
    with Server(make.__name__) as server:
        planner, other = Client(), Client()
        planner.accept(["BEGIN"] + declarations(airways))
        flows = [float(row[3]) for row in planner.rows("flows")]
        check_laws(airways, flows)

        served = [index for index, flow in enumerate(flows) if flow > 0.05]
        served = served[:: len(served) // MAX_AREAS][:MAX_AREAS]
        planner.accept([f"AREA {name_of(index)} {name_of(index)} 0.001" for index in served])
        settings = planner.rows("airways")
        planner.accept(["SAVEPOINT s", f"DROP AREA {name_of(0)}", f"DROP TUNNEL {name_of(0)}"])
        planner.accept(["REFRESH", "ROLLBACK TO s"])
        assert planner.rows("starved") == []
        check_supply(airways, flows, planner.rows("supply"), make is recirculating_ladder)

        reply, longest_wait = timed(f"{make.__name__}: commit", lambda: commit_beside(planner, other))
        assert reply == "OK revision=1", reply
        print(f"{make.__name__}: another planner's longest wait {longest_wait:.2f} s")

        server.restart()
        planner = Client()
        assert planner.ask("BEGIN") == "OK revision=1"
        assert planner.rows("airways") == settings
        assert len(planner.rows("areas")) == MAX_AREAS
        assert planner.rows("reversed") == []
        server.stop()


def try_unseen_reversals():
    """One planner turns the main fan around, while another fills the mine up with new intakes."""
    airways = mesh()
    intakes = [name_of(index) for index in range(len(airways), MAX_AIRWAYS)]
    with Server("reversals"):
        planner, other = Client(), Client()
        planner.accept(["BEGIN"] + declarations(airways) + ["COMMIT", "BEGIN"])
        other.accept(["BEGIN"] + [f"TUNNEL {name} surface 0 1" for name in intakes] + ["COMMIT"])
        planner.accept([f"TUNNEL {name_of(1)} surface {airways[1].start} 0.01"])
        seen = {row[0] for row in planner.rows("reversed")}
        refusal = timed("reversals: refusal", lambda: planner.ask("COMMIT"))

        assert planner.ask("REFRESH") == "OK revision=2"
        unseen = sorted({row[0] for row in planner.rows("reversed")} - seen)
        assert len(seen) > len(airways) / 2 and set(intakes) <= set(unseen)
        assert refusal.startswith(f"ERR reversed {unseen[0]} and {len(unseen) - 1} more would"), refusal
        assert planner.ask("COMMIT") == "OK revision=3"


if __name__ == "__main__":
    for mine in [mesh, ladder, recirculating_ladder, all_fans]:
        try_mine(mine)
    try_unseen_reversals()
