"""The largest mines that the limits allow, and the lines that load them."""
import collections, random

MAX_AIRWAYS, MAX_AREAS = 10_000, 1_000
MAX_UPSETS, MAX_SETTINGS, MAX_RISKS = 16, 8, 1_000
MAIN_FAN = [(0, 4000), (300, 3000), (900, 0)]
Airway = collections.namedtuple("Airway", "start end resistance fan", defaults=[None])


def name_of(index):
    return f"{index:032}"


def mesh(side=71):
    rng = random.Random(1)
    airways = [Airway("surface", 0, 0.01), Airway(side * side - 1, "surface", 0.01, MAIN_FAN)]
    for at in range(side * side):
        if at % side:
            airways.append(Airway(at - 1, at, round(10 ** rng.uniform(-3, 1), 6)))
        if at >= side:
            airways.append(Airway(at - side, at, round(10 ** rng.uniform(-3, 1), 6)))
    return airways


def ladder(booster=None):
    """An intake and a return, which leak into each other through a door at every step."""
    airways = [Airway("surface", "in0", 0.01), Airway("out0", "surface", 0.01, MAIN_FAN)]
    steps = MAX_AIRWAYS // 3 - 1
    for at in range(steps):
        airways.append(Airway(f"in{at}", f"in{at + 1}", 0.0001))
        airways.append(Airway(f"out{at + 1}", f"out{at}", 0.0001))
        airways.append(Airway(f"in{at + 1}", f"out{at + 1}", 100_000))
    return airways + [Airway(f"in{steps}", f"out{steps}", 0.5, booster)]


def recirculating_ladder():
    return ladder(booster=[(0, 60_000), (2000, 0)])


def all_fans():
    """Every airway but one has the longest curve, and all of them meet at two junctions."""
    curve = [(round(at * 1000.000001, 6), round(99_999.999 - at * 3000.001, 3)) for at in range(32)]
    return [Airway("foot", "surface", 0.000001)] + [Airway("surface", "foot", 1000, curve)] * (MAX_AIRWAYS - 1)


def declarations(airways):
    lines = []
    for index, airway in enumerate(airways):
        lines.append(f"TUNNEL {name_of(index)} {airway.start} {airway.end} {airway.resistance:.6f}")
        if airway.fan:
            lines.append(f"FAN {name_of(index)} " + " ".join(f"{q}:{p}" for q, p in airway.fan))
    return lines


def load_with_doors(planner, airways, door_count):
    """Fits shut doors, and areas that need nine tenths of what they get. Returns the doors' airways."""
    doors = [name_of(index) for index in range(2, len(airways), (len(airways) - 2) // door_count)][:door_count]
    planner.accept(["BEGIN"] + declarations(airways) + [f"DOOR {name} 50" for name in doors])
    served = [row[0] for row in planner.rows("flows") if float(row[3]) > 0.05]
    served = served[:: max(len(served) // MAX_AREAS, 1)][:MAX_AREAS]
    planner.accept([f"AREA {name} {name} 1" for name in served])
    planner.accept([f"AREA {row[0]} {row[1]} {0.9 * float(row[3]):.6f}" for row in planner.rows("supply")])
    return doors
