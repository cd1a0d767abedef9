"""Invents a wadi's records from a known model, in 64-bit floats and with none of the program's code."""
import csv
import math
from datetime import timedelta

TRUTH = dict(soil_mm=11.0, soak_mm_h=9.0, hill_minutes=24.0, speed_m_s=2.1, bed_mm_h=70.0)
BRANCH_COLUMNS = ["name", "flows_into", "area_km2", "length_km", "width_m", "rain_gauge"]


def write_csv(path, rows):
    path.parent.mkdir(parents=True, exist_ok=True)
    with path.open("w", newline="") as file:
        csv.writer(file, lineterminator="\n").writerows(rows)


def stamp(start, minute):
    return (start + timedelta(minutes=minute)).isoformat()


def write_rain(path, start, gauges, periods):
    """Each period is its length in minutes, and then a depth for each gauge."""
    rows, minute = [["start", "end", *gauges]], 0
    for length, *depths in periods:
        rows.append([stamp(start, minute), stamp(start, minute + length), *depths])
        minute += length
    write_csv(path, rows)


def true_flows(branches, gauges, periods, speed_power=0):
    """Each branch's flow in m³/s at each minute, from minute 0. Branches come upstream first."""
    rain = [[depth / length for depth in depths] for length, *depths in periods for _ in range(length)]
    inflows = {branch[0]: [0.0] * len(rain) for branch in branches}
    flows = {}
    for name, flows_into, area_km2, length_km, width_m, gauge in branches:
        cells = [0.0] * math.ceil(length_km / 0.5)
        cell_m = length_km * 1000 / len(cells)
        cell_minutes = cell_m / TRUTH["speed_m_s"] / 60
        bed_loss = cell_m * width_m * TRUTH["bed_mm_h"] / 1000 / 60
        soil_room, hill = TRUTH["soil_mm"], 0.0
        flows[name] = [0.0]
        for minute, depths in enumerate(rain):
            depth = depths[gauges.index(gauge)]
            hill += max(depth - soil_room - TRUTH["soak_mm_h"] / 60, 0) * area_km2 * 1000
            soil_room = max(soil_room - depth, 0)
            runoff = hill / (1 + TRUTH["hill_minutes"])
            hill -= runoff
            moving = inflows[name][minute]
            for index, cell in enumerate(cells):
                water = max(cell + runoff / len(cells) + moving - bed_loss, 0)
                depth_m = min(max(water / (cell_m * width_m), 0.01), 10) if speed_power else 1
                moving = water / (1 + cell_minutes / depth_m**speed_power)
                cells[index] = water - moving
            flows[name].append(moving / 60)
            if flows_into:
                inflows[flows_into][minute] += moving
    return flows
