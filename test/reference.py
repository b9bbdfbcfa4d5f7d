#!/usr/bin/env python3
"""Checks the built program's SVG and CSV against exact fractions, and its warnings, on random surveys.

Each is run without records, then with some, and then by zone. It ends with a national survey, of 160
districts and about 200,000 fields.
"""
import csv
import io
import math
import os
import random
import subprocess
from collections import Counter, defaultdict
from fractions import Fraction

from picture_checks import check_picture

PROVINCES = ["Punjab", "Sindh", "خیبر پختونخوا"]
CROPS = ["Wheat", "چاول", "Rice, basmati", "<Gram> & peas"] + [f"Crop {n}" for n in range(20)]
ZONES = ["Rice-wheat", "بارانی", "Rain fed", "<Cotton>, wheat & more"]
# The most local come first. No field expands to a fraction of a square centimetre, so the program
# has nothing to round before it adds them up, and even its ties have to be broken as they are here.
UNITS = [
    ("bigha", "0.25", "Sindh", "d0"),
    ("bigha", "0.16", "Sindh", ""),
    ("bigha", "0.2", "", ""),
    ("kanal", "0.0506", "", ""),
]


def save(name, headings, rows):
    with open(name, "w", newline="", encoding="utf-8") as file:
        csv.writer(file).writerows([headings.split(), *rows])


def district_name(number):
    return f"ضلع {number}" if number % 2 else f"d{number}"


def unit_size(unit, province, district):
    return next(
        Fraction(size) for known, size, p, d in UNITS
        if known == unit and p in ("", province) and d in ("", district)
    )


def make_survey(rng, districts, most_villages, most_fields):
    """Saves a survey, and returns each district's villages as their expanded hectares by crop."""
    sample, villages, fields = defaultdict(list), [], []
    for number in range(districts):
        # Each district's name is used in several provinces.
        province, district = PROVINCES[number % 3], district_name(number // 3)
        for _ in range(rng.randint(1, most_villages)):
            name, weight, land = f"v{len(villages)}", str(rng.randint(1, 900) / 10), Counter()
            villages.append((name, district, province, weight))
            sample[province, district].append(land)
            for _ in range(rng.randint(0 if fields else 1, most_fields)):
                crop = CROPS[int(rng.random() ** 6 * len(CROPS))]
                area = str(rng.randint(0 if fields else 1, 80) / 4)
                unit = rng.choice(["bigha", "kanal"])
                place = rng.choice([("", ""), (district.upper(), province.replace("\u06cc", "\u064a"))])
                fields.append((name, crop, area, unit, *place))
                land[crop] += Fraction(area) * unit_size(unit, province, district) * Fraction(weight)

    save("units", "unit hectares province district", rng.sample(UNITS, len(UNITS)))
    save("villages", "village district province weight", rng.sample(villages, len(villages)))
    save("fields", "village crop area unit district province", rng.sample(fields, len(fields)))
    return sample


def make_records(rng, sample):
    """Saves a farmland file, and returns each row's hectares by its province and district, in order."""
    chance, rows, records = rng.choice([0.5, 0.9, 1]), [], {}
    estimates = {place: farmland(villages) for place, villages in sample.items()}
    estimates["Sindh", "unsampled"] = 100
    for (province, district), estimate in rng.sample(list(estimates.items()), len(estimates)):
        if estimate > 0 and rng.random() < chance:
            unit = rng.choice(["bigha", "kanal"])
            size = unit_size(unit, province, district)
            area = str(math.ceil(estimate / size * rng.randint(30, 250)) / 100)
            rows.append((district.upper(), province, area, unit))
            records[province, district] = Fraction(area) * size

    save("farmland", "district province area unit", rows)
    return records


def make_zones(rng, sample):
    """Adds zones to the villages file, and returns each district's as the file first spells it."""
    choices = ZONES[:rng.randint(1, len(ZONES))]
    zones, rows, shown = {place: rng.choice(choices) for place in sample}, [], {}
    for _, row in load("villages"):
        zone = zones[row["province"], row["district"]]
        typed = rng.choice([zone, zone.upper(), zone.replace(" ", ""), zone.replace("\u06cc", "\u064a")])
        shown.setdefault(zone, typed)
        rows.append((typed, *row.values()))

    save("villages", "zone village district province weight", rows)
    return {place: shown[zone] for place, zone in zones.items()}


def scaled_to(records, sample):
    """The program rounds these areas to square centimetres, and this doesn't."""
    scaled = {}
    for place, villages in sample.items():
        factor = records[place] / farmland(villages) if place in records else 1
        scaled[place] = [Counter({crop: area * factor for crop, area in village.items()}) for village in villages]

    return scaled


def nearest(hectares):
    return math.floor(hectares + Fraction(1, 2))


def load(name):
    with open(name, newline="", encoding="utf-8") as file:
        return list(enumerate(csv.DictReader(file), start=2))


def expected_warnings(sample, records):
    """Lists each warning's file, its line and some of its words, for the survey that's saved."""
    units, villages, fields = load("units"), load("villages"), load("fields")
    measured = fields if records is None else fields + load("farmland")
    places = {(row["province"], district) for _, row in villages for district in ("", row["district"])}
    for line, row in units:
        if row["province"] and (row["province"], row["district"]) not in places:
            yield "units", line, "no sampled village"
        elif row["province"] and all(other["unit"] != row["unit"] for _, other in measured):
            yield "units", line, row["unit"]

    small = [line for line, row in villages if Fraction(row["weight"]) < 1]
    if small:
        yield "villages", small[0], f" {len(small):,} weight"

    with_fields = {field["village"] for _, field in fields}
    yield from (("villages", line, "no fields") for line, row in villages if row["village"] not in with_fields)
    if records is None:
        return

    seen = set(records)
    for line, row in villages:
        if (place := (row["province"], row["district"])) not in seen:
            seen.add(place)
            yield "villages", line, f'"{row["district"]}" in "{row["province"]}" has no row'

    for line, (place, record) in enumerate(records.items(), start=2):
        if place not in sample:
            yield "farmland", line, f'"{place[1].upper()}" in "{place[0]}" has no sampled village'
        elif not (estimate := farmland(sample[place])) / 2 <= record <= estimate * 2:
            comparison = "more than twice" if record > estimate else "less than half"
            words = f"is {nearest(record):,} ha, {comparison} its sample's estimate of {nearest(estimate):,} ha"
            yield "farmland", line, f'"{place[1].upper()}" in "{place[0]}" {words}'


def run(warnings, *options):
    command = [os.environ["PROGRAM"], "--fields", "fields", "--villages", "villages", "--units", "units"]
    result = subprocess.run([*command, *options], check=True, capture_output=True, encoding="utf-8")
    for warning, (file, line, words) in zip(result.stderr.splitlines(), warnings, strict=True):
        assert f"warning: {file}, line {line}: " in warning and words in warning, warning

    return result.stdout


def farmland(villages):
    return sum(sum(village.values()) for village in villages)


def largest_first(areas):
    return sorted(areas, key=lambda name: (-areas[name], name))


def expected_columns(sample, min_villages, min_hectares, zones):
    """Lists each column's province and districts, in order, by the method in README.md."""
    provinces = defaultdict(dict)
    for (province, district), villages in sample.items():
        provinces[province][district] = farmland(villages)

    columns = []
    for province in largest_first({name: sum(areas.values()) for name, areas in provinces.items()}):
        def is_thin(names):
            villages = [village for name in names for village in sample[province, name]]
            return len(villages) < min_villages or farmland(villages) < min_hectares

        districts = largest_first(provinces[province])
        pools = {}
        for zone in {zones.get((province, name)) for name in districts}:
            members = [name for name in districts if zones.get((province, name)) == zone]
            pool = [name for name in members if is_thin([name])]
            others = [name for name in members if name not in pool]
            if pool:
                pools[zone] = others[-1:] + pool if is_thin(pool) else pool

        alone = [name for name in districts if not any(name in pool for pool in pools.values())]
        areas = {zone: sum(provinces[province][name] for name in pool) for zone, pool in pools.items()}
        columns += [(province, name) for name in alone + [" & ".join(pools[zone]) for zone in largest_first(areas)]]

    return columns


def rounded_to_add_up(estimates):
    """Rounds up those with the largest fractions, and of two equal fractions, the earlier."""
    short_by = nearest(sum(estimates)) - sum(map(math.floor, estimates))
    raised = sorted(range(len(estimates)), key=lambda at: -(estimates[at] % 1))[:short_by]
    return [math.floor(estimate) + (at in raised) for at, estimate in enumerate(estimates)]


def check_figure(row, amounts, min_villages, max_error, recorded_farmland):
    """Checks a row of the CSV, and returns its exact estimate. In a recorded column,
    `recorded_farmland` has each village's."""
    n, total = len(amounts), sum(amounts)
    found_in = sum(amount > 0 for amount in amounts)
    assert (int(row["villages_sampled"]), int(row["villages_found_in"])) == (n, found_in), row
    assert abs(int(row["hectares"]) - total) < 1, row
    if recorded_farmland and row["row"] == "total":
        assert (row["standard_error"], row["error_percent"], row["unreliable"]) == ("0", "0", ""), row
        return total

    percent = None
    if n == 1:
        assert row["standard_error"] == "", row
    else:
        if recorded_farmland:
            share = total / sum(recorded_farmland)
            deviations = [y - share * x for y, x in zip(amounts, recorded_farmland, strict=True)]
        else:
            deviations = [amount - Fraction(total) / n for amount in amounts]

        variance = Fraction(n, n - 1) * sum(deviation ** 2 for deviation in deviations)
        assert abs(int(row["standard_error"]) - variance ** 0.5) <= 0.500001, row
        if total > 0:
            square = variance * (100 / total) ** 2
            percent = next(whole for whole in range(201 if recorded_farmland else 101) if whole ** 2 >= square)

    assert row["error_percent"] == ("" if percent is None else str(percent)), row
    evidence = sum(land > 0 for land in recorded_farmland) if recorded_farmland else n
    assert row["unreliable"] == (
        "not found in any village" if found_in == 0
        else "rests on a single village" if found_in == 1
        else "too few villages sampled" if evidence < min_villages
        else "varies too much between villages" if percent > max_error
        else "one village has most of the land" if recorded_farmland and max(recorded_farmland) > sum(recorded_farmland) / 2
        else ""
    ), row
    return total


def check_basis(rows, places, unscaled, records):
    """Checks a column's two cells about records in each row, and returns whether it's recorded."""
    *crops, total = rows
    if records is None:
        return False

    own_records = [records[place] for place in places if place in records]
    basis = "recorded" if len(own_records) == len(places) else "mixed" if own_records else "sample"
    bases[basis] += 1
    assert all((row["basis"], row["sample_total"]) == (basis, "") for row in crops), total
    sample_total = nearest(sum(farmland(unscaled[place]) for place in places))
    assert (total["basis"], int(total["sample_total"])) == (basis, sample_total), total
    assert basis != "recorded" or int(total["hectares"]) == nearest(sum(own_records)), total
    return basis == "recorded"


def check(unscaled, min_villages, max_error, min_hectares=0, records=None, zones={}):
    sample, warnings = scaled_to(records or {}, unscaled), list(expected_warnings(unscaled, records))
    options = [f"--min-villages={min_villages}", f"--max-error={max_error}", f"--min-hectares={min_hectares}"]
    options += [] if records is None else ["--farmland=farmland"]
    options += ["--by-zone"] if zones else []
    last_headings = ["unreliable"] + ([] if records is None else ["basis", "sample_total"]) + (["zone"] if zones else [])
    by_column = defaultdict(list)
    for row in csv.DictReader(io.StringIO(run(warnings, *options, "--format", "csv"))):
        assert list(row)[9:] == last_headings, row
        by_column[row["province"], row["districts"]].append(row)

    assert list(by_column) == expected_columns(sample, min_villages, min_hectares, zones), list(by_column)
    national = Counter()
    for villages in sample.values():
        for village in villages:
            national.update(+village)

    all_crops = largest_first(national)
    estimates, unseen = [], dict(sample)
    for (province, districts), (*crops, total) in by_column.items():
        places = [(province, name) for name in districts.split(" & ")]
        villages = [village for place in places for village in unseen.pop(place)]
        zone = total.get("zone")
        assert all(row.get("zone") == zones.get(place) for row in [*crops, total] for place in places), total
        if len(villages) < min_villages:
            assert sum((row["province"], row.get("zone")) == (province, zone) for row, *_ in by_column.values()) == 1, total

        grown = {crop for village in villages for crop in +village}
        assert [row["crop"] for row in crops] == [crop for crop in all_crops if crop in grown], total
        assert sum(int(row["hectares"]) for row in crops) == int(total["hectares"]), total
        land = [sum(village.values()) for village in villages]
        recorded = land if check_basis([*crops, total], places, unscaled, records) else None
        check_figure(total, land, min_villages, max_error, recorded)
        areas = [
            check_figure(row, [village[row["crop"]] for village in villages], min_villages, max_error, recorded)
            for row in crops
        ]
        assert [int(row["hectares"]) for row in crops] == rounded_to_add_up(areas), total
        estimates += areas

    assert not unseen, unseen.keys()
    columns = list(by_column.values())
    scaled = None if records is None else len(records.keys() & sample.keys())
    picture = run(warnings, *options)
    name_styles[check_picture(picture, columns, all_crops, estimates, min_villages, max_error, scaled)] += 1


name_styles, bases = Counter(), Counter()
for seed in range(150):
    print("seed", seed)
    rng = random.Random(seed)
    sample = make_survey(rng, rng.randint(1, 12), rng.choice([1, 3, 9]), rng.choice([1, 4, 12]))
    check(sample, rng.randint(1, 6), rng.choice([0, 30, 60, 100]))

    # The limit is just below or just above one district's farmland.
    edge = math.floor(farmland(rng.choice(list(sample.values()))))
    check(sample, rng.randint(1, 3), 30, min_hectares=edge + rng.randint(0, 1))

    records = make_records(rng, sample)
    check(sample, rng.randint(1, 6), rng.choice([0, 30, 60, 100]), records=records)
    edge = math.floor(rng.choice([0, *records.values()]))
    check(sample, rng.randint(1, 3), 30, min_hectares=edge + rng.randint(0, 1), records=records)

    zones = make_zones(rng, sample)
    check(sample, rng.randint(1, 6), 30, zones=zones)
    check(sample, rng.randint(1, 3), 30, min_hectares=edge + rng.randint(0, 1), records=records, zones=zones)

rng = random.Random(0)
sample = make_survey(rng, 160, 60, 80)
check(sample, 5, 30)
records, zones = make_records(rng, sample), make_zones(rng, sample)
check(sample, 5, 30, records=records)  # The zones are in the file, and have to be ignored.
check(sample, 20, 30, records=records, zones=zones)
assert bases["recorded"] and bases["mixed"] and bases["sample"], bases
assert name_styles["level"] and name_styles["slanted"], name_styles
