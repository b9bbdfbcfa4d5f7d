"""Reads the SVG as a person would, and compares it with the CSV's rows. reference.py calls this.

A color means whatever the legend says. Each column is a list of rows, which ends with its total.
"""
import re
import unicodedata
import xml.etree.ElementTree as xml
from decimal import Decimal
from fractions import Fraction
from itertools import combinations, groupby, pairwise

HATCH = "url(#hatch)"
ROUNDING = Decimal("0.001")


def read_page(picture):
    """Parses the SVG, and moves every position into the page's own coordinates."""
    def place(element, x, y):
        element.tag = element.tag.removeprefix("{http://www.w3.org/2000/svg}")
        if moved := re.match(r"translate\((\S+) (\S+)\)", element.get("transform", "")):
            x, y = x + Decimal(moved[1]), y + Decimal(moved[2])

        if element.tag == "polyline":
            points = [point.split(",") for point in element.get("points").split()]
            element.set("points", [(x + Decimal(across), y + Decimal(down)) for across, down in points])

        element.set("x", x + Decimal(element.get("x", 0)))
        element.set("y", y + Decimal(element.get("y", 0)))
        for child in element:
            place(child, x, y)

    page = xml.fromstring(picture)
    place(page, 0, 0)
    return page


def check_reading_order(page, names):
    """Checks that no name can reorder the rest of its line, and removes the marks that see to it."""
    for line in [*page.iter("text"), *page.iter("title")]:
        if line.text not in names:
            outside = re.sub("\u2068[^\u2066-\u2069]*\u2069", "", line.text)
            assert not any(unicodedata.bidirectional(c) in ("R", "AL", "AN") for c in outside), line.text
            line.text = re.sub("[\u2068\u2069]", "", line.text)


def size(element):
    return Decimal(element.get("width")), Decimal(element.get("height"))


def edges(rect):
    """Returns the left, top, right and bottom."""
    x, y, (width, height) = rect.get("x"), rect.get("y"), size(rect)
    return x, y, x + width, y + height


def extent(group):
    """Returns the edges of a group's rectangles and of the points where its words are anchored."""
    boxes = [edges(rect) for rect in group.iter("rect")]
    boxes += [(text.get("x"), text.get("y")) * 2 for text in group.iter("text")]
    lefts, tops, rights, bottoms = zip(*boxes)
    return min(lefts), min(tops), max(rights), max(bottoms)


def check_apart(boxes):
    for a, b in combinations(boxes, 2):
        assert a[2] < b[0] or b[2] < a[0] or a[3] < b[1] or b[3] < a[1], (a, b)


def words_in(group):
    return [text.text for text in group.iter("text")]


def figure(row):
    return f"{int(row['hectares']):,}"


def star(row):
    return "*" if row["unreliable"] else ""


def error(row):
    if row["row"] == "total" and row.get("basis") == "recorded":
        return "recorded"

    return f"±{row['error_percent']}%" if row["error_percent"] else ""


def counted(number, noun):
    return f"{number:,} {noun}{'' if number == 1 else 's'}"


def title_of(total):
    first, *others = total["districts"].split(" & ")
    return f"{first} & {len(others)} others" if len(others) > 1 else total["districts"]


def read_legend(legend, crops):
    """Returns each crop's color."""
    *entries, unreliable = legend
    assert words_in(legend) == [*crops, "Unreliable (*)"], words_in(legend)
    assert unreliable.findall("rect")[-1].get("fill") == HATCH
    colors = {entry.find("text").text: entry.find("rect").get("fill") for entry in entries}
    assert len(set(colors.values())) == len(crops), colors
    check_apart([extent(entry) for entry in legend])
    return colors


def check_patch(rects, row, colors):
    assert rects[0].get("fill") == colors[row["crop"]], row
    hatching = [{**rects[0].attrib, "fill": HATCH}] if row["unreliable"] else []
    assert [rect.attrib for rect in rects[1:]] == hatching, row


def check_tile(tile, row, colors):
    check_patch(tile.findall("rect"), row, colors)
    doubt = row["unreliable"] and f"(unreliable: {row['unreliable']})"
    tooltip = [f"{row['crop']} in {title_of(row)}: {figure(row)} ha", error(row), doubt]
    assert tile.find("title").text == " ".join(filter(None, tooltip)), row

    # A small tile may leave out its name or its figure, but a roomy one may not.
    left, top, right, bottom = edges(tile.find("rect"))
    crop, marked = row["crop"], figure(row) + star(row)
    labels = [[crop, marked]]
    if right - left < 120 or bottom - top < 40:
        labels += [[f"{crop}: {marked}"], [marked], []]

    assert words_in(tile) in labels, (words_in(tile), row)
    assert tile.find("g").get("stroke") == colors[crop], row
    for text in tile.iter("text"):
        assert left < text.get("x") < right and top < text.get("y") < bottom, row


def check_plot(plot, columns, estimates, colors):
    tiles = plot.findall("g[@class='tile']")
    crop_rows = [row for column in columns for row in column[:-1]]
    areas = [Fraction(width * height) for width, height in (size(tile.find("rect")) for tile in tiles)]
    whole, farmland = sum(areas), sum(estimates)
    for tile, row, area, estimate in zip(tiles, crop_rows, areas, estimates, strict=True):
        # Each side is within a thousandth of a pixel, and the plot is 480 pixels high.
        assert abs(area - whole * estimate / farmland) < (480 + whole / 480) / 1000, row
        check_tile(tile, row, colors)


def read_spans(plot, columns):
    """Checks that each column's tiles fill it from 0% up to 100%, and returns its left and right."""
    axis = {text.text: text.get("y") - 4 for text in plot.findall("text")}
    base, height = axis["0%"], axis["0%"] - axis["100%"]
    assert axis == {f"{percent}%": base - height * percent / 100 for percent in range(0, 101, 25)}
    assert height == 480

    tiles = iter(plot.findall("g[@class='tile']"))
    spans, x, province = [], plot.get("x"), None
    for *crops, total in columns:
        if spans:
            x += 2 if total["province"] == province else 12

        # A column with no farmland has no tiles, and no width.
        stack = [edges(next(tiles).find("rect")) for _ in crops]
        span, y = (x, stack[0][2] if stack else x), base
        for left, top, right, bottom in stack:
            assert (left, right) == span and bottom == y, total
            y = top

        assert not stack or y == base - height, total
        spans.append(span)
        x, province = span[1], total["province"]

    return spans


def check_leader(leader, span, label):
    """Checks that a line leads from the middle of what's named to its label."""
    (start, _), (end, _) = leader.get("points")
    assert abs(start - sum(span) / 2) <= ROUNDING and end == label.get("x"), words_in(label)


def check_provinces(section, totals, spans):
    runs = [list(run) for _, run in groupby(zip(totals, spans), key=lambda pair: pair[0]["province"])]
    lines = section.findall("polyline")
    leaders, brackets = lines[:len(runs)], lines[len(runs):]
    for run, label, leader, bracket in zip(runs, section.findall("text"), leaders, brackets, strict=True):
        (total, (left, _)), (_, (_, right)) = run[0], run[-1]
        assert label.text == total["province"], label.text
        assert [x for x, _ in bracket.get("points")] == [left, left, right, right], label.text
        check_leader(leader, (left, right), label)


def check_names(section, totals, spans):
    """Returns whether the names are level or slanted."""
    slanted = section.findall("g")
    level = [list(lines) for _, lines in groupby(section.findall("text"), key=lambda text: text.get("x"))]
    for total, span, leader, label in zip(totals, spans, section.findall("polyline"), slanted + level, strict=True):
        if slanted:
            assert words_in(label) == [title_of(total)], total
            check_leader(leader, span, label)
        else:
            *name, amount = [line.text for line in label]
            assert (" ".join(name), amount) == (title_of(total), f"{figure(total)}{star(total)} ha"), total
            check_leader(leader, span, label[0])

    return "slanted" if slanted else "level"


def check_card(card, column, colors):
    *crops, total = column
    first, *others = total["districts"].split(" & ")
    villages = counted(int(total["villages_sampled"]), "village")
    expected = [[first], *([f"& {name}"] for name in others), [f"{total['province']}, {villages}"]]
    if "zone" in total:
        expected.append([f"Zone: {total['zone']}"])

    first_crop = len(expected)
    for row in [*reversed(crops), total]:
        expected.append(list(filter(None, [row["crop"] or "Total", figure(row), star(row), error(row)])))

    if total.get("basis") == "mixed":
        expected.append(["partly recorded"])

    lines = {}
    for text in sorted(card.iter("text"), key=lambda text: (text.get("y"), text.get("x"))):
        lines.setdefault(text.get("y"), []).append(text.text)

    assert list(lines.values()) == expected, lines
    assert all(upper + 15 < lower for upper, lower in pairwise(lines)), lines
    for baseline, row in zip(list(lines)[first_crop:], reversed(crops)):
        beside = [rect for rect in card.iter("rect") if edges(rect)[1] < baseline < edges(rect)[3]]
        check_patch(beside, row, colors)


def check_page(page, totals, min_villages, max_error, scaled):
    """Checks the words around the plot, and that nothing is hidden or off the page."""
    heading, *_, footnotes = sections = page.findall("g")
    villages = counted(sum(int(total["villages_sampled"]) for total in totals), "village")
    districts = counted(sum(len(total["districts"].split(" & ")) for total in totals), "district")
    assert f"from {villages} in {districts}." in words_in(heading)[1]
    rule = f"above {max_error}%, or its column has fewer than {counted(min_villages, 'sampled village')}."
    assert words_in(footnotes)[0].endswith(rule)
    if scaled is None:
        assert not any("record" in words for words in words_in(page))
    else:
        assert words_in(heading)[2:] == [f"Scaled to farmland records: {scaled:,} of {districts}."]
        *_, recorded, rules, mixed = words_in(footnotes)
        assert "“recorded”" in recorded and "“partly recorded”" in mixed
        assert "unreliable if one village has more than half of its farmland" in rules
        assert rules.endswith(f"fewer than {counted(min_villages, 'village')} with farmland.")

    if "zone" not in totals[0]:
        assert not any("zone" in words.lower() for words in words_in(page))

    for section in heading, footnotes:
        assert all(upper.get("y") + 15 < lower.get("y") for upper, lower in pairwise(section.iter("text")))

    stripe = page.find("defs/pattern[@id='hatch']/path")
    assert stripe.get("stroke") == heading.find("text").get("fill")  # It's as dark as the title.
    assert float(stripe.get("stroke-opacity")) >= 0.5 and float(stripe.get("stroke-width")) >= 1
    assert page.get("viewBox") == f"0 0 {page.get('width')} {page.get('height')}"
    width, height = size(page)
    boxes = [extent(section) for section in sections]
    assert all(0 < left and right < width and 0 < top and bottom < height for left, top, right, bottom in boxes)
    assert all(upper[3] < lower[1] for upper, lower in pairwise(boxes)), boxes


def check_picture(picture, columns, crops, estimates, min_villages, max_error, scaled):
    """`estimates` has each tile's exact hectares, and `scaled` counts the districts with records, or
    is None without --farmland. Returns whether the names are level or slanted."""
    page = read_page(picture)
    _, legend, provinces, plot, names, grid, _ = page.findall("g")
    totals = [column[-1] for column in columns]
    places = {name for total in totals for name in [total["province"], *total["districts"].split(" & ")]}
    check_reading_order(page, places | set(crops))
    check_page(page, totals, min_villages, max_error, scaled)

    colors = read_legend(legend, crops)
    check_plot(plot, columns, estimates, colors)
    cards = grid.findall("g/g[@class='card']")
    check_apart([extent(card) for card in cards])
    for card, column in zip(cards, columns, strict=True):
        check_card(card, column, colors)

    spans = read_spans(plot, columns)
    check_provinces(provinces, totals, spans)
    return check_names(names, totals, spans)
