"""Reads the SVG as a person would, and compares it with the CSV's rows. reference.py calls this.

A color means whatever the legend says. Each column is a list of rows, which ends with its total.
"""
import re
import xml.etree.ElementTree as xml
from decimal import Decimal
from fractions import Fraction

HATCH = "url(#hatch)"


def read_page(picture):
    """Parses the SVG, and moves every position into the page's own coordinates."""
    def place(element, x, y):
        element.tag = element.tag.removeprefix("{http://www.w3.org/2000/svg}")
        if moved := re.match(r"translate\((\S+) (\S+)\)", element.get("transform", "")):
            x, y = x + Decimal(moved[1]), y + Decimal(moved[2])

        element.set("x", x + Decimal(element.get("x", 0)))
        element.set("y", y + Decimal(element.get("y", 0)))
        for child in element:
            place(child, x, y)

    page = xml.fromstring(picture)
    place(page, 0, 0)
    return page


def size(element):
    return Decimal(element.get("width")), Decimal(element.get("height"))


def edges(rect):
    """Returns the left, top, right and bottom."""
    x, y, (width, height) = rect.get("x"), rect.get("y"), size(rect)
    return x, y, x + width, y + height


def words_in(group):
    return [text.text for text in group.iter("text")]


def figure(row):
    return f"{int(row['hectares']):,}"


def star(row):
    return "*" if row["unreliable"] else ""


def error(row):
    return f"±{row['error_percent']}%" if row["error_percent"] else ""


def counted(number, noun):
    return f"{number:,} {noun}{'' if number == 1 else 's'}"


def title_of(total):
    first, *others = total["districts"].split(" & ")
    return f"{first} & {len(others)} others" if len(others) > 1 else total["districts"]


def read_legend(legend, crops):
    """Returns each crop's color."""
    *entries, unreliable = legend
    assert words_in(legend) == [*crops, "Unreliable (*)"], words_in(legend)
    assert unreliable.findall("rect")[-1].get("fill") == HATCH
    colors = {entry.find("text").text: entry.find("rect").get("fill") for entry in entries}
    assert len(set(colors.values())) == len(crops), colors
    return colors


def check_patch(rects, row, colors):
    assert rects[0].get("fill") == colors[row["crop"]], row
    hatching = [{**rects[0].attrib, "fill": HATCH}] if row["unreliable"] else []
    assert [rect.attrib for rect in rects[1:]] == hatching, row


def check_tile(tile, row, colors):
    check_patch(tile.findall("rect"), row, colors)
    doubt = row["unreliable"] and f"(unreliable: {row['unreliable']})"
    tooltip = [f"{row['crop']} in {title_of(row)}: {figure(row)} ha", error(row), doubt]
    assert tile.find("title").text == " ".join(filter(None, tooltip)), row

    # A small tile may leave out its name or its figure, but a roomy one may not.
    left, top, right, bottom = edges(tile.find("rect"))
    crop, marked = row["crop"], figure(row) + star(row)
    labels = [[crop, marked]]
    if right - left < 120 or bottom - top < 40:
        labels += [[f"{crop}: {marked}"], [marked], []]

    assert words_in(tile) in labels, (words_in(tile), row)
    assert tile.find("g").get("stroke") == colors[crop], row
    for text in tile.iter("text"):
        assert left < text.get("x") < right and top < text.get("y") < bottom, row


def check_plot(plot, columns, estimates, colors):
    tiles = plot.findall("g[@class='tile']")
    crop_rows = [row for column in columns for row in column[:-1]]
    areas = [Fraction(width * height) for width, height in (size(tile.find("rect")) for tile in tiles)]
    whole, farmland = sum(areas), sum(estimates)
    for tile, row, area, estimate in zip(tiles, crop_rows, areas, estimates, strict=True):
        # Each side is within a thousandth of a pixel, and the plot is 480 pixels high.
        assert abs(area - whole * estimate / farmland) < (480 + whole / 480) / 1000, row
        check_tile(tile, row, colors)


def check_card(card, column, colors):
    *crops, total = column
    first, *others = total["districts"].split(" & ")
    villages = counted(int(total["villages_sampled"]), "village")
    expected = [[first], *([f"& {name}"] for name in others), [f"{total['province']}, {villages}"]]
    for row in [*reversed(crops), total]:
        expected.append(list(filter(None, [row["crop"] or "Total", figure(row), star(row), error(row)])))

    lines = {}
    for text in sorted(card.iter("text"), key=lambda text: (text.get("y"), text.get("x"))):
        lines.setdefault(text.get("y"), []).append(text.text)

    assert list(lines.values()) == expected, lines
    for baseline, row in zip(list(lines)[len(others) + 2:], reversed(crops)):
        beside = [rect for rect in card.iter("rect") if edges(rect)[1] < baseline < edges(rect)[3]]
        check_patch(beside, row, colors)


def check_picture(picture, columns, crops, estimates):
    """`estimates` has the exact hectares of each tile."""
    page = read_page(picture)
    heading, legend, provinces, plot, names, cards, footnotes = page.findall("g")
    colors = read_legend(legend, crops)
    check_plot(plot, columns, estimates, colors)
    for card, column in zip(cards.findall("g/g[@class='card']"), columns, strict=True):
        check_card(card, column, colors)
