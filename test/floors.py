"""Large floors for the scripts to share."""

# A cell has one marking at most, which is written around its symbol.
BARE, TURNING_SPOT, EMPTY_ONLY, NARROW = " %s ", "(%s)", "{%s}", "]%s["


class Floor:
    def __init__(self, width, height):
        self.width, self.height = width, height
        self.kinds, self.markings, self.arrows = {}, {}, set()

    def mark(self, cells, marking):
        self.markings.update((cell, marking) for cell in cells)

    def cells_with(self, *markings):
        return {cell for cell, marking in self.markings.items() if marking in markings}

    def lane(self, cells):
        self.arrows.update(zip(cells, cells[1:]))

    def spur(self, junction, cell, kind):
        self.kinds[cell] = kind
        self.lane([junction, cell, junction])

    def gap(self, cell, other, symbols):
        return symbols[((cell, other) in self.arrows) + 2 * ((other, cell) in self.arrows)]

    def write(self, path):
        with open(path, "w") as out:
            for y in range(self.height):
                for x in range(self.width):
                    cell = (x, y)
                    face = self.markings.get(cell, BARE)
                    out.write(face % self.kinds.get(cell, ".") + self.gap(cell, (x + 1, y), " ><="))
                below = (" %s  " % self.gap((x, y), (x, y + 1), " v^|") for x in range(self.width))
                out.write("\n" + "".join(below) + "\n")


def warehouse(width=200, height=100):
    """Aisles of two lanes join two avenues. Each aisle has a charger, and a station on a siding.

    A third of the chargers are empty only, and a third are narrow.
    """
    floor, west, east = Floor(width, height), 1, width - 4
    floor.lane([(west, y) for y in range(height - 2, 0, -1)])
    floor.lane([(east, y) for y in range(1, height - 1)])
    for top in range(1, height, 4):
        out = [(x, top) for x in range(west, east + 3)]
        back = [(x, top + 1) for x, _ in reversed(out)]
        floor.lane(out + back)
        floor.mark(out + back, TURNING_SPOT)
        floor.kinds[east + 2, top], floor.kinds[east + 2, top + 1] = "Q", "P"
        if top > 1:
            floor.spur((west, top - 1), (0, top - 1), "C")
            if top % 3:
                floor.mark([(0, top - 1)], EMPTY_ONLY if top % 3 == 1 else NARROW)
        for x in range(west + 2, east - 1):
            floor.spur((x, top), (x, top - 1), "S")
            floor.spur((x, top + 1), (x, top + 2), "S")
    return floor


def winding(width=200, height=100):
    """One lane winds through each aisle in turn, and comes back along the west side."""
    floor, tour = Floor(width, height), []
    floor.mark([(1, 1), (1, height - 2)], TURNING_SPOT)
    for y in range(1, height, 4):
        aisle = [(x, y) for x in range(3, width - 1)]
        aisle += [(x, y + 1) for x, _ in reversed(aisle)]
        floor.mark(aisle, TURNING_SPOT)
        tour += aisle + [(3, y + 2), (3, y + 3)]
        for x in range(5, width - 3):
            floor.spur((x, y), (x, y - 1), "S")
            floor.spur((x, y + 1), (x, y + 2), "S")
        if y % 16 == 5:
            floor.kinds[width - 2, y + 1] = "P"
    way_back = [(1, y) for y in range(height - 2, 0, -1)]
    floor.lane(tour[:-2] + [(2, height - 2)] + way_back + [(2, 1), (3, 1)])
    for y in range(3, 15):
        floor.spur((1, y), (0, y), "C")
    return floor
