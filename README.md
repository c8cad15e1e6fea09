# Robot Lane Painter

A full-screen terminal editor for the road map of a warehouse's robots. Paint one-way lanes, turning spots and waiting bays, and it shows as you go whether every shelf can be carried to a packing station and back, where a robot could enter and never leave, and where one breakdown would cut off a station. It exports the allowed moves.

    stet build
    cp examples/hall.txt tmp/hall.txt
    tmp/main tmp/hall.txt

That map passes. Press `j`, `l` and `t` to take away the turning spot at 1,1 and see it become a trap, and `z` to put it back. To start a new map, name a file that isn't there. The map is saved as it changes, as a picture in plain text.

## Keys
| Key | What it does |
|-|-|
| arrows, `h` `j` `k` `l` | Move. Home, End, PgUp and PgDn move by ten |
| Shift-arrows, `H` `J` `K` `L` | Paint an arrow, and follow it |
| `1` `2` `0` | Use the one-way pen, the two-way pen, the eraser |
| `s` `p` `c` `u` `b` `w` `f` | Stamp a shelf, packing station, charger, queue, waiting bay, wall, plain floor |
| `t` `x` | Add or remove a turning spot, clear the cell |
| `v` | Start or end a block. The keys above then apply to all of it |
| `z` `y` | Undo, redo |
| `n` `N` | Go to the next finding, the previous one |
| `r` | Play the route of the shelf under the cursor |
| `o` `g` | Zoom out or in, resize the floor |
| `e` `?` `q` | Export, help, quit |

## How robots move
A robot drives forward along an arrow, or turns where it stands. An empty one starts at a charger, turns anywhere and drives under shelves. A loaded one can't go where another shelf stands, and turns only on a turning spot, `(·)`, with no wall, shelf or edge on its four sides. Its own shelf's vacant place counts as room while it pulls out or parks. So a shelf usually needs a two-way arrow to a turning spot, in an aisle two cells wide.

| Mark | Meaning | Fails the map |
|-|-|-|
| `X` | A trap: a dead end or a closed circuit that a robot can enter, and from which it can't get back to its charger, or to its shelf's place | yes |
| `!` | A shelf, station, charger, bay or queue with no round trip, or a queue that leads to no station or charger | yes |
| `*` | One breakdown here would leave a station or a charger with no round trip to any shelf | no |
| `?` | A turning spot with no room to turn | no |

## The export
`e` writes moves.csv, or the file named by `--moves FILE`. It has a row for each arrow that doesn't meet a wall. Cells count from 0,0 at the top left, and north is up.

    from_x,from_y,to_x,to_y,heading,loaded,loaded_turn
    3,0,3,1,south,own_shelf,own_shelf

An empty robot may make every move and turn after it. `loaded` says which loaded robots may make it, and `loaded_turn` says which may turn at its end: those with `any_shelf`, those with their `own_shelf` as they pull it out or park it there, or none (`no_shelf`).

## What's proved, and what's tested
These are proved, with a legal step defined in src/rules.stet:
- A map passes only if every shelf has a legal loaded round trip to a packing station, and a legal empty one to a charger.
- The route that's planned for `r` respects heading, turning room and load at every step.
- Each move that's listed for export joins adjacent cells, follows a painted arrow and meets no wall, and no such move is left out. Its `loaded` is right, and its `loaded_turn` is `any_shelf` exactly where any shelf has room.

The rest is only tested. That no round trip is missed, and the marks for traps and breakdowns, are compared with a plain model on generated floors. Examples cover queues and bays, the other two values of `loaded_turn`, the text of the CSV and the map file, saving, and the keys and screens.

The check runs in the background. It took 0.1 s on a floor of 60 by 40, 4 s on one of 200 by 100 with 9,650 shelves, and about a minute on one of 400 by 200.
