# floorplan

floorplan helps a production planner to lay out an appliance plant so that its carts travel less. You give it the week's product mix, place the stations and paint the aisles between them. It sends every cart along the shortest route, shows the daily mileage as you work, and colors the busiest aisles. It also suggests stations to swap, and saves layouts with a comparison by product.

It's a full-screen terminal program, and needs about 80 columns by 24 rows.

## Try it

Run these commands at the top of the project. They build the program, and start it on a fresh copy of the sample plant. Don't run it on `examples/` itself, since a save would change the sample that the tests use.

    stet build
    mkdir -p tmp/sample
    cp examples/week.csv examples/plant/layouts.json tmp/sample
    tmp/main tmp/sample/week.csv tmp/sample

1. The program opens the layout named Today. The headline at the top reads "26.32 mi a day  no change from Today".
2. Press `s` to see the suggested swaps. The best is "4.61 mi less a day: Wet test and Weld".
3. Press Enter to take it, and Esc to close the list. The headline now reads "21.71 mi a day  -4.61 mi from Today".
4. Press `w` to save, and Ctrl-U to clear the name. Type `Option A`, and press Enter. The status line says "Saved Option A, and the comparison by product."
5. Press `c` to compare the layouts. Today has 26.32 mi, and Option A has 21.71 mi. Press Up to choose Today, and the lower list shows that the swap saves 3.81 mi on the top-load washer and 0.80 mi on the front-load washer.
6. Press Esc to close the comparison, and `q` to quit.

The save also wrote the comparison for a spreadsheet. `cat tmp/sample/comparison.csv` prints this:

    Product,Carts a day,Today (feet a day),Option A (feet a day)
    Top-load washer,53,55650,35510
    Front-load washer,42,40740,36540
    Electric dryer,38,32680,32680
    Gas dryer,10,9900,9900
    All products,143,138970,114630

## Plan your own plant

Run `tmp/main MIX FOLDER`. The mix is a CSV file with a row for each product:

    product,daily_quantity,cart_size,route
    Gas dryer,95,10,Receiving > Press > Drum > Paint > Pack

It may also have a column `carts_return`. With `yes`, that product's carts drive back empty after each leg of the route, and the headline says how much of the mileage is empty. A blank means `no`.

The folder is made at the first save. It holds the named layouts in `layouts.json`, and each one's feet a day by product in `comparison.csv`. The program starts on the layout that was saved last, or on an empty floor if there's none.

On an empty floor, press `n` to place each station that the mix needs, and `a` to paint the aisles. A square is 10 feet each way. `P` and `D` mark a station's pickup and drop-off doors, and each needs an aisle just outside it. Until every station is placed and every trip can be driven, the headline says "Incomplete" and gives a reason in place of the mileage.

Aisles run from green `░░` to red `██` as they get busier. A one-way square has an arrow, as in `█→`, and no cart may enter it against that arrow.

## Keys

| Key | What it does |
|-|-|
| Arrows, or `h` `j` `k` `l` | Move, or move five squares with Shift |
| `a`, `e` | Paint or erase aisle as you move, until Esc. `a` makes a one-way square two-way again |
| `o` | Paint one-way aisle, pointing the way you move, until Esc |
| `n` | Place a station. It offers those that the mix still needs |
| Enter or Space | Pick a station up, or put it down. Esc puts it back |
| `p`, `d`, `r` | While carrying: next pickup side, next drop-off side, turn |
| `[` `]`, `-` `+` | While carrying: change the width, change the depth |
| `b`, `x` | Bolt down or unbolt, remove |
| `s` | Suggest swaps, and take one with Enter |
| `w`, `c` | Save the layout. Compare the saved layouts, and open one |
| `x`, in the comparison | Delete the chosen layout. It asks first, and `u` doesn't undo it |
| `u`, `U` | Undo, redo |
| `m`, `f` | Load the mix file again. Set the size of the floor |
| `?`, `q` | Help, quit |

## Known limits

- An unknown column in the mix, such as a misspelled `cart_return`, is ignored without a word.
- If you edit `layouts.json` by hand, spaces at the ends of a station's name count, so that station won't match the mix.
- Long names are cut in the headline, the floor's title, the side panel and the comparison. A long layout name can hide "(unsaved)", though `q` still asks.
- Below the suggested swaps, the chosen swap's two stations are named in full. At 80 by 24, that holds for names of up to 60 characters.
- A door's square counts the carts in and the carts out, so it can be the only red one.
- Saving, deleting and comparing measure every saved layout. With many very large layouts, a save or a deletion can take so long that another planner's gives up as "busy".
- After a failed read of the folder, a changed floor shows no change in mileage, even once the folder can be read again. Saving or opening a layout brings the change back, and so does undoing to the saved floor and pressing `c`.
- The largest floor is slow. With 250 by 250 squares of aisle and 400 stations, a change takes up to a second to measure, and suggestions take about half a second. With returning carts and scattered arrows too, a change takes about 4 seconds, suggestions about 2, and saving your work after Ctrl-C about 10.

## What's proved

`stet prove` shows that each statement in this section holds for every input. They're about the program's calculations and decisions, and not about how those are drawn on the screen. Apart from one statement about swaps, they cover only the calls that finish, so they don't rule out a crash.

**Mileage**
- A product's carts hold its whole daily quantity, and one cart fewer wouldn't.
- Carts stop just outside the middle of a station's pickup or drop-off side, however long it is.
- Each trip is as long as the shortest aisle route between its two stops that enters no square against its arrow. A product's distance is its carts times the length of its legs, with each way back if its carts return. The total is the sum over all the products.
- A layout has a total just when both doors of every station open onto an aisle and every leg can be driven, and driven back if its carts return. An incomplete layout never ranks as better than another.
- Erasing aisles, giving two-way squares an arrow or having products' carts return never improves a score.
- The empty part of the total is the sum of the ways back. There is one just when the layout is complete and some product's carts return.
- There's a reason to give after "Incomplete" just when the layout is incomplete, and each reason is true. "No way back" is only given for a leg that can be driven.
- The figures that are worked out for the floor belong to that floor and to the mix that was loaded last. So do those for the preview of a carried station, and for the layout that changes are shown against. Putting a station down gives the layout that was previewed.

**Swaps**
- A suggested swap shortens total travel by just the amount that it gives, with arrows and empty trips counted. It keeps the layout complete, so it strands no cart. It trades the spots of two unbolted stations of equal size, doors and all, and changes nothing else.
- The suggestions come best first, with no repeats. A swap that would shorten travel is only left out for five others that save at least as much.
- Working them out can't crash, except in four functions that add up distances.

**Layouts**
- No station stands on another, on an aisle or outside the walls, even if the file was edited by hand.
- Placing, moving, removing or bolting a station changes only that station, and painting or erasing a square changes only that square. Moving the walls keeps every station, aisle and arrow. None of these moves or removes a bolted station.
- Such a change is refused just when something is in the way, is bolted down or would be outside the walls, and then the layout stays as it was.

**Traffic and colors**
- The loaded carts between two stations are those of all the legs that join them.
- A route that's traced for loaded or empty carts is a shortest one, and enters no square against its arrow. Only aisles get traffic, and the peak is the count of the busiest square.
- The color that's chosen for an aisle is red just when it has over three quarters of the peak, and green just when it's used and has at most a quarter.
- The color that's chosen for a change in mileage is red for a longer way, and green for a saving. In an incomplete layout it's never green, even for a product whose own route is shorter.

**Saving and deleting**
- The record that's made of a saved layout is always accepted again, and gives the same name, floor, aisles, arrows and stations.
- A save or a deletion takes a lock, reads the saved layouts, and writes them back with just one layout added, replaced or removed. The others keep their order. If the reading fails, nothing is written. If a deletion's write fails, all that it may write next is what it read.
- A save or a deletion only succeeds once its write has.
- A save only replaces a layout of the same name when it's told to, and never turns down a free name as taken.
- The comparison is only written after the system has said that its file is neither the saved layouts nor the mix.
- Nothing is deleted until `y` is pressed at the question, and a deletion removes only the chosen layout.
- A deletion leaves alone a different layout that has since been saved under that name. It's only turned down as replaced or already gone if the chosen layout is no longer saved.
- After a deletion, the floor stays as it is, and no longer counts as saved under that name.

**Unsaved work**
- `q` only exits without a question if the floor is among the layouts that it has just read from the folder, or is a new, empty one.
- Opening a layout only replaces the floor without a question if the floor is among the layouts that it's told the folder holds, or is a new, empty one.

## What's only tested

Nothing in this section is proved. `stet test --thorough --scripts` tries it on examples, generated inputs and simulated faults.

**Mileage**
- The products are read correctly from the CSV file, and the limits on the mix and the floor are enforced.
- Every fault in an incomplete layout gets its own reason, and the comparison uses the mix that was loaded last.
- The totals, the suggestions and the sum of the aisles' counts agree with a slow, separate model, on generated plants with arrows and returning carts. So do the headline, undo and the saved layout, over generated sessions.

**Swaps**
- The four functions that add up distances don't crash, even with a billion trips on the largest floor.
- The dialog lists the suggestions, and takes the one that's chosen.

**Keys and the screen**
- Each key makes the right change. That includes undo, redo and the arrows that `o` leaves.
- Each figure is worded correctly and printed in the right place. The stations, arrows and legend are drawn correctly, and names and messages fit on the screen.

**Traffic and colors**
- A route is traced between the right doors, the right empty carts are sent back, and the carts are added to each of the route's squares.
- The screen is drawn in the colors that were chosen, and a station's color shows its state.

**Saving and deleting**
- The records are written to `layouts.json` as text and read back, and a damaged file is noticed. `comparison.csv` has the right figures.
- What's saved is the floor on the screen, under the typed name, and the planner is asked before it replaces another.
- What's deleted is the layout that's marked in the list and named in the question, and the right one is chosen afterwards.
- A save or a deletion goes through on a working disk, lasts through a power cut, and shows the right message.
- The lock is held until the writing is done, and keeps out other planners on the same machine. For a network drive, see NOTES.md.
- The check on the comparison's file sees through links.
- A failed write loses no other layout. A failing disk can report an error after it has written the file, so a layout may be saved despite "Not saved", or gone despite "Not deleted".

**Unsaved work**
- Opening a layout, Ctrl-C and a signal each read the folder first, and each answer to the question about unsaved work does what it says. This is tried while another planner saves, deletes or damages the layouts.
- Ctrl-C or a signal saves unsaved work as a layout named "Recovered", even with a slow disk, a second signal or thousands of slow keys waiting.

`slow/one_way.py` and `slow/held_keys.py` try the largest floor with arrows and returning carts. They take minutes, so that command leaves them out. Run each in an empty folder, with the built program's path in `PROGRAM`.
