# floorplan

Move machines and aisles around an appliance plant, and watch the daily cart mileage change for the week's product mix. It's a full-screen terminal program, and needs about 80 columns by 24 rows.

    stet build
    tmp/main examples/week.csv examples/plant    # a finished plant: press s for swaps
    tmp/main examples/week.csv my-plant          # an empty floor: press n to place a station

The first argument is the product mix, a CSV file with a row for each product:

    product,daily_quantity,cart_size,route
    Gas dryer,95,10,Receiving > Press > Drum > Paint > Pack

It may also have a column `carts_return`. With `yes`, that product's carts drive back empty after each leg, and the headline says how much of the mileage is empty. A blank means `no`.

The second is a folder, which is made at the first save. It holds the named layouts in `layouts.json`, and each one's feet a day by product in `comparison.csv`. The program starts on the latest of the saved layouts. If the layout that you last saved or opened is deleted, or another planner saves a different floor over it, the floor stays on the screen as unsaved work.

## Keys

| Key | What it does |
|-|-|
| Arrows, or `h` `j` `k` `l` | Move, or move five squares with Shift |
| `a`, `e` | Paint or erase aisle as you move, until Esc. `a` makes a one-way square two-way again |
| `o` | Paint one-way aisle, pointing the way you move, until Esc |
| `n` | Place a station. It offers those that the mix still needs |
| Enter or Space | Pick a station up, or put it down. Esc puts it back |
| `p`, `d`, `r` | While carrying: next pickup side, next drop-off side, turn |
| `[` `]`, `-` `+` | While carrying: change the width, change the depth |
| `b`, `x` | Bolt down or unbolt, remove |
| `s` | Suggest swaps, and take one with Enter |
| `w`, `c` | Save the layout. Compare the saved layouts, and open one |
| `x`, in the comparison | Delete the chosen layout. It asks first, and `u` doesn't undo it |
| `u`, `U` | Undo, redo |
| `m`, `f` | Load the mix file again. Set the size of the floor |
| `?`, `q` | Help, quit |

A square is 10 feet each way. `P` and `D` mark a station's pickup and drop-off doors, and each needs an aisle just outside it. Aisles run from green `░░` to red `██` as they get busier. A one-way square has an arrow, as in `█→`, and no cart may enter it against that arrow.

Below the suggested swaps are both stations of the chosen one. At 80 by 24, names of up to 60 characters are shown there whole.

## Known limits

- An unknown column in the mix, such as a misspelled `cart_return`, is ignored without a word.
- If you edit `layouts.json` by hand, spaces at the ends of a station's name count, so that station won't match the mix.
- Long names are cut in the headline, the floor's title, the side panel and the comparison. A long layout name can hide "(unsaved)", though `q` still asks.
- A door's square counts the carts in and the carts out, so it can be the only red one.
- Saving, deleting and comparing measure every saved layout. With many very large layouts, a save or a deletion can take so long that another planner's gives up as "busy".
- After a failed read of the folder, a changed floor shows no change in mileage, even once the folder can be read again. Saving or opening a layout brings the change back, and so does undoing to the saved floor and pressing `c`.

## What's proved

**Mileage**
- A product's carts hold its whole daily quantity, and one cart fewer wouldn't.
- Carts stop just outside the middle of a station's pickup or drop-off side, however long it is.
- Each trip's length is that of the shortest aisle route between its two stops that enters no square against its arrow. A product's distance is its carts times the length of its legs, with each way back if its carts return, and the total is the sum over all the products. Reading the products from the CSV file is only tested.
- A layout has a total only if both doors of every station open onto an aisle and every leg can be driven, and driven back if its carts return. Then it always has one. An incomplete layout never ranks as better than another.
- Erasing aisles, giving two-way squares an arrow or having products' carts return never improves a score.
- The empty part of the total is the sum of the ways back, and is there just when the layout is complete and some product's carts return.
- There's a reason to show after "Incomplete" just when the layout is incomplete, and each reason is true. "No way back" is only given for a leg that can be driven. That every fault gets its own reason is only tested.
- The figures for the floor on the screen belong to that floor and to the mix that was loaded last. That goes for the preview of a carried station too, and for the layout that changes are shown against. Putting a station down gives the layout that was previewed. That the comparison uses that mix too, and printing each figure in the right place, are only tested.

**Swaps**
- A suggested swap shortens total travel by just the amount that it gives, with arrows and empty trips counted. It keeps the layout complete, so it strands no cart. It trades the spots of two unbolted stations of equal size, doors and all, and changes nothing else.
- The suggestions come best first, with no repeats. A swap that would shorten travel is only left out for five others that save at least as much.
- Working them out can't panic, except in four functions that add up distances. That those don't either is only tested, with a billion trips on the largest floor. So is the dialog that shows the swaps and takes one.

**Layouts**
- No station stands on another, on an aisle or outside the walls, even in a file that was edited by hand.
- Placing, moving, removing or bolting a station changes only that station, and painting or erasing changes only that square. Moving the walls keeps every station, aisle and arrow. None of these moves or removes a bolted station.
- Such a change is refused just when something is in the way, is bolted down or would be outside the walls, and then the layout stays as it was. Which key makes which change is only tested, and that includes the arrows that `o` leaves.

**Colors**
- The loaded carts between two stations are those of all the legs that join them. A route that's traced, for loaded or empty carts, is a shortest one and enters no square against its arrow. Only aisles get traffic, and the peak is the count of the busiest square. Tracing it between the right doors, sending the right empty carts back, and adding the carts to each of its squares, are only tested.
- The color for an aisle is red just when it has over three quarters of the peak, and green just when it's used and has at most a quarter. The color for a change in mileage is red for a longer way, and green for a saving. In an incomplete layout it's never green, even for a product whose own route is shorter. Drawing in those colors is only tested.

**Saving and deleting**
- The record that's made of a saved layout is always accepted again, and gives the same name, floor, aisles, arrows and stations.
- A save or a deletion takes a lock, reads the saved layouts, and writes them back with just one layout added, replaced or removed. The others keep their order. If the reading fails, nothing is written.
- A save or a deletion only succeeds once that write has.
- A save only replaces a layout of the same name when it's told to, and never turns down a free name as taken. That the planner is asked first, and that what's saved is the floor on the screen under the typed name, are only tested.
- The comparison is only written after the system has said that its file is neither the saved layouts nor the mix. That this sees through links is only tested.
- Nothing is deleted until `y` is pressed at the question, and a deletion removes only the chosen layout. That this is the one marked in the list and named in the question, and which one is chosen afterwards, are only tested.
- A deletion leaves alone a different layout that has since been saved under that name. It's only turned down as replaced or already gone if the chosen layout is no longer saved.
- After a deletion, the floor on the screen stays as it is, and no longer counts as saved under that name.
- `q` only exits without a question if the floor is among the layouts that it has just read from the folder, or is a new, empty one. Enter in the comparison only replaces the floor without a question on the same terms, but that it reads the folder first is only tested. So is that Ctrl-C and a signal do.

For both saving and deleting, these are only tested:
- Writing the records to `layouts.json` as text, reading them back, and noticing that the file is damaged.
- That it goes through on a working disk, lasts through a power cut, and shows the right message.
- That the lock keeps out other planners on the same machine. For a network drive, see NOTES.md.
- That a failed write loses no other layout. A failing disk can report an error after it has written the file, so a layout may be saved despite "Not saved", or gone despite "Not deleted".

The proofs about figures are about calls that return. Apart from the swaps, they don't rule out a panic.

## What's only tested

Besides what's named above: undo and redo, the other colors, drawing the arrows, the legend, the wording of distances, fitting names and messages on the screen, what `comparison.csv` says, the answers to the questions before unsaved work is dropped, and the rescue of unsaved work after Ctrl-C or a signal. The limits on the floor and on the mix are checked as they're read.

The totals, the suggestions and the sum of the aisles' counts are compared with a slow model on generated plants with arrows and returning carts, and so are the headline, undo and the saved layout over generated sessions. Colors are read from rendered screens. Saving and deleting are tested with power cuts, a full or failing disk and several planners at once. Quitting and opening are tested while another planner saves, deletes or damages the layouts. The rescue is tested with such changes too, and with a slow disk, a second signal and thousands of slow keys waiting.

On the largest floor, painted all over and with 400 stations, a change takes up to a second to measure, and suggestions take about half a second. With returning carts, and arrows scattered at random over that floor, a change takes about 4 seconds and suggestions about 2. Ctrl-C or a signal ends the program there in about 10 seconds, with the work saved, even after a key has been held down. `slow/one_way.py` and `slow/held_keys.py` run those cases, and aren't part of the gate.
