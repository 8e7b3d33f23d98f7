# floorplan

Move machines and aisles around an appliance plant, and watch the daily cart mileage change for the week's product mix. It's a full-screen terminal program, and needs about 80 columns by 24 rows.

    stet build
    tmp/main examples/week.csv examples/plant    # a finished plant: press s for swaps
    tmp/main examples/week.csv my-plant          # an empty floor: press n to place a station

The first argument is the product mix, a CSV file with a row for each product:

    product,daily_quantity,cart_size,route
    Gas dryer,95,10,Receiving > Press > Drum > Paint > Pack

The second is a folder, which is made at the first save. It holds the named layouts in `layouts.json`, and each one's feet a day by product in `comparison.csv`. The program starts on the layout that was saved last.

## Keys

| Key | What it does |
|-|-|
| Arrows, or `h` `j` `k` `l` | Move, or move five squares with Shift |
| `a`, `e` | Paint or erase aisle as you move, until Esc |
| `n` | Place a station. It offers those that the mix still needs |
| Enter or Space | Pick a station up, or put it down. Esc puts it back |
| `p`, `d`, `r` | While carrying: next pickup side, next drop-off side, turn |
| `[` `]`, `-` `+` | While carrying: change the width, change the depth |
| `b`, `x` | Bolt down or unbolt, remove |
| `s` | Suggest swaps, and take one with Enter |
| `w`, `c` | Save the layout. Compare the saved layouts, and open one |
| `u`, `U` | Undo, redo |
| `m`, `f` | Load the mix file again. Set the size of the floor |
| `?`, `q` | Help, quit |

A square is 10 feet each way. `P` and `D` mark a station's pickup and drop-off doors, and each needs an aisle just outside it. Aisles run from green `░░` to red `██` as they get busier.

## What's proved

- A product's carts hold its whole daily quantity, and one cart fewer wouldn't.
- Each trip's length is that of the shortest aisle route between its two stops. A product's distance is its carts times the length of its legs, and the total is the sum over all the products.
- A layout has a total only if both doors of every station open onto an aisle and every leg can be driven, and then it always has one. An incomplete layout never ranks as better than another, and erasing aisles never improves a score.
- A suggested swap trades the spots of two unbolted stations of equal size, and changes nothing else.
- No station stands on another, on an aisle or outside the walls, even in a file that was edited by hand.
- Adding a layout to the list of saved ones keeps all those that have other names.

## What's checked or tested

That a suggested swap shortens total travel, by just the amount shown, is checked on every call, by measuring the swapped layout in full.

The rest is only tested: that the suggestions are the best swaps, where a station's doors and stops are, that a station which fits is accepted, the traffic colors, reading the mix, the screen and its keys, and the files. The totals and the suggestions are compared with a slow model on generated plants. Saving is tested with power cuts, a full disk and several planners at once.

On the largest floor, painted all over and with 400 stations, a change takes about half a second to measure, and suggestions take under two.
