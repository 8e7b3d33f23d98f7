# Notes

## Rules that must always hold
1. Trips are counted in whole carts, rounded up for each product.
2. No cart, loaded or empty, enters a square against its arrow. Each takes the shortest route that's left along the aisles, and the day's mileage is the sum of those trips.
3. A station with no aisle access makes the layout incomplete. That never lowers the layout's score, and nor does giving a two-way square an arrow or having a product's carts return.
4. A suggested swap always shortens total travel, with arrows and empty trips counted, and never strands a cart. It only trades stations of equal size, and leaves bolted-down machines alone.
5. No station stands on another station, on an aisle or outside the walls.
6. A saved layout comes back as it was saved, and saving one never loses another.
7. Quitting or opening a layout never drops a floor that's saved nowhere unless the planner agrees, whatever other planners had done to the folder by then.
8. No saved layout is deleted but the one that the question names, and only after `y`. One that's reported as deleted is gone at the next start too.
9. Writing the comparison never changes the saved layouts or the product mix.

## Other rules

### The mix
- A mix may have up to a billion cart trips a day, loaded and empty together. A product may be listed only once, and a route may visit a station more than once.
- `carts_return` may be in capitals. A value other than `yes`, `no` or a blank refuses the mix, with its line.
- Names are matched exactly. Spaces at their ends are dropped from the mix and from what's typed, but not from `layouts.json`. A blank name isn't taken, and its dialog stays open.

### The floor
- A floor is at most 250 squares each way, and a new one is 26 by 18. The walls can't be moved in past a station or an aisle.
- A bolted station can't be moved, reshaped or removed until it's unbolted.
- `o` makes the square under the cursor an aisle, and keeps any arrow there. Each step gives the square that it leaves an arrow in the step's direction, in place of any other, even if the step is onto a station. A step that a wall stops changes nothing. `e` erases an arrow with its aisle.
- A saved floor writes arrows as `^`, `>`, `v` and `<`, and a two-way aisle as `#`.

### Mileage
- Carts don't move diagonally. They may enter a one-way square from either side, and leave it in any direction.
- A door is in the middle of its side, or on the northern or western of the two middle squares. A trip is measured between the aisle squares outside its two doors, so doors that share a square are 0 feet apart.
- Both doors of every station need an aisle, even if no product uses them. For an unused door, one square that joins nothing will do. A product needs its route, and its way back if its carts return, even for a quantity of 0.
- An empty cart drives from the drop-off door where it unloaded to the pickup door where it loaded, and counts toward the aisles' traffic but not the product's number of carts. A leg that can't be driven has no empty trips, and no second reason. The headline gives the empty part even if that's 0 ft.
- Where two routes are equally short, all of a leg's loaded carts take the same one. So do its empty carts, though theirs may be the other.
- An incomplete layout has no score, ranks below every complete one and gets no suggestions. Its aisles show the trips that can be driven, and a product whose own trips can all be driven shows its distance and its change.
- A station that's turned is still the same size, so 2 by 3 can swap with 3 by 2. It takes over the other's doors, so a machine that can only be fed one way round has to be bolted down, or checked by the planner.
- Saved layouts are measured with the mix that's loaded now, and `comparison.csv` has the mix of the latest save or deletion.
- The screen shows miles to two places, and feet below a tenth of a mile.

### Unsaved work
- The floor counts as saved only while the folder holds that same floor under the name that it was last saved or opened as, and otherwise its title says "(unsaved)". Changes in mileage are shown against that layout. The program looks at the folder when it compares, deletes, opens a layout, quits or is interrupted. A new, empty floor of 26 by 18 is never unsaved work.
- If a look finds that layout deleted or replaced, by any planner, the floor is unsaved and shows no change in mileage until the next save or open. That also goes for a layout that's opened from a list that has gone out of date.
- If a look can't read the folder, the floor is unsaved and shows no change in mileage, though `w` still offers the name. That ends when a later look finds the floor on the screen under that name.
- Quitting, or opening a different floor, asks first if there's unsaved work. Ctrl-C or a signal saves it under the first free name of "Recovered", "Recovered 2" and so on. If the folder can't take it, the program says that the layout wasn't saved, and it's lost.
- Ctrl-C and signals don't wait for keys that were typed ahead. The key in hand is finished, those before a Ctrl-C get a second more, and the rest are dropped. Every change that the screen has shown is rescued, with a carried station where it was last put down.
- Further signals don't stop a rescue. With a free and working folder and one saved layout, the program ends within a minute, and otherwise 15 minutes after a signal at the latest.

### Saving and deleting
- Saving under a name that's taken asks first, whoever saved that layout. A damaged `layouts.json` is reported, and never overwritten.
- `x` asks about the layout that's chosen in the comparison's upper list, whichever list has the arrows, and gives its whole name. `n` or Esc goes back to that layout in the upper list.
- A deletion frees the name, and chooses the layout that was below it, or else the last. If none is left, the comparison closes, the status line has the message, and `comparison.csv` has just the products and their carts.
- If another planner has deleted or saved over the chosen layout since it was listed, the message begins "Not deleted:", and the list is brought up to date. A second `x` and `y` deletes the new layout.
- If the saved layouts can't be read or written, the message is "Not saved:" or "Not deleted:" and the reason. A disk can report a failure after it has replaced the file. A save then stands despite its message. A deletion writes the old layouts back, and only if that fails too may the layout be gone.
- If only `comparison.csv` can't be written, the save, deletion or rescue still happens, and its message gives the reason. That includes a `comparison.csv` that's the same file as `layouts.json` or the mix, through a link either way. If the mix's file has been removed since it was loaded, the comparison may be written at its name.
- Planners on one machine take turns at a shared folder. A save or a deletion waits up to 10 seconds for its turn, and a rescue up to 5 minutes. On a network drive the lock may not keep out another machine, and then one of two saves at the same moment could be lost.

### Messages
- A message that's wider than the screen takes more rows, and the floor or the comparison's products give way until the next key. A path or a name that would take over two rows loses its middle. Messages that are printed after the screen has closed, or before it opens, are whole.
