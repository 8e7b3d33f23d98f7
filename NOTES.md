# Notes

## Open questions
None.

## Rules that must always hold
1. Trips are counted in whole carts, rounded up for each product.
2. No cart, loaded or empty, enters a square against its arrow. Each takes the shortest route that's left along the aisles, and the day's mileage is the sum of those trips.
3. A station with no aisle access makes the layout incomplete, and never lowers its score.
4. A suggested swap always shortens total travel, with arrows and empty trips counted, and never strands a cart.
5. A suggested swap only trades stations of equal size, and leaves bolted-down machines alone.
6. No station stands on another station, on an aisle or outside the walls.
7. A saved layout comes back as it was saved, and saving one never loses another.
8. Quitting or opening a layout never drops a floor that's saved nowhere unless the planner agrees, whatever other planners had done to the folder by then.
9. Giving a two-way square an arrow, or having a product's carts return, never lowers a layout's score.
10. No saved layout is deleted but the one that the question names, and only after `y`.
11. A layout that's reported as deleted is gone at the next start too.
12. Writing the comparison never changes the saved layouts or the product mix.

## Other rules
- A floor is at most 250 squares each way, and a new one is 26 by 18. A mix may have up to a billion cart trips a day, loaded and empty together, so that the distances can't overflow.
- Carts don't move diagonally. A trip is measured between the aisle squares outside its two doors, so doors that share a square are 0 feet apart.
- An aisle square may have an arrow. A cart may not enter it moving in the opposite direction, but may enter from either side and leave in any direction. It gives a door access like any aisle.
- `o` makes the square under the cursor an aisle, and keeps any arrow there. Each step gives the square that it leaves an arrow in the step's direction, in place of any other, even if the step is onto a station. A step that a wall stops changes nothing. `a` makes squares two-way again, and `e` erases the arrow with the aisle.
- Arrows are part of the layout. A saved floor writes them as `^`, `>`, `v` and `<`, and `#` is two-way.
- `carts_return` is `yes` or `no`, in any case. A blank or a missing column means no, and any other value refuses the mix, with its line.
- With yes, after each leg every cart of that product drives back empty, from the drop-off door where it unloaded to the pickup door where it loaded. Empty trips count wherever loaded ones do, but a product's number of carts stays the same. The headline gives the empty part if any product's carts return, even if that's 0 ft.
- A missing way back makes the layout incomplete, even for a quantity of 0, and the product shows no distance. A leg that can't be driven has no empty trips, and no second reason.
- Carts stop at one door, in the middle of a side. An aisle that touches the side somewhere else gives no access. On a side of even length, the door is the northern or western of the two middle squares.
- One square of aisle outside a door counts as access, even if it joins nothing, as long as no product uses that door.
- Where two routes are equally short, all of a leg's loaded carts take the same one. So do its empty carts, though theirs may be the other.
- Both doors of every station need an aisle, even if no product uses them this week. A product whose quantity is 0 still needs its route.
- An incomplete layout has no score, and ranks below every complete layout. No penalty figure is made up for the trips that can't be driven.
- In an incomplete layout, a product whose own trips can all be driven still shows its distance and its change, which may be a saving, though never in green, and the aisles show the trips that can be driven. No swaps are suggested.
- Names are matched exactly, apart from spaces at their ends. A product may be listed only once, and a route may visit a station more than once.
- A station that's turned is still the same size, so 2 by 3 can swap with 3 by 2. The five best swaps are shown.
- In a swap, a station takes over the other's doors along with its spot. A machine that can only be fed one way round has to be bolted down, or checked by the planner.
- A bolted station can't be moved, reshaped or removed by hand either, until it's unbolted.
- A station can't be put down on an aisle, so the aisle has to be erased first. The walls can't be moved in past a station or an aisle.
- Changes in mileage are shown against the layout that was last saved or opened, unless it's been deleted or replaced. Saved layouts are always measured with the mix that's loaded now, and `comparison.csv` has the mix of the latest save or deletion.
- A message that's wider than the screen takes more rows, and the floor or the comparison's products give way until the next key. A path or a name that would take over two rows loses its middle. Messages that are printed after the screen has closed, or before it opens, are whole.
- The screen shows miles to two places, and feet below a tenth of a mile.
- Saving over a layout asks first, and so does quitting or opening a layout with changes unsaved. After Ctrl-C or a signal, unsaved work is saved as "Recovered", "Recovered 2" and so on. Further signals don't stop that. It waits up to 5 minutes for another planner's save, and the program ends 15 minutes after a signal at the latest.
- Ctrl-C and signals don't wait for keys that were typed ahead. The key in hand is finished, those before a Ctrl-C get a second more, and the rest are dropped. Every change that the screen has shown is kept, though a carried station stays where it was last put down. With a free and working folder and one saved layout, the program ends within a minute.
- The floor counts as saved only while the folder holds that same floor under the name that it was last saved or opened as. While the folder can't be read, it's unsaved, though `w` still offers that name. Quitting, opening a layout, Ctrl-C and a signal go by what the folder holds at that moment, and the screen notices then or at the next comparison. A new, empty floor of 26 by 18 has nothing to lose, so it's never asked about or rescued.
- Once the layout that was last saved or opened is deleted, by any planner, or replaced by another's floor, the screen shows "(unsaved)" and no change in mileage. That lasts until the next save or open. So `q` asks, and Ctrl-C rescues the floor as a new "Recovered" layout, even if the deleted one had that name.
- Enter in the comparison opens the floor that's listed. If another planner has since deleted or replaced it, it's opened as unsaved work.
- In the comparison, `x` asks whether to delete the layout that's chosen in the upper list, whichever list has the arrows. The question gives its whole name. `n` or Esc goes back with the same layout chosen, and the arrows in the upper list.
- `y` doesn't delete a layout that another planner has saved over since the comparison was opened, since nobody here has seen the new one. The message begins "Not deleted:", the list is brought up to date, and a second `x` and `y` deletes it. One that another planner has already deleted gets "Not deleted:" too, and leaves the list.
- After a deletion the comparison says "Deleted Option A.", and chooses the layout that was below it, or else the last. If none is left, it closes and the status line has the message. The others keep their order, and the name is free again. The floor on the screen stays as it is, and `u` doesn't bring the layout back.
- A deletion writes `comparison.csv` again, with just the products and their carts if no layout is left. If only that fails, the layout is still deleted, and the message gives the reason.
- If `comparison.csv` is the same file as `layouts.json` or the mix, through a link either way, it isn't written. The save, deletion or rescue still happens, and its message says why the comparison is missing. A mix whose file has been removed since it was loaded has nothing to protect, so the comparison may be written at its name.
- If the saved layouts can't be read or written, the message is "Not deleted:" and the reason, and nothing changes. A disk can report a failure after it has replaced the file, and then the old layouts are written back. If that fails as well, the layout may be gone.
- If the folder can't take a rescue, because the disk is full or `layouts.json` is damaged, the program says that the layout wasn't saved, and it's lost.
- Planners on one machine may share a folder, and their saves and deletions take turns. On a network drive the lock may not keep out another machine, and then one of two saves at the same moment could be lost. If two planners change the same layout, the second gets only the usual "Replace it?".
- A damaged `layouts.json` is reported, and never overwritten.
