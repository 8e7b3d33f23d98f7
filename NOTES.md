# Notes

## Open questions
- **Do empty carts count?** The spec doesn't say. Only loaded trips are counted, one way, from a station's pickup door to the next station's drop-off door.
- **Where on a side do carts stop?** At one door, in the middle of the side. An aisle that touches the side somewhere else gives no access.
- **Which sides does a station have after a swap?** It takes over the other station's doors along with its spot, so the aisles still serve both. A machine that can only be fed one way round has to be bolted down, or checked by the planner.
- **What's the score of an incomplete layout?** It has none, and it ranks below every complete layout. No penalty figure is made up for the trips that can't be driven.
- **Should an incomplete layout show figures by product?** A product whose own route can be driven shows its distance, which may be lower than in the saved layout. The alternative is to show none until the layout is complete.
- **Does a stub of aisle count as access?** One square outside a door does, even if it joins nothing, as long as no product uses that door. The alternative is to require that all doors are joined.
- **Do planners share a folder?** On one machine, their saves take turns. On a network drive, the folder's lock may not keep out another machine, and then one of two saves at the same moment could be lost. And if two planners change the same layout, the second gets the usual "Replace it?", with no word that it has changed meanwhile.
- **Where should unsaved work go if the folder can't take it?** After Ctrl-C or a signal, with a full disk or a damaged `layouts.json`, the program says that the layout wasn't saved, and it's lost. The alternative is a rescue file somewhere else.

## Rules that must always hold
1. Trips are counted in whole carts, rounded up for each product.
2. Every trip takes the shortest route along the aisles, and the day's mileage is the sum of those trips.
3. A station with no aisle access makes the layout incomplete, and never lowers its score.
4. A suggested swap always shortens total travel.
5. A suggested swap only trades stations of equal size, and leaves bolted-down machines alone.
6. No station stands on another station, on an aisle or outside the walls.
7. A saved layout comes back as it was saved, and saving one never loses another.
8. Quitting or opening a layout only drops unsaved work if the planner agrees.

## Other rules
- A floor is at most 250 squares each way, and a new one is 26 by 18. A mix may have up to a billion cart trips a day, so that the distances can't overflow.
- Aisles are two-way, and carts don't move diagonally. A trip is measured between the aisle squares outside its two doors, so doors that share a square are 0 feet apart.
- On a side of even length, the door is the northern or western of the two middle squares.
- Where two routes are equally short, all of a leg's carts take the same one.
- Both doors of every station need an aisle, even if no product uses them this week. A product whose quantity is 0 still needs its route.
- In an incomplete layout, a product whose own route can be driven still shows its distance and its change, though never in green, and the aisles show the trips that can be driven. No swaps are suggested.
- Names are matched exactly, apart from spaces at their ends. A product may be listed only once, and a route may visit a station more than once.
- A station that's turned is still the same size, so 2 by 3 can swap with 3 by 2. The five best swaps are shown.
- A bolted station can't be moved, reshaped or removed by hand either, until it's unbolted.
- A station can't be put down on an aisle, so the aisle has to be erased first. The walls can't be moved in past a station or an aisle.
- Changes in mileage are shown against the layout that was last saved or opened. Saved layouts are always measured with the mix that's loaded now, and `comparison.csv` has the mix of the latest save.
- The screen shows miles to two places, and feet below a tenth of a mile.
- Saving over a layout asks first, and so does quitting or opening a layout with changes unsaved. After Ctrl-C or a signal, unsaved work is saved as "Recovered", "Recovered 2" and so on. Further signals don't stop that. It waits up to 5 minutes for another planner's save, and the program ends 15 minutes after a signal at the latest.
- A damaged `layouts.json` is reported, and never overwritten.
