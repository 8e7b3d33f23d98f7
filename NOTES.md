# Notes

## Open questions
- **Do empty carts count?** The spec doesn't say. Only loaded trips are counted, one way, from a station's pickup door to the next station's drop-off door.
- **Where on a side do carts stop?** At one door, in the middle of the side. An aisle that touches the side somewhere else gives no access.
- **Which sides does a station have after a swap?** It takes over the other station's doors along with its spot, so the aisles still serve both. A machine that can only be fed one way round has to be bolted down, or checked by the planner.
- **What's the score of an incomplete layout?** It has none, and it ranks below every complete layout. No penalty figure is made up for the trips that can't be driven.

## Rules that must always hold
1. Trips are counted in whole carts, rounded up for each product.
2. Every trip takes the shortest route along the aisles, and the day's mileage is the sum of those trips.
3. A station with no aisle access makes the layout incomplete, and never lowers its score.
4. A suggested swap always shortens total travel.
5. A suggested swap only trades stations of equal size, and leaves bolted-down machines alone.
6. No station stands on another station, on an aisle or outside the walls.
7. A saved layout comes back as it was saved, and saving one never loses another.
