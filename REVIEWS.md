# Reviews

## 2027-01-07, at c8ed154

Two bugs were found. The first loses work, and needs two copies of the program on one folder.

"The ticket's start" below is a fresh copy of the sample, with the best swap saved as "Option A" and the next as "Option B". That gives Today at 26.32 mi, Option A at 21.71 mi and Option B at 19.66 mi. The terminal is 80 by 24.

### Bugs

**1. The floor on the screen is dropped without a question, if its layout was deleted and the name used again.**
- Input: from the ticket's start, run two copies on the folder. Both show Option B.
  1. In the second, press `c`, `x` and `y` to delete Option B. Press Home, Enter and `y` to open Today, and save that as "Option B". The name is free, so nothing asks about replacing.
  2. In the first, press `c`, Esc and `q`.
- Right answer: after `c`, the first copy's floor is unsaved work, so `q` asks and Ctrl-C rescues it (rule 8). NOTES.md says that another planner's deletion is noticed when the comparison is opened, and that no change is shown against a deleted layout. That's what happens if the name isn't used again.
- What it did: the comparison lists Option B at 26.32 mi with a change of -6.66 mi, while the headline above it says "19.66 mi a day  no change from Option B". The floor isn't marked as unsaved. `q` exits at once, and Ctrl-C saves no "Recovered". The 19.66 mi layout is then nowhere.

**2. The status line cuts off the reason for a failure.**
- Input: in a copy of the project, make a folder named `examples/plant/comparison.csv`, so that the comparison can't be written. Run README.md's `tmp/main examples/week.csv examples/plant`, and press `c`, `x` and `y` to delete the only layout.
- Right answer: "Deleted Today, but the comparison wasn't written:" and the reason, here "it's a folder". The ticket asks for the reason, and for the status line to have the message when no layout is left. With a layout left, the comparison does show all of it.
- What it did: `Deleted Today, but the comparison wasn't written: examples/plant/comparison.csv…`. None of the reason shows, and the next key clears the message.
- Other messages are cut in the same way. Add the row `X,1.5,3,Press > Pack` to the mix and press `m`, and the line number is lost: `Mix not changed: examples/week.csv: daily_quantity: must be a whole number, on …`. So is the end of a save's "but not the comparison" message.

### For the owner to decide
Each of these was seen, and could hurt a planner. All but the last two are named in NOTES.md or README.md.
1. **Another planner deletes the layout on your screen.** Unless you press `c` first, `q` drops your floor without a question (open question 3).
2. **Another planner saves over the layout on your screen.** Your floor still counts as saved, even after the program has said "another planner has just saved over Option B". Ctrl-C then rescues nothing, and your version is gone (open question 3).
3. **"Not deleted", but it's gone.** If every sync fails from the second one of a deletion on, the message is "Not deleted:", and Option A is missing from `layouts.json`. The other layouts survive. After a single failed sync, nothing changes.
4. **A damaged `layouts.json` loses unsaved work at Ctrl-C.** The program says so, but keeps no copy anywhere else.
5. **Many large layouts make a deletion slow, and keep other planners from saving.** With 12 copies of the floor in `slow/one_way.py`, `c` took 19 s and a deletion about 17 s. A second planner's save in that time gave up after 10 s, with "Not saved: plant/: it's busy".
6. **"Not saved", but the old layout is replaced.** From the ticket's start, save over Today, with a failure of the sync that follows the replacing of the file. The message is "Not saved:", yet Today is now 19.66 mi, and the 26.32 mi layout is gone.
7. **A misspelled `carts_return` heading is ignored without a word.** With `yes` for all four products, the sample is 52.64 mi. Under the heading `cart_return`, or the right one followed by a no-break space, it's 26.32 mi.

### What else was tried
All of this was typed into the built program, and showed nothing wrong.
- Deleting: the first, a middle and the last layout, twice in a row, from lists that scroll, and with the arrows in the lower list. Other keys, a pasted `y` and Ctrl-C at the question. Names with quotes, formulas, Chinese, emoji and 300 letters. A terminal of 40 by 10.
- The disk: `layouts.json` cut short, the folder removed, replaced, locked or reached by a link, a limit on file size, and `comparison.csv` linked to the mix. Four planners deleting and saving at once. A `layouts.json` that links outside its folder is refused at the start, with "access is denied".
- About 35 odd mixes: quotes, line ends, blank, extra and repeated columns, huge and zero quantities, and a leg from a station to itself. A mix that's piped in, replaced or relinked while in use.
- 2,000 saved layouts, 20,000 products, and 3,600 random keys followed by a rescue and a new start.

A folder without write permission wasn't tried, since the review ran as root.
