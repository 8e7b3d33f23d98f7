# Reviews

## 2027-01-07, at c8ed154

Two bugs were found. The first loses work, and needs two copies of the program on one folder.

"The ticket's start" below is a fresh copy of the sample, with the best swap saved as "Option A" and the next as "Option B". That gives Today at 26.32 mi, Option A at 21.71 mi and Option B at 19.66 mi. The terminal is 80 by 24.

### Bugs

**1. The floor on the screen is dropped without a question, if its layout was deleted and the name used again.**
- Input: from the ticket's start, run two copies on the folder. Both show Option B.
  1. In the second, press `c`, `x` and `y` to delete Option B. Press Home, Enter and `y` to open Today, and save that as "Option B". The name is free, so nothing asks about replacing.
  2. In the first, press `c`, Esc and `q`.
- Right answer: after `c`, the first copy's floor is unsaved work, so `q` asks and Ctrl-C rescues it (rule 8). NOTES.md says that another planner's deletion is noticed when the comparison is opened, and that no change is shown against a deleted layout. That's what happens if the name isn't used again.
- What it did: the comparison lists Option B at 26.32 mi with a change of -6.66 mi, while the headline above it says "19.66 mi a day  no change from Option B". The floor isn't marked as unsaved. `q` exits at once, and Ctrl-C saves no "Recovered". The 19.66 mi layout is then nowhere.

**2. The status line cuts off the reason for a failure.**
- Input: in a copy of the project, make a folder named `examples/plant/comparison.csv`, so that the comparison can't be written. Run README.md's `tmp/main examples/week.csv examples/plant`, and press `c`, `x` and `y` to delete the only layout.
- Right answer: "Deleted Today, but the comparison wasn't written:" and the reason, here "it's a folder". The ticket asks for the reason, and for the status line to have the message when no layout is left. With a layout left, the comparison does show all of it.
- What it did: `Deleted Today, but the comparison wasn't written: examples/plant/comparison.csv…`. None of the reason shows, and the next key clears the message.
- Other messages are cut in the same way. Add the row `X,1.5,3,Press > Pack` to the mix and press `m`, and the line number is lost: `Mix not changed: examples/week.csv: daily_quantity: must be a whole number, on …`. So is the end of a save's "but not the comparison" message.

### For the owner to decide
Each of these was seen, and could hurt a planner. All but the last two are named in NOTES.md or README.md.
1. **Another planner deletes the layout on your screen.** Unless you press `c` first, `q` drops your floor without a question (open question 3).
2. **Another planner saves over the layout on your screen.** Your floor still counts as saved, even after the program has said "another planner has just saved over Option B". Ctrl-C then rescues nothing, and your version is gone (open question 3).
3. **"Not deleted", but it's gone.** If every sync fails from the second one of a deletion on, the message is "Not deleted:", and Option A is missing from `layouts.json`. The other layouts survive. After a single failed sync, nothing changes.
4. **A damaged `layouts.json` loses unsaved work at Ctrl-C.** The program says so, but keeps no copy anywhere else.
5. **Many large layouts make a deletion slow, and keep other planners from saving.** With 12 copies of the floor in `slow/one_way.py`, `c` took 19 s and a deletion about 17 s. A second planner's save in that time gave up after 10 s, with "Not saved: plant/: it's busy".
6. **"Not saved", but the old layout is replaced.** From the ticket's start, save over Today, with a failure of the sync that follows the replacing of the file. The message is "Not saved:", yet Today is now 19.66 mi, and the 26.32 mi layout is gone.
7. **A misspelled `carts_return` heading is ignored without a word.** With `yes` for all four products, the sample is 52.64 mi. Under the heading `cart_return`, or the right one followed by a no-break space, it's 26.32 mi.

### What else was tried
All of this was typed into the built program, and showed nothing wrong.
- Deleting: the first, a middle and the last layout, twice in a row, from lists that scroll, and with the arrows in the lower list. Other keys, a pasted `y` and Ctrl-C at the question. Names with quotes, formulas, Chinese, emoji and 300 letters. A terminal of 40 by 10.
- The disk: `layouts.json` cut short, the folder removed, replaced, locked or reached by a link, a limit on file size, and `comparison.csv` linked to the mix. Four planners deleting and saving at once. A `layouts.json` that links outside its folder is refused at the start, with "access is denied".
- About 35 odd mixes: quotes, line ends, blank, extra and repeated columns, huge and zero quantities, and a leg from a station to itself. A mix that's piped in, replaced or relinked while in use.
- 2,000 saved layouts, 20,000 products, and 3,600 random keys followed by a rescue and a new start.

A folder without write permission wasn't tried, since the review ran as root.

## 2027-01-07, a second review, at 4bce22d

This one looked at editing, swaps, signals and files edited by hand. The code hasn't changed since the review above, so its two bugs are still open. Four more were found. The first two lose data, but need a very large floor or an unlikely link. The third is the one that a planner is likeliest to meet.

### Bugs

**1. On a very large floor, holding a key down blocks the program for so long that the rescue never happens.**
- Input: the files that `write_inputs` in `slow/one_way.py` makes, a floor of 250 by 250 with 400 stations.
  1. Press `e`, and wait for "(unsaved)".
  2. Send 45 `L`, 45 `J` and 30 `H` at 30 a second, which is like holding those keys for 4 seconds in all.
  3. Wait 30 seconds, and then close the terminal (SIGHUP) or send SIGTERM.
- Right answer: the unsaved work is saved as "Recovered" within seconds. NOTES.md promises that after Ctrl-C or a signal. It also gives a limit of 15 minutes, but the folder was free and working, and the rescue does succeed in 22 s if the signal comes right after the last key.
- What it did: with either signal, it computed for 15 minutes and ended with "stopped: the grace period after a signal ran out". Nothing was saved, not even the change from step 1. With Ctrl-C right after the last key, it had neither stopped nor saved 28 minutes later, when it was killed.
- One `L` with the brush takes 19 s there, against the 4 s for a change that README.md gives. On a floor of 200 by 120 with 120 stations and ordinary aisles, 30 `L` take 8 s.

**2. A save destroys every saved layout if `comparison.csv` is a link to `layouts.json`.**
- Input: in a fresh copy of the sample's folder, run `ln -s layouts.json comparison.csv`. Start the program, save as "Z", and press `q`.
- Right answer: Today and Z are both saved (rule 7), and the message says that the comparison wasn't written, as it does when that file is the product mix.
- What it did: "Saved Z, and the comparison by product.", and `q` exits without asking. `layouts.json` now holds the CSV, and both layouts are gone. The next start fails with "must be JSON". A hard link does no harm.

**3. A suggested swap doesn't say which station moves, if the names are long.**
- Input: in the sample's mix and `layouts.json`, rename Wet test to "Washer wet test stand 1", Weld to "Cabinet line robot cell 1" and Drum to "Cabinet line robot cell 2". Press `s`.
- Right answer: the planner can read both stations of a swap before taking it, since they are the whole suggestion.
- What it did: the best swap is `4.61 mi less a day: Washer wet test stand 1 and Cabinet line rob…`, which could be either cell. It's the same at 200 columns, and nothing else on the screen names or marks the pair.

**4. A space at the end of a station's name in `layouts.json` keeps it from matching the mix.**
- Input: in the sample's `layouts.json`, change `"Press"` to `"Press "`, and start the program.
- Right answer: 26.32 mi. NOTES.md says that names are matched "apart from spaces at their ends", and README.md allows for a file that was edited by hand.
- What it did: "Incomplete: Press isn't placed.", with Press drawn on the floor.

### For the owner to decide
1. **Products with long names can't be told apart.** "Top-load washer 4.5 cu ft, model white" and "…, model black" are cut to the same text in the side panel and in the comparison, even at 200 columns.
2. **A long layout name hides "(unsaved)".** At 80 columns that happens with the ticket's "Spring rearrangement, option with Pack moved". The question at `q` doesn't depend on it.
3. **A door's square can take the red from the busiest stretch.** With the one product `Washer,80,8,Receiving > Press > Pack` on the sample, the square outside Press counts 10 carts in and 10 out. It alone is red, and the aisle that carries every cart is yellow.
4. **A layout can be opened after another planner has deleted it,** if the comparison was already open. The program says "Opened Today.", counts the floor as saved, and `q` drops that last copy without asking. This is another way into open question 3.

### What else was tried
All of this was typed into the built program, and showed nothing wrong.
- 19,200 random keys for moving, painting, arrows, carrying, reshaping, bolting, removing, undo and redo, on 60 random plants with returning carts. At 240 saves, the layout, the feet in `comparison.csv` and the squares drawn on the scrolled map all matched a separate model.
- Ctrl-Z followed by `fg`, `bg`, `kill`, leaving the shell or closing the terminal. The work was rescued each time.
- Terminals from 1 by 1 to 300 by 100, a resize with the comparison open, scrolling 30 products, and a mix that shrinks below the chosen row.
- Station names with line breaks, tabs, escapes and invisible characters, and layout names with bytes that aren't UTF-8.
- `layouts.json` with a byte order mark, CRLF, unknown or repeated keys, and its content twice. About 20 more odd mixes, a dozen odd folder paths, and odd floor sizes.
