# Notes

## Rules that must always hold
1. The district never hands out more than today's supply, and no canal carries more than its capacity, or than today's limit.
2. No farm gets more than its entitlement, or than today's order.
3. A newer right gets water while an older one goes short only when a full canal blocks the older one.
4. The flow into each canal equals the deliveries below it.
5. A farm goes short only if the supply is used up or a canal on its way is full, and the reason that it's given is the true one.
6. A farmer who is told that more supply would help, or wouldn't, is told the truth. More supply never takes water from anyone.
7. Rights with the same date share a shortage in proportion to their entitlements, whatever they order. Each stops at its order, and the rest share what's left.
8. If each line of a file has a cell for every column, then each becomes a canal, a right or one of today's figures, or the file is refused. None is left out in silence, wherever its quote marks are. The header and blank rows are the only exceptions.
9. A right is never counted twice because its farm or its canal was written with other case, spacing or apostrophes.
10. Lowering an order never takes water from another right. If the new order still covers what the right was getting, nobody's water changes.
11. Starting again with the same day file and supply gives everyone the same water as before, whatever their names.
12. The district's two files are never written.
13. A figure is never read as more than was written, so rules 1 and 2 hold for the figures as they're written too. One that's a whole number of hundredths is read exactly.
14. A figure is read the same way wherever it's written.
15. A save never wipes out an order or a limit that this copy hadn't read, except in two instants. What an editor writes between a save's last look and its rename is lost. And if one copy's disk fails just as another saves the very same figures, the first may take them for its own, and undo them or save over them.
16. Typing a farm's whole name and Enter opens a farm of that name.
17. Every screen is the same whether a name has line breaks or spaces.

In these rules, *short* means short of today's order, and a canal is *full* at today's limit. A right with no order wants its entitlement, and a canal with no limit can carry its capacity.

## Other rules
- The unit is cubic feet per second (cfs), and canals lose no water.
- There's one supply, which all the canals with no feeder share. Canals branch and never rejoin.
- A farm is *off* if it orders 0. Otherwise it's *served* if it gets its whole order, *short* if it gets part, and *dry* if it gets none. An entitlement of 0 can't be lowered, so that right is served, and never off. A canal with a capacity or a limit of 0 is *shut*.
- Rights of one date share in whole hundredths of a cfs. An odd hundredth goes to the right that it leaves with the smallest fraction of its entitlement, and in a tie to the one that's first in the file. This can favor a large right: if one of 10 cfs and 200 of 0.05 share 9.99, it gets 60% and they get 40%. It matters more that a rising supply never takes water from anyone.
- If a canal on a short farm's way is full, that's given as the cause even when the supply is used up too. Of several full canals, it's the one nearest the farm.
- The rights ahead of a farm are those on the full canal that stops it, or else those of the whole district. Rights of its own date are listed first, and then the older ones from newest to oldest.
- Symbols such as + and ´ are punctuation to a search. Its accents include the marks that are often left out: Hebrew's and Arabic's vowel points, the nukta and the virama, and marks of tone or voicing.
- Farms may share a name. A second row with the same farm, canal and date is a duplicate even if its entitlement differs.
- In the files' names, I, i and the Turkish İ and ı are one letter, so that "IŞIK" is "Işık" in another case. That also makes "Kır" the same as "Kir".
- A flow may have any number of decimals, and is rounded down to a whole hundredth, once, as it's read, so 0.009 acts as 0 and 2.9999999999999996 is 2.99. Everything else uses the rounded figure, including the checks against an entitlement, a capacity and the most of 10,000,000. Anything below zero is refused, however slightly, but -0 is 0.
- Space around a figure is ignored, including a no-break space.
- A flow is from 0 to 10,000,000 cfs, which keeps the arithmetic exact. If a district's rights total more than 10,000,000 cfs, a forecast can name a supply that's too large to enter. Dates are written as 1902-05-31, and one in the future is just a very new right.
- Blank rows are skipped, even above the header. Only the columns that are read need headings of their own.
- The limit on commas in a row of several lines goes for the header too, and for a row whose cells are all blank.
- A header that's joined to a row can gain its cells, and so get under that limit. To keep rule 8, a header of several lines is also refused if every line of the file could be a whole row. That is, each line that isn't blank has enough commas for the columns that are read, and for the cells of any one line when that's read by itself.
- A row of a list shortens a long name in the middle, and so does its status, if that names a canal. A panel gives the whole name, and the right's date.
- On a farm's page, the route from the supply is left out if its own canal's name is over 70 letters, to make room for the panel.
- A new supply, order or limit keeps the page and the position in its list. The list may change, so another row may then be selected.
- Any entry that's accepted is the last one for `w`, even if it repeats the figure that was there. One that's refused, canceled or can't be saved isn't, and nor is loading the day file.
- Limits are listed and saved with each canal after its feeder.
- In a day file, a row with the full figure is no order or limit, but still counts as that right's or canal's one row. A blank figure is refused, and so is a row with a farm and no date, or a date and no farm.
- A line break in a name is a space in the day file and in messages too. A vertical tab, a form feed and Unicode's other line and paragraph separators count as line breaks.
- If a save fails after it has replaced the day file, the old figures are written back, if the disk allows it.
- The day file is only loaded at the start. A change to it is any change to its bytes, even one that leaves the same figures. If it has been deleted, the next save has all of this copy's figures.
- Copies take turns to save. One that has waited 5 seconds for its turn says that it couldn't save.
- If a save fails and the file then can't be read, the same entry can be tried again. But if that save did reach the file, a different entry is refused as changed elsewhere, since another copy could have written those figures (rule 15).
- The first mistake in a file stops the program with that file's name and line, and exit code 1. A bad command line exits with 2.
