# Notes

## Rules that must always hold
1. The district never hands out more than today's supply. No canal carries more than its capacity or today's limit, and no farm gets more than its entitlement or today's order.
2. A newer right gets water while an older one goes short only when a full canal blocks the older one.
3. The flow into each canal equals the deliveries below it.
4. A farm goes short only if the supply is used up or a canal on its way is full, and the reason that it's given is the true one.
5. A farmer who is told that more supply would help, or wouldn't, is told the truth. More supply never takes water from anyone.
6. Rights with the same date share a shortage in proportion to their entitlements, whatever they order. Each stops at its order, and the rest share what's left.
7. Lowering an order never takes water from another right. If the new order still covers what the right was getting, nobody's water changes.
8. If each line of a file has a cell for every column, then each becomes a canal, a right or one of today's figures, or the file is refused. None is left out in silence, wherever its quote marks are. The header and blank rows are the only exceptions.
9. A right is never counted twice because its farm or its canal was written with other case, spacing or apostrophes.
10. A figure is read the same way wherever it's written, and never as more than was written, so rule 1 holds for the figures as they're written too. One that's a whole number of hundredths is read exactly.
11. Starting again with the same day file and supply gives everyone the same water as before, whatever their names.
12. The district's two files are never written.
13. Typing a farm's whole name and Enter opens a farm of that name.
14. Every screen is the same whether a name has line breaks or spaces.
15. A save never wipes out an order or a limit that this copy hadn't read, except in two instants. What an editor writes between a save's last look and its rename is lost. And if one copy's disk fails just as another saves the very same figures, the first may take them for its own, and undo them or save over them.

In these rules, *short* means short of today's order, and a canal is *full* at today's limit. A right with no order wants its entitlement, and a canal with no limit can carry its capacity.

## Other rules
**Figures and dates**
- Space around a figure is ignored, including a no-break space, and -0 is 0.
- If a district's rights total more than 10,000,000 cfs, a forecast can name a supply that's too large to enter.
- An entitlement of 0 can't be lowered, so that right is served, and never off.
- Dates are written as 1902-05-31, and one in the future is just a very new right.

**The files**
- A mistake in a file, or a day file whose folder doesn't exist, stops the program with exit code 1. A bad command line exits with 2.
- Blank rows are skipped, even above the header. Only the columns that are read need headings of their own.
- The limit on commas in a row of several lines counts those inside quotes, so in a file of five columns, eight are refused. It goes for the header too, and for a row whose cells are all blank. A header that's joined to a row can gain its cells, and so get under that limit. To keep rule 8, a header of several lines is also refused if every line of the file could be a whole row. That is, each line that isn't blank has enough commas for the columns that are read, and for the cells of any one line when that's read by itself.

**Names and the search**
- Farms may share a name. Each name is shown as its own row spells it.
- In the files' names, tabs and no-break spaces are space, and accents count. I, i and the Turkish İ and ı are one letter, so "IŞIK" is "Işık" in another case, and "Kır" is the same as "Kir".
- Each line break in a name is one space, in the day file and in messages too. A vertical tab, a form feed and Unicode's other line and paragraph separators count as line breaks.
- A search lists the names that are the same as what was typed, by the files' rule, then the other exact matches, and then the rest. In each group the oldest right is first. Until something is typed, it lists every right.
- Fractions, numerals such as Ⅲ, and vowel signs such as Hindi's count in a search. Symbols such as + and ´ don't, and nor do the marks that are often left out: Hebrew's and Arabic's vowel points, the nukta and the virama, and marks of tone or voicing.

**The screens**
- A row of a list shortens a long name in the middle, and so does its status, if that names a canal. A panel gives the whole name and the right's date, and the usual figure beside one that's only for today.
- On a farm's page, the route from the supply is left out if its own canal's name is over 70 letters, to make room for the panel.
- The box for `o` gives the figure that stands, and Escape leaves it as it is. It refuses an order over the entitlement, or a limit over the capacity.
- A new supply, order or limit keeps the page and the position in its list. The list may change, so another row may then be selected.
- Any entry that's accepted is the last one for `w`, even if it repeats the figure that was there. One that's refused, canceled or can't be saved isn't, and nor is loading the day file.
- Limits are listed and saved with each canal after its feeder.

**The day file**
- If it wasn't found, the first page says so until the first save, which creates it.
- It's read by the other files' rules. A row is refused if its canal or right is unknown or already has a row, if its figure is blank or too large, or if it has just one of a farm and a date. A row with the full figure is no order or limit, but still counts as that right's or canal's one row.
- It's only loaded at the start, and each save writes it whole. A change to it is any change to its bytes, even one that leaves the same figures. If it has been deleted, the next save has all of this copy's figures.
- Copies take turns to save. One that has waited 5 seconds for its turn says that it couldn't save.
- If a save fails after it has replaced the file, the old figures are written back, if the disk allows it. If the file then can't be read, the same entry can be tried again. But if that save did reach the file, a different entry is refused as changed elsewhere, since another copy could have written those figures (rule 15).
