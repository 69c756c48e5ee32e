# Reviews

## 2027-01-08, of e567cc5
One small bug, in finding a farm by name. None in the water, the reasons, the forecasts, rounding or saving.

### What was tried
All of it was typed into the built program, on a terminal.
- 300 random districts with tied dates, shut canals and figures of up to 27 decimals, against a separate model that hands out a hundredth at a time. Each had six supplies, orders or limits entered, with `w` checked after each. After a restart from the day file, every farm's share, cause and forecast was checked. All agreed.
- 38 odd figures, each on the command line, at the supply prompt and as a capacity: signs, separators, huge exponents, and the edges of 0 and 10,000,000. Each was read alike in the three places.
- Day files that were linked, empty, cut short, replaced while in use, shared by two copies, or a link to the farms file, and a day file's folder that was removed or replaced. Farms files that were doubled or cut short, or had ditto marks or names in other spellings.
- Searches in several alphabets, names of 80 letters at 80 by 24, a list that shrinks under the selection, pastes, and 25,000 random keys and clicks with resizing. Nothing crashed.
- A million rights on 10,000 canals load in 2.3 seconds, and an order takes 1.1. With 100,000 rights on a chain of 1,000 overloaded canals, those take 3.3 and 2.6.

### Bugs
**1. Typing a farm's exact name can open another farm, if their names differ in a fraction or a vowel sign.** Start at a supply of 4, with the sample's canals and these farms. Type `/Baca ¼ Share`, and Enter.

    farm,canal,entitlement,priority_date
    Baca ½ Share,Main Canal,4,1890-05-01
    Baca ¼ Share,Main Canal,2,1931-06-02

- *The right answer* is the page of Baca ¼ Share, which is dry. NOTES.md says that exact matches come first, and that a search ignores "case, accents, spaces and punctuation". ½ and ¼ are none of those.
- *The program* lists Baca ½ Share first, and opens its page: "All of its 4.00 cfs." The farm that was asked for is second in the list, and can be opened from there.
- Likewise, `Farm Ⅲ` lists Farm Ⅱ first (each numeral is one character), and `रीमा` (Rima) opens राम (Ram), when those rights are the older.

### For the owner to decide
These follow README.md or NOTES.md, so they aren't counted as bugs. Each was seen, and could hurt a user. Earlier tickets chose the rules behind 3 to 6.
1. **Two copies with one day file lose an order, with no warning.** Start both on the sample. In one, Hale Orchards orders 0, and then in the other, Okafor orders 1. The file has only Okafor's order, though the first screen still shows Hale as off. A limit that's added by hand while the program runs is lost in the same way. Should a save be refused if the file has changed?
2. **A day file that's cut short can load with a wrong figure.** If its last row, `Highline Canal,,,18.00`, is cut after the `1`, the limit is 1.00. The program's own saves are whole, so this takes a bad copy. Should a last line with no line break bring a warning?
3. **A right is counted twice if it's entered again with an apostrophe that isn't among README.md's five, or with an invisible character.** Add `O´Leary Hay,Mesa Lateral,5,1902-05-31` to the sample, and there are 19 rights, for 75.00 cfs. The same goes for `` ` `` and `′`, and for `O'Leary Hay` with a zero-width space or a byte-order mark, which looks just like the original.
4. **Ditto marks can still lose a right, if a line leaves out a cell.** Under the header `farm,canal,entitlement,priority_date,notes`, the lines `",Main Canal,3,1900-01-01` and `",Main Canal,2,1901-01-01,` load as one right of 2 cfs. The right of 1900 is gone, with no warning.
5. **Odd hundredths can give one right all of its date's water.** One right of 10 cfs and 200 of 0.05, all of one date, share 1.99. The large one holds half of the entitlements and gets all 1.99, and the 200 are dry.
6. **`o` and then Enter removes an order,** while the empty field shows "now 1.00" as if Enter would keep that. The line above it does say that a blank restores the entitlement.
7. **Rounding down can cost a whole hundredth.** A spreadsheet's 2.9999999999999996 is 2.99, and a right of 0.009 is "served" with nothing. This is the open question in NOTES.md.
8. **A search for `Lot 11-2` lists Lot 1-12 first,** if that's the older right, since punctuation is ignored. Should the name that's spelled just as it was typed come first?

## 2027-01-08, of ba39b93
A second review of the same code, which looked where the first didn't. One more small bug, in showing names that have line breaks. No wrong share or lost order was seen. The first review's bug and questions still stand.

### What was tried
All of it was typed into the built program, on a terminal.
- 120 random runs of 22 actions on the sample, each sent a key at a time and then all at once. The screens and the day files were the same both ways.
- Clicks and the wheel in lists and behind a prompt, wide figures far down a list of 3,000, and screens under 80 by 24.
- Closing the terminal, SIGHUP, SIGTERM and SIGKILL with one order saved and another half typed. The first was kept each time. Ctrl-Z and `fg` keep what was typed.
- About 50 odd files and command lines: encodings, line endings, semicolons, title and total rows, date formats, kinds of space, pipes, and no farms at all. Each loaded rightly or was refused with a reason, but for 5 below.
- Names with line breaks, tabs, emoji, Arabic and Japanese, and a canal called "supply".
- 100,000 rights all of one date, all on one canal, each on its own canal, and each with an order in the day file. Loading, searching and each entry took under 0.3 seconds. For long chains of canals, see 7 below.

### Bugs
**1. Line breaks in names can push the rights ahead of a farm off an 80 by 24 screen, and cut its reason short.** Start at a supply of 6 with these two files, and type `/ito` and Enter.

    canal,fed_by,capacity
    "Orchard Lateral
    North Extension
    Below Siphon 4
    Division 2",,5

In the farms file, each CANAL stands for that same quoted cell of four lines.

    farm,canal,entitlement,priority_date
    Hale Orchards,CANAL,4,1890-01-01
    Ito Peach Farm,CANAL,4,1900-01-01
    Baca Pasture,CANAL,4,1900-01-01

- *The right answer* is the whole panel, with Baca Pasture and Hale Orchards listed below it. That's what is shown if the line breaks are spaces. README.md allows a cell of several lines, and says that all that's read out fits at 80 by 24 with names of up to 80 letters. This one has 57.
- *The program* starts a new line at each break, in all four places that name the canal. The reason ends "The rights of its date share…", without its figure of 1.00, the forecast is cut too, and no right ahead is listed.
- A canal's name of three lines is enough to hide every right ahead, if Hale's name has two. Down and Page Down don't bring them back. In rows and in the route, each break is shown as `?`.

### For the owner to decide
These aren't counted as bugs, since an owner could fairly want them. Each was seen, and could hurt a user.
1. **An old day file is taken for today's.** One that was last saved years ago loads with no word of its age, and its limit cuts the water. On the first screen, the only sign is the column heading `* today`. Should the program say how many orders and limits it loaded, and when they were saved?
2. **A mistyped `--day` path starts with no orders, and no warning.** With `--day nodir/today.csv`, whose folder doesn't exist, everyone's share is worked out as if there were none. Nothing is said until an entry can't be saved. Should a missing folder be refused at the start?
3. **`w` forgets gates that haven't been reset yet.** On the sample at 40, Hale Orchards orders 0, and `w` lists five gates. Enter 0 again, and it says "Nobody's water changed." Likewise, after a supply of 30 and then an order of 4 from Hale, it has only the order's two gates. Should it keep its list until the clerk clears it?
4. **Two gates can look alike in a list.** At 80 columns, `w` shows both Whitlock Ranch North Pasture and Whitlock Ranch South Pasture as `Whitlock Ranc…th Pasture`. If they share a date and a canal, she has to select a row to learn which gate gets which figure.
5. **A thousands comma can be read as the end of a figure, if its row leaves out the last cell.** Under the header `canal,fed_by,capacity,notes`, the row `Main Canal,,1,500` loads with a capacity of 1.00.
6. **Only the nearest of two full canals is named.** On the sample at 40, limit Orchard Lateral to 4.5 and Highline Canal to 6. Ito Peach Farm is told only of Orchard Lateral's limit, but is still dry when that's lifted. Should the reason name both?
7. **A long chain of canals takes gigabytes, even if none is overloaded.** With 100,000 rights spread along it, a chain of 3,000 takes 1.4 GiB and 3 seconds to load, and one of 10,000 takes 4.5 GiB and 10 seconds. README.md gives times for overloaded chains, and nothing on memory.
8. **A file that isn't UTF-8 is refused with no line.** The sample's farms, saved as Windows-1252, get only "it isn't UTF-8 text", for the one ñ in Peña. NOTES.md gives a mistake its line. Should this one have a line too, or should such a file be read?
9. **A ditto mark that a spreadsheet has saved becomes a farm's name.** Write the second Whitlock Ranch as `""""`, which is one `"` in CSV. The file loads, but `/whitlock` finds only the served right, and not the dry one.
