# Reviews

## 2027-01-08, of e567cc5
One small bug, in finding a farm by name. None in the water, the reasons, the forecasts, rounding or saving.

### What was tried
All of it was typed into the built program, on a terminal.
- 300 random districts with tied dates, shut canals and figures of up to 27 decimals, against a separate model that hands out a hundredth at a time. Each had six supplies, orders or limits entered, with `w` checked after each. After a restart from the day file, every farm's share, cause and forecast was checked. All agreed.
- 38 odd figures, each on the command line, at the supply prompt and as a capacity: signs, separators, huge exponents, and the edges of 0 and 10,000,000. Each was read alike in the three places.
- Day files that were linked, empty, cut short, replaced while in use, shared by two copies, or a link to the farms file, and a day file's folder that was removed or replaced. Farms files that were doubled or cut short, or had ditto marks or names in other spellings.
- Searches in several alphabets, names of 80 letters at 80 by 24, a list that shrinks under the selection, pastes, and 25,000 random keys and clicks with resizing. Nothing crashed.
- A million rights on 10,000 canals load in 2.3 seconds, and an order takes 1.1. With 100,000 rights on a chain of 1,000 overloaded canals, those take 3.3 and 2.6.

### Bugs
**1. Typing a farm's exact name can open another farm, if their names differ in a fraction or a vowel sign.** Start at a supply of 4, with the sample's canals and these farms. Type `/Baca ¼ Share`, and Enter.

    farm,canal,entitlement,priority_date
    Baca ½ Share,Main Canal,4,1890-05-01
    Baca ¼ Share,Main Canal,2,1931-06-02

- *The right answer* is the page of Baca ¼ Share, which is dry. NOTES.md says that exact matches come first, and that a search ignores "case, accents, spaces and punctuation". ½ and ¼ are none of those.
- *The program* lists Baca ½ Share first, and opens its page: "All of its 4.00 cfs." The farm that was asked for is second in the list, and can be opened from there.
- Likewise, `Farm Ⅲ` lists Farm Ⅱ first (each numeral is one character), and `रीमा` (Rima) opens राम (Ram), when those rights are the older.

### For the owner to decide
These follow README.md or NOTES.md, so they aren't counted as bugs. Each was seen, and could hurt a user. Earlier tickets chose the rules behind 3 to 6.
1. **Two copies with one day file lose an order, with no warning.** Start both on the sample. In one, Hale Orchards orders 0, and then in the other, Okafor orders 1. The file has only Okafor's order, though the first screen still shows Hale as off. A limit that's added by hand while the program runs is lost in the same way. Should a save be refused if the file has changed?
2. **A day file that's cut short can load with a wrong figure.** If its last row, `Highline Canal,,,18.00`, is cut after the `1`, the limit is 1.00. The program's own saves are whole, so this takes a bad copy. Should a last line with no line break bring a warning?
3. **A right is counted twice if it's entered again with an apostrophe that isn't among README.md's five, or with an invisible character.** Add `O´Leary Hay,Mesa Lateral,5,1902-05-31` to the sample, and there are 19 rights, for 75.00 cfs. The same goes for `` ` `` and `′`, and for `O'Leary Hay` with a zero-width space or a byte-order mark, which looks just like the original.
4. **Ditto marks can still lose a right, if a line leaves out a cell.** Under the header `farm,canal,entitlement,priority_date,notes`, the lines `",Main Canal,3,1900-01-01` and `",Main Canal,2,1901-01-01,` load as one right of 2 cfs. The right of 1900 is gone, with no warning.
5. **Odd hundredths can give one right all of its date's water.** One right of 10 cfs and 200 of 0.05, all of one date, share 1.99. The large one holds half of the entitlements and gets all 1.99, and the 200 are dry.
6. **`o` and then Enter removes an order,** while the empty field shows "now 1.00" as if Enter would keep that. The line above it does say that a blank restores the entitlement.
7. **Rounding down can cost a whole hundredth.** A spreadsheet's 2.9999999999999996 is 2.99, and a right of 0.009 is "served" with nothing. This is the open question in NOTES.md.
8. **A search for `Lot 11-2` lists Lot 1-12 first,** if that's the older right, since punctuation is ignored. Should the name that's spelled just as it was typed come first?
