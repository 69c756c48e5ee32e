# Whose Water Today

A full-screen terminal program for an irrigation district's clerk. At a given supply, it shows who is served, which older right or full canal stops the rest, and whether more supply would help. It never writes the district's two files, and needs a terminal of about 80 by 24 or larger.

    stet build
    tmp/main sample/canals.csv sample/farms.csv       # asks for today's supply
    tmp/main sample/canals.csv sample/farms.csv 40    # starts at 40 cubic feet per second (cfs)
    tmp/main sample/canals.csv sample/farms.csv --day today.csv    # keeps today's orders and limits

At 40 cfs, type `/melon` and press Enter. The rights ahead of the farm are listed below this:

    Supply › Main Canal › Highline Canal › Mesa Lateral › Coyote Ditch
    ╭ Last Chance Melons, right of 1967-02-27 ─────────────────────────────────────╮
    │ Headgate     On Coyote Ditch.                                                │
    │ Gets         None of its 2.75 cfs.                                           │
    │ Why          The supply of 40.00 cfs is used up. Older rights take 40.00,    │
    │              ending with Three Sisters Farm (1910-06-17).                    │
    │ More supply  Would help, from a supply of 60.06 cfs. At 62.05 it gets 2.00,  │
    │              which is all that Coyote Ditch has room for.                    │
    ╰──────────────────────────────────────────────────────────────────────────────╯
    Ahead of it in the district: 16 older rights.

| Key | What it does |
|-|-|
| Up, Down, Page Up, Page Down | select a canal or a farm |
| Enter or Right | go down the canal, or open the farm's page |
| Escape or Left | go back |
| `/` | find a farm by name. Until you type, it lists every right, oldest first |
| `g` | on a farm's page, go to its headgate |
| `s` | enter another supply |
| `o` | enter today's order or limit: for the page's own right on a farm's page, and otherwise for the selected right or canal |
| `t` | list today's limits, and then the orders, oldest right first |
| `w` | list the rights whose water the last order, limit or supply changed. These are the gates to reset |
| `q` | quit |

While you type a name or a figure, letters and Left and Right edit it.

A search ignores case, accents, spaces and punctuation. Fractions, numerals such as Ⅲ, and vowel signs such as Hindi's count. First come the names that are the same as what was typed, by the files' rule below, then the other exact matches, and then the rest. In each group the oldest right is first.

## How figures are rounded
A supply, a capacity, an entitlement, an order or a limit may have any number of decimals. Gates are set in hundredths, so each figure is **rounded down** to a whole hundredth, once, as it's read: 1.333 and 1.339 are both 1.33, and 0.009 acts as 0. Rounding up would hand out more than the river, a canal or a right has.

Shares, statuses, totals, forecasts and the saved day file all use the rounded figure, and a right that gets all of it is served. So do the checks against an entitlement, a capacity and the most of 10,000,000 cfs: for a right of 2.75, an order of 2.759 is the full figure, and one of 2.761 is refused. Anything below zero is refused, however slightly.

## Today's orders and limits
A right's *order* is from 0 to its entitlement, and a canal's *limit* is from 0 to its capacity. A blank, or the full figure, removes one. The box for `o` gives the figure that stands, and Escape leaves it as it is. They stay when the supply changes.

A right keeps its date, and gets at most its order. Rights of one date still share by their entitlements, and each stops at its order. A limit acts as the canal's capacity. A right that gets its whole order is served, and one that orders 0 is *off*. In a list, `*` marks a figure that's only for today, or a canal that's blamed and has such a figure. The panel gives the usual one too.

They last until you quit, unless you give `--day FILE`. Then they're loaded from that file, if it exists, and saved there whole at each order or limit. If saving fails, the screen says so and nothing changes. The supply isn't saved.

If the file wasn't found, the first page says so until the first save, which is what creates it. If its folder doesn't exist either, the program refuses to start, with exit code 1.

    canal,farm,priority_date,today_cfs
    Highline Canal,,,8.00
    Orchard Lateral,Hale Orchards,1887-03-22,0.00

If the day file holds anything other than what this copy of the program last read or wrote, an order or a limit is refused, and nothing changes. That happens when a second copy has saved, or the file was edited by hand. Start again to load it. A file that has been deleted is written afresh.

The day file is read by the rules below, except that it may have no other columns. An unknown canal or right, a second row for one, or a figure that's too large is refused with its line.

On 100,000 rights, an entry takes about 0.2 to 0.4 seconds. It takes longer if the water passes through a great many overloaded canals in a row: up to 1.2 seconds for 100 of them, and 3 seconds or more for 1,000.

## The files
The district's two files are UTF-8 CSV with a header row. Rows and columns may come in any order, and other columns are ignored. Flows are in cfs. A canal whose `fed_by` is blank draws straight from the supply.

    canal,fed_by,capacity
    Main Canal,,60
    Highline Canal,Main Canal,22

A farm has a row for each right that it holds. `canal` is the one that its headgate is on.

    farm,canal,entitlement,priority_date
    Whitlock Ranch,Main Canal,8,1882-05-01

**Names.** Two names are the same if they differ only in case, in how much space is between their words, or in the style of an apostrophe (' ’ ‘ ʼ ʻ). Tabs and no-break spaces are space. This goes for farms, and for canals wherever they're written. A second row for the same canal is refused, and so is one for the same farm, canal and date. Other spellings aren't caught: other punctuation counts, as do accents and whether there's a space at all, so a right that's entered for both "O'Leary" and "OLeary" is counted twice. The screens show each name as its own row spells it, with one space for each line break.

**Quote marks.** A quoted cell may run over several lines, so two ditto marks (`"`) would make one cell of the rows between them. A row that runs over more than one line is therefore refused if it holds enough commas for two rows, counting those inside quotes. In a file of five columns, that's eight or more. If a real note is refused, put it on one line, where it may have any number of commas. A header that runs over lines is also refused if every line of the file could be a whole row.

## What's proved
These hold at every supply and with any orders and limits, for every district of up to 4 billion rights. Each of a farm's rights counts as a farm of its own. A farm is *short* if it gets less than its order, and a canal is *full* at its limit. Where there's no order or limit, the entitlement or the capacity stands for it.

The proofs cover rounding, and working out the answers from the district and today's figures as they were read. Reading them, and putting the answers on the screen, are only tested. So are a share's percentage, and what a canal has to spare.

**Rounding**
- Rounding never adds to a figure, and takes off less than a hundredth. So a whole number of hundredths stays as it is.
- Rounding refuses a figure that would still be over 10,000,000, and no other.
- Finding a figure's digits, point, exponent and sign in what's written is only tested.

**The water**
- Deliveries never exceed the supply, any canal's capacity or limit, or any farm's entitlement or order.
- The flow into each canal equals the deliveries below it.
- A newer right gets water while an older one goes short only when a full canal blocks the older one.
- Two rights of one date share in proportion to their entitlements, unless one has its whole order, or a full canal is in the way of just one of them. Shares are whole hundredths, and each odd hundredth goes where NOTES.md says. These can add up, so a large right among many small ones can get well over its exact share, or even all of a small supply.
- If two rights have the same date, and headgates on the same canal, the larger never gets less, unless it has stopped at a lower order.
- More supply never takes water from anyone.
- Lowering an order never takes water from another right. If the new order still covers what the right was getting, nobody's water changes.
- Setting an order or a limit changes no other order or limit, nor the supply.

**Why a farm is short**
- Every short farm has a cause, and it's true: the nearest full canal on its way, or if there's none, a supply that's used up. None of that canal's or that supply's water goes to a newer right.
- What older rights take of that water, and what rights of the farm's own date take, are totaled correctly. With the farm's share, they add up to all of it.
- The older right that's named has the latest date of the older rights that get some of that water.
- The rights ahead of a farm are all the others that are older or of its date. If a full canal stops the farm, only those whose water passes through that canal count. Each is listed once, the nearest in date first.

**Whether more supply would help**
- If it's found not to help a farm, no supply would. If it's found to help, the farm starts to gain, and reaches its most, at exactly the supplies that are worked out.
- A forecast names a canal if no supply would bring the farm its whole order, and otherwise names none. With enough supply for all that the canals can carry, that canal is what stops the farm.
- If a full canal stops a farm today, the forecast names that canal, and finds that more supply wouldn't help.

**The district**
- Its rights are in order of date, and those of one date stay in the order that they were read in.
- Each canal and farm is listed once under the canal or the supply that it draws from, and under no other.
- Each farm has the right status: *served* if it gets its whole order, *short* if it gets part, *dry* if it gets none, and *off* if its order was lowered to 0. The counts and totals for each canal and for the district are right too.
- The lists of today's limits and of today's orders have each canal or right whose figure isn't the usual one, once, and no other.
- Comparing two sets of deliveries finds just the rights whose water differs, oldest first. That `w` compares the right two is only tested.

**There's always an answer.** Working out the deliveries, causes, forecasts, rights ahead and counts always ends, and never crashes, unless memory runs out. How long it takes isn't proved.

## What's only tested
- Putting the answers into words and rows. Each sentence about a farm or a canal, and each row's status, is compared with a model's on generated districts, with and without orders and limits. A farm's share, reason and outlook, the counts and the rows are also tried with entitlements of up to 3,000,000 cfs.
- Reading the files, finding a name, and the screens and keys. That these never crash is only tested too.
- That starting again with a day file gives the same water. Generated figures and names are saved and read back, and a failing disk and a power cut are tried at each step of a save.
- That a save doesn't wipe out what was written elsewhere. Two copies take generated turns among hand edits, deletions and disk failures, and three save at the same moment. NOTES.md gives two instants that aren't covered.
- That a figure is read the same way in each file, at each prompt and on the command line, and that one below zero is refused.
- That typing a farm's whole name lists a farm of that name first.
- That an order or a limit goes to the right or the canal that was meant.
- That no line of a file is lost to its quote marks, and no right is counted twice for its case, spacing or apostrophes. Quote marks are tried in every pair of cells of some small files, and at random. Generated spellings are tried in each place where a name is written.
- That all that's read out about a farm or a canal fits on an 80 by 24 screen, with names of up to 80 letters, and that line breaks in names change no screen.
- The built program, on the sample and on a district of 10,000 canals and 100,000 rights.

The deliveries are also compared with a model that hands out water a hundredth at a time.

## What's checked as it runs
- When a district is loaded: that it has no more rights than the limit above, each farm's canal exists, and each canal comes after its feeder.
- That an order is within its entitlement, and a limit within its capacity, when it's set.
- That a screen only asks about a farm or a canal that exists.
