# Whose Water Today

In a dry summer, farmers call their irrigation district to ask why their water was cut. This program gives the district's clerk the answer. She enters today's supply, and it shares the water out, filling older rights first. For any farm, it then shows what the farm gets, which older right or full canal stops the rest, and whether more supply would help.

It runs in a terminal of about 80 by 24 or larger. All flows are in cubic feet per second (cfs).

## Try it
From the project's folder, build the program, and start it on the sample district at a supply of 40 cfs:

    stet build
    tmp/main sample/canals.csv sample/farms.csv 40

Type `/melon` and press Enter. The farm's page opens, with the rights ahead of it listed below this:

    Supply › Main Canal › Highline Canal › Mesa Lateral › Coyote Ditch
    ╭ Last Chance Melons, right of 1967-02-27 ─────────────────────────────────────╮
    │ Headgate     On Coyote Ditch.                                                │
    │ Gets         None of its 2.75 cfs.                                           │
    │ Why          The supply of 40.00 cfs is used up. Older rights take 40.00,    │
    │              ending with Three Sisters Farm (1910-06-17).                    │
    │ More supply  Would help, from a supply of 60.06 cfs. At 62.05 it gets 2.00,  │
    │              which is all that Coyote Ditch has room for.                    │
    ╰──────────────────────────────────────────────────────────────────────────────╯
    Ahead of it in the district: 16 older rights.

Press `q` to quit. If you leave the supply off the command line, the program asks for it.

## Make your district's two files
The program reads a file of canals and a file of farms, and never writes either. Save each from a spreadsheet as UTF-8 CSV with a header row, and name them in place of the sample's. Rows and columns may come in any order, and other columns are ignored.

The canals file has a row for each canal, with the canal that feeds it. A canal whose `fed_by` is blank draws straight from the district's one supply. Canals branch, but never rejoin, and they lose no water.

    canal,fed_by,capacity
    Main Canal,,60
    Highline Canal,Main Canal,22

The farms file has a row for each right that a farm holds. Its `canal` is the one that the headgate is on.

    farm,canal,entitlement,priority_date
    Whitlock Ranch,Main Canal,8,1882-05-01

If a file has a mistake, the program doesn't start, and gives the file's name and the line of the first one.

## Answer a call
| Key | What it does |
|-|-|
| `/` | It finds a farm by name, ignoring case, accents, spaces and punctuation. |
| Up, Down, Page Up, Page Down | They select a canal or a farm. |
| Enter or Right | They go down the canal, or open the farm's page. |
| Escape or Left | They go back. |
| `g` | On a farm's page, it goes to the farm's headgate. |
| `s` | It asks for another supply. |
| `o` | It asks for today's order or limit. On a farm's page that's for the farm, and elsewhere it's for the selected row. |
| `t` | It lists today's limits, and then the orders, oldest right first. |
| `w` | It lists the rights whose water the last order, limit or supply changed. These are the gates to reset. |
| `q` | It quits. |

While you type a name or a figure, letters and Left and Right edit it.

A right is *served* if it gets all that it wants today, *short* if it gets part, and *dry* if it gets none. One whose order was lowered to 0 is *off*. A canal with a capacity or a limit of 0 is *shut*.

## Enter today's orders and limits
If a farm wants less than its entitlement today, press `o` and enter its *order*. If a canal can carry less than its capacity, enter its *limit* in the same way. A blank, or the full figure, removes either. They stay when the supply changes, and a `*` in a list marks such a figure, or a canal that's blamed and has one.

They last until you quit, unless you name a day file:

    tmp/main sample/canals.csv sample/farms.csv 40 --day today.csv

The program then loads that file, if it exists, and saves it at each order or limit. The supply isn't saved. If saving fails, the screen says so, and nothing changes. An order or a limit is also refused if someone else has changed the file, by hand or with a second copy of the program. Start again to load their changes.

## What's proved
The compiler proves these at every supply and with any orders and limits, for every district of up to 4 billion rights. The proofs are about working out the answers from the figures as they were read. Reading those figures, and showing the answers, are only tested.

Here each of a farm's rights counts as a farm of its own. A farm is *short* if it gets less than its order, even if it gets nothing, and a canal is *full* at its limit. Where there's no order or limit, the entitlement or the capacity stands for it.

**The water**
- Deliveries never exceed the supply, any canal's capacity or limit, or any farm's entitlement or order.
- The flow into each canal equals the deliveries below it.
- A newer right gets water while an older one goes short only when a full canal blocks the older one.
- Two rights of one date share in proportion to their entitlements, unless one has its whole order, or a full canal is in the way of just one of them. The proportion is only as close as the rule for odd hundredths, below, allows.
- If two rights have the same date, and headgates on the same canal, the larger never gets less, unless it has stopped at a lower order.
- More supply never takes water from anyone.
- Lowering an order never takes water from another right. If the new order still covers what the right was getting, nobody's water changes.
- Setting an order or a limit changes no other order or limit, nor the supply.

**Why a farm is short**
- Every short farm has a cause, and it's true: the nearest full canal on its way, or if there's none, a supply that's used up. None of that canal's or that supply's water goes to a newer right.
- What older rights take of that water, and what rights of the farm's own date take, are totaled correctly. With the farm's share, they add up to all of it.
- The older right that's named has the latest date of the older rights that get some of that water.
- The rights ahead of a farm are all the others that are older or of its date. If a full canal stops the farm, only those whose water passes through that canal count. Each is listed once, the nearest in date first.

**Whether more supply would help**
- If it's found not to help a farm, no supply would. If it's found to help, the farm starts to gain, and reaches its most, at exactly the supplies that are worked out.
- A forecast names a canal if no supply would bring the farm its whole order, and otherwise names none. With enough supply for all that the canals can carry, that canal is what stops the farm.
- If a full canal stops a farm today, the forecast names that canal, and finds that more supply wouldn't help.

**The district**
- Its rights are in order of date, and those of one date stay in the order that they were read in.
- Each canal and farm is listed once under the canal or the supply that it draws from, and under no other.
- Each farm has the right status, and the counts and totals for each canal and for the district are right.
- The lists of today's limits and of today's orders have each canal or right whose figure isn't the usual one, once, and no other.
- Comparing two sets of deliveries finds just the rights whose water differs, oldest first. That `w` compares the right two is only tested.

**Rounding**
- Rounding never adds to a figure, and takes off less than a hundredth. So a whole number of hundredths stays as it is.
- Rounding refuses a figure that would still be over 10,000,000, and no other.

**There's always an answer.** Working out the deliveries, causes, forecasts, rights ahead and counts always ends, and never crashes, unless memory runs out. How long it takes isn't proved.

## What's only tested
- The sentences and rows are compared with a model's on generated districts, including a share's percentage and what a canal has to spare. The deliveries are also compared with a model that hands out water a hundredth at a time.
- The screens, the keys and reading the files are tested, and so is the fact that they never crash. An order or a limit goes to the right or the canal that was meant, and typing a farm's whole name lists a farm of that name first.
- Finding a figure's digits, point, exponent and sign is tested. A figure is read alike in each file, at each prompt and on the command line, and one below zero is refused.
- Generated files show that quote marks lose no line if each has a cell for every column, and that no right is counted twice for its case, spacing or apostrophes.
- Starting again with a day file gives the same water. A failing disk and a power cut are tried at each step of a save.
- A save doesn't wipe out what was written elsewhere, apart from the two instants below. Copies take turns among hand edits, deletions and disk failures, and also save at the same moment.
- All that's read out about a farm or a canal fits on an 80 by 24 screen, with names of up to 80 letters. Line breaks in names change no screen.
- The built program is run on the sample, and on a district of 10,000 canals and 100,000 rights.

A few things are checked as the program runs. A district has at most 4 billion rights, each farm's canal exists, and each canal comes after its feeder. An order is within its entitlement, and a limit within its capacity. A screen only asks about a farm or a canal that exists.

## Known limitations
- An apostrophe other than ' ’ ‘ ʼ ʻ, or an invisible character, makes another name. A right that's entered again in that way is counted twice.
- On a line that lacks a cell, ditto marks (`"`) can lose a right, and `1,500` can be read as two cells. A ditto mark that a spreadsheet has saved can become a farm's name.
- An old day file loads with no word of its age. One that's cut off inside its last figure also loads with no warning.
- Only the nearest full canal is named, and two long names can look alike in a list.
- A file that isn't UTF-8 is refused with no line number.
- A chain of thousands of canals can take gigabytes of memory.
- A save can wipe out someone else's order or limit in two instants. One is when an editor writes the day file between a save's last look and its rename. The other is when one copy's disk fails just as another copy saves the very same figures.

## Fine points
**Rounding.** A figure may have any number of decimals. Gates are set in hundredths, so it's rounded down to a whole hundredth, once, as it's read. Thus 1.339 is 1.33, and 0.009 acts as 0. Everything else uses the rounded figure, including the checks against an entitlement, a capacity and the most of 10,000,000 cfs. Anything below zero is refused, however slightly.

**Odd hundredths.** Rights of one date share in proportion to their entitlements, and each stops at its order. An odd hundredth goes to the right that it leaves with the smallest fraction of its entitlement, and in a tie to the first in the file. That way more supply never takes water from anyone, but a large right can be favored. If one right of 10 cfs and 200 of 0.05 share 9.99, it gets 5.99, and if they share 1.99, it gets all of that.

**Names.** Two names are the same if they differ only in case, in how much space is between their words, or in which of the five apostrophes above they use. So "O'Leary" and "OLeary" are two farms. A second row for a canal is refused, and so is one for the same farm, canal and date, whatever its entitlement.

**Quote marks.** Two ditto marks would make one cell of the rows between them, so a row that runs over several lines is refused if it has enough commas for two rows. If a real note is refused, put it on one line.

**The day file** is CSV too, but it may have no other columns than these. A row with no farm and no date is a limit.

    canal,farm,priority_date,today_cfs
    Highline Canal,,,8.00
    Orchard Lateral,Hale Orchards,1887-03-22,0.00

**Speed.** On 100,000 rights, entering a figure takes under half a second. If the water passes through 1,000 overloaded canals in a row, it can take 3 seconds or more.

NOTES.md has the remaining rules, and AGENTS.md shows a programmer around the code.
