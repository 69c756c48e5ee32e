# Whose Water Today

A full-screen terminal program for an irrigation district's clerk. At a given supply, it shows who is served, which older right or full canal stops the rest, and whether more supply would help. It only reads its two files, and needs a terminal of about 80 by 24 or larger.

    stet build
    tmp/main sample/canals.csv sample/farms.csv       # asks for today's supply
    tmp/main sample/canals.csv sample/farms.csv 40    # starts at 40 cubic feet per second (cfs)

At 40 cfs, type `/melon` and press Enter. The rights ahead of the farm are listed below this:

    Supply › Main Canal › Highline Canal › Mesa Lateral › Coyote Ditch
    ╭ Last Chance Melons, right of 1967-02-27 ─────────────────────────────────────╮
    │ Headgate     On Coyote Ditch.                                                │
    │ Gets         None of its 2.75 cfs.                                           │
    │ Why          The supply of 40.00 cfs is used up. Older rights take 40.00,    │
    │              ending with Three Sisters Farm (1910-06-17).                    │
    │ More supply  Would help, from a supply of 60.06 cfs. At 62.05 it gets 2.00,  │
    │              which is all that Coyote Ditch has room for.                    │
    ╰──────────────────────────────────────────────────────────────────────────────╯
    Ahead of it in the district: 16 older rights.

| Key | What it does |
|-|-|
| Up, Down, Page Up, Page Down | select a canal or a farm |
| Enter or Right | go down the canal, or open the farm's page |
| Escape or Left | go back |
| `/` | find a farm by name. Until you type, it lists every right, oldest first |
| `g` | on a farm's page, go to its headgate |
| `s` | enter another supply |
| `q` | quit |

While you type a name or a supply, letters and Left and Right edit it.

## The files
Both are UTF-8 CSV with a header row. Rows and columns may come in any order, and other columns are ignored. Flows are in cfs, with up to two decimals. A canal whose `fed_by` is blank draws straight from the supply.

    canal,fed_by,capacity
    Main Canal,,60
    Highline Canal,Main Canal,22

A farm has a row for each right that it holds. `canal` is the one that its headgate is on.

    farm,canal,entitlement,priority_date
    Whitlock Ranch,Main Canal,8,1882-05-01

## What's proved
These hold for every district and supply, whenever the calculation returns an answer. That it always does is only tested.

- Deliveries never exceed the supply, any canal's capacity or any farm's entitlement.
- The flow into each canal equals the deliveries below it.
- A newer right gets water while an older one goes short only when a full canal blocks the older one.
- Every short farm has a cause, and it's true: the supply is used up, or a particular canal on its way is full. None of that supply or that canal's water goes to a newer right.
- If more supply is found not to help a farm, no supply would. If it's found to help, the farm starts to gain, and reaches its most, at exactly the supplies that are worked out.
- More supply never takes water from anyone.

## What's only tested
- Rights of one date share in proportion. This, the list of rights ahead and the older right that's named are compared with a model that hands out water a drop at a time.
- Which canal is named as the one that more supply would fill.
- Reading the files, finding a name, putting the answers into words, and the screens and keys.
- The built program, on the sample and on a district of 10,000 canals and 100,000 rights.
