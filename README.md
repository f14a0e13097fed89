# One Bulletin for Every Clinic

A TCP broker for a health ministry's supply office. The office publishes one table and one template in several languages. Each subscribing clinic gets its own wording from its own rows, in numbered parts that fit its phone gateway. District offices get the sums, and the sender gets a report of which copies were held back and why.

## Running it
Build it with `stet build`. Then, in Bash, give everyone a token and start it:

    for holder in office/supply clinic/bellevue; do
      echo "$holder 0 $(od -An -N16 -tx1 /dev/urandom | tr -d ' ')"
    done > tmp/tokens
    tmp/main --listen 127.0.0.1:7000 --tokens tmp/tokens --data tmp/data &

A holder is `office/NAME`, `clinic/NAME` or `district/NAME`, and the `0` is unused. The file is read at startup. Once the broker says that it's listening, subscribe a clinic and publish the bulletin in example/:

    log_in() { echo "LOGIN $(grep "^$1 " tmp/tokens | cut -d' ' -f3)"; }
    exec 3<> /dev/tcp/127.0.0.1/7000 4<> /dev/tcp/127.0.0.1/7000
    { log_in clinic/bellevue; echo 'SUBSCRIBE fr 70 bytes'; echo LISTEN; } >&3
    timeout 1 cat <&3
    { log_in office/supply
      echo "PUBLISH jan $(wc -c < example/table.csv) $(wc -c < example/template.txt)"
      cat example/table.csv example/template.txt; } >&4
    timeout 1 cat <&4
    timeout 1 cat <&3

The office gets its report, and the clinic its copy:

    OK 4
    clinic amani held not_subscribed
    clinic bellevue waiting
    clinic kisima held not_subscribed
    district north held not_subscribed
    COPY 1 jan 2
    "(1/2) Centre Bellevue : le 20/01/2027, vous recevrez 2 500 cartons "
    "(2/2) (SRO) et 40 cartons (amoxicilline)."

## The protocol
A request is a line of UTF-8, and the first is `LOGIN token`. A reply starts with `OK`, or is `ERR code explanation`. A change is on disk before its `OK`. Names are 1 to 64 of `a-z 0-9 - _ .`, and capitals count as lower case.

| A clinic or a district sends | To |
|-|-|
| `SUBSCRIBE language size unit` | Subscribe, or change its terms. This outlasts the connection. The size is 20 to 65,536 and includes the part's label. The unit is `bytes` of UTF-8, or `sms`, where 160 means 160 GSM characters, or 70 UTF-16 units if the copy has any others |
| `UNSUBSCRIBE`, `STATUS` | End its subscription, or see it |
| `LISTEN` | Get its oldest waiting copy, now or when there is one: `COPY number bulletin count`, and then `count` parts, each a JSON string on its own line |
| `ACK number` | Confirm a copy, and get the next. Until then, each `LISTEN` sends it again, so a gateway should skip a number that it has already passed on |

| An office sends | To |
|-|-|
| `PUBLISH name table-bytes template-bytes`, then those bytes | Make the copies, and get the report |
| `REPORT name` | Get `OK n` and n lines, one for everyone who subscribed or is in the table. Each is `waiting`, `delivered` (confirmed by its gateway) or `held` |
| `BULLETINS` | Get `OK n` and n names |
| `WITHDRAW name` | Forget a bulletin, and drop its waiting copies |

**To release held copies, publish again under the same name.** Only those who have no copy get one, so it's also safe to repeat a `PUBLISH` whose reply was lost. It's refused with `ERR changed` if a copy that was already made would now read differently.

A copy is held for one of these reasons: `missing`, `unreadable` or `ambiguous`, each with the column and the table's line; `not_subscribed`, `no_rows`, `no_wording`, `empty_list`, `empty`, `too_long`, `indivisible` (a number or a character is wider than a part) or `backlog`. src/holds.stet explains those, and src/refusals.stet the codes after `ERR`.

## Tables
A table is CSV with a header. It needs `clinic` and `district` columns, and a clinic may have many rows. A heading such as `boxes:number` or `due:date` gives a column's kind, and the rest are text. Numbers look like `1200` or `-0.25`, with up to 12 digits and 2 decimal places, and dates look like `2027-01-14`.

## Templates
Each wording begins with a line such as `[clinic en]` or `[district fr]`. Plural rules and number formats are built in for am, ar, en, es, fr, ha, id, pt, ru, sw, uk and vi. Any other language borrows one of those, as in `[clinic lg like sw]`.

A tag reads the rows in hand: all of the clinic's or the district's, or inside a list, those of one entry. So the same tags give a clinic its figures and a district its sums.

| Tag | Gives |
|-|-|
| `{boxes}` | The sum of a number column. For what shouldn't be summed, such as a pack size, use a text column |
| `{item}`, `{due}` | The text or date that the rows share. If they differ, the copy is held as `ambiguous` |
| `{earliest due}`, `{latest due}`, `{distinct clinic}` | The first or last date, or the number of different values |
| `{if boxes > 0}…{else}…{end}` | A condition, by `=`, `!=`, `<`, `<=`, `>` or `>=`. On the right goes another value, a number, a date or a `"text"`. `{else}` is optional |
| `{plural boxes}{one}box{other}boxes{end}` | A plural. It needs exactly the language's forms, in the order `zero one two few many other` |
| `{each item}…{between}, {last} and {else}nothing{end}` | A list, with an entry for each value, in the table's order. An entry that comes to nothing is left out. The last three sections are optional, but an empty list with no `{else}` holds the copy |

**Texts are compared only by `=` and `!=`.** If either side is the `clinic` or the `district` column, A to Z count as a to z on both sides, so `{if district = "North"}` and `{if hub = clinic}` work however the name is capitalized, even if that varies from row to row. A text that is nobody's name is simply unequal, and a blank holds the copy. Any other comparison tells capitals apart, so `{if item = "ors"}` doesn't match `ORS`. `{clinic}` and `{district}` print in lower case, and other cells as they're written.

A backslash escapes `{`, `}`, `\`, or a `[` that starts a line. At the end of a line, it joins that line to the next. A template's own words, such as `end` and `other`, can't name a column.

## Limits
A table may have 8 MiB, 50,000 rows, 64 columns and 5,000 clinics. A template may have 256 KiB, and each wording 500 tags, nested 19 deep. A copy may have 64 KiB in 999 parts, and a bulletin's copies 16 MiB in all. A subscriber may have 100 copies waiting, and the broker keeps 10,000 bulletins.

Publishing 50,000 rows to 500 clinics took under 0.1 s. The costliest template that was tried took 4 s, during which other writes wait.

## What's proved, and what isn't
Proved:
- A sum is exactly that of its rows, and there's none if any row lacks its number. Grouping by clinic, district or a list's column gives each group just its own rows and loses none, and the sums of the clinics among any rows add up to the sum of those rows. The check that no clinic is in two districts misses none.
- If looking up any value fails while a wording is filled in, no text comes of it. Publishing queues only the whole of a text that was made.
- When a column is looked up to be compared with a name, rows that differ only in capitals agree, and a blank or a different text in any row fails the lookup. Telling which conditions are about names, and choosing their branch, is only tested.
- A copy's parts, in order, are its whole text. Each ends at a place where a cut is allowed, and fits the gateway along with its label, as the broker measures it.

Checked at run time, before each change is saved: only a copy that's reported as made is queued, and it's never made again unless its bulletin is withdrawn.

Only tested:
- Finding where a cut is allowed, which is what keeps characters and numbers whole, and measuring GSM and UTF-16.
- Reading tables and templates, giving each recipient and each tag the right rows, conditions, earliest and latest dates, plural forms, and writing numbers and dates.
- That a copy isn't held without cause.
- Sign-in, reports, delivery and corrections, including races, crashes and disk faults in a simulation. test/load.py runs the built broker with 510 listeners and its largest inputs.
