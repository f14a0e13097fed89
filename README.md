# One Bulletin for Every Clinic

A TCP broker for a health ministry's supply office. The office publishes one table and one template in several languages. Each subscribing clinic gets its own wording from its own rows, in numbered parts that fit its phone gateway. District offices get the sums, and the sender gets a report of which copies were held back and why. If the figures change, the office amends the bulletin, and only those whom that affects are told.

## Running it
Build it with `stet build`. Then, in Bash, give everyone a token and start it:

    for holder in office/supply clinic/bellevue; do
      echo "$holder 0 $(od -An -N16 -tx1 /dev/urandom | tr -d ' ')"
    done > tmp/tokens
    tmp/main --listen 127.0.0.1:7000 --tokens tmp/tokens --data tmp/data &

A holder is `office/NAME`, `clinic/NAME` or `district/NAME`, and the `0` is unused. The file is read at startup. Once the broker says that it's listening, subscribe a clinic and publish the bulletin in example/:

    log_in() { echo "LOGIN $(grep "^$1 " tmp/tokens | cut -d' ' -f3)"; }
    exec 3<> /dev/tcp/127.0.0.1/7000 4<> /dev/tcp/127.0.0.1/7000
    { log_in clinic/bellevue; echo 'SUBSCRIBE fr 70 bytes'; echo LISTEN; } >&3
    timeout 1 cat <&3
    { log_in office/supply
      echo "PUBLISH jan $(wc -c < example/table.csv) $(wc -c < example/template.txt)"
      cat example/table.csv example/template.txt; } >&4
    timeout 1 cat <&4
    timeout 1 cat <&3

The office gets its report, and the clinic its copy:

    OK 4
    clinic amani held not_subscribed
    clinic bellevue waiting
    clinic kisima held not_subscribed
    district north held not_subscribed
    COPY 1799496000000001 jan 2
    "(1/2) Centre Bellevue : le 20/01/2027, vous recevrez 2 500 cartons "
    "(2/2) (SRO) et 40 cartons (amoxicilline)."

## The protocol
A request is a line of UTF-8, and the first is `LOGIN token`. A reply starts with `OK`, or is `ERR code explanation`. A change is on disk before its `OK`. Names are 1 to 64 of `a-z 0-9 - _ .`, and capitals count as lower case.

| A clinic or a district sends | To |
|-|-|
| `SUBSCRIBE language size unit` | Subscribe, or change its terms. This outlasts the connection. The size is 20 to 65,536 and includes the part's label. The unit is `bytes` of UTF-8, or `sms`, where 160 means 160 GSM characters, or 70 UTF-16 units if the copy has any others. `plain` is `sms` with plain letters, as below |
| `UNSUBSCRIBE`, `STATUS` | End its subscription, or see it |
| `LISTEN` | Get its oldest waiting copy, now or when there is one: `COPY number bulletin count`, and then `count` parts, each a JSON string on its own line |
| `ACK number` | Confirm a copy, and get the next. Until then, each `LISTEN` sends it again, so a gateway should skip a number that it has already passed on |

| An office sends | To |
|-|-|
| `PUBLISH name table-bytes template-bytes`, then those bytes | Make the copies, and get the report |
| `AMEND name table-bytes template-bytes`, then those bytes | Correct the copies that would now read differently, and get the report |
| `TRY name table-bytes template-bytes`, then those bytes | Get the reply that `AMEND` would, and change nothing |
| `REPORT name` | Get `OK n` and n lines, one for everyone who subscribed or is in the table. Each is `waiting`, `delivered` (confirmed by its gateway), `held` or `outdated` |
| `BULLETINS` | Get `OK n` and n names |
| `WITHDRAW name` | Forget a bulletin, and drop its waiting copies and corrections |

**A new copy's number is higher than every number before it,** even after the data is restored from a backup or lost. For that, **the machine's clock has to be right whenever the broker starts,** since numbers count on from that time in microseconds. With its data intact, they rise even if the clock goes back. They're whole, positive and below 2^53, so a gateway needs more than 32 bits for one.

**To release held copies, publish again under the same name.** Only those who have no copy get one, so it's also safe to repeat a `PUBLISH` whose reply was lost. It's refused with `ERR changed` if anyone's newest copy would now read differently, apart from its notice. It leaves those who are outdated as they are.

**Always send the whole table,** and not just the mended rows, or a district's sum would be short. `PUBLISH`, `AMEND` and `TRY` give `ERR changed`, name a missing clinic and change nothing, if the table:
- leaves out a clinic that has had a copy, outdated or not; or
- leaves out any clinic of the bulletin's last accepted table, and has fewer rows than that table. So a misspelled name can still be mended.

A copy is held for one of these reasons: `missing`, `unreadable` or `ambiguous`, each with the column and the table's line; `not_subscribed`, `no_rows`, `no_wording`, `empty_list`, `empty`, `too_long`, `indivisible` (a number or a character is wider than a part) or `backlog`. src/holds.stet explains those, and src/refusals.stet the codes after `ERR`.

## Plain letters
One curly apostrophe takes a text message from 160 characters to 70. With the unit `plain`, as in `SUBSCRIBE fr 160 plain`, these characters are replaced, whether they come from the template, the table or a notice:

| Written | Sent |
|-|-|
| `‘` `’` | `'` |
| `“` `”` `«` `»` | `"` |
| `–` `—` `−` (U+2013, U+2014, U+2212) | `-` |
| `…` | `...` |
| No-break spaces (U+00A0, U+202F) | A plain space |
| `œ` `Œ` | `oe` `OE` |
| `â` `ê` `î` `ô` `û` `ë` `ï` `ç` | `a` `e` `i` `o` `u` `e` `i` `c` |
| `Â` `Ê` `Î` `Ô` `Û` `Ë` `Ï` | `A` `E` `I` `O` `U` `E` `I` |

Each is a single code point, and nothing else is replaced. A part's size counts what's sent, and it ends at a written no-break space only if it has no ordinary space to end at. **If a copy would still have a character outside the GSM alphabet,** such as `✓` or `À`, that whole copy goes as it does for `sms`.

Conditions, lists and sums go by the table as it's typed, and `PUBLISH` and `AMEND` compare texts as they're written. Waiting copies follow a subscriber that changes to `plain` or away from it, under the same numbers.

## Amending a bulletin
`AMEND` takes the whole table and template again, with the same checks and limits as `PUBLISH`. An unknown name gets `ERR unknown`. To cancel a delivery, set it to 0. A text message can't be called back, so send `TRY` first.

For everyone who has had a copy, the text is worked out again in the language of their newest copy. Notices aren't compared.
- **If it's the same,** nothing changes for them.
- **If it differs or can't be made,** they're due a correction. That's the notice, a line break and the whole new text, in the language that they subscribe in now. It's a new copy at the back of their queue, so a gateway handles it like any other. The report says `waiting correction 1` and then `delivered correction 1`, counting their corrections of this bulletin.
- **If the correction can't be made,** the report says `outdated` and a reason that would hold a copy, or `outdated no_notice fr`. They aren't told anything, so their phone may still show the old figures. They get a correction from the next `AMEND` that can make one, even if their text is back to what it was.

Once a correction is due, the earlier copy stops waiting, and an `ACK` of it gets `ERR unknown`. A listener that was sent it is sent its next copy. Those who have never had a copy are treated as by `PUBLISH`, with no notice. It's safe to repeat an `AMEND` whose reply was lost.

A notice is a section of the template, one for each language, for clinics and districts alike. It has words and no tags. `PUBLISH` checks notices, but never sends one.

    [correction en]
    CORRECTION:
    [correction fr]
    RECTIFICATIF :

## Tables
A table is CSV with a header. It needs `clinic` and `district` columns, and a clinic may have many rows. A heading such as `boxes:number`, `due:date` or `pack:text` gives a column's kind, and the rest are text. Numbers look like `1200` or `-0.25`, with up to 12 digits and 2 decimal places, and dates look like `2027-01-14`.

A text cell that reads exactly `#N/A`, `#REF!`, `#VALUE!`, `#DIV/0!`, `#NAME?`, `#NUM!` or `#NULL!`, apart from invisible characters and spaces at its ends, is `unreadable`, and holds the copies that need it. `N/A`, `-` and `#4 forceps` are values.

These mistakes get the whole table refused, with `ERR table line N: …`, and nothing changes:
- **A number in a column whose heading gives no kind,** even if the template doesn't use it. That's a cell with one or more of the digits 0 to 9, and otherwise only spaces, commas, full stops, invisible characters and a leading minus. N is the first line that has one. Head the column `:number`, or `:text` if it isn't to be summed. `clinic` and `district` may have numbers. This can't catch a column whose quantities are all written like `10 boxes`, `+10`, `ten` or `١٠`, or one that's headed `:text` by mistake. Those aren't summed, so two clinics with `10 boxes` each give their district `10 boxes`.
- **A line break (LF or CR) inside a cell or a heading,** even in a real note. Two ditto marks (`"`) would otherwise make one row of several lines. N is the line where that row starts. Quoted commas and doubled quotation marks work as usual.
- **A second header,** which is any row whose clinic and district are both names of the table's columns, whatever their capitals. This can't catch a table that's added without its header, or whose header has another word in either place, such as `facility`. Its rows are read in the first header's order, so if its own is different, a clinic can be told its price as its boxes.

## Templates
Each wording begins with a line such as `[clinic en]` or `[district fr]`. Plural rules and number formats are built in for am, ar, en, es, fr, ha, id, pt, ru, sw, uk and vi. Any other language borrows one of those, as in `[clinic lg like sw]`. A speaker should check each language before it's used.

**A template has to end with a line feed,** or it gets `ERR template line N: …`, where N is its last line. That catches one that was cut off because its size was counted in characters and not bytes.

A tag reads the rows in hand: all of the clinic's or the district's, or inside a list, those of one entry. So the same tags give a clinic its figures and a district its sums.

| Tag | Gives |
|-|-|
| `{boxes}` | The sum of a number column. For what shouldn't be summed, such as a pack size, use a `:text` column |
| `{item}`, `{due}` | The text or date that the rows share. If they differ, the copy is held as `ambiguous` |
| `{earliest due}`, `{latest due}`, `{distinct clinic}` | The first or last date, or the number of different values |
| `{if boxes > 0}…{else}…{end}` | A condition, by `=`, `!=`, `<`, `<=`, `>` or `>=`. On the right goes another value, a number, a date or a `"text"`. `{else}` is optional |
| `{plural boxes}{one}box{other}boxes{end}` | A plural. It needs exactly the language's forms, in the order `zero one two few many other` |
| `{each item}…{between}, {last} and {else}nothing{end}` | A list, with an entry for each value, in the table's order. An entry that comes to nothing is left out. The last three sections are optional, but an empty list with no `{else}` holds the copy |

**Texts that look the same are the same,** in a list, a count or a condition. Invisible characters and spaces at either end don't count, and any run of spaces counts as one plain space. Where rows type one text in several ways, it prints as the first of them has it.

**Texts are compared only by `=` and `!=`.** If either side is the `clinic` or the `district` column, A to Z count as a to z on both sides, so `{if district = "North"}` and `{if hub = clinic}` work however the name is capitalized, even if that varies from row to row. A text that is nobody's name is simply unequal, and a blank holds the copy. Any other comparison tells capitals apart, so `{if item = "ors"}` doesn't match `ORS`. `{clinic}` and `{district}` print in lower case, and other cells as they're written.

A backslash escapes `{`, `}`, `\`, or a `[` that starts a line. That works in a condition's `"text"` too, which can't have a `"` in it. At the end of a line, a backslash joins that line to the next, anywhere in a wording, even inside a tag. A template's own words, such as `end` and `other`, can't name a column.

## Limits
A table may have 8 MiB, 50,000 rows, 64 columns and 5,000 clinics. A template may have 256 KiB, and each wording 500 tags, nested 19 deep. A copy may have 64 KiB in 999 parts, and a bulletin's copies 16 MiB in all. A correction's notice counts toward both. The 64 KiB are counted before a copy is trimmed, and `indivisible` copies count toward the 16 MiB. A subscriber may have 100 copies waiting, and the broker keeps 10,000 bulletins.

Digits are kept in one part only if no more than one space or mark stands between them. So `(020) 123 4567` can be cut after `(020) `, where `020 123 4567` can't be cut. A no-break space counts as one such space, and also keeps a percent or currency sign with the number before it, as in `12 %`.

Some mistakes aren't caught:
- A table that has lost only some of a clinic's rows is accepted, and so is a template that's cut off just after a line feed.
- A subtotal row counts as a clinic, and repeated rows are all summed.
- A heading counts only after a line feed or at the template's start.

A restored backup may offer a copy that was since replaced, or miss a correction, so rule 13 in NOTES.md doesn't reach across a restore. **Afterwards, the office should publish its current figures under a new name.**

Each `PUBLISH` or `AMEND` uses up a copy number for every subscriber. Numbers are new after a restore only if the broker has averaged under a million of them a second since it started. Publishing without a pause used 350,000 a second.

Publishing 50,000 rows to 500 clinics took under 0.1 s. The costliest template that was tried took 11 s, during which other writes wait. An `AMEND` or a `TRY` works each changed text out twice, so it can take twice as long, and other writes wait for it too.

A copy whose letters are replaced takes two or three times as long to divide, and is saved in both forms while it waits. Publishing 16 MiB of such copies took up to 2.3 s, and changing the gateway of a subscriber with 100 of the longest took up to 1 s.

## What's proved, and what isn't
The numbers are those of the rules in NOTES.md. Some gaps are shared by several rules, and those are listed once, below the table.

| Rule | Proved | Only tested |
|-|-|-|
| 1. No blanks | A copy is made only if its rows have every value that it needs. Its text is the wording with the right sum, text, date or count in each place, and the right branch of each condition | Which cells are blank or unreadable. The order of a list, and which entries it leaves out as empty. Choosing a plural form, and printing numbers, dates and texts |
| 2. Sums | A sum is exactly that of its rows, and a list's entry has just the rows with its value. No clinic is in two districts, and a district's sum is the total of its clinics' sums. Publishing again is refused if it would change anyone's newest copy, unless they're outdated | |
| 3. Cuts | No part ends inside a character or a number. A number includes a mark that touches it, one space or mark between its digits, and a percent or currency sign after a no-break space, whatever invisible characters are among them. With `plain`, that holds of the written text, and no part ends inside a replacement. It holds of the sent text too, except at a cut that's a last resort, as between the marks of `1 €/2` | Where characters start, and which are digits, marks, signs, spaces or invisible. `%` and `€` are marks, but `°` isn't. Which of the allowed cuts is chosen, such as an ordinary space before a no-break one |
| 4. Parts | When a copy is made, its parts in order are its whole text, apart from rule 16's replacements. Each fits the gateway with its label, as the broker measures them | That measuring, in every unit: how much a message holds, and how much a part takes |
| 5. Privacy | A subscriber's copy is the clinics' or the districts' wording in its language, filled in from all of its own rows and no others. No other row changes that text or the copy's number. A subscriber can change only its own terms, and they're saved as it asked. It's sent only its own copies and status, and the refusal of an `ACK` or a new gateway names nothing of another's | Signing in, and which wording belongs to which heading. That a subscriber's replies, taken together, don't depend on others' rows |
| 6. The report | After a `PUBLISH` or an `AMEND`, the report has a line for everyone who subscribes or is in the table. A copy is `waiting` or `delivered` only if it was queued, and `delivered` only once it has stopped waiting | The reason for a hold, and that a hold stays in the report until its bulletin is published again or amended |
| 7. Delivery | An `ACK` removes just the caller's copy with that number, a `WITHDRAW` just its bulletin's copies, and an `AMEND` just those of rule 13. Nothing else removes a waiting copy or alters its text, except to put plain letters in or take them out. A copy is never made again unless its bulletin is withdrawn or amended. Nothing is queued that the report doesn't show, and the oldest copy is offered first | That a listener is told of a new copy. Races, crashes and disk faults, in a simulation |
| 8. Capitals | A condition on the `clinic` or `district` column takes the same branch however either side is capitalized, and capitals alone never make it hold a copy. Rows with different names do hold it | That the table's own clinics and districts are put in lower case |
| 9. Hidden characters | Nothing | All of it |
| 10. Bare numbers | Only that a `:number` column is summed, as in rule 2 | That a column with no kind is refused if it has a number |
| 11. Own line | Only that a copy is filled in from its own rows, as in rule 5 | That each line is read as one row, and that a second header is refused |
| 12. New numbers | A new copy's number is above every number that the saved data has used, above the broker's start time in microseconds, and below 2^53 | Reading the clock, and that numbers are positive. That they're still new after the data is restored or lost |
| 13. Amendments | After an `AMEND`, everyone who has had a copy is outdated, or their newest copy agrees with the new table. It drops a waiting copy just when a correction is due, and only the newest can be waiting. Other bulletins' copies and reports don't change | The reason that someone is outdated. That a listener moves on from a replaced copy |
| 14. Corrections | Someone gets a correction only if they were outdated, or their text has changed or can't be made. It's the notice in their language, a line break and their whole text, and their count goes up by one. A first copy has no notice | That notices count toward the limits |
| 15. Trials | The store is told to discard what a `TRY` does, and not what an `AMEND` does | That it does discard it, and that the two get the same reply |
| 16. Plain letters | When a copy is made for `plain`, it's the written text with just the broker's replacements. If that wouldn't all be GSM, it's the written text. No replacement is empty, has a digit or replaces an ASCII character | That the broker's replacements are those in the table under "Plain letters", and which characters are GSM's |
| 17. Not plain | When a copy is made for `sms` or `bytes`, it's exactly the written text | Where its parts end, beyond rule 3 |
| 18. Whole tables | A `PUBLISH` or an `AMEND` is refused unless its table has every clinic that has had a copy. Each that's accepted saves its table's clinics and number of rows, and a table with fewer rows is refused unless it has all of those clinics | That the refusal names a missing clinic, and that no other command alters what was saved of the table |
| 19. Indivisible | With `sms` and `bytes`, a text is `indivisible` only if a character, or a number with its marks, doesn't fit beside the widest label, `(999/999)`. With `plain`, it's only if a stretch between two allowed cuts doesn't | That a shorter copy has the room that its narrower labels leave. That `plain` allows every cut that the written text does |

Where the proofs stop:
- **Changing terms while a copy waits (rules 3, 4, 16 and 17).** It's proved that the copy keeps its text, as written or in plain letters. It's only tested that it's in the right one of those, and is properly divided for the gateway.
- **Holding too much back.** It's only tested that a valid request is accepted, and, apart from rule 19, that nobody is held or outdated without cause.
- **Requests and replies.** Reading tables, templates and commands, which includes joining lines and refusing a template that was cut off, is only tested. So is that each command is then carried out, on the bulletin that it names, and so is writing the replies and the parts' JSON.
- **Whether a text has changed (rules 2, 13 and 14).** The broker tells by a saved SHA-256 digest of the earlier text. Working that out is only tested.
- **Saved data.** The proofs trust the store to keep what it's given. Rules 7 and 13 also need the saved copies to agree with the saved reports. That's proved of an empty store and of every change, but data on disk isn't checked for it at startup.
- **Panics.** It isn't proved that a request finishes without one.
- **What a clinic can still learn (rule 5).** It can tell how long a reply takes, and whether a bulletin went out at all. A mistake in another's row can get the whole table refused.

The broker also checks some of this as it runs. Before it saves a change, it checks that new copies agree with the report, and that no copy is dropped or replaced except by an `ACK`, a `WITHDRAW` or an `AMEND` of its bulletin. It checks too that the texts it compares have no invisible character and no spare space.

test/load.py runs the built broker with 510 listeners, amendments, plain letters, its largest inputs and lost data.
