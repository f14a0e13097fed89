# Reviews

## 2027-01-09, at ee61e4a
Below, `␣` stands for a no-break space (U+00A0).

### What I tried
All of it was on the built broker, and only the bugs below went wrong.
- 1,200 generated French texts, to five sizes of each unit. `plain` had just the ticket's replacements, its parts fitted, and no number was cut. `sms`, `bytes`, and `plain` copies that aren't all GSM, were the same as from the broker before `plain`.
- Odd numbers, dates, tables and templates: byte order marks, CRLF, blank lines, stray quotation marks, a table pasted twice, and the limits on tags.
- The old broker's data, a kill and restart, a second broker on the same data, a data file cut short, a command cut short, and a copy that arrives in the middle of a command.
- Two offices amending and trying while the subscriber kept changing its gateway.
- 5,000 `plain` listeners, and nearly 16 MiB of copies by `PUBLISH`, `TRY` and `AMEND`. None took over 2 s.

### Bugs
Both are reported to the office, so nothing is lost silently. Both use this table, in which clinic `a` has a row for each day from 1 February:

    clinic,district,due:date
    a,n,2027-02-01
    a,n,2027-02-02
    …

**1. `plain` holds a copy that `sms` sends, if numbers are separated by a mark with a no-break space on each side.**
- **Input:** 13 rows, `SUBSCRIBE fr 160 plain`, and the `[clinic fr]` wording `Livraisons : {each due}{due}{between}␣–␣{end}`. The separators `␣/␣` and `␣;␣` are held too, as seen with 28 rows. At `fr 40 plain`, `Du 20/01/2027␣–␣25/01/2027␣–␣30/01/2027 merci` is enough.
- **Right answer:** the copy is sent, with a cut between two of the dates. The ticket says that `plain` works as `sms` does apart from the replacements, and `fr 160 sms` gets this copy in four parts. README.md keeps digits together "only if no more than one space or mark stands between them", and here there are three. Typed with ` - `, the same list goes to `plain` in two parts.
- **What it did:** `clinic a held indivisible`, and nothing was sent. If the copy is waiting for `fr 160 sms`, then `SUBSCRIBE fr 160 plain` gets `ERR size`, though the ticket says that waiting copies are then sent plainly. An `AMEND` from 12 rows to 13, with a notice, drops the waiting copy and reports `outdated indivisible`.

**2. In every unit, numbers that are separated by a comma and a no-break space are taken for one number.**
- **Input:** 6 rows, `SUBSCRIBE fr 160 sms`, and the wording `Livraisons : {each due}{due}{between},␣{end}`. For `plain` and `bytes` at 160, 14 rows do it.
- **Right answer:** the copy is sent, with a cut between two of the dates. Two characters stand between the digits, so by the same sentence of README.md, and the owner's decision on `(020) 123 4567`, they aren't one number. On the screen this looks just like the `, ` that NOTES.md recommends for such a list.
- **What it did:** `clinic a held indivisible`, and nothing was sent. It also costs parts: 5 rows take two, where the same list with `, ` takes one. Note that the ticket asks for `sms` and `bytes` to get what they get today.

### For the owner to decide
I saw each of these. The first three are the open questions in NOTES.md.
- **`plain` can part a dose from its unit.** 37 of `mot ` and then `à 500␣mg par jour`, at `fr 160 plain`, ends one part with `500 ` and starts the next with `mg`. The office typed the no-break space to prevent that, and `sms` moves `500␣mg` whole to the next part. This one seems the likeliest to hurt.
- **A correction that reads the same.** An `AMEND` that only retypes `d’eau` as `d'eau` sends a `plain` subscriber a correction, which the ministry pays for. Retyping is what the ticket says the office has been doing.
- **`12␣%` can be cut for `sms`.** After 61 letters with no space, at `fr 160 sms`, the second part starts with `%`.
- **`20°C` can be cut before the `°`,** if its part has no space to end at, as with `conservation20°C` at `fr 20 bytes`.
- **A `plain` list can show one name twice.** Rows with `d’eau` and `d'eau` give `d'eau 1, d'eau 2`, and not one sum of 3. The ticket asks for lists to go by the table as it's typed.
- **One `À` turns `plain` off for a whole copy,** as in `À bientôt, d’accord`, and the report doesn't show that it did.
- **A quantity with a word in it isn't summed.** Two clinics with `10 boxes` each give their district `10 boxes`, with no warning, as README.md says.
- **A heading after a line separator (U+2028) isn't a heading.** In a template, `[district fr]` and its wording then go to the clinics as part of theirs, filled in from their own rows.
- **Copies that are held as `indivisible` count toward a bulletin's 16 MiB.** One copy of 2 bytes, with 4,999 of 3,400 bytes that would be held, got `ERR full` and no report. NOTES.md says that the limit counts each recipient's newest copy.

### What's called proved
In a scratch copy I made these four slips together, and `stet prove` still passed. README.md now gives each as only tested.
- A waiting copy is divided again as for `plain`, whichever unit its subscriber changes to. README.md had called the opposite proved, under rules 4, 16 and 17.
- A gateway holds one more byte or GSM character than its size.
- Every `PUBLISH` is saved under the name `jan`.
- A `SUBSCRIBE` of one particular size gets `OK`, and isn't saved.

## 2027-01-09, second review, at e7c354f
The review above was mostly of `plain`. This one is of templates, amendments and the data folder. The code is the same, so the bugs above still stand.

### What I tried
All of it was on the built broker, and only what's listed below went wrong.
- 500 generated bulletins in all 12 languages, with nested lists, conditions and plurals. Each was tried and amended three times, with changes of language and gateway in between. Every text and status matched a model that I wrote in Python.
- 60 kills and shutdowns while two offices published 4,556 bulletins and 20 gateways confirmed them. No copy was lost, made twice, or sent again after its `ACK` got `OK`.
- The data folder removed, replaced and overwritten while in use, reached through a link, and unable to grow.
- Strangers, misspelled commands, one token for two holders, and an upload of a byte a second.
- 10,000 bulletins to 500 clinics, and 100 of the largest waiting at once, which took 3.5 GB of memory. Restarts took 2 s and 6 s.
- Costly templates on 50,000 rows. A realistic one took 0.7 s. A contrived one, with 60,000 spaces in each entry of its lists, held up other writes for 29 s, where README.md's costliest took 11 s.

### Bugs
Both are small, and the office is told of both.

**1. A backslash doesn't join a plural's first form to the line before it.**
- **Input:** a table with `clinic,district,boxes:number` and `a,n,2`, and this template:

      [clinic en]
      {boxes} {plural boxes}\
      {one}box\
      {other}boxes\
      {end}

- **Right answer:** `2 boxes`. README.md says that a backslash at the end of a line "joins that line to the next", and the joined line is accepted. It works before `{other}`, `{else}`, `{between}` and `{end}`, and after `{if …}` and `{each …}`. One form to a line is a natural way to write Arabic's six.
- **What it did:** the whole bulletin was refused, with `ERR template line 2: in this language a plural has {one}{other}, in that order`, though it has just those. A backslash that ends a line inside a tag, after `{if boxes `, is refused too.

**2. A copy of exactly 64 KiB is held.**
- **Input:** `SUBSCRIBE en 65536 bytes`, and a `[clinic en]` wording of 65,536 of `a`, with or without a line break after it.
- **Right answer:** it's sent, in two parts. README.md says that a copy may have 64 KiB.
- **What it did:** `clinic a held too_long`. So is a copy of 65,535 bytes if a blank line follows its wording, though that line is never sent.

### For the owner to decide
I saw each of these, and the likeliest to hurt come first. The wordings are `{boxes} boxes` for a clinic and `Total {boxes}` for district `n`, which has all the clinics.
- **Publishing just the mended rows can give a district a short sum.** Publish a=10, b=blank and c=30, where only b and `n` subscribe, and then publish b=25 alone. `n` gets `Total 25`, and a and c drop out of the report. An `AMEND` of that row alone likewise corrects `Total 60` to `Total 25`. A table is refused only if it leaves out a clinic that has had a copy.
- **`PUBLISH` may leave out even a clinic that has had a copy, if it's outdated.** Publish a=10 and b=blank, and amend a to 12 with no notice, so a is outdated. Publishing b=20 alone then sends `n` `Total 20`, while a's phone says `10 boxes`. `AMEND` refuses a table that leaves a out. Publishing the whole table afterwards gets `ERR changed`.
- **After a restore, an old figure can follow its correction.** Publish 10, back up while it waits, amend to 20, and let the gateway collect the correction. The restored broker sends `10 boxes`, with no notice. README.md tells a gateway to skip a number that it has passed on, but it never saw this one. Rule 13 says that a replaced copy is never offered again, and doesn't except a restore.
- **After a restore, an amendment can miss a clinic.** If the backup has 10 as delivered, and the clinic was since corrected to 20, an `AMEND` back to 10 sends nothing and reports `delivered`.
- **A spreadsheet's subtotal row doubles a district's sum.** With a=10, b=20 and the row `Total,n,30`, `n` gets `Total 60`. The only sign is `clinic total held not_subscribed`. Rows that are pasted twice without their header double it too, with no sign.
- **A template size that's too small sends a cut-off text.** With its size counted in characters and not bytes, a French wording that ends `le 2027-01-25` went out ending `le 2027-0`. The office gets its `OK` and report, and only then `ERR command`.
- **Templates that are joined with no line break between them run together.** After `{boxes} boxes.[district en]` and a line `Total {boxes}`, the clinic is sent that heading and the district's wording, filled in from its own rows. The district is `held no_wording`.
- **`WITHDRAW` drops a waiting correction, and just says `OK`.** The clinic keeps the wrong figure, and the report that showed that is gone.
- **An `AMEND` with no notice drops a first copy that's still waiting.** The clinic then gets nothing at all, and is reported as `outdated no_notice en`.
- **Taking a token away doesn't end its subscription.** Its holder stays in every report, and copies are still made for it. Only that holder can unsubscribe.
