# Notes

## Rules that must always hold
A correction is a copy, so every rule holds for it too.

1. A copy with a missing value is held back and reported. It's never sent with a blank.
2. A district's figures equal the sum of its clinics' rows. A column of bare numbers is summed, unless it's headed `:text`.
3. Dividing a message never splits a character or a number. My copy is `indivisible` only if a character, or a number with its marks, is too wide for a part.
4. Every part fits my gateway, and the parts in order are my whole message. Nothing in it is replaced unless I asked for `plain`, and then only by the replacements in README.md.
5. I get only my own figures, from my own lines of the table, in my own language. Nothing that I'm told gives away another clinic's.
6. The sender is told what became of every copy.
7. A copy that was made waits for me until I confirm it or its bulletin is withdrawn, even through a crash. Only `AMEND` may replace it, and publishing again never makes me a second one.
8. However I capitalize a name, in the table or in a condition on the `clinic` or `district` column, everyone gets the same branch of that condition.
9. A space or an invisible character that I can't see in a text never changes a branch or splits a sum.
10. A copy that's new to me never has a number that I've seen before, even after the broker's data is restored.
11. After an amendment, my newest copy agrees with the new table, or the report says that I'm outdated. The copy that it replaced is never offered to me again. This doesn't reach across a restored backup.
12. I get a correction only if my own text changed or I was outdated, and it always says that it's a correction.
13. `TRY` gives the reply that `AMEND` would, and changes nothing, not even the next copy's number.
14. Once my clinic has had a copy, that bulletin accepts no table that leaves it out.

## Other rules that a user would notice
These are the ones that neither SPEC.md nor README.md gives.

### Tables and templates
- A cell that has only spaces or invisible characters is blank. That includes the braille blank, and the mark that a pasted picture leaves. Unicode's line separator (U+2028) counts as a space, and a vertical tab inside a text makes it `unreadable`.
- A blank or unreadable cell holds only the copies that need it, which may include its district's. A branch that isn't taken needs nothing, but a condition on a blank of any kind holds the copy.
- A row with no clinic or no district, or a clinic in two districts, gets the whole table refused, since anyone's sum could be wrong. So does a mistake anywhere in the template.
- The table's `district` column says which district a clinic is in, so a district's sums include clinics that haven't subscribed.
- In a column with no kind, a leading minus is `-` or `−` (U+2212).
- Outside the `clinic` and `district` columns, texts that differ in capitals are different values. They're separate entries in a list, and `{hub}` is `ambiguous` if the rows have both `Amani` and `AMANI`.
- Dates print as day, month and year, in digits.
- A notice is trimmed as a wording is, may have several lines, and has the same backslash escapes. It doesn't need `like`, so `[correction lg]` and `[correction lg like sw]` are the same heading.

### Parts
- Every part is labeled, even `(1/1)`. A part ends after a space where it can, and keeps that space. Each leaves room for the copy's widest label, so a number that would only just fit beside `(1/12)` is `indivisible`.
- A number also keeps a mark that has another mark or a no-break space between it and the first digit, as in `-.5` and `− 3`, unless that mark is an earlier number's. So `10%,20%` and `-1,-2` are each two numbers.
- Only if it can end nowhere else does a part end between the marks of such a list, between a number and its no-break space, or before the `!` of `12 !` with such a space.
- A bulletin's 16 MiB counts each recipient's newest copy, with the notice that it was sent with, and not those that were replaced. Both that limit and a copy's 64 KiB count the text as it's written, even with `plain`.

### Subscribers
- When a subscriber changes its terms, waiting copies keep their language and are divided again. If one can't be, the change is refused. A connection that was already sent a copy gets the new parts by sending `LISTEN` again.
- Unsubscribing leaves waiting copies to be collected as they are, plain or not, unless an amendment makes them outdated. A new subscriber gets an earlier bulletin only if it's published again or amended.
- Only its holder can end a subscription, so taking away a token doesn't.
- A gateway may confirm a copy of its own that it wasn't sent, and the report then says `delivered`. That lets it confirm after it reconnects.
- The gaps between its copies' numbers may tell a clinic how many others subscribe, and when the broker started.
- A connection that isn't listening is closed after a minute of silence, and any connection after a line that isn't one of its commands.

### Bulletins
- Someone has had a copy once it's made, so they get a correction even if their gateway never collected the first.
- An amendment may leave out a district that has had a copy, since its clinics may have moved to another. It's reported as `outdated no_rows`.
- A withdrawn bulletin's name can be used again, as a new bulletin that everyone gets.
- A bulletin that was saved before the broker kept its last table's clinics can lose those that have had no copy, until another table is accepted for it.
- A restored backup doesn't know what was sent since. Publishing such a bulletin again makes new copies, with new numbers. An amendment compares with the copies that the backup knows of, and counts corrections on from those.
- If the broker starts with its clock past June 2255, copy numbers would reach 2^53, so `PUBLISH` and `AMEND` get `ERR full` until it's started with the right time.
