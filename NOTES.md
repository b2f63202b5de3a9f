# Notes

## Open questions about the spec
None.

## Rules that must always hold
1. Two totals are only called equal if every account and department pair has the same weight in both.
2. Every pair that differs is reported, even if nobody uses the account yet. No other pair is, and
   the weights shown are the real ones.
3. An account that's added twice and subtracted once counts once, however deep the subtotals go.
4. What a filter or an exclusion leaves out isn't counted, and never turns negative.
5. A difference names every formula that brought its accounts in, and blames no other. A range
   that's shown as nearest always serves the region.
6. A file with a mistake in it is refused, with the place of the mistake. It never passes.
7. Two rising numbers with a dash between them on one line, neither the end of a range, are never
   quietly taken as a subtraction.
8. An `except` after a filter never quietly takes a department for an account or a line.
9. An empty chart row never changes the report, and never hides an account that comes after it.
10. A statement has just the weights, verdicts and blamed terms that it would have with each list of
    departments spelled out. A department that one list reaches twice counts once.
11. The names printed for a region stand for exactly its departments, and no two share one. A
    printed range stands for what it would take in a filter.

## Other rules
These are the ones that neither SPEC.md nor README.md gives.

### Statements
- Files are UTF-8, with or without a byte-order mark, and their lines end in LF or CR LF. The other
  line breaks, the control characters and the direction marks that a statement can't have are
  refused even in a comment, where they could hide a check. That includes a form feed.
- An account is a whole number, so 4000.10 is refused. Its leading zeros mean nothing, and aren't
  printed.
- Names are matched exactly, with their case. That goes for a department that's a number too, so 010
  and 10 are two departments. Beside a `-`, it's compared by its value, so `in 010 - 11` is refused.
- A line and a department may share a name. A line's or a group's name can't be a number, even in
  quotes.
- A name needs quotes if it's a keyword, or has anything but letters, 0 to 9 and `_`, so an unquoted
  `North-East` is a subtraction. An accent or a vowel sign that's a character of its own, as in Thai
  or Hindi, doesn't count as a letter.
- A range of departments also takes one that was declared in quotes, such as `"100"`.
- A file that declares no departments has one, with no name.
- Parentheses nest up to 999 deep, and subtotals to any depth.

### Messages
- A mistake in the syntax is reported before an `except` that could mean departments. So
  `in 100..199 except 150, 160` is refused at its comma, and a department's number of more than 18
  digits after `except` is refused as no account.
- An unknown name in a list is called a "department or group" if the file has groups, and otherwise
  a "department".
- A circle of groups is refused at the definition of one of its groups, and the message shows the
  whole circle.

### Reports
- A term is listed once, with each subtotal before its own terms. A side that only names a line
  starts at that line's terms.
- A filter's or an exclusion's `kept out` row is at the line of its `in`, `not` or `except`. A
  side's rows are in the order in which those words are written: by line, then from left to right.
  A filter has one row, and counts once toward the ten, however many routes go through it. The row
  shows both ends of a range of departments, even in `5..5`.
- Of two nearest ranges below that end together the wider is shown. Any other tie goes to the one
  that's reached first, even by a route that doesn't serve the region.
- For a file with departments and no groups, `groups` prints just the row `in no group`.

### Charts
- A chart's separator is whichever of a comma, a semicolon, a tab and a bar gives its first row the
  columns `account` and `name`, once each, in any case. Its other columns are ignored. It can't
  list an account twice.
- After the header, a row is empty if its cells are all blank, however many it has. It still counts
  in line numbers. Any other row needs an account and one cell for each column.
