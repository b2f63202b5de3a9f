# Notes

## Open questions about the spec
None.

## Rules that must always hold
1. Two totals are only called equal if every account and department pair has the same weight in both.
2. Every pair that differs is reported, even if nobody uses the account yet.
3. No pair is reported unless it differs, and the weights shown for it are its real ones.
4. An account that's added twice and subtracted once counts once, however deep the subtotals go.
5. What a filter or an exclusion leaves out isn't counted, and never turns negative.
6. A difference names every formula that brought its accounts in, and blames no other.
7. A file with a mistake in it is refused, with the place of the mistake. It never passes.
8. An empty chart row never changes the report, and never hides an account that comes after it.
9. Two rising numbers with a dash between them on one line, neither the end of a range, are never
   quietly taken as a subtraction.
10. A statement has just the weights, verdicts and blamed terms that it would have with each list of
    departments spelled out. A department that one list reaches twice counts once.
11. The names printed for a region stand for exactly its departments, and no two share one. A
    printed range stands for what it would take in a filter.
12. Apart from printing runs as ranges, groups and ranges of departments change nothing that `check`
    and `expand` print for an accepted file that has none, even if it uses `group` as a name.
13. An `except` after a filter never quietly takes a department for an account or a line.
14. A range shown as nearest always serves the region.

## Other rules
- The departments are a closed list: equality is over those that the file declares, used or not.
  Accounts are open: every account number counts, whether or not it exists yet.
- An exclusion gives an account the weight 0, however often it was counted. Excluding an account
  that wasn't there changes nothing.
- An account is a whole number. Segmented codes such as 4000-10 or 4000.10 are refused.
  With spaces, `4000 - 10` is a subtraction, and so is an unquoted `North-East`.
- A statement's size has no set limit, and the costs in README.md (Size) are accepted.
- Leading zeros in an account number mean nothing, and aren't printed. A department may be a number,
  but it's matched as a name, so 010 and 10 are two departments. Beside a `-`, it's
  compared by its value, so `in 010 - 11` is refused.
- The ends of a range of departments may have any number of digits. It takes a department that was
  declared in quotes too, such as `"100"`. A `kept out` row shows both its ends, even in `5..5`.
- Names are matched exactly, with their case. A line and a department may share a name. A line's
  or a group's name can't be a number, even in quotes.
- A mistake in the syntax is reported before an `except` that could mean departments. So
  `in 100..199 except 150, 160` is refused at its comma, and a department's number of more than 18
  digits after `except` is refused as no account.
- An unknown name in a list is called a "department or group" if the file has groups, and otherwise
  a "department".
- A circle of groups is refused at the definition of one of its groups, and the message shows the
  whole circle.
- A name needs quotes if it's a keyword, or has anything but letters, 0 to 9 and `_`. An accent or a
  vowel sign that's a character of its own, as in Thai or Hindi, doesn't count as a letter.
- A file that declares no departments has one, with no name.
- `check` refuses a file that has no checks.
- A difference is an *omission* if either weight is 0, *opposite signs* if the signs differ, and
  otherwise *double counting*. Neither side is taken to be the right one.
- A region is a longest run of accounts with the same weights, in all the departments that have that
  very run. No pair is in two regions. They're listed in order of their accounts.
- A region's departments are listed in the order they were declared, or as "every department but"
  the others if its own list has more than three times as many names as theirs. Both lists are first
  shortened by the file's groups, as README.md says. Runs only become ranges after that choice.
- A run is three or more numbered departments that stand in a region's printed list under their own
  names, were declared one straight after another, and rise in value. It's printed as `first..last`.
- A run stops short of any other department whose value its range would take, in the list or not.
  What's left on either side is a run if it still has three departments. So two departments with
  one value, such as 010 and 10, are never in a run.
- For a file with departments and no groups, `groups` prints just the row `in no group`.
- A term is listed if it brings in any part of a region, even if another term cancels it. It's
  listed once, with each subtotal before its own terms. A side that only names a line starts at that
  line's terms.
- A filter's or an exclusion's `kept out` row is at the line of its `in`, `not` or `except`. A
  side's rows are in the order in which those words are written: by line, then from left to right.
  A filter has one row, and counts once toward the ten, however many routes go through it.
- Of two nearest ranges below that end together the wider is shown. Any other tie goes to the one
  that's reached first, even by a route that doesn't serve the region.
- Files are UTF-8, with or without a byte-order mark, and their lines end in LF or CR LF. In a
  statement, any other line break, control character (but a tab) or direction mark is refused, even
  in a comment, where it could hide a check. That includes a form feed.
- Parentheses nest up to 999 deep, and subtotals to any depth. If any line or partial sum has a
  weight that doesn't fit in 64 bits, the file is refused.
- A chart's separator is whichever of a comma, a semicolon, a tab and a bar gives its first row the
  columns `account` and `name`, once each, in any case. Its other columns are ignored. It can't
  list an account twice.
- After a chart's header, a row whose cells are all empty or blank is skipped, however many it has,
  but still counts in line numbers. Any other row needs an account and one cell for each column.
