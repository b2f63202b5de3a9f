# once: every account counted once

A financial statement's lines are defined by ranges of accounts, department filters, exclusions and
other subtotals. A new account can fall between two ranges, or land in two lines, without anyone
noticing. `once` finds such mistakes from the definitions alone, with no balances.

You declare which totals should be equal. `once` either shows that they always agree, or names the
accounts that differ and the formulas that brought them in.

## Checking a statement

This is examples/income.txt. Its first check says that Expenses should count every account from 6000
to 6999 once.

    # An income statement with three mistakes in it.
    departments Sales, Plant, Admin

    line Revenue   = 4000..4999
    line Payroll   = 6000..6199
    line Marketing = 6150..6299 in Sales
    line Other     = 6200..6799 except (6200..6299 in Sales, Plant)
                   + 6900..6999
    line Expenses  = Payroll + Marketing + Other

    line "Net income" = Revenue - Expenses

    check Expenses = 6000..6999
    check "Net income" = "Net income" in Sales + "Net income" not in Sales

Build the program with `stet build -o tmp/once`, and then check the file:

    $ tmp/once check examples/income.txt --chart examples/chart.csv
    examples/income.txt:13: NOT EQUAL: Expenses and 6000..6999

      Double counting: accounts 6150..6199 in Sales
        in the chart: 6150 Commissions
        Expenses has weight +2
          examples/income.txt:9: Expenses adds Payroll
          examples/income.txt:5: Payroll adds 6000..6199
          examples/income.txt:9: Expenses adds Marketing
          examples/income.txt:6: Marketing adds 6150..6299
        6000..6999 has weight +1
          examples/income.txt:13: the right side adds 6000..6999

      Omission: accounts 6200..6299 in Plant
        in the chart: 6210 Trade shows
        Expenses has weight 0
          examples/income.txt:6: kept out: Marketing takes 6150..6299 only in Sales
          examples/income.txt:7: kept out: Other takes 6200..6799 except (...)
        6000..6999 has weight +1
          examples/income.txt:13: the right side adds 6000..6999

      Omission: accounts 6800..6899 in every department
        not in the chart yet
        Expenses has weight 0
          examples/income.txt:7: nearest below: Other adds 6200..6799
          examples/income.txt:8: nearest above: Other adds 6900..6999
        6000..6999 has weight +1
          examples/income.txt:13: the right side adds 6000..6999

    examples/income.txt:14: equal: "Net income" and the right side
    2 checks: 1 equal, 1 not equal

A *pair* is one account in one department, and its *weight* in a total is how many times that total
counts it. A check holds if every pair has the same weight on both sides.

Each difference is a *region*, which is a range of accounts in some departments. It's an *omission*
if either weight is 0, *opposite signs* if the signs differ, and otherwise *double counting*.
Neither side is taken to be the right one. Under each side are the terms that bring the region in.
Where the weight is 0, there are also the filters and exclusions that keep it out, and the nearest
ranges.

`--chart` is optional. It names the accounts from a CSV file with the columns `account` and `name`,
whose empty rows are skipped. An account that isn't in the chart is checked all the same.

The exit code is 0 if all is well, and 1 if a check doesn't hold, as above. It's 2 for a mistake in
a file or in the command, which includes checking a file that has no checks. It's 3 if output was
lost, and 141 if the output's reader stops early, as `| head` does.

## Seeing what a line counts

`expand` prints the weights of the lines that you name, or of all if you name none.

    $ tmp/once expand examples/income.txt Marketing Other
    Marketing
      +1 accounts 6150..6299 in Sales
    Other
      +1 accounts 6200..6799 in Admin
      +1 accounts 6300..6799 in Sales, Plant
      +1 accounts 6900..6999 in every department

## Writing a statement

A file declares its `departments`, defines each `line` by a formula, and has a `check` for each two
formulas that should be equal. `#` starts a comment. Line breaks only matter in the rule for `-`,
under [What's refused](#whats-refused).

| Write | For |
|-|-|
| `6150`, `6000..6199` | An account, or a range with both its ends. A number has up to 18 digits. |
| `Payroll`, `"Net income"` | Another line, defined anywhere in the file. |
| `A + B`, `A - B`, `-A`, `(A + B)` | Sums. An account that's added twice and subtracted once counts once. |
| `A in Sales, Admin`, `A not in Sales` | A, in just those departments or in all the others. The list may have groups and ranges. |
| `A except B` | A, without whatever has a weight in B. Unlike `A - B`, that leaves 0 there, whatever the weights were. |

A filter and then any exclusions apply to the one term before them, so write `(A + B) in Sales` to
filter both. `A except B in Sales` needs parentheses, since it could be read in two ways.

To show that a total counts every account once, check it against the whole range, as the example
does. Only declared departments are checked, so to allow for future ones, declare one more, such as
`"Any new"`.

Take care over two things that aren't refused:
- **Don't abbreviate a range.** `4100 - 99` is account 4100 minus account 99, and not `4100..4199`.
  A check that uses it may pass when you meant one that fails.
- **Two different names can print alike.** A quoted name may have a look-alike character, such as a
  no-break space, a zero-width joiner or a Cyrillic `а`.

### Groups and ranges of departments

This is examples/groups.txt:

    departments 100, 110, 200, 210, Online, HQ
    group Plants = 100..199
    group Operations = Plants, 200..299, Online

    line Production = 6000..6999 in Plants
    line Admin      = 6000..6999 not in Operations

`groups` lists the groups in the order of their definitions, each with all its departments in their
declared order. It needs no checks and works out no weights, but refuses any other mistake.

    $ tmp/once groups examples/groups.txt
    Plants: 100, 110
    Operations: 100, 110, 200, 210, Online
    in no group: HQ

A group's list, and the list after `in` or `not in`, may mix departments, groups and ranges. It
stands for the set of departments that it reaches, so one that's reached twice counts once. Groups
may overlap, nest to any depth, and be defined anywhere in the file.

A range's ends are unquoted numbers, and needn't be departments. It takes every declared department
whose name is all digits and whose value lies between them, ends included. So `5..15` takes both 010
and 10. Neither a range nor a group declares a department, and `departments` takes no ranges.

A group's name is quoted as other names are, and may also be a line's. The word `group` isn't
reserved.

## What's proved, and what's only tested

The proofs cover the work between parsing a file and wording its report. Both of those ends are only
tested, so "the file" below means the checks, lines, groups and departments that the parser found.
It's proved that the parser gets all of the file's text, that the report gets the regions, weights
and terms below, and that all of the report is printed. The proofs hold whenever the command gives
an answer. That a valid file does get one, with no panic, is only tested.

Proved:
- **The exit code of `check`** is 0 only if the file has checks and all of them hold, and 1 only if
  one doesn't. A check holds if every pair has the same weight on both sides, for every account and
  declared department. (Asking for `--help` checks nothing, and also exits with 0.)
- **The weights** follow a short definition, in src/meaning.stet, for any signs, parentheses,
  filters and exclusions and any order of lines. A subtotal stands for the line with that name.
  An account that's added twice and subtracted once counts once, an exclusion leaves 0 and changes
  nothing else, and `in` and `not in` add up to the whole.
- **A group's or a filter's list** stands for just the departments that it reaches, however the
  groups nest or overlap. A range takes just the numbered departments with values between its ends,
  however many digits they have.
- **An `except` after a filter.** In an accepted file, no term that has a filter, at any depth, has
  an `except` followed directly by a department's or a group's name, or by accounts that include a
  department's number. That other exclusions are accepted is only tested.
- **The differences.** Every pair that differs is in exactly one region. Every pair in a region does
  differ, and has the weights given for it.
- **What `expand` finds.** Every pair that a line counts is in exactly one region, with its weight,
  and no other pair is in any.
- **A region is as large as it can be.** Its accounts go on for as long as the weights stay the
  same, and it has every department with that very stretch and those weights. Regions come in order
  of their accounts.
- **Shortening a list of departments** by groups leaves exactly one name for each of them, and none
  for any other. So does turning its runs into ranges, each read as a filter would read it. Each
  step is proved by itself. That the report puts them together rightly, so that the printed list
  stands for just the region's departments, is only tested.
- **The terms blamed for a difference** are just the ranges and subtotals that bring some pair of
  the region into that side, past its filters and exclusions, even if another term cancels them. A
  side whose weight isn't 0 always has such a range. That these are the terms as you wrote them,
  with the right words and line numbers, is only tested.
- **The nearest ranges** [serve the region](#an-omissions-rows), and no range that serves it is
  nearer. If there's one below or above, it's found just when the side's weight is 0 and no range
  that serves the region has any of its accounts. Which of two equally near ones is shown is only
  tested.
- **The characters.** An accepted statement has no direction mark, no Unicode line or
  paragraph separator, and no control character but tab, LF and CR. That a CR needs an LF after it
  is only tested, and so is the refusal of four more invisible characters in names.

Only tested:
- Parsing, and the wording and layout of all that's printed, including "equal" and "NOT EQUAL".
- The order of the terms, the `kept out` rows, the chart's accounts, which groups and ranges
  shorten a list, and the rows of `groups`.
- That a mistake is refused with its place, by examples and by putting mistakes among the terms of
  random statements. The rule for `-` is tried on combinations of its neighbors, places and layouts.
- Reading the arguments and the chart, starting `expand` or `groups` when you ask for it, choosing
  lines by name, and which failures exit with 2 and which with 3.

On over 400 random statements, about half with a chart and most with groups, the whole output and
exit code of all three commands are compared with a plain model's (src/model.tests,
src/model_report.tests).

Checked on every run:
- Each sum fits in 64 bits, or the file is refused.
- The ends of a range of departments are numbers.
- Each line or group is worked out once, and after those that it uses.

## More about the report

### An omission's rows

Where a side's weight is 0, a `kept out` row names each filter or exclusion that stops part of the
region. If there would be more than ten for filters, one row such as `kept out: by 299 department
filters` stands for them all, after the others. Exclusions always keep their rows, and don't count
toward the ten.

Such a side's last rows are the nearest ranges below and above that serve the region, unless one
that serves it has any of its accounts. A range *serves* a region if at least one of the region's
departments passes every filter on some route from that range up to the side. Exclusions play no
part in that.

### A region's departments

In `check` and `expand`, a region is in "every department", or else its departments are listed in
their declared order. That list is shortened:
1. The groups of two or more departments are tried, largest first, and in the order of their
   definitions on a tie.
2. A group is used if all its departments are in the list, and none is in a group already used.
3. Its name stands where its first-declared department stood, and its other departments go.

The departments that the region lacks are shortened in the same way. If its own list has more than
three times as many names, it's in "every department but" those.

Then, in any file, each run in the list that's printed becomes a range. A run is three or more
departments that:
- each stand in that list under their own name, which is all digits;
- were declared one straight after another;
- each have a larger value than the one before.

It's taken as far as it goes, and printed as `first..last`, with any leading zeros. So with
`departments 100, 110, 120, 130, 200, 210, HQ`, the list `100, 110, 120, 200, 210, HQ` becomes
`100..120, 200, 210, HQ`.

A printed range means what it would in a filter, so a run stops short of any other department that
its range would take. If that file also declared 105, then `100..120` would take it, so
`100, 110, 120` would be spelled out. What's left on either side is a run if it still has three
departments. Two departments with one value, such as 010 and 10, are never in a run.

A `kept out` row gives a filter's list as it's written, with its groups and ranges, and
`once groups` spells out every department.

## What's refused

A mistake in a file is refused with its place. Besides plain mistakes, such as an unknown name, the
program refuses some things that could be misread.

### A dash that could be a range

`4000 - 4999` could be meant as a range, so it's refused: write `4000..4999` for the range, or
`4000 - (4999)` to subtract. A `-` between two unquoted numbers is refused when all of these are
true:
- neither number is an end of a `..` range;
- the second is larger than the first;
- the `-` is on the same line as the first.

That holds however it's spaced, after `except`, and where the first number is a department, as in
`in 100 - 199`. So `4000..4099 - 4150`, `in 100..199 - 4000`, `4000 - 4010..4019`, `5 - 5` and a
`- 4010` that starts a line all subtract. With no space on either side, as in `4000-10`, a `-`
between a number and a digit is always refused.

### An `except` that could mean departments

`except` leaves out accounts, and `6000..6999 in 100..199 except 150` could be meant to leave out
department 150. So on a term that has a filter, an `except` is refused if it's followed directly by:
- a department's or a group's name, quoted or not, even if it's also a line's; or
- a number or a range that includes the value of a numbered department.

Write `except (150)` to exclude accounts, or `(6000..6999 in 100..199) not in 150` to leave out
departments. A term with no filter of its own has no such rule, so `(A in X) except 150` excludes
account 150.

### Invisible characters

A quoted name can't have a soft hyphen (U+00AD), a zero-width space (U+200B), a word joiner (U+2060)
or a byte-order mark (U+FEFF), though a comment can.

### Mistakes in groups

These are refused, even in a group that nothing uses:
- a group whose name is a number, a department's or an earlier group's;
- an unknown name in a list;
- a range that runs backwards or takes no department;
- a group that contains itself, however indirectly.

## Time and memory

An ordinary statement is checked at once. One with 200 lines, 1,200 ranges, 50 departments and ten
omissions took 0.02 seconds and 2 MB.

There's no set limit on size, but time grows with departments times ranges. Explaining omissions
also takes time for each filter and exclusion, in each region and department. So one file of just
100 KB took from 40 to 77 seconds. It has 1,000 departments and 5,000 filters, which each leave a
gap and take a range of departments.

These other shapes are costly only when they're very large:

| Shape | Why it costs | Measured |
|-|-|-|
| Many departments that each have a term of their own | Each is worked out separately. | 24 seconds for 500 of them and 20,000 ranges that each leave a gap, or 9 for 500 and 1,000 exclusions |
| Many long filters | A group or a range costs what it would if it were spelled out. | Under 2 seconds for 5,000 filters of 100 departments in 300, and 28 for 2,000 filters of 2,000 in 5,000 |
| Many `except`s on one term | Memory is quadratic. Write `A except (1 + 3 + ...)` instead. | 1.4 GB and up to 45 seconds for 6,000, or 0.02 seconds with parentheses |
| A running total, where each line adds a separate range to the line before | Memory is quadratic. | 400 MB for 3,000 lines |
| Many omissions with different lists of departments | A side's ranges are gone through for each list. | Under a second for 5,000 lists and 20,000 ranges |
| Many groups | Each keeps up to a bit for every department, and each region is tried against them all. | 650 MB for 50,000 groups and 100,000 departments, and 4 seconds for 100,000 groups and 5,000 regions |

## Finding your way in the code

src/main.stet is the command. A file is parsed by syntax.stet, and turned into formulas by
statement.stet. Then comparison.stet finds the differences, findings.stet traces them to their
terms, and report.stet words them.

A module's tests are beside it, those of the whole command are in src/end_to_end/, and the scripts
in test/ run the built program. To check a change, run `stet prove --thorough` and then
`stet test --thorough --scripts`.
