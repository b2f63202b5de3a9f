# Reviews

## 2027-01-08, at 0115997: no bug found

Tried, on the built program:
- 10,000 random statements against a new model of the rules in README.md and NOTES.md. They had
  groups, ranges, runs, departments out of order or with one value, odd names, comments and line
  breaks. The whole output and the exit code of `check`, `expand` and `groups` matched on all.
- The edges of the rule for `-`, of account numbers, of 64-bit weights and of 999 parentheses. Names
  that look like keywords, ranges, comments or report wording. Repeats, circles and invisible text.
- Charts with a byte-order mark, other separators and encodings, stray quotes and CRs, empty rows,
  terminal escapes, and a repeated header or account.
- Empty files, files cut off in a list or a quote, a link, a pipe, and a full or closed output.
- Size: 1,000 departments with 30 filtered terms each took 10 seconds. 1,000 failing checks,
  200,000 terms on one line, and 100,000 departments each took about 1.

For the owner to decide. Each follows the rules as they're written, but could hurt a user:
1. **An abbreviated range with a spaced dash can pass a check that should fail.** With
   `line Sales = 4100 - 99`, meant as 4100..4199, `check Sales except 4150 = Sales` is "equal" and
   exits with 0. The second number is smaller, so it subtracts account 99. A segmented code with
   spaces, `4000 - 10`, is read the same way. Should these need parentheses too?
2. **`kept out` rows can bury the one that matters.** Take 300 departments, each with a line such as
   `line D149 = 4000..6999 in 1149 except 4149`, and check their sum against `4000..6999`. The
   omission of 4149 in 1149 has 300 `kept out` rows: the `except` at fault, and the filters of the
   299 other departments. The report is 91,503 lines, and with 1,000 departments it's 66 MB.
3. **Two names can look the same.** Direction marks are refused, but a zero-width space (U+200B) is
   accepted in quotes. `"Net income"` with one and without it are two lines that print alike, so a
   reader can't tell which one a check is about.

Too remote to count: if L has the weight 2^62, `-L - L` is refused as not fitting in 64 bits, though
-2^63 fits and `(-L) - L` gives it.

## 2027-01-08, at 892d440: no bug found

The review above compared valid statements with a model, so this one tried, on the built program:
- 60,000 damaged statements against a separate parser and evaluator. Words were added, dropped or
  swapped, and rows repeated, shuffled or commented out, some with CR LF or a byte-order mark. The
  two agreed on the 49,288 refusals, with their lines and columns, and on the verdicts of the rest.
  Places weren't compared for an unclosed quote or a lone CR.
- The command line: two files, misplaced or empty options, lines named `help` or `-x`, and file
  names with a line break or invalid bytes.
- A writer and a reader that stall for 70 seconds, a non-blocking pipe, a limit on file size, a full
  or closed standard error, and a report appended to its own statement.
- Charts with `sep=;`, empty rows before the header, cells of several lines, and odd spaces.
- Circles of up to 100,000 lines, whose messages were whole.
- Other large shapes: 44,850 overlap checks, 400 lines that each take what the others left, and 200
  levels of subtotals used more than once. Each took under 4 seconds. For the slow one, see 6 below.

For the owner to decide, besides the three above. Each follows the rules as they're written:

4. **A department after `except` is taken as an account, and can pass a check that should fail.**

       departments 100, 150, 199
       line Plants = 6000..6999 in 100..199 except 150
       check Plants = 6000..6999

   This reads as leaving out department 150, which would be an omission. It excludes account 150,
   which changes nothing, so it's "equal" and exits with 0. `in Ops except C` does the same if C is
   both a department and a line. Should a department's or a group's name need parentheses there?
5. **Another department's range hides the line that has the gap.**

       departments Sales, Plant
       line S = (6000..6799 + 6900..6999) in Sales
       line P = 6000..6999 in Plant
       check S + P = 6000..6999

   The omission of 6800..6899 in Sales is found, but the only row that explains it is `kept out: P
   takes 6000..6999 only in Plant`. S is never named, since P's range stops the nearest ranges from
   being shown. The last ticket's second case expects this too. Should they go by department?
6. **Explaining omissions can take over a minute on a 100 KB file.** Declare departments 0 to 999,
   sum `10000+10a in 0..(377a mod 1000)` for a from 0 to 4999, and check that against `10000..59999`.
   It took 77 seconds, or 19 with 300 departments, while `expand` took 2. README.md names this cost
   and NOTES.md accepts it, but the figure given there is 9 seconds.

Too remote to count: `once --help` to a full disk exits with 101, not 3. `in North-East` without its
quotes is a subtraction, if there's also a department North and a line East.
