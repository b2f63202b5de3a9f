# Reviews

## 2027-01-08, at 0115997: no bug found

Tried, on the built program:
- 10,000 random statements against a new model of the rules in README.md and NOTES.md. They had
  groups, ranges, runs, departments out of order or with one value, odd names, comments and line
  breaks. The whole output and the exit code of `check`, `expand` and `groups` matched on all.
- The edges of the rule for `-`, of account numbers, of 64-bit weights and of 999 parentheses. Names
  that look like keywords, ranges, comments or report wording. Repeats, circles and invisible text.
- Charts with a byte-order mark, other separators and encodings, stray quotes and CRs, empty rows,
  terminal escapes, and a repeated header or account.
- Empty files, files cut off in a list or a quote, a link, a pipe, and a full or closed output.
- Size: 1,000 departments with 30 filtered terms each took 10 seconds. 1,000 failing checks,
  200,000 terms on one line, and 100,000 departments each took about 1.

For the owner to decide. Each follows the rules as they're written, but could hurt a user:
1. **An abbreviated range with a spaced dash can pass a check that should fail.** With
   `line Sales = 4100 - 99`, meant as 4100..4199, `check Sales except 4150 = Sales` is "equal" and
   exits with 0. The second number is smaller, so it subtracts account 99. A segmented code with
   spaces, `4000 - 10`, is read the same way. Should these need parentheses too?
2. **`kept out` rows can bury the one that matters.** Take 300 departments, each with a line such as
   `line D149 = 4000..6999 in 1149 except 4149`, and check their sum against `4000..6999`. The
   omission of 4149 in 1149 has 300 `kept out` rows: the `except` at fault, and the filters of the
   299 other departments. The report is 91,503 lines, and with 1,000 departments it's 66 MB.
3. **Two names can look the same.** Direction marks are refused, but a zero-width space (U+200B) is
   accepted in quotes. `"Net income"` with one and without it are two lines that print alike, so a
   reader can't tell which one a check is about.

Too remote to count: if L has the weight 2^62, `-L - L` is refused as not fitting in 64 bits, though
-2^63 fits and `(-L) - L` gives it.
