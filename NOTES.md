# Notes

## Open questions about the spec
- **Is the list of departments closed?** Taken as yes: a statement file declares its departments,
  and equality is over those, used or not. Otherwise a total by department could never equal the
  company's total. Accounts are open: every account number counts, whether or not it exists yet.
- **Is an exclusion a subtraction?** Taken as no. An exclusion gives an account the weight 0,
  however often it was counted, and excluding an account that wasn't there changes nothing.
- **What does an account number look like?** Taken as a whole number. Segmented codes such as
  4000-10 or 4000.10 are refused.

## Rules that must always hold
1. Two totals are only called equal if every account and department pair has the same weight in both.
2. Every pair that differs is reported, even if nobody uses the account yet.
3. No pair is reported unless it differs, and the weights shown for it are its real ones.
4. An account that's added twice and subtracted once counts once, however deep the subtotals go.
5. What a filter or an exclusion leaves out isn't counted, and never turns negative.
6. A difference names every formula that brought its accounts in, and blames no other.
7. A file with a mistake in it is refused, with the place of the mistake. It never passes.
