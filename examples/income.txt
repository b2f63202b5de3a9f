# An income statement with three mistakes in it.
departments Sales, Plant, Admin

line Revenue   = 4000..4999
line Payroll   = 6000..6199
line Marketing = 6150..6299 in Sales
line Other     = 6200..6799 except (6200..6299 in Sales, Plant)
               + 6900..6999
line Expenses  = Payroll + Marketing + Other

line "Net income" = Revenue - Expenses

check Expenses = 6000..6999
check "Net income" = "Net income" in Sales + "Net income" not in Sales
