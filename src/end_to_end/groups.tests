// Groups of departments: in filters, in a region's list, and in `once groups`.
import server/scenarios { CommandResult }
import ./command { expect_run, printed_list, with_files }

test "overlapping groups count once in one list, and twice in two terms" with scenarios {
  text = """
    departments 100, 110, 200, 210, HQ
    group Plants = 100..199
    group East = 110, 200
    line Either = 6000 in Plants, East
    line Both = 6000 in Plants
      + 6000 in East
    check Either = 6000 not in 210, HQ
    check Both = Either
    """
  stdout = """
    in:7: equal: Either and the right side
    in:8: NOT EQUAL: Both and Either

      Double counting: account 6000 in 110
        Both has weight +2
          in:5: Both adds 6000
          in:6: Both adds 6000
        Either has weight +1
          in:4: Either adds 6000

    2 checks: 1 equal, 1 not equal

    """
  expect_run("check in", text, CommandResult { exit_code: 1, stdout })
}

test "expand names a region's departments by their groups" with scenarios {
  text = """
    departments 100, 110, 120, 200, 210, Online, HQ, IT
    line Production = 6000..6999 in Plants
    line Selling = 6000..6999 in "Sales channels"
    line Admin = 6000..6999 not in Operations
    line Freight = 5100 in Operations, Plants, 110
    line Rent = 6400 in HQ, 110..299
    line Plants = 5000 in 100..199 - 4000
    group Operations = Plants, "Sales channels"
    group Plants = 100..199
    group "Sales channels" = 200..299, Online
    """
  stdout = """
    Production
      +1 accounts 6000..6999 in Plants
    Selling
      +1 accounts 6000..6999 in "Sales channels"
    Admin
      +1 accounts 6000..6999 in HQ, IT
    Freight
      +1 account 5100 in Operations
    Rent
      +1 account 6400 in 110..210, HQ
    Plants
      -1 account 4000 in every department
      +1 account 5000 in Plants

    """
  expect_run("expand in", text, CommandResult { stdout })
}

test "a list is shortened by the largest groups first, and by the earlier of two that tie"
    with scenarios {
  text = """
    departments A, B, C, D, E, F, G, H, I
    group Pair = B, A
    group Twin = A, B
    group Trio = E, D, B
    group One = C
    group Tail = H, I
    line Tie = 1 in Twin, One
    line Largest = 2 in Pair, Trio, C
    line But = 3 not in Tail
    line Short = 4 not in F, G
    line All = 5 in Pair, Trio, One, Tail, F, G
    """
  stdout = """
    Tie
      +1 account 1 in Pair, C
    Largest
      +1 account 2 in A, Trio, C
    But
      +1 account 3 in every department but Tail
    Short
      +1 account 4 in A, Trio, C, Tail
    All
      +1 account 5 in every department

    """
  expect_run("expand in", text, CommandResult { stdout })
}

// This needs no model of the shortening, so it would catch a mistake that the model shares.
test "a region's names stand for just its departments, once each, whatever the groups" (
  group_masks: List<u8>,
  region_mask: u8,
) with scenarios {
  var text = "departments {names_in(255).join(", ")}, Always, Never\n"
  var meanings = Map<Text, List<Text>>()
  for at, mask in group_masks {
    // Few groups would fit by chance, so each also comes cut to the region, and to the rest.
    for cut, kept in [255, region_mask, ~region_mask] {
      members = names_in(mask & kept)
      if not members.is_empty() { meanings["G{at}_{cut}"] = members }
    }
  }

  for name, members in meanings { text.add("group {name} = {members.join(", ")}\n") }
  inside = names_in(region_mask) + ["Always"]
  outside = names_in(~region_mask) + ["Never"]
  text.add("line L = 1 in {inside.join(", ")}")
  with_files(text, () => {
    printed = printed_list()
    var meant = List<Text>()
    for name in printed.names {
      if meanings.get(name) is some(members) { meant.extend(members) } else { meant.push(name) }
    }

    expect meant.sorted()
      == if printed.is_every_department_but { outside.sorted() } else { inside.sorted() }
  })
}

fn names_in(mask: u8) -> List<Text> {
  List.filled_by(8, bit => bit).filter(bit => ((mask >> bit) & 1) == 1).map(bit => "D{bit}")
}

test "groups lists each group's departments, and then those that are in none" with scenarios {
  text = """
    group "All sites" = group, Low, 10
    departments 15, 010, group, 100, 9a
    group Low = 5..15
    departments 10, "Any new", 5, 16
    """
  stdout = """
    "All sites": 15, 010, group, 10, 5
    Low: 15, 010, 10, 5
    in no group: 100, 9a, "Any new", 16

    """
  expect_run("groups in", text, CommandResult { stdout })
}

test "groups has no row that would be empty" with scenarios {
  (text, stdout) = each(
    ("", ""),
    ("check 1 = 2", ""),
    ("departments B, A", "in no group: B, A\n"),
    ("departments B, A  group G = A, B", "G: B, A\n"),
  )
  expect_run("groups in", text, CommandResult { stdout })
}
