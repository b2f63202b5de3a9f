// The lemmas behind the claim of runs.stet.
part of runs

proof fn run_is_exact(
  run: [Entry],
  links: BitSet,
  names: [Text],
  groups: Groups,
  department: Department,
) {
  require run.size >= 2, are_links(links, names)
  require every i in 0..run.size - 1 { are_linked(run[i], run[i + 1], links) }

  spec first = run[0].department
  spec last = run[run.size - 1].department
  claim is_exact(names, first, last)
  claim run.count(entry => groups.stands_for(entry, department))
    == if first <= department <= last { 1 } else { 0 }

  decreases run.size

  if run.size > 2 {
    run_is_exact(run[..run.size - 1], links, names, groups, department)
    ranges_join(names, first, last - 1, last)
  }
}

proof fn ranges_join(names: [Text], first: Int, middle: Int, last: Int) {
  require is_exact(names, first, middle), is_exact(names, middle, last)
  claim is_exact(names, first, last)
}
