// Compares the links that a saved plan lists with those of today's plan.
import parallel
import ./graph { Link }
import ./rules

// Returns the first of the cut links that owns or shares, and isn't listed.
pub fn first_unlisted_hold(cut: [Link], listed: [Link]) -> Link? {
  claim match result {
    some(link) => cut.has(link) and link.holds() and not listed.has(link)
    none => every link in cut { not link.holds() or listed.has(link) }
  }

  holds = cut.filter(link => link.holds())
  if holds == listed { return none }

  // The merge finds just the unlisted links, but it's only proved to miss none of them. So the
  // link that's returned is also looked for in `listed`, which takes one scan.
  unmatched = Set.of(left_by_merge(sorted(holds), sorted(listed)))
  cut.first_where(link => unmatched.has(link) and not listed.has(link))
}

fn sorted(take links: List<Link>) -> List<Link> {
  claim every link: Link { result.has(link) == (old links).has(link) }

  parallel.sort_by_int(edit links, link => link.sort_key())
  links
}

// Returns the links that aren't listed, if both lists are sorted. For millions of links, that's
// several times quicker than building a set.
fn left_by_merge(links: [Link], listed: [Link]) -> List<Link> {
  claim every link in links { result.has(link) or listed.has(link) }
  claim every link in result { links.has(link) }

  var left = List<Link>(), next = 0
  for link in links {
    while next < listed.size and listed[next].sort_key() < link.sort_key() { next += 1 }
    if listed.get(next) != link { left.push(link) }
  }

  left
}

// The graph's declarations may have moved since the plan was made, and with them its links' order.
pub fn is_reordering(listed: [Link], links: [Link]) -> Bool {
  claim result == rules.has_each_once(listed, links)

  var unlisted = Set.of(links)
  for done, link in listed {
    invariant every each: Link {
      unlisted.has(each) == (links.has(each) and not listed[..done].has(each))
    }

    invariant every at in 0..done { links.has(listed[at]) and not listed[..at].has(listed[at]) }

    if not unlisted.swap_remove(link) { return false }
  }

  unlisted.is_empty()
}
