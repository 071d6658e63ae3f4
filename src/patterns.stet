// Patterns for records' names. A `*` stands for any run of bytes without a `/`, and every other
// byte for itself.
import ./rules { rest_fits }

// When the rest doesn't fit, only the latest star takes a longer run, since that can make up for
// anything that an earlier one could. So many stars don't make it slow.
pub fn fits(pattern: [u8], name: [u8]) -> Bool {
  claim result == rules.fits(pattern, name)

  var in_pattern = 0, in_name = 0
  var star: Size? = none, run_end = 0  // the latest star, and where its run ends in the name
  loop {
    invariant 0 <= in_pattern <= pattern.size and 0 <= run_end <= in_name <= name.size
    invariant if star is some(latest) {
      latest < in_pattern
        and pattern[latest] == '*'
        and in_pattern - (latest + 1) == in_name - run_end
        and is_literal(pattern, latest + 1, name, run_end, in_name - run_end)
    }

    invariant rules.fits(pattern, name)
      == (rest_fits(pattern, in_pattern, name, in_name)
        or (star is some(latest)
          and run_end < name.size
          and name[run_end] != '/'
          and rest_fits(pattern, latest, name, run_end + 1)))

    wanted = pattern.get(in_pattern)
    if wanted == '*' {
      proof if star is some(latest) and run_end < name.size and name[run_end] != '/' {
        later_star_will_do(pattern, latest, name, run_end, run_end + 1, in_name - run_end)
      }

      star = in_pattern
      run_end = in_name
      in_pattern += 1
    } else if wanted == name.get(in_name) {
      if wanted is none { return true }
      in_pattern += 1
      in_name += 1
    } else if star is some(latest) and run_end < name.size and name[run_end] != '/' {
      run_end += 1
      in_pattern = latest + 1
      in_name = run_end
    } else {
      return false
    }
  }
}

// This many bytes of the pattern have no star, and are the same as the name's.
spec fn is_literal(pattern: [u8], in_pattern: Int, name: [u8], in_name: Int, size: Int) -> Bool {
  0 <= in_pattern <= in_pattern + size <= pattern.size
    and 0 <= in_name <= name.size - size
    and every at in in_pattern..in_pattern + size {
      pattern[at] != '*' and pattern[at] == name[in_name + at - in_pattern]
    }
}

spec fn has_no_slash(name: [u8], from: Int, to: Int) -> Bool {
  0 <= from <= to <= name.size and every at in from..to { name[at] != '/' }
}

// The literal between two stars is at `early` in the name. If it could also come later, the second
// star can take the difference.
proof fn later_star_will_do(
  pattern: [u8],
  star: Int,
  name: [u8],
  early: Int,
  late: Int,
  size: Int,
) {
  require 0 <= star,
    is_literal(pattern, star + 1, name, early, size),
    has_no_slash(name, early, late)
  require pattern[star] == '*', pattern.get(star + 1 + size) == '*'
  claim if rest_fits(pattern, star, name, late) {
    rest_fits(pattern, star + 1 + size, name, early + size)
  }

  decreases name.size - late

  literal_can_come_early(pattern, star + 1, name, early, late, size)
  if late < name.size and name[late] != '/' {
    later_star_will_do(pattern, star, name, early, late + 1, size)
  }
}

proof fn literal_can_come_early(
  pattern: [u8],
  start: Int,
  name: [u8],
  early: Int,
  late: Int,
  size: Int,
) {
  require is_literal(pattern, start, name, early, size), has_no_slash(name, early, late)
  require pattern.get(start + size) == '*'
  claim if rest_fits(pattern, start, name, late) {
    rest_fits(pattern, start + size, name, early + size)
  }

  decreases size + late - early

  if early == late and size == 0 { return }
  if not rest_fits(pattern, start, name, late) { return }
  if size > 0 {
    literal_can_come_early(pattern, start + 1, name, early + 1, late + 1, size - 1)
  } else {
    literal_can_come_early(pattern, start, name, early + 1, late, 0)
  }
}
