// Patterns for records' names. A `*` stands for any run of bytes without a `/`, and every other
// byte for itself.

// When the rest doesn't fit, only the latest star takes a longer run, since that can make up for
// anything that an earlier one could. So many stars don't make it slow.
pub fn fits(pattern: [u8], name: [u8]) -> Bool {
  var in_pattern = 0, in_name = 0
  var star: Size? = none, run_end = 0  // the latest star, and where its run ends in the name
  loop {
    wanted = pattern.get(in_pattern)
    if wanted == '*' {
      star = in_pattern
      run_end = in_name
      in_pattern += 1
    } else if wanted == name.get(in_name) {
      if wanted is none { return true }
      in_pattern += 1
      in_name += 1
    } else if star is some(latest) and run_end < name.size and name[run_end] != '/' {
      run_end += 1
      in_pattern = latest + 1
      in_name = run_end
    } else {
      return false
    }
  }
}
