// Whether `shape_of` takes the line for a header, and whether `depth_of` does.
fn is_header_to_each(line: Str) -> (Bool, Bool) {
  (shape_of(line, :guessed).role.is_header(), depth_of(line, :guessed) < depth_of("a", :guessed))
}

test is_header_to_each {
  "[name]"   => (true, true)
  "[[name]]" => (true, true)
  "---"      => (true, true)
  "[ name ]" => (true, false)
  "[1],"     => (false, true)
  "[ -f a ]" => (false, false)
}
