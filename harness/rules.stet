// Ends a script if one of the package's rules doesn't hold.
pub inline fn insist(holds: Bool, rule: Str) {
  if not holds { panic("broken: {rule}") }
}
