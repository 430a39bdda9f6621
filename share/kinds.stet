// The kinds of equipment that the register knows.
pub table Kind | label: Str {
  laptop       | "Laptop"
  phone        | "Phone"
  tablet       | "Tablet"
  monitor      | "Monitor"
  headset      | "Headset"
  camera       | "Camera"
  pass         | "Key or pass"
  other        | "Other"
}
