// What an account is to a family. It has one role in each family that it's in.
pub table Role | label: Str {
  parent       | "Parent"
  relative     | "Relative"
  sitter       | "Sitter"
  child        | "Child"
}
