// What the child can say, in the order of their buttons. Skipping isn't one of these.
pub table Opinion | label: Str {
  again           | "Again"
  not_sure        | "Not sure"
  no_more         | "No more"
}
