// The page's screens, in the order that a clerk goes through them.

pub table Screen | title: Str {
  parties        | "Parties"
  committees     | "Committees"
  members        | "Members"
  rules          | "Rules"
  allotment      | "Allotment"
  seats          | "Seats"
  balance        | "Balance"
  report         | "Report"
}

pub var current = Screen.seats

pub fn show(screen: Screen) { @current = screen }
