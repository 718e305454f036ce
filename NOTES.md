# Notes

## Open questions
- **What does an idle run run?** SPEC.md doesn't say. It's the program with no arguments, since
  repeating `git config user.name Ann` would make the change itself look like churn, and would
  repeat whatever else the command does. `--idle-args` gives it some.
- **Is a setting churn if both idle runs write the same value, and the session writes another?** If
  the idle runs only added a default, or dropped the setting, it's offered: someone chose that
  value. If they overwrote a value that the user had, it's churn, as a date would be. New
  quotes, case, spacing or `12.0` for `12` don't count as overwriting, but `true` for `yes` does.

## Rules that must always hold
1. My originals change only for the items that I accepted.
2. A line that I accepted no change to keeps its exact text.
3. An edit that I made to an original meanwhile is never overwritten, unless I choose that for that
   conflict.
4. Churn is always listed, and is merged only if I ask for that item.
5. Nothing in the throwaway home leads back to my originals, and the home variables point at it.
6. A crash or a full disk never leaves an original half written, and never loses a session whose
   changes I haven't decided on.
