# Reviews

## 2027-01-08, at 3f56921
**No bug was found.**

### What was tried
All of it went through a built caller that isn't committed.
- 120,000 generated files, against a new model of README.md's and NOTES.md's rules. They had odd Unicode, escapes, mixed line endings, lines moved or cut off, supplied values, tag expressions, chosen lines, and limits at and just under the exact size. Every case agreed, as did which files were refused, and the position of each error about a placeholder or the limit.
- 37 large or hostile inputs, such as wide tables, very long names, odd columns, 200,000 values, a 10 MB value and 10,000 tags in an expression. None panicked. Each took under a second, but for a 50 MB file of long placeholders, which took 2 s.
- By hand: all eight languages, a table of keywords of my own, malformed expressions, a feature inside a text block, two files joined, and the gaps below.

### Gaps for the owner to decide
None breaks a written rule, but each could hurt a user, and none gets an error. The worst is first. Lines are separated by ` / `, and each file begins with `Feature: F`.

1. **A mistyped first scenario or background is lost.** `Scenaro: a / * pay / Scenario: b / Given x` gives only `b`. So does `Scenario a / given x / when y / then z` in place of the first two lines.
2. **One case can use two hosts.** With `qa` for `host`, `Background: / Given open <host> / Scenario Outline: S / When call <host> / Examples: / | host | / | prod |` gives `open qa` and then `call prod`. A run that's meant for staging reaches production. This is the open question in NOTES.md.
3. **A slip in a tag runs a test that was meant to be skipped.** `not @skip` chooses the scenario below `@skip, @slow`, whose first tag is read as `@skip,`. It also chooses a feature's first scenario below `＠skip`, with a wide ＠, or below `@skip` after a zero-width space, since that line is taken for the feature's description. `unknown_tags` only warns if no other case has `@skip`. README.md mentions neither slip.
4. **A placeholder can reach the runner unfilled.**
   - `Background: / Given open <host> / Scenario: S` gives `open <host>` if the value is forgotten or its name is misspelled. A background's `<item>` stays too, even for an outline that has that column.
   - With `qa` for `host`, `Scenario Outline: S / When open <url> / Examples: / | url | / | <host>/shop |` gives `open <host>/shop`.
   - In an outline, `<count >` stays as written, even if there's a column `count`.
5. **With `allow_descriptions`, a slip loses steps or a row.** `Scenario: a / given x / then y` is a case with no steps. `Scenario Outline: a / Given x / Examples: / n | / | 1 | / | 2 |` gives one case, not two.
6. **A last cell can be taken for a comment.** The table `| red | #f00 / | blue | #00f` has only `red` and `blue`.
7. **An XML tag with a supplied name can't be kept outside an outline.** With `qa` for `host`, `<host>db</host>` in a plain scenario's text block becomes `qadb</host>`, and `<~host>` keeps its tilde there.
8. **A table of keywords that lists `* ` under each kind makes every `*` a Given.** With one, `Scenario: / Then a / * b / And c` has the kinds then, given and given.
9. **An outline can run nothing.** If its only table has just a header, it has no cases.
10. **The limit doesn't cover reading.** A 2 MB outline whose step has one row of two million bars took about 590 MB before `choose` refused it, with `max_size: 0`.
