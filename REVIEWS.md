# Reviews

## 2027-01-08, at 3f56921
**No bug was found.**

### What was tried
All of it went through a built caller that isn't committed.
- 120,000 generated files, against a new model of README.md's and NOTES.md's rules. They had odd Unicode, escapes, mixed line endings, lines moved or cut off, supplied values, tag expressions, chosen lines, and limits at and just under the exact size. Every case agreed, as did which files were refused, and the position of each error about a placeholder or the limit.
- 37 large or hostile inputs, such as wide tables, very long names, odd columns, 200,000 values, a 10 MB value and 10,000 tags in an expression. None panicked. Each took under a second, but for a 50 MB file of long placeholders, which took 2 s.
- By hand: all eight languages, a table of keywords of my own, malformed expressions, a feature inside a text block, two files joined, and the gaps below.

### Gaps for the owner to decide
None breaks a written rule, but each could hurt a user, and none gets an error. The worst is first. Lines are separated by ` / `, and each file begins with `Feature: F`.

1. **A mistyped first scenario or background is lost.** `Scenaro: a / * pay / Scenario: b / Given x` gives only `b`. So does `Scenario a / given x / when y / then z` in place of the first two lines.
2. **One case can use two hosts.** With `qa` for `host`, `Background: / Given open <host> / Scenario Outline: S / When call <host> / Examples: / | host | / | prod |` gives `open qa` and then `call prod`. A run that's meant for staging reaches production. This is the open question in NOTES.md.
3. **A slip in a tag runs a test that was meant to be skipped.** `not @skip` chooses the scenario below `@skip, @slow`, whose first tag is read as `@skip,`. It also chooses a feature's first scenario below `＠skip`, with a wide ＠, or below `@skip` after a zero-width space, since that line is taken for the feature's description. `unknown_tags` only warns if no other case has `@skip`. README.md mentions neither slip.
4. **A placeholder can reach the runner unfilled.**
   - `Background: / Given open <host> / Scenario: S` gives `open <host>` if the value is forgotten or its name is misspelled. A background's `<item>` stays too, even for an outline that has that column.
   - With `qa` for `host`, `Scenario Outline: S / When open <url> / Examples: / | url | / | <host>/shop |` gives `open <host>/shop`.
   - In an outline, `<count >` stays as written, even if there's a column `count`.
5. **With `allow_descriptions`, a slip loses steps or a row.** `Scenario: a / given x / then y` is a case with no steps. `Scenario Outline: a / Given x / Examples: / n | / | 1 | / | 2 |` gives one case, not two.
6. **A last cell can be taken for a comment.** The table `| red | #f00 / | blue | #00f` has only `red` and `blue`.
7. **An XML tag with a supplied name can't be kept outside an outline.** With `qa` for `host`, `<host>db</host>` in a plain scenario's text block becomes `qadb</host>`, and `<~host>` keeps its tilde there.
8. **A table of keywords that lists `* ` under each kind makes every `*` a Given.** With one, `Scenario: / Then a / * b / And c` has the kinds then, given and given.
9. **An outline can run nothing.** If its only table has just a header, it has no cases.
10. **The limit doesn't cover reading.** A 2 MB outline whose step has one row of two million bars took about 590 MB before `choose` refused it, with `max_size: 0`.

## 2027-01-08, at 0c213f1
**No bug was found.** One of README.md's figures for memory is too low, as gap 17 says.

### What was tried
This review looked where the one above didn't. The caller, which isn't committed, was a separate project that added the package with `stet add` and gave it no grants.
- Rule 14, against the package as it was before values could be supplied (f4284ff). On 200,000 generated files, `parse` and `choose` gave the same cases, and the same errors at the same positions. Supplying only names that fill nothing changed no answer either. A JavaScript build agreed on 10,000 of them.
- 200,000 outlines with overlapping columns that no placeholder can name, against a plain search. The same ones were refused, each for a column that it uses.
- 824 calls that pair one long part of a feature, a rule or an outline with 20,000 scenarios, rules, tables or rows, to look for quadratic work. The slowest took 0.22 s.
- The figures for memory, on about 40 shapes of file. Reading took at most 334 bytes for each of the file's, which is near README.md's 300.
- README.md's four examples, 200 tasks that share one expression with different values, faulty tables of keywords, the demo's file cut off at every character, and the demo on a link, a folder, and files that aren't UTF-8.

### More gaps for the owner to decide
None gets an error. They're numbered on from those above, with the worst first, and written in the same way.

11. **An escape's tilde can reach the runner.** `Scenario Outline: S / Given send <~user id="<id>"><~/user> / Examples: / | id | / | 7 |` gives `send <~user id="7"></user>`. It's an easy slip, since the error for `<user id="7">` says to add that tilde, and it stops working once the `7` becomes a placeholder. The tag has to be written with no tilde then, which README.md doesn't say. The tilde also stays in `<~br >`, and in a tag that spans two lines of a text block.
12. **Gap 1 can lose a whole file.** Put `# language: fr / Fonctionnalité: F` in place of the usual first line. Then `Scenario: a / Given x / Scenario: b / Given y` has no cases, and `Background: / Given x / Scénario: b / Soit y` runs `b` without its background. A table of keywords that spells a heading `"Scenario:"` or `"Scenario "` is accepted, and `Scenario: a / * x` then has no cases.
13. **A supplied value hides a misspelled column.** With `prod` for `host`, `Scenario Outline: S / Given call <host> / Examples: / | Host | / | local |` gives `call prod`. Making gap 2 an error wouldn't catch this.
14. **Commenting out a scenario moves its tags to the next.** In `@skip / # Scenario: a / # Given x / Scenario: b / Given y`, `not @skip` leaves out `b`. Two more slips run a test that was meant to be skipped, as in gap 3: `@skip#flaky` is one tag, and in `Scenario: b @skip` the tag is part of the name.
15. **A missing `Examples:` changes the cases.** `Scenario: S / Given buy <item> / | item | / | tea | / | jam |` is one case, with the step `buy <item>`. Under `Scenario Outline` it's refused. If a second table's `Examples:` is commented out, its header becomes a case: `Scenario Outline: S / Given <n> / Examples: / | n | / | 1 | / # Examples: / | n | / | 2 |` gives `1`, `n` and `2`.
16. **A column can go unfilled if its name has both an escape and an angle bracket.** With the header `| x \| y > 1 |`, the step `Given <x \| y > 1>` stays as written. Rule 2's error is only given for the name without its escape.
17. **Long texts can take nearly twice the memory that README.md says.** It says that the default limit allows roughly 100 MB for them. A 73 KB outline, whose one step has a text block of 1,040 lines of 63 letters, took 174 MB for 1,480 rows. That step in a background, with 1,480 plain scenarios, took 96 MB with no values, and 175 MB with one unused value. The most seen was 189 MB.
