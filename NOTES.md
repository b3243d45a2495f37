# Notes

## Rules that must always hold
If I choose cases, the rules that speak of all of a file's cases speak of the chosen ones. An outline's own text is what its rows fill: its name, and its steps with their tables, text blocks and media types.

1. An outline gives me exactly one case for each example row, in the order that I wrote them, and every other scenario gives me exactly one.
2. If I copy a column's name into brackets in its outline's own text, I get the row's cell or an error, and the name never silently stays as written. The cell wins over a value that I supply for that name, even if it's empty.
3. A cell or a supplied value reaches my step as I wrote it. It's never substituted again, even if it looks like a placeholder.
4. In an outline, a placeholder with no matching column and no supplied value is an error at that placeholder's own line and column.
5. In an outline's own text, a tilde that I put directly after a `<` never reaches my runner.
6. A step that begins with And has the kind of the step before it. With any table of keywords, so has a `*`, if there is a step before it.
7. A case has the background steps above it and then its own, in order, each with its table or text block and the line that I wrote it on. It has no step of another scenario.
8. A case has the tags of everything that encloses it, and no others.
9. A value that I supply never changes a case's tags, a step's kind, or any line or column.
10. Unless I switch descriptions on, no line that I write in a scenario, a background or examples is silently taken for one.
11. No file, tag expression or list of lines, however long or deep, crashes or hangs my test runner. It gets all of the cases or an error that says where to look, and never just some of them.
12. What I get is never over my limit, and a file is refused for its size only if it's really over. Raising the limit never changes the cases of a file that was accepted.
13. I get exactly the cases that meet my choice, once each, in the file's order, and each is just as it would be without choosing. Choosing never hides a mistake in a file.
14. No time goes into cases that don't exist or are left out. Refusing a file for its size takes time and memory in proportion to its length plus my limit. The time to choose may also grow with the file's length times the expression's, and with the list's length.

## Other rules
- The package is stricter than Gherkin, Cucumber's format, where that would silently lose a test or a value.
- A placeholder is any `<name>` on one line, where the name has no angle brackets, no `~` at its start and no space at either end. So in an outline, the HTML tag `<b>` needs a value or a tilde. `<>` is plain text, even if a column has no name.
- A column whose name has a line break can only be named in a step's table, as in `<a\nb>`. Its name in brackets across two lines of a text block is an error at its table's header.
- A column that nothing uses is allowed, whatever its name, and two with one name aren't.
- A table of examples with only its header yields no cases. An outline with no table at all is an error.
- A scenario with no steps is still a case, and has its background steps.
- A file with only comments and blank lines has no cases, and isn't an error, even if one of its lines is chosen. An empty file has no lines, so choosing its line 1 is an error.
- Keywords and columns' names are matched exactly, including case. A language's code may be in either case, and a comment with several words after `language:` is only a comment.
- If two tables have the code that a file names, the caller's `language` wins, and then the first of `others`. A keyword with two roles in one table has the first, except for a step's `*`. A longer keyword that begins with `*`, such as `* Given `, is an ordinary one.
- A heading's colon may have a space before it, or be the wide colon of Chinese and Japanese.
- A line ends with LF, CR LF or CR, and a byte order mark is ignored.
- A comment may follow tags, a table's row or a closing fence. Anywhere else within a line, `#` is plain text. A row ends at its last bar, so a comment after it can't have one.
- Every `@` on a line of tags begins a tag. A tag above anything that can't have one is an error.
- It's an error if a row isn't as wide as its table's first, or has other text after its last bar, or if other text follows a closing fence.
- Only a scenario's description is kept. Free text below a step or a row is an error even if descriptions are allowed.
- If a file has several mistakes, one is reported, and it may not be the earliest. Being over the limit on size is one of them.
- Whitespace in a tag expression is any that Unicode has, as in a file, and `#` begins no comment there.
