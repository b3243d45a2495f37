# Notes

## Open questions about the spec
- **Which dialect is meant?** SPEC.md names none. The package reads Gherkin, the format of Cucumber's .feature files, and is stricter where Gherkin would silently lose a test or a value.
- **What kind is an And with no step before it?** The last background step counts as the step before a scenario's first. If there is none, it's an error.
- **What is a placeholder?** Any `<name>` on one line of an outline, where the name has no angle brackets and no space at either end. So `a < b` is plain text, but the HTML tag `<b>` needs a column. SPEC.md gives no way to write such a tag, so `<~b>` stands for `<b>`. A backslash would have changed the meaning of `C:\<folder>`.
- **What does an outline with no rows yield?** A table with only its header yields no cases. An outline with no table at all is an error, since it would never run and nobody would notice.

## Rules that must always hold
1. An outline gives me exactly one case for each example row, in the order that I wrote them, and every other scenario gives me exactly one.
2. A value from an example row reaches my step as I wrote it. It's never substituted again, even if it looks like a placeholder.
3. A step that begins with And has the kind of the step before it.
4. A placeholder with no matching column is an error at that placeholder's own line and column.
5. A case has the background steps above it and then its own, in order, each with its table or text block and the line that I wrote it on. It has no step of another scenario.
6. A case has the tags of everything that encloses it, and no others.
7. No file crashes or hangs my test runner. It gets either all of the cases, or an error that says where to look.
