# gherkin
A Stet package that reads Given/When/Then files, and expands them into a flat list of cases for a test runner. SPEC.md describes it, and NOTES.md lists its rules.
