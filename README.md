# gherkin
This Stet package reads Given/When/Then files, in the format of Cucumber's .feature files, and gives a test runner a flat list of cases. Each case has its background steps, its inherited tags, its placeholders filled from its row of examples, and the line and column of every step. The package doesn't run the steps, reads no files itself and needs no grants.

## Getting started
Add it to your project with `stet add PATH/TO/THIS/FOLDER local/gherkin`. It imports unicode and extra/multi_search, which come with Stet. Then save this as your src/main.stet, and run `stet run src/main.stet`:

```stet
import local/gherkin

const text = """
  @shop
  Feature: Basket
    Background:
      Given an empty basket

    Scenario Outline: Buying <item>
      When I add <item>
      And I check out

      Examples:
        | item |
        | tea  |
        | jam  |
  """

fn main() -> u8 {
  cases = gherkin.parse(text) catch error {
    Console.print("basket.feature:{error}")  // As in "basket.feature:7:16: <itme> has no column…".
    return 1
  }

  for case in cases {
    if case.has_tag("@skip") { continue }
    Console.print(case.name)
    for step in case.steps {
      Console.print("  line {step.position.line}: {step.kind.name} {step.text}")
    }
  }

  0
}
```
```
Buying tea
  line 4: given an empty basket
  line 7: when I add tea
  line 8: when I check out
Buying jam
  line 4: given an empty basket
  line 7: when I add jam
  line 8: when I check out
```

To list the cases of a file on disk, run the demo from this folder:

    stet run demo/main.stet -- demo/basket.feature

## What a file may hold
- A file has one `Feature:`, with an optional `Background:`, then its scenarios, and then any number of `Rule:`s, each with its own background and scenarios.
- A step begins with `Given`, `When` or `Then`, or with `And`, `But` or `*`, which continue the step before. It may have one table or one text block below it.
- In a table's cell, `\|` is a bar, `\\` a backslash and `\n` a line break.
- A text block is fenced by three double quotes or three backticks, and its lines lose the opening fence's indent. To put the fence inside it, write a backslash before each of its characters.
- `@tags` go on the lines above a feature, a rule, a scenario or its examples, with spaces between them. A tag may have a comma inside it, but one that ends with `,`, `，` or `、` is an error at its `@`.
- A line that begins with `#` is a comment.

### Outlines
A scenario with one or more `Examples:` tables is an outline, and gives a case for each row. Each `<column>` in its name, steps, tables, text blocks and their media types is filled from the row.

To keep an angle bracket there, put a tilde after it. Every `<~` gives `<`, so `<~user id="<id>">` gives `<user id="7">`, and `<~~` gives `<~`. Backgrounds, plain scenarios, descriptions, the cells of examples and supplied values keep their tildes.

A column can't fill a placeholder if its name has an angle bracket or begins with `~`. With a column `age > 18`, writing `<age > 18>` is an error at that table's header, whether or not you copy the header's escapes. Such a column is allowed if the outline doesn't use it.

### Free text
A mistyped keyword can't be told from a description, so free text below the heading of a scenario, a background or examples is an error. If your files have such descriptions, call `parse(text, allow_descriptions: true)`. Free text directly below those headings is then accepted, and a scenario's becomes its cases' `description`.

A feature or a rule may always have free text, down to the next heading, and it isn't kept. No line of it may begin with Given, When or Then in the file's language, as "When I shop, I want…" does, or a Chinese line that begins with 当前. A line that begins with `@`, `|`, a fence, or a heading's keyword and a colon is read as tags, a row, a text block or a heading, and is refused if it isn't a good one. Reword such a line, or put it in a comment or a text block.

## What you get
`parse(text)` returns all of a file's cases, or fails with one `Error`, which has a `position` and a `problem`.

| Type | Fields |
|-|-|
| `Case` | `feature`, `rule`, `name`, `description`, `position`, `example`, `tags` and `steps` |
| `Step` | `kind`, `keyword`, `text`, `position`, `is_background` and `attachment` |
| `Kind` | `:given`, `:when`, `:then`, or `:unspecified` for a `*` with no kind to continue |
| `Attachment` | `:data_table(rows)`, each with `cells` and a `position`, or `:text_block(block)`, with `text`, `media_type` and a `position` |
| `Example` | The outline's row: `table_name`, `values` by column, and `position` |
| `Tag` | `name`, with its @, and `position` |
| `Position` | `line` and `column`, both from 1. Columns count Unicode characters |

## Choosing cases
`choose(text, tags, lines)` gives just the cases that meet both a tag expression and a list of lines. You can leave out either, and it takes the same options as `parse`. To try it, put this in place of the `main` above:

```stet
fn main() {
  tags = gherkin.TagExpression("@shop and not @slow")
  choice = gherkin.choose(text, tags, [13])
  for tag in choice.unknown_tags { Console.print("warning: no case has the tag {tag}") }
  for case in choice.cases { Console.print("running {case.name}") }
  Console.print("{choice.cases.size} run, {choice.left_out} left out")
}
```
```
warning: no case has the tag @slow
running Buying jam
1 run, 1 left out
```

`unknown_tags` has the expression's tags that no case of the file has, chosen or not, once each and in the expression's order. With several files, warn of those that every file reports. Choosing nothing isn't an error, but a mistake in the file is, even in a case that's left out.

### Tag expressions
`TagExpression(text)` checks an expression, which you can then use on any number of files. Its `tags` are those that it names, and `matches(case)` says whether one case meets it.
- It's made of tags, `not`, `and`, `or` and round brackets, to any depth. `not` binds tightest, then `and`, then `or`. Whitespace separates words, and brackets need none. A blank expression chooses every case.
- A tag is `@` and then one or more characters, which may include commas but no second `@`. In it, `\(`, `\)` and `\\` stand for those characters, and no other backslash is allowed. It's true if the case has exactly that tag, inherited or its own.
- Any other word, such as `smoke` or `AND`, is an error. An `ExpressionError` has a `problem` and a `column`, counted as in a file. That's the column of the first word or bracket that can't be there, or one past the last character if the expression ends too soon.

### Lines
A case meets the list if any of its lines chooses that case. Order and repeats don't matter, and an empty list chooses every case.
- A row of examples, other than the header, chooses its own case.
- Any other line, even a blank one, belongs to the nearest heading at or above it, and chooses every case of that feature, rule, scenario or examples. A feature's cases include its rules'.
- But the lines from a heading's first tag down to that heading are its own, a background's lines are its feature's or rule's, and lines above the feature are the feature's.
- A final line break begins no new line. A line past the last is an error, `:no_such_line`, at that line and column 1. A line below 1 is the same error, at 1:1. Of several, the lowest is reported.

## Supplying values
To run the same files against staging and production, give `parse` or `choose` the `values` that differ:

```stet
import local/gherkin

fn main() {
  text = "Feature: Shop\nScenario: Browsing\nGiven I open <env.host>/shop"
  var values = Map<Text, Text>()
  values["env.host"] = "staging.example"
  for case in gherkin.parse(text, values: values) { Console.print(case.steps[0].text) }
}
```
```
I open staging.example/shop
```

- A value fills the same texts that a row does, and fills them in backgrounds and plain scenarios too. Tags, descriptions and the names of features, rules and examples are never filled.
- In an outline, such a placeholder needs no column. If a table does have that column, its cells are used instead, except in the backgrounds. `Example.values` has just the row's own values.
- Names are matched exactly, including case. One that the file doesn't use, or that no placeholder can have, fills nothing and isn't an error.
- A value may be any text, even empty or of several lines, and isn't trimmed.

## Languages
A file can name its language at its top, as in `# language: fr`. The built-in tables are en, fr, de, es, pt, ru, ja and zh-CN. You can choose the language of files that name none, or bring a table of your own:

```stet
import local/gherkin
import local/gherkin/languages

const pirate = gherkin.Language {
  ..languages.english,
  code: "pirate",
  feature: ["Ahoy"],
  given: ["Gangway! "],  // End a step's keyword with a space if one has to follow it.
}

expect gherkin.parse("Funktion:\nSzenario:", languages.german).size == 1
expect gherkin.parse("# language: pirate\nAhoy:", others: languages.built_in + [pirate]) == []
```

A `*` works the same in every language, whatever kinds of step your table lists it under, with or without its space. Whitespace around a heading's keyword and colons at its end, wide or not, are ignored in a table, though a heading in a file still needs its colon. A keyword that has nothing else matches no line, and a `Keyword` can't be blank.

## The limit on size
Every case owns a copy of its steps, so a small file could ask for gigabytes. The total size of the cases is therefore limited to 100,000,000, or to any limit from 0 up that you give, as in `parse(text, max_size: 1_000_000)`. With `choose`, only the chosen cases count. A case's size is the sum of these:
- It has 1 for each UTF-8 byte of each text that it holds, once filled. Those are the feature's, the rule's and its own name, its description, its tags, its example's table name, column names and values, and its steps' keywords, texts, cells, blocks and media types.
- It has 100 for itself, and 100 for each of its tags, example values, steps, table rows and table cells, including the backgrounds'.
- It has 100 for each time that a placeholder is filled in it, from its row or with a supplied value, including in the backgrounds.

The cases are added up in order, and a total equal to the limit is fine. The first case that takes it over is an error, `:too_large`, at its row of examples, or else at its heading. No case is built before that's decided, so refusing takes time and memory in proportion to the file's length alone, besides the time to choose.

At the default limit, cases take roughly 200 MB if they're mostly short steps, and a million empty ones take about 550 MB. Long texts take nearly twice their size, so a 66 kB text block in 1,480 cases takes about 175 MB. Each of those needs about a second or less.

The limit doesn't cover reading the file, which takes up to about 300 bytes for each of its own, and up to nearly twice that with `choose`. Nor does it cover looking up very long names of placeholders for each case. So limit the length of a stranger's file too.

## Slips that get no error
The package doesn't guess what a writer meant, so these can lose a test or run the wrong one.

**Lines can be taken for free text.**
- Directly below a feature or a rule, a scenario or a background with a mistyped heading, such as `Scenaro: a`, is lost if none of its steps begins with a correct Given, When or Then. So are such steps with no heading at all. A tag above that heading, or a correct `Examples:` below it, does get an error.
- A mistyped `Rule:` there is lost, and what's below it goes to the feature or rule above.
- Scenarios in another language than the file's can be lost as the feature's free text, even all of them.
- If you allow descriptions, a scenario written with `given`, `when` and `then` has none of those steps, and a header that lacks its first bar costs a row.

**A tag can be missed.**
- Punctuation is part of a tag, so `@skip#flaky` isn't `@skip`.
- A tag on a heading's line, as in `Scenario: a @skip`, is part of its name.
- The tags of a scenario that's commented out go to the next one.
- A wide `＠`, or an invisible character before the `@`, makes the line free text.

**A table can be misread.**
- Without its `Examples:`, a table is read as a step's, or as more rows of the table above.
- Text that begins with `#` after a row's last bar is a comment, so `| red | #f00` has one cell, and `| red | #f00 |` has two.

**A placeholder can stay, or get the wrong value.**
- A name can't have a space at either end, so `<count >` is plain text.
- Outside an outline, a name that you didn't supply stays as written, even if it's misspelled.
- An XML tag with a supplied name is filled too. If you supply `host`, then `<host>db</host>` loses its opening tag, so a name such as `env.host` is safer.
- The cells of examples aren't filled, and a supplied `host` hides a column misspelled `Host`.
- A column's name isn't sought across a cell's edge, so `| <a|b> |` is two cells even if there's a column `a\|b`.

## What's proved
These rules are proved for any text, table of keywords, supplied values and choice. They take as given how each line and text block is read, which is only tested.

If `parse` accepts a file, all of this holds:
- There's exactly one case for each row of examples and each plain scenario, from top to bottom. No heading, step, tag or row is skipped or moved, unless it's in a comment, a text block or the free text of a feature or a rule.
- Outside a text block, that free text never swallows a heading, a Given, a When or a Then. No other line is taken for a description unless you allow it.
- A case has the feature's background, the rule's, and then its own steps, each with its line and its table or text block. It has its scenario's description, and the tags of its feature, rule, scenario and examples, and no others.
- A step that begins with And or `*` has the kind of the step before it, if there is one, even in a background.
- Every placeholder of an outline has a value in each of its tables, even one with no rows. It gets its row's cell, or else the supplied value, and `Example.values` has the row's cells in the order of the columns. Elsewhere, a placeholder is filled just if you supplied its name.
- A value goes in unchanged, so it's never substituted again.
- The cases' total size isn't over your limit, and any higher limit gives the same cases.
- Supplied values change only the texts that they fill, and never a tag, a kind, a line or a column. Supplying more names or other values can only make the file too large.

If a file is found to be well formed, `parse` refuses it for just three things:
- A placeholder in an outline has no value. The error has its name and position.
- An And or a But would be a case's first step. The error is at that step.
- The file is too large. If it has neither mistake above, it really is over the limit, and the error is at the first case that takes it over.

If `choose` accepts a file, all of this holds:
- There's exactly one case for each plain scenario and each row that meets both the expression and the list, from top to bottom. Operators and lines mean what "Choosing cases" says, given where each heading and its first tag were read to be. Operators mean the same in `matches`.
- Each case equals one that `parse` gives, if that accepts the file too. `left_out` counts the others, and `unknown_tags` has just the tags that no case has.
- `parse` could refuse the file only for its size, and every chosen line is among those that were counted.
- The chosen cases aren't over your limit, and any higher limit gives the same choice. Other values, if they're accepted, change only the texts that they fill.

`choose` refuses a file only for a mistake that `parse` would refuse, for the lowest chosen line that the file doesn't have, or at the first chosen case that goes over the limit.

Checking an expression, `matches`, `parse` and `choose` always end. They never panic, unless a column's number in a file overflows 64 bits or memory runs out.

The claims are in gherkin.stet and proved.stet, and src/parse_rules.stet and src/choice_rules.stet lead to the rules of each stage. `stet prove` checks them.

## What's only tested
`stet test --scripts` runs the tests.
- **Reading a line or a text block** is tested with examples, generated files that a separate model works out, every short run of brackets and escapes, and jumbled text. That covers trimming, keywords, tags, cells, escapes, tildes, what counts as a placeholder, keeping other text as written, the positions of tags, blocks and a step's rows, and every column's number. The claims call the same functions for these as the code does.
- **Which files are well formed** is tested, with each error's problem and position, including a column that no placeholder can name. Nothing proves that a good file is never taken for a malformed one. A separate model judges every order of up to five lines, as far as its first mistake.
- **Splitting a tag expression into words, and refusing a malformed one,** are tested against a separate model, on every list of up to nine words as far as its first mistake. The order of its tags is tested by example.
- **Languages** are tested for which table a file gets, what's ignored in a heading's keyword, and every built-in keyword. Those haven't been compared with Cucumber's own.
- **Counting a file's lines, the errors' messages, `has_tag` and speed** on large files are tested too. The figures for memory were measured by hand.
