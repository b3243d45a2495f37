# gherkin
A Stet package that reads Given/When/Then files, in the format of Cucumber's .feature files, and gives a test runner a flat list of cases. Each case has its background steps, its inherited tags, its placeholders filled from its row of examples, and the line and column of every step.

Add it to your project with `stet add PATH/TO/THIS/FOLDER local/gherkin`.

```stet
import local/gherkin

const text = """
  @shop
  Feature: Basket
    Background:
      Given an empty basket

    Scenario Outline: Buying <item>
      When I add <item>
      And I check out

      Examples:
        | item |
        | tea  |
        | jam  |
  """

fn main() -> u8 {
  cases = gherkin.parse(text) catch error {
    Console.print("basket.feature:{error}")  // As in "basket.feature:7:16: <itme> has no column…".
    return 1
  }

  for case in cases {
    if case.has_tag("@skip") { continue }
    Console.print(case.name)
    for step in case.steps {
      Console.print("  line {step.position.line}: {step.kind.name} {step.text}")
    }
  }

  0
}
```
```
Buying tea
  line 4: given an empty basket
  line 7: when I add tea
  line 8: when I check out
Buying jam
  line 4: given an empty basket
  line 7: when I add jam
  line 8: when I check out
```

demo/main.stet also reads files, and prints tables and text blocks:

    stet build demo/main.stet -o tmp/demo
    tmp/demo demo/basket.feature

## What you get
`parse(text)` returns all of a file's cases, or fails with one `Error`, which has a `position` and a `problem`. It reads no files and needs no grants.

| Type | Fields |
|-|-|
| `Case` | `feature`, `rule`, `name`, `description`, `position`, `example`, `tags` and `steps` |
| `Step` | `kind`, `keyword`, `text`, `position`, `is_background` and `attachment` |
| `Kind` | `:given`, `:when`, `:then`, or `:unspecified` for a `*` with no kind to continue |
| `Attachment` | `:data_table(rows)`, each with `cells` and a `position`, or `:text_block(block)`, with `text`, `media_type` and a `position` |
| `Example` | The outline's row: `table_name`, `values` by column, and `position` |
| `Tag` | `name`, with its @, and `position` |
| `Position` | `line` and `column`, both from 1. Columns count Unicode characters |

Every case owns a copy of its steps, so time and memory grow with the expanded cases, and not just with the file. An outline with 500,000 rows and four steps takes about 2 seconds and 800 MB. There's no limit, so a small file with a long background and many rows can ask for a great deal.

## The files
- A file has one `Feature:`, with an optional `Background:`, then its scenarios, and then any number of `Rule:`s, each with its own background and scenarios. Free text may follow a heading.
- A step begins with `Given`, `When` or `Then`, or with `And`, `But` or `*`, which continue the step before. It may have one table or one text block below it.
- `@tags` go on the lines above a feature, a rule, a scenario or its examples. A line that begins with `#` is a comment.
- In a table's cell, `\|` is a bar, `\\` a backslash and `\n` a line break.
- A text block is fenced by three double quotes or three backticks, and its lines lose the opening fence's indent. To put the fence inside it, write a backslash before each of its characters.
- A scenario with one or more `Examples:` tables is an outline. Each `<column>` in its name, steps, tables and text blocks is filled from the row. For angle brackets that should stay, write `<~b>`, which gives `<b>`.

## Languages
A file can name its language at its top, as in `# language: fr`. The built-in tables are en, fr, de, es, pt, ru, ja and zh-CN. You can choose the language of files that name none, or bring a table of your own:

```stet
import local/gherkin
import local/gherkin/languages

const pirate = gherkin.Language {
  ..languages.english,
  code: "pirate",
  feature: ["Ahoy"],
  given: ["Gangway! "],  // End a step's keyword with a space if one has to follow it.
}

expect gherkin.parse("Funktion:\nSzenario:", languages.german).size == 1
expect gherkin.parse("# language: pirate\nAhoy:", others: languages.built_in + [pirate]) == []
```

## What's proved
The package first reads the text into scenarios, steps, rows and placeholders, and then expands those into cases. For whatever was read, it's proved that:
- There's exactly one case for each row of examples and for each plain scenario, in order.
- Each placeholder is replaced by the cell in its column and that case's row, unchanged. So a value is never substituted again.
- A step that begins with And has the kind of the step before it, even if that's in a background.
- A case has the feature's background, the rule's, and then its own steps, with their positions, tables and text blocks. It has the tags of its feature, rule, scenario and examples, and no others.
- No case is made while one of its placeholders has no column. Expansion only fails at such a placeholder, with its name and position, or at an And that would be a case's first step.

It's also proved that `parse` ends on any text, and doesn't panic unless a column's number overflows 64 bits. That doesn't cover running out of memory.

## What's only tested
Reading the text is only tested: keywords, tags, cells, text blocks, what counts as a placeholder, the line and column of each, and the errors for a malformed file. So is refusing an unknown placeholder when its table has no rows. The tests use examples, generated files whose cases a separate model works out, jumbled text and large files. The keyword tables haven't been compared with Cucumber's own.
