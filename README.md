# gherkin
A Stet package that reads Given/When/Then files, in the format of Cucumber's .feature files, and gives a test runner a flat list of cases. Each case has its background steps, its inherited tags, its placeholders filled from its row of examples, and the line and column of every step. A runner can take them all, or choose some by tags and by line, and can supply values of its own, such as a host.

Add it to your project with `stet add PATH/TO/THIS/FOLDER local/gherkin`. It imports unicode and extra/multi_search, which come with Stet.

```stet
import local/gherkin

const text = """
  @shop
  Feature: Basket
    Background:
      Given an empty basket

    Scenario Outline: Buying <item>
      When I add <item>
      And I check out

      Examples:
        | item |
        | tea  |
        | jam  |
  """

fn main() -> u8 {
  cases = gherkin.parse(text) catch error {
    Console.print("basket.feature:{error}")  // As in "basket.feature:7:16: <itme> has no column…".
    return 1
  }

  for case in cases {
    if case.has_tag("@skip") { continue }
    Console.print(case.name)
    for step in case.steps {
      Console.print("  line {step.position.line}: {step.kind.name} {step.text}")
    }
  }

  0
}
```
```
Buying tea
  line 4: given an empty basket
  line 7: when I add tea
  line 8: when I check out
Buying jam
  line 4: given an empty basket
  line 7: when I add jam
  line 8: when I check out
```

demo/main.stet also reads files, and prints tables and text blocks:

    stet build demo/main.stet -o tmp/demo
    tmp/demo demo/basket.feature

## What you get
`parse(text)` returns all of a file's cases, or fails with one `Error`, which has a `position` and a `problem`. It reads no files and needs no grants.

| Type | Fields |
|-|-|
| `Case` | `feature`, `rule`, `name`, `description`, `position`, `example`, `tags` and `steps` |
| `Step` | `kind`, `keyword`, `text`, `position`, `is_background` and `attachment` |
| `Kind` | `:given`, `:when`, `:then`, or `:unspecified` for a `*` with no kind to continue |
| `Attachment` | `:data_table(rows)`, each with `cells` and a `position`, or `:text_block(block)`, with `text`, `media_type` and a `position` |
| `Example` | The outline's row: `table_name`, `values` by column, and `position` |
| `Tag` | `name`, with its @, and `position` |
| `Position` | `line` and `column`, both from 1. Columns count Unicode characters |

## Choosing cases
`choose(text, tags, lines)` gives just the cases that meet a tag expression and a list of lines. You can leave out either or both, and it takes the same options as `parse`. This runner uses the `text` above:

```stet
// Run it as: runner "@shop and not @slow" 13
fn main() -> u8 {
  args = Env.args()
  tags = gherkin.TagExpression(args.first() else "") catch error {
    Console.print("in the tags, at {error}")  // As in "in the tags, at column 4: …".
    return 2
  }

  var lines = List<Int>()
  for index in 1..args.size {
    line = args[index].to_int() else {
      Console.print("{args[index]} isn't a line's number")
      return 2
    }

    lines.push(line)
  }

  choice = gherkin.choose(text, tags, lines) catch error {
    Console.print("basket.feature:{error}")
    return 1
  }

  for tag in choice.unknown_tags { Console.print("warning: no case has the tag {tag}") }
  for case in choice.cases { Console.print("running {case.name}") }
  Console.print("{choice.cases.size} run, {choice.left_out} left out")
  0
}
```
```
warning: no case has the tag @slow
running Buying jam
1 run, 1 left out
```

| Type | Fields |
|-|-|
| `Choice` | `cases`, in the file's order, `left_out`, which counts the others, and `unknown_tags` |
| `TagExpression` | `tags`, which are those that it names. `matches(case)` says whether one case meets it |
| `ExpressionError` | `column` and `problem` |

`unknown_tags` has the expression's tags that no case of the file has, chosen or not, once each and in the expression's order. With several files, warn of those that every file reports. Choosing nothing isn't an error, but a mistake in the file is, even in a case that's left out.

Cases that are left out are never built. The time to choose them grows at most with the file's length times the expression's, plus the list's length.

### Tag expressions
`TagExpression(text)` checks an expression without a file, and you can then use it on any number of them.
- It's made of tags, `not`, `and`, `or` and round brackets, to any depth. `not` binds tightest, then `and`, then `or`. Whitespace separates words, and brackets need none. A blank expression chooses every case.
- A tag is `@` and then one or more characters, with no second `@`. In it, `\(`, `\)` and `\\` stand for those characters, as in `@issue\(7\)`, and no other backslash is allowed. It's true if the case has exactly that tag, inherited or its own.
- Any other word, such as `smoke` or `AND`, is an error. An error's column is that of the first word or bracket that can't be there, or one past the last character if the expression ends too soon. Columns count Unicode characters from 1.

### Lines
A case meets the list if any of its lines chooses that case. Order and repeats don't matter, and an empty list chooses every case.
- A row of examples, other than the header, chooses its own case.
- Any other line, even a blank one, belongs to the nearest heading at or above it, and chooses every case of that feature, rule, scenario, outline or examples. A feature's cases include its rules'.
- But the lines from a heading's first tag down to that heading are its own, a background's lines are its feature's or rule's, and lines above the feature are the feature's.
- Lines count from 1, and a final line break begins no new line. A line past the last is an error, `:no_such_line`, at that line and column 1. A line below 1 is the same error, at 1:1. Of several, the lowest is reported.

## Supplying values
To run the same files against staging and production, give `parse` or `choose` the `values` that differ:

```stet
import local/gherkin

const text = """
  Feature: Shop
    Background:
      Given I open <env.host>/shop

    Scenario Outline: Buying <item>
      When <env.account> buys <item>

      Examples:
        | item |
        | tea  |
  """

fn main() {
  var values = Map<Text, Text>()
  values["env.host"] = "staging.example"
  values["env.account"] = "ann"

  for case in gherkin.parse(text, values: values) {
    for step in case.steps { Console.print(step.text) }
  }
}
```
```
I open staging.example/shop
ann buys tea
```

**An XML tag with a supplied name is filled too.** If you supply `host`, then `<host>db</host>` in a plain scenario's text block loses its opening tag, with no error. So a name such as `env.host` is safer.

- A value fills its placeholder in a case's name, a step's text, a step's table, a text block and its media type, in backgrounds, plain scenarios and outlines. Tags, descriptions and the names of features, rules and examples aren't filled.
- In an outline, such a placeholder needs no column. If a table does have that column, its rows' cells are used instead, except in the backgrounds. `Example.values` has just the row's own values, as they were written.
- Outside an outline, all other angle brackets stay as written, even `<~host>`, so a misspelled name gets no error there. In an outline, `<~host>` gives `<host>`.
- Names are matched exactly, including case. One that the file doesn't use is fine, and so is one that no placeholder can have, such as `~a`, which fills nothing.
- A value may be any text, even empty or of several lines. It isn't trimmed or substituted again, and it counts toward the limit on size each time that it's filled in.

## The limit on size
Every case owns a copy of its steps, so a small file with a long background or many rows could ask for gigabytes. `parse` therefore limits the total size of a file's cases. The default is 100,000,000, and you can choose any limit from 0 up, as in `parse(text, max_size: 1_000_000)`. With `choose`, only the chosen cases count. A case's size is:
- 1 for each UTF-8 byte of each text that it holds, once filled. Those are the feature's, the rule's and its own name, its description, its tags, its example's table name, column names and values, and its steps' keywords, texts, cells, blocks and media types.
- 100 for itself, and 100 for each of its tags, example values, steps, table rows and table cells, including the backgrounds'.
- 100 each time that a placeholder is filled in it, from its row or with a supplied value, including in the backgrounds.

The cases are added up in order, and a total equal to the limit is fine. The first case that takes it over is an error, `:too_large`, at its row of examples, or at its heading if it has no row. No case is built before that's decided, so refusing takes time and memory in proportion to the file's length alone, besides the time to choose.

The default allows roughly 200 MB for cases that are mostly short steps, 100 MB for long texts, and about 550 MB for a million empty cases. Each takes about half a second or less, or up to a second if you supply values. The limit doesn't cover reading the file, which takes up to about 300 bytes for each of its own, or looking up very long names of placeholders for each case. `choose` also copies what it has read of the chosen scenarios, which can nearly double the memory for reading. So limit the length of a stranger's file too.

## The files
- A file has one `Feature:`, with an optional `Background:`, then its scenarios, and then any number of `Rule:`s, each with its own background and scenarios.
- A step begins with `Given`, `When` or `Then`, or with `And`, `But` or `*`, which continue the step before. It may have one table or one text block below it.
- `@tags` go on the lines above a feature, a rule, a scenario or its examples. A line that begins with `#` is a comment.
- In a table's cell, `\|` is a bar, `\\` a backslash and `\n` a line break.
- Text that begins with `#` after a row's last bar is a comment. So `| red | #f00` has one cell, and `| red | #f00 |` has two.
- A text block is fenced by three double quotes or three backticks, and its lines lose the opening fence's indent. To put the fence inside it, write a backslash before each of its characters.
- A scenario with one or more `Examples:` tables is an outline. Each `<column>` in its name, steps, tables and text blocks is filled from the row.
- For an angle bracket that should stay there, put a tilde after it. Every `<~` gives `<`, whatever follows it. So `<~b>` gives `<b>`, `<~user id="<id>">` gives `<user id="7">`, and `<~~` gives `<~`. Backgrounds, plain scenarios, descriptions, the cells of examples and supplied values keep their tildes.
- A column can't fill a placeholder if its name has an angle bracket or begins with `~`. So if there's a column `age > 18`, writing `<age > 18>` is an error at that table's header, and so is `<~price>` if there's a column `~price`. That's so whether you write the name with the header's escapes, as in `<x \| y > 1>`, or without them. Such a column is allowed if the outline doesn't use it. A column's name isn't sought across a cell's edge, so `| <a|b> |` is two cells even if there's a column `a\|b`.

## Slips in tags
Separate tags with spaces. A tag that ends with a comma (`,`, `，` or `、`), as in `@skip, @slow`, is an error, `:comma_after_tag`, at its `@`. A comma inside a tag is fine, and in a tag expression a comma is just part of the tag.

No other slip is guessed at, so these can run or skip the wrong test:
- Other punctuation is part of a tag, so `@skip#flaky` isn't `@skip`.
- A tag on a heading's line, as in `Scenario: a @skip`, is part of its name.
- The tags of a scenario that's commented out go to the next one.
- A wide `＠`, or an invisible character before the `@`, makes the line free text.

## Free text
A mistyped keyword can't be told from a description. So free text below the heading of a scenario, an outline, a background or examples is an error, `:unexpected_text`. Mend the keyword, or make the line a comment.

If your files have such descriptions, call `parse(text, allow_descriptions: true)`. Free text directly below those headings is then accepted, and a scenario's is its cases' `description`. The price is that a slip there gets no error: a scenario written with `given`, `when` and `then` is a case with none of those steps, and a header that lacks its first bar costs a row.

A feature or a rule may have free text either way, down to the next heading. It isn't kept.
- **Slips that get no error there.** A scenario or a background with a mistyped heading, such as `Scenaro: a` or `Scenario a`, is lost with its steps, tables and text blocks, if none of its steps begins with a correct Given, When or Then. That's so if they begin with And, But or `*`, if they're mistyped too, or if there are none. Such steps with no heading at all are lost too. A mistyped `Rule:` there is lost, and what's below it goes to the feature or rule above. A tag above the mistyped heading, or a correct `Examples:` below it, does get an error.
- **Prose that's refused there.** No line may begin with Given, When or Then in the file's language, as "When I shop, I want…" does, or a Chinese line that begins with 当前. A line that begins with `@`, `|`, a fence, or a heading's keyword and a colon is read as tags, a row, a text block or a heading, and is refused if it isn't a good one, as with "@ann wrote this". Reword such a line, or put it in a comment or a text block.

## Languages
A file can name its language at its top, as in `# language: fr`. The built-in tables are en, fr, de, es, pt, ru, ja and zh-CN. You can choose the language of files that name none, or bring a table of your own:

```stet
import local/gherkin
import local/gherkin/languages

const pirate = gherkin.Language {
  ..languages.english,
  code: "pirate",
  feature: ["Ahoy"],
  given: ["Gangway! "],  // End a step's keyword with a space if one has to follow it.
}

expect gherkin.parse("Funktion:\nSzenario:", languages.german).size == 1
expect gherkin.parse("# language: pirate\nAhoy:", others: languages.built_in + [pirate]) == []
```

- A `*` works the same in every language, whatever kinds of step your table lists it under, with or without its space.
- Whitespace around a heading's keyword and colons at its end, wide or not, are ignored, so `"Scenario:"` and `"Scenario "` both mean `"Scenario"`. A keyword that has nothing else, such as `":"`, matches no line, and a `Keyword` can't be blank. A heading in a file still needs its colon.

## What's proved
These rules are proved for any text, any table of keywords and any supplied values. They share one gap: reading what's within a line or a text block is only tested. That includes recognizing keywords, finding placeholders and their positions, and keeping the rest of the text as it was written.

If `parse` accepts a file:
- There's exactly one case for each row of examples and for each plain scenario in the text, from top to bottom. A scenario with a mistyped heading doesn't count, and can be lost as "Free text" says.
- No heading, step, tag or row is skipped or moved, unless it's in a comment, a text block or the description of a feature or a rule. Outside a text block, such a description never swallows a heading, a Given, a When or a Then.
- No line of a scenario, an outline, a background or examples is taken for a description, unless you allow descriptions.
- A case has the feature's background, the rule's, and then its own steps, each with its line and the table or text block below it. It has its scenario's description. It has the tags of its feature, rule, scenario and examples, and no others.
- In an outline, each placeholder gets its row's cell, or the supplied value if the table has no such column. `Example.values` has that row's cells, in the order of the columns.
- In a background or a plain scenario, a placeholder is filled only if you supplied its name, and then it gets that value.
- A cell or a supplied value goes in unchanged, so it's never substituted again.
- A step that begins with And has the kind of the step before it, even if that's in a background. So has a step whose keyword is `*`, if there's one before it, whatever kinds your table lists `*` under.
- Every placeholder of an outline has a supplied value, or a column in each of the outline's tables, even in one that has no rows.
- The cases' total size isn't over your limit, and any higher limit gives the same cases.
- Supplied values change only the cases' names and the texts of their steps, cells, blocks and media types. They never change a case's tags, a step's kind, or any of their lines and columns.
- If you then supply more names, or change their values, the file is still accepted unless it becomes too large.

Whether a file is well formed is only tested. If it's found to be, `parse` refuses it for just three things:
- A placeholder in an outline has neither a column nor a supplied value. The error has its name and position.
- An And or a But would be a case's first step. The error is at that step.
- Its size. If it has neither mistake above, it really is over the limit, and the error is at the first case that takes it over.

`parse` ends on any text, and doesn't panic unless a column's number overflows 64 bits. That doesn't cover running out of memory.

`choose` reads a file in the same way, and has claims of its own, for any expression, any list and any values. If it accepts a file:
- There's exactly one case for each plain scenario and each row that meets both the expression and the list, from top to bottom, and no other. A line chooses as "Lines" says above, given where each heading and its first tag were read to be.
- Each case is equal to one that `parse` gives with the same values, if that accepts the file too, and `left_out` is the number of the others.
- `unknown_tags` has just those of the expression's tags that no case has.
- The file has no mistake: the only thing that `parse` could refuse it for is its size. No line of the list is below 1 or past the number of lines that were counted.
- The chosen cases' total size isn't over your limit, and any higher limit gives the same choice.
- If it also accepts the file with other values, it chooses the same cases, which differ only in the texts that values fill, and gives the same `left_out` and `unknown_tags`.

`choose` refuses a file for just three things:
- It has a mistake that `parse` would refuse.
- The list has a line that the file doesn't. The error is about the lowest such line.
- The chosen cases really are over the limit. The error is at the first that takes them over.

Both `choose` and `matches` give `not`, `and`, `or` and brackets the meaning and order that "Tag expressions" says. Splitting an expression into words, and refusing a malformed one, are only tested. Checking an expression and `matches` always end and never panic, at any depth. `choose` always ends too, and doesn't panic unless a column's number overflows. Again, that doesn't cover running out of memory.

The claims are in gherkin.stet and proved.stet, and src/parse_rules.stet and src/choice_rules.stet join the stages that they rest on:

| From | To | Rules |
|-|-|-|
| Lines | Tokens | src/lexer_rules.stet, and src/keywords.stet for `*` |
| Tokens | The syntax tree | src/entries.stet |
| The syntax tree | Cases | src/expansion_rules.stet |
| The syntax tree | The cases' sizes | src/size_rules.stet |
| An expression's words | Its value | src/tag_expression_rules.stet |
| A list of lines | Headings and rows | src/line_rules.stet |

## What's only tested
- **What's within a line or a text block.** That's trimming, matching a keyword, splitting tags and cells, escapes (including that `<~` loses its tilde), a block's text and media type, what counts as a placeholder and where it is, that all other text stays as written, the positions of tags, text blocks and the rows of a step's table, and every column's number. The claims call the same functions for these as the code does. The tests use examples, generated files whose cases a separate model works out, every short run of brackets in text, and of brackets and escapes in a column's name, and jumbled text.
- **Which files are well formed,** and the problem and position that a malformed one gets, such as one that has free text in a scenario, has a comma after a tag, has a `Scenario Outline` with no examples, or uses a column that no placeholder can name. Nothing proves that a good file is never taken for a malformed one. A separate model judges every order of up to five lines, as far as its first mistake, and some longer files.
- **Reading a tag expression.** That's splitting it into words, escapes, which expressions are refused, each error's problem and column, and the order of its tags. A separate model judges every list of up to nine words, as far as its first mistake.
- **Counting a file's lines,** which decides whether a chosen line is past its end.
- **Languages.** That's which table a file gets, what's ignored in a heading's keyword, and what's in the built-in ones. The tests list every keyword again, so that none changes by accident, but neither list has been compared with Cucumber's own.
- **Speed** on large files, including that refusing one and choosing are cheap, the errors' messages, and `has_tag`. The figures for memory were measured by hand.
