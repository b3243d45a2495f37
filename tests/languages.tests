import gherkin { Language }
import gherkin/languages
import ./helpers { at, each_space, expect_error, only_case, steps_of }

const pirate = Language {
  ..languages.english,
  code: "pirate",
  feature: ["Ahoy"],
  given: ["Gangway! "],
}

test "a file can name its language" {
  text = """
    # Écrit par Anne.

    #language : fr
    Fonctionnalité: Caisse
      Plan du scénario : Payer
        Étant donné qu'il a <somme> €
        Et que la caisse est ouverte
        Lorsqu'il paie
        Alors il part
        Exemples:
          | somme |
          | 5     |
    """

  expect steps_of(only_case(text))
    == ["given il a 5 €", "given la caisse est ouverte", "when il paie", "then il part"]
}

test "a column counts characters in a language with no spaces" {
  text = "# language: zh-cn\n功能：\n场景大纲：\n\u{3000}假如有<数>个\n例子：\n|量|"
  expect_error(text, at(4, 5), :unknown_placeholder("数"))
}

test "the caller chooses the language of a file that names none" {
  expect gherkin.parse("Funktion:\nSzenario:", languages.german).size == 1
  expect gherkin.parse("# language: en\nFeature:\nScenario:", languages.german).size == 1
}

test "the caller can bring its own table" {
  text = "Ahoy:\nScenario:\nGangway! a ship"
  named = "# language: pirate\n{text}"
  expect steps_of(gherkin.parse(text, pirate)[0]) == ["given a ship"]
  expect steps_of(gherkin.parse(named, pirate)[0]) == ["given a ship"]
  expect steps_of(gherkin.parse(named, others: [pirate])[0]) == ["given a ship"]
}

test "the caller's language wins over another with its code, in either case" {
  own = Language { ..pirate, code: "en" }
  expect gherkin.parse("# language: {each("en", "EN")}\nAhoy:\nScenario:", own).size == 1
}

test "of two other languages with one code, the first wins" {
  others = [Language { ..pirate, code: "fr" }, languages.french]
  expect gherkin.parse("# language: fr\nAhoy:\nScenario:", others: others).size == 1
}

test "a file can only name a language that the caller offers" {
  expect gherkin.parse("# language: fr", others: [pirate]) fails gherkin.Error {
    problem: :unknown_language("fr"),
    ..,
  }
}

test "the first comment that names a language counts, and English is then plain text" {
  text = "\u{feff}\t# language: de \n# language: fr\nFunktion:\nSzenario:\nGiven a\n* b"
  case = only_case(text, allow_descriptions: true)
  expect case.description == "Given a" and steps_of(case) == ["unspecified b"]
}

test "an unknown language is an error at its code" {
  expect_error("\n# language: tlh\nFeature:", at(2, 13), :unknown_language("tlh"))
}

test "other comments don't change the language" {
  top = each(
    "# language: ask Ann\nFeature:",
    "# language:\nFeature:",
    "# languages: fr\nFeature:",
    "Feature:\n# language: fr",
  )
  expect gherkin.parse("{top}\nScenario:").size == 1
}

test "a comment of several words names no language, whatever space is between them" {
  expect gherkin.parse("# language: ask{each_space()}Ann\nFeature:\nScenario:").size == 1
}

test "no built-in keyword is hidden by another" {
  language = languages.built_in[each(0..languages.built_in.size)]
  top = "# language: {language.code}\n"
  for word in language.feature { expect gherkin.parse("{top}{word}: x") == [] }

  feature = "{top}{language.feature[0]}:\n"
  scenario = "{language.scenario[0]}:\n"
  given = "{language.given[0]}a\n"
  for word in language.rule {
    expect only_case("{feature}{word}: x\n{scenario}").rule == "x"
  }

  for word in language.background {
    expect only_case("{feature}{word}:\n{given}{scenario}").steps[0].is_background
  }

  for word in language.scenario { expect only_case("{feature}{word}: x").name == "x" }
  for word in language.outline {
    expect_error("{feature}{word}:", at(3, 1), :missing_examples)
  }

  for word in language.examples {
    expect only_case("{feature}{scenario}{word}: x\n|a|\n|1|").example?.table_name == "x"
  }

  kinds = [("given", language.given), ("when", language.when), ("then", language.then)]
  for (kind, words) in kinds {
    for word in words {
      for conjunction in language.conjunctions {
        case = only_case("{feature}{scenario}{word}x\n{conjunction}y")
        expect steps_of(case) == ["{kind} x", "{kind} y"]
      }
    }
  }
}

test "a * continues the step before it, whatever kinds a table lists it under" {
  english = languages.english
  language = each(
    Language {
      ..english,
      given: english.given + ["* "],
      when: english.when + ["* "],
      then: english.then + ["* "],
      conjunctions: english.conjunctions + ["* "],
    },
    Language { ..english, conjunctions: english.conjunctions + ["* "] },
    Language { ..english, when: english.when + ["*"] },
  )

  cases = gherkin.parse("Feature: F\n* a note\nScenario: S\n* a\nThen b\n* c\nAnd d", language)
  expect cases.map(case => steps_of(case)) == [["unspecified a", "then b", "then c", "then d"]]
}

test "whitespace around a heading's keyword and colons at its end are ignored" {
  language = Language {
    ..languages.english,
    scenario: [each("Scenario:", "Scenario :", "Scenario：", "Scenario ", " Scenario ")],
  }

  cases = gherkin.parse("Feature: F\nScenario: a\n* x", language)
  expect cases.map(case => (case.name, steps_of(case))) == [("a", ["unspecified x"])]
  expect gherkin.parse("Feature: F\nScenario: a\nScenario b", language) fails gherkin.Error {
    position: at(3, 1),
    problem: :unexpected_text,
  }
}

test "a heading's keyword that has nothing else matches no line" {
  language = Language { ..languages.english, rule: [each(":", " ： :")] }
  cases = gherkin.parse("Feature: F\n{each(": r", ":: r")}\nScenario: a", language)
  expect cases.map(case => case.rule) == [none]
}

test "a longer keyword that begins with * is an ordinary one" {
  language = Language { ..languages.english, given: languages.english.given + ["* Given "] }
  cases = gherkin.parse("Feature: F\nScenario: S\nThen a\n* Given b\n* c", language)
  expect cases.map(case => steps_of(case)) == [["then a", "given b", "given c"]]
  expect cases[0].steps[1].keyword == "* Given"
}

test "a heading's keyword with two roles has the first, even if only that one has a colon" {
  language = Language { ..languages.english, rule: ["Scenario:"] }
  cases = gherkin.parse("Feature: F\nScenario: r\nExample: a", language)
  expect cases.size == 1 and cases[0].name == "a" and cases[0].rule == "r"
}

test "scenarios in another language than the file's can be lost as free text" {
  expect gherkin.parse("# language: fr\nFonctionnalité: F\nScenario: a\nGiven x") == []
}
