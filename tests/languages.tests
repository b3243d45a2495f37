// Which of the built-in languages a file is read in.

import gherkin
import gherkin/languages
import ./helpers { at, each_space, expect_error, only_case, steps_of }

test "a file can name its language" {
  text = """
    # Écrit par Anne.

    #language : fr
    Fonctionnalité: Caisse
      Plan du scénario : Payer
        Étant donné qu'il a <somme> €
        Et que la caisse est ouverte
        Lorsqu'il paie
        Alors il part
        Exemples:
          | somme |
          | 5     |
    """

  expect steps_of(only_case(text))
    == ["given il a 5 €", "given la caisse est ouverte", "when il paie", "then il part"]
}

test "a column counts characters in a language with no spaces" {
  text = "# language: zh-cn\n功能：\n场景大纲：\n\u{3000}假如有<数>个\n例子：\n|量|"
  expect_error(text, at(4, 5), :unknown_placeholder("数"))
}

test "the caller chooses the language of a file that names none" {
  expect gherkin.parse("Funktion:\nSzenario:", languages.german).size == 1
  expect gherkin.parse("# language: en\nFeature:\nScenario:", languages.german).size == 1
}

test "the first comment that names a language counts, and English is then plain text" {
  text = "\u{feff}\t# language: de \n# language: fr\nFunktion:\nSzenario:\nGiven a\n* b"
  case = only_case(text, allow_descriptions: true)
  expect case.description == "Given a" and steps_of(case) == ["unspecified b"]
}

test "an unknown language is an error at its code" {
  expect_error("\n# language: tlh\nFeature:", at(2, 13), :unknown_language("tlh"))
}

test "other comments don't change the language" {
  top = each(
    "# language: ask Ann\nFeature:",
    "# language:\nFeature:",
    "# languages: fr\nFeature:",
    "Feature:\n# language: fr",
  )
  expect gherkin.parse("{top}\nScenario:").size == 1
}

test "a comment of several words names no language, whatever space is between them" {
  expect gherkin.parse("# language: ask{each_space()}Ann\nFeature:\nScenario:").size == 1
}

test "scenarios in another language than the file's can be lost as free text" {
  expect gherkin.parse("# language: fr\nFonctionnalité: F\nScenario: a\nGiven x") == []
}
