// Says which keywords people's files may rely on, apart from the tables in languages.stet. Losing
// or moving one could turn their steps into a description, or give them another kind.

import gherkin { Language }
import gherkin/languages
import ./helpers { at, expect_error, only_case, steps_of }

fn built_in(code: Str) -> Language {
  languages.built_in.first_where(language => language.code == code)
    else panic("{code} isn't built in")
}

// A line each for Feature, Rule, Background, Scenario, Scenario Outline and Examples.
fn headings(code: Str) -> List<Text> {
  words = built_in(code)
  [words.feature, words.rule, words.background, words.scenario, words.outline, words.examples].map(
    spellings => spellings.join("|")
  )
}

// A line each for Given, When, Then and the conjunctions.
fn steps(code: Str) -> List<Text> {
  words = built_in(code)
  [words.given, words.when, words.then, words.conjunctions].map(spellings => spellings.join("|"))
}

test "the built-in languages are those that README.md lists" {
  expect languages.built_in.map(language => language.code)
    == ["en", "fr", "de", "es", "pt", "ru", "ja", "zh-CN"]
}

test "one scenario means the same in every language" {
  text = each(
    "en\nFeature:\nScenario:\nGiven a\nAnd b\nWhen c\nThen d\nBut e",
    "fr\nFonctionnalité:\nScénario:\nSoit a\nEt b\nQuand c\nAlors d\nMais e",
    "de\nFunktionalität:\nSzenario:\nAngenommen a\nUnd b\nWenn c\nDann d\nAber e",
    "es\nCaracterística:\nEscenario:\nDado a\nY b\nCuando c\nEntonces d\nPero e",
    "pt\nFuncionalidade:\nCenário:\nDado a\nE b\nQuando c\nEntão d\nMas e",
    "ru\nФункция:\nСценарий:\nДано a\nИ b\nКогда c\nТогда d\nНо e",
    "ja\n機能:\nシナリオ:\n前提a\nかつb\nもしc\nならばd\nしかしe",
    "zh-CN\n功能:\n场景:\n假如a\n而且b\n当c\n那么d\n但是e",
  )

  expect steps_of(only_case("# language: {text}"))
    == ["given a", "given b", "when c", "then d", "then e"]
}

test "no built-in keyword is hidden by another" {
  language = languages.built_in[each(0..languages.built_in.size)]
  top = "# language: {language.code}\n"
  for word in language.feature { expect gherkin.parse("{top}{word}: x") == [] }

  feature = "{top}{language.feature[0]}:\n"
  scenario = "{language.scenario[0]}:\n"
  given = "{language.given[0]}a\n"
  for word in language.rule {
    expect only_case("{feature}{word}: x\n{scenario}").rule == "x"
  }

  for word in language.background {
    expect only_case("{feature}{word}:\n{given}{scenario}").steps[0].is_background
  }

  for word in language.scenario { expect only_case("{feature}{word}: x").name == "x" }
  for word in language.outline {
    expect_error("{feature}{word}:", at(3, 1), :missing_examples)
  }

  for word in language.examples {
    expect only_case("{feature}{scenario}{word}: x\n|a|\n|1|").example?.table_name == "x"
  }

  kinds = [("given", language.given), ("when", language.when), ("then", language.then)]
  for (kind, words) in kinds {
    for word in words {
      for conjunction in language.conjunctions {
        case = only_case("{feature}{scenario}{word}x\n{conjunction}y")
        expect steps_of(case) == ["{kind} x", "{kind} y"]
      }
    }
  }
}

test "English keywords" {
  expect headings("en") == [
    "Feature|Business Need|Ability",
    "Rule",
    "Background",
    "Scenario|Example",
    "Scenario Outline|Scenario Template",
    "Examples|Scenarios",
  ]

  expect steps("en") == ["Given ", "When ", "Then ", "And |But "]
}

test "French keywords" {
  expect headings("fr") == [
    "Fonctionnalité",
    "Règle",
    "Contexte",
    "Scénario|Exemple",
    "Plan du scénario|Plan du Scénario",
    "Exemples",
  ]

  expect steps("fr") == [
    "Soit |Sachant |Sachant que |Sachant qu'"
      + "|Étant donné |Étant donnée |Étant donnés |Étant données |Étant donné que |Étant donné qu'"
      + "|Etant donné |Etant donnée |Etant donnés |Etant données |Etant donné que |Etant donné qu'",
    "Quand |Lorsque |Lorsqu'",
    "Alors |Donc ",
    "Et |Et que |Et qu'|Mais |Mais que |Mais qu'",
  ]
}

test "German keywords" {
  expect headings("de") == [
    "Funktionalität|Funktion",
    "Regel|Rule",
    "Grundlage|Hintergrund|Voraussetzungen|Vorbedingungen",
    "Szenario|Beispiel",
    "Szenariogrundriss|Szenarien",
    "Beispiele",
  ]

  expect steps("de") == ["Angenommen |Gegeben sei |Gegeben seien ", "Wenn ", "Dann ", "Und |Aber "]
}

test "Spanish keywords" {
  expect headings("es") == [
    "Característica|Necesidad del negocio|Requisito",
    "Regla|Regla de negocio",
    "Antecedentes",
    "Escenario|Ejemplo",
    "Esquema del escenario",
    "Ejemplos",
  ]

  expect steps("es") == ["Dado |Dada |Dados |Dadas ", "Cuando ", "Entonces ", "Y |E |Pero "]
}

test "Portuguese keywords" {
  expect headings("pt") == [
    "Funcionalidade|Característica|Caracteristica",
    "Regra",
    "Contexto|Cenário de Fundo|Cenario de Fundo|Fundo",
    "Cenário|Cenario|Exemplo",
    "Esquema do Cenário|Esquema do Cenario|Delineação do Cenário|Delineacao do Cenario",
    "Exemplos|Cenários|Cenarios",
  ]

  expect steps("pt") == ["Dado |Dada |Dados |Dadas ", "Quando ", "Então |Entao ", "E |Mas "]
}

test "Russian keywords" {
  expect headings("ru") == [
    "Функция|Функциональность|Функционал|Свойство|Фича",
    "Правило",
    "Предыстория|Контекст",
    "Сценарий|Пример",
    "Структура сценария|Шаблон сценария",
    "Примеры",
  ]

  expect steps("ru") == [
    "Допустим |Дано |Пусть ",
    "Когда |Если ",
    "То |Затем |Тогда ",
    "И |К тому же |Также |Но |А |Иначе ",
  ]
}

test "Japanese keywords" {
  expect headings("ja") == [
    "フィーチャ|機能", "ルール", "背景", "シナリオ",
    "シナリオアウトライン|シナリオテンプレート|テンプレ|シナリオテンプレ", "例|サンプル",
  ]

  expect steps("ja") == ["前提", "もし", "ならば", "かつ|且つ|しかし|然し|ただし|但し"]
}

test "Chinese keywords" {
  expect headings("zh-CN")
    == ["功能", "规则|Rule", "背景", "场景|剧本", "场景大纲|剧本大纲", "例子"]
  expect steps("zh-CN") == ["假如|假设|假定", "当", "那么", "而且|并且|同时|但是"]
}
