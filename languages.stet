// The keyword tables that come with the package. They follow Gherkin's spellings.

pub module

import ./src/keywords

pub type Language = keywords.Language
pub type Keyword = keywords.Keyword

pub const built_in: List<Language> = [
  english,
  french,
  german,
  spanish,
  portuguese,
  russian,
  japanese,
  chinese,
]

pub const english: Language = Language {
  code: "en",
  feature: ["Feature", "Business Need", "Ability"],
  rule: ["Rule"],
  background: ["Background"],
  scenario: ["Scenario", "Example"],
  outline: ["Scenario Outline", "Scenario Template"],
  examples: ["Examples", "Scenarios"],
  given: ["Given "],
  when: ["When "],
  then: ["Then "],
  conjunctions: ["And ", "But "],
}

pub const french: Language = Language {
  code: "fr",
  feature: ["Fonctionnalité"],
  rule: ["Règle"],
  background: ["Contexte"],
  scenario: ["Scénario", "Exemple"],
  outline: ["Plan du scénario", "Plan du Scénario"],
  examples: ["Exemples"],
  given: [
    "Soit ", "Sachant ", "Sachant que ", "Sachant qu'", "Étant donné ", "Étant donnée ",
    "Étant donnés ", "Étant données ", "Étant donné que ", "Étant donné qu'", "Etant donné ",
    "Etant donnée ", "Etant donnés ", "Etant données ", "Etant donné que ", "Etant donné qu'",
  ],
  when: ["Quand ", "Lorsque ", "Lorsqu'"],
  then: ["Alors ", "Donc "],
  conjunctions: ["Et ", "Et que ", "Et qu'", "Mais ", "Mais que ", "Mais qu'"],
}

pub const german: Language = Language {
  code: "de",
  feature: ["Funktionalität", "Funktion"],
  rule: ["Regel", "Rule"],
  background: ["Grundlage", "Hintergrund", "Voraussetzungen", "Vorbedingungen"],
  scenario: ["Szenario", "Beispiel"],
  outline: ["Szenariogrundriss", "Szenarien"],
  examples: ["Beispiele"],
  given: ["Angenommen ", "Gegeben sei ", "Gegeben seien "],
  when: ["Wenn "],
  then: ["Dann "],
  conjunctions: ["Und ", "Aber "],
}

pub const spanish: Language = Language {
  code: "es",
  feature: ["Característica", "Necesidad del negocio", "Requisito"],
  rule: ["Regla", "Regla de negocio"],
  background: ["Antecedentes"],
  scenario: ["Escenario", "Ejemplo"],
  outline: ["Esquema del escenario"],
  examples: ["Ejemplos"],
  given: ["Dado ", "Dada ", "Dados ", "Dadas "],
  when: ["Cuando "],
  then: ["Entonces "],
  conjunctions: ["Y ", "E ", "Pero "],
}

pub const portuguese: Language = Language {
  code: "pt",
  feature: ["Funcionalidade", "Característica", "Caracteristica"],
  rule: ["Regra"],
  background: ["Contexto", "Cenário de Fundo", "Cenario de Fundo", "Fundo"],
  scenario: ["Cenário", "Cenario", "Exemplo"],
  outline: [
    "Esquema do Cenário",
    "Esquema do Cenario",
    "Delineação do Cenário",
    "Delineacao do Cenario",
  ],
  examples: ["Exemplos", "Cenários", "Cenarios"],
  given: ["Dado ", "Dada ", "Dados ", "Dadas "],
  when: ["Quando "],
  then: ["Então ", "Entao "],
  conjunctions: ["E ", "Mas "],
}

pub const russian: Language = Language {
  code: "ru",
  feature: ["Функция", "Функциональность", "Функционал", "Свойство", "Фича"],
  rule: ["Правило"],
  background: ["Предыстория", "Контекст"],
  scenario: ["Сценарий", "Пример"],
  outline: ["Структура сценария", "Шаблон сценария"],
  examples: ["Примеры"],
  given: ["Допустим ", "Дано ", "Пусть "],
  when: ["Когда ", "Если "],
  then: ["То ", "Затем ", "Тогда "],
  conjunctions: ["И ", "К тому же ", "Также ", "Но ", "А ", "Иначе "],
}

pub const japanese: Language = Language {
  code: "ja",
  feature: ["フィーチャ", "機能"],
  rule: ["ルール"],
  background: ["背景"],
  scenario: ["シナリオ"],
  outline: ["シナリオアウトライン", "シナリオテンプレート", "テンプレ", "シナリオテンプレ"],
  examples: ["例", "サンプル"],
  given: ["前提"],
  when: ["もし"],
  then: ["ならば"],
  conjunctions: ["かつ", "且つ", "しかし", "然し", "ただし", "但し"],
}

pub const chinese: Language = Language {
  code: "zh-CN",
  feature: ["功能"],
  rule: ["规则", "Rule"],
  background: ["背景"],
  scenario: ["场景", "剧本"],
  outline: ["场景大纲", "剧本大纲"],
  examples: ["例子"],
  given: ["假如", "假设", "假定"],
  when: ["当"],
  then: ["那么"],
  conjunctions: ["而且", "并且", "同时", "但是"],
}
