@shop
Feature: Basket

  Background:
    Given these prices
      | item | cents |
      | tea  | 250   |
      | jam  | 400   |

  Scenario: An empty basket
    When I check out
    Then I see
      """
      Your basket is empty.
      """

  @pricing
  Scenario Outline: Buying <count> <item>
    When I add <count> <item>
    And I check out
    Then I pay <total> cents

    Examples:
      | count | item | total |
      | 2     | tea  | 500   |
      | 3     | jam  | 1200  |
