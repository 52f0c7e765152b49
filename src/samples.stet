// Tests that a senior can load to get started. They're simplified from US rules, and the clients
// are invented.
import ../share/eligibility { Amount, Comparison, Condition, Rule, Unit }
import ../share/limits { Limits }
import ./state { Client, Definition }

pub data Sample { definition: Definition, clients: List<Client> }

pub fn all() -> List<Sample> { [earned_income(), foreign_assets(), covered_expatriate()] }

fn earned_income() -> Sample {
  conditions: List<Condition> = [
    condition(0, "Full days abroad in 12 months", :at_least, 330, :days),
    condition(1, "Time with a tax home abroad", :at_least, 12, :months),
    condition(2, "Foreign earned income", :at_most, 130_000, :dollars),
  ]

  definition = Definition {
    title: "Excluding all foreign earned income",
    background: "A client who qualifies can leave their whole foreign salary out of their US taxable income. This is a simplified version of the physical presence test, for practice.",
    rule: Rule { needs: :all_of, conditions },
  }

  clients: List<Client> = [
    client(
      "Maya Okafor",
      [329, 18, 74_000],
      story: "Maya teaches at an international school in Lisbon. She flew home for her sister's wedding, and again when her father was ill.",
      note: "There's no rounding up, and no allowance for a family emergency. One more day abroad would have done it.",
    ),
    client(
      "Daniel Reyes",
      [348, 30, 130_000],
      story: "Daniel is a software engineer in Berlin. He has just had a raise, and worries that it has taken him over the limit.",
      note: "“At most” includes the limit itself. When every condition holds, breaking any one of them is enough.",
      limits: [Limits {}, Limits { lowest: 30 }, Limits {}],
    ),
    client(
      "Priya Nair",
      [301, 10, 96_500],
      story: "Priya moved to Singapore in March, to open her firm's office there. She goes back to Chicago for board meetings.",
      note: "Two conditions fail, so mending one changes nothing. Her income was never the problem.",
    ),
    client(
      "Tomás Rivera",
      [341, 26, 118_000],
      story: "Tomás manages a hotel in Mexico City. With 26 days of his twelve months to go, he may yet spend some of them in Texas, and may be paid a bonus of up to $8,000.",
      note: "Months that he has already spent abroad can't be undone, and even the whole bonus leaves him under the limit. Only a long visit home would change the advice.",
      limits: [
        Limits { lowest: 315, highest: 341 },
        fixed,
        Limits { lowest: 118_000, highest: 126_000 },
      ],
    ),
  ]

  Sample { definition, clients }
}

fn foreign_assets() -> Sample {
  conditions: List<Condition> = [
    condition(0, "Foreign assets at the year's end", :more_than, 200_000, :dollars),
    condition(1, "Foreign assets at their peak", :more_than, 300_000, :dollars),
  ]

  definition = Definition {
    title: "Reporting foreign assets",
    background: "A client who qualifies has to list their foreign accounts with their tax return. This is a simplified version of the Form 8938 test for a single filer abroad, for practice.",
    rule: Rule { needs: :any_of, conditions },
  }

  clients: List<Client> = [
    client(
      "Walter Brandt",
      [200_000, 262_000],
      story: "Walter has retired to Costa Rica. Each December he tops up his savings there to a round number.",
      note: "Exactly $200,000 isn't more than $200,000. A single dollar changes the advice.",
    ),
    client(
      "Grace Lindqvist",
      [41_000, 515_000],
      story: "Grace sold her apartment in Stockholm in May. The money sat in her account for nine days, until she bought a house.",
      note: "A peak counts however briefly it lasted. Her year-end balance is already under its threshold, so leave it alone.",
    ),
    client(
      "Omar Haddad",
      [284_000, 331_500],
      story: "Omar is a surgeon in Dubai, with a brokerage account and a workplace savings plan.",
      note: "Either condition is enough by itself, so both totals have to come down, each to its threshold exactly.",
    ),
    client(
      "Nora Whitfield",
      [236_000, 412_000],
      story: "Nora's inheritance passed through her London account in June. It's now November, and she asks whether moving money home before the year ends would spare her the form.",
      note: "She can bring her year-end balance down, but June's peak has already happened, and either condition is enough. The useful advice is that she has to file.",
      limits: [Limits { lowest: 150_000 }, fixed],
    ),
  ]

  Sample { definition, clients }
}

fn covered_expatriate() -> Sample {
  conditions: List<Condition> = [
    condition(0, "Net worth", :at_least, 2_000_000, :dollars),
    condition(1, "Average yearly US income tax", :more_than, 206_000, :dollars),
    condition(2, "Recent returns in good order", :less_than, 5, :years),
  ]

  definition = Definition {
    title: "Covered expatriate status",
    background: "A client who qualifies may owe an exit tax on giving up US citizenship. This is a simplified version of the test, for practice.",
    rule: Rule { needs: :any_of, conditions },
  }

  clients: List<Client> = [
    client(
      "Hannah Weiss",
      [310_000, 0, 3],
      story: "Hannah was born in Boston, and has lived in Zürich since she was two. She only lately learned that she had to file.",
      note: "Wealth isn't the only way in. Clients of modest means are most often caught by missing returns.",
    ),
    client(
      "Kenji Sato",
      [2_000_000, 206_000, 5],
      story: "Kenji has run a design studio in Osaka for twenty years, and is about to become a Japanese citizen.",
      note: "All three facts sit exactly on a threshold, and only “at least” includes it.",
    ),
  ]

  Sample { definition, clients }
}

fn condition(
  id: Int,
  fact: Str,
  comparison: Comparison,
  threshold: Amount,
  unit: Unit,
) -> Condition {
  Condition { id, fact, comparison, threshold, unit }
}

const fixed = Limits { is_fixed: true }

fn client(name: Str, values: [Amount], story: Str, note: Str, limits: [Limits] = []) -> Client {
  var facts = Map<Int, Amount>(), limits_by_id = Map<Int, Limits>()
  for id, value in values { facts[id] = value }
  for id, it in limits { limits_by_id[id] = it }
  Client { name, story, note, facts, limits: limits_by_id }
}
