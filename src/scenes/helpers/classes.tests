// The classes that the scenes of several subjects start from, and the lines that those classes
// give.
import ./broker { enroll, ok_repeat, outcome_of, receive, send, with_broker }

pub const class_groups: List<Text> = ["ann", "bo", "cy"]

// ## An empty class

// Starts a class with the experiment "mass", and the groups ann, bo and cy.
pub fn with_class(scenario: fn()) {
  with_broker(() => {
    expect send("teacher", "EXPERIMENT mass 0.1 g") == "OK"
    for group in class_groups { _ = enroll(group) }
    scenario()
  })
}

// ## One result

// Starts a class with the experiment "titre", and the groups ann and bo. Bo has published 24.10,
// and is also signed in on "laptop". The scenario gets each group's token.
pub fn with_bos_titre(scenario: fn(Map<Text, Text>)) {
  with_broker(() => {
    expect send("teacher", "EXPERIMENT titre 0.05 mL") == "OK"
    tokens = Map.of(class_groups[..2], group => (group, enroll(group)))
    expect send("bo", "PUBLISH titre 1 24.10") == "OK"
    expect send("laptop", "HELLO bo {tokens["bo"]}") == "OK"
    scenario(tokens)
  })
}

// ## Several trials

// Starts a class in which titre needs three trials, and is linked to conc. Bo has three, ann has
// two and has subscribed, cy has one and di has none. The scenario gets each group's token.
pub fn with_titration(scenario: fn(Map<Text, Text>)) {
  with_broker(() => {
    tokens = Map.of(class_groups + [Text("di")], group => (group, enroll(group)))
    for (connection, line) in [
      ("teacher", "EXPERIMENT titre 0.05 mL"),
      ("teacher", "EXPERIMENT conc 0.05 mM"),
      ("teacher", "LINK titre conc"),
      ("teacher", "REQUIRE titre 3"),
      ("bo", "PUBLISH titre 1 24.80"),
      ("bo", "PUBLISH titre 2 24.10"),
      ("bo", "PUBLISH titre 3 24.20"),
      ("ann", "SUBSCRIBE titre"),
      ("ann", "PUBLISH titre 1 24.90"),
      ("ann", "PUBLISH titre 2 24.00"),
      ("cy", "PUBLISH titre 1 25.00"),
    ] {
      expect send(connection, line) == "OK"
    }

    expect receive("ann") == ""
    scenario(tokens)
  })
}

// Starts the class of `with_titration`, but with no link, and with ann having seen the results.
pub fn with_titres_seen(scenario: fn(Map<Text, Text>)) {
  with_titration(tokens => {
    expect send("teacher", "UNLINK titre conc") == "OK"
    expect send("ann", "PUBLISH titre 3 24.10").contains("class n=7 median=24.20")
    scenario(tokens)
  })
}

// Has ann repeat and correct its second trial, and then publish two more.
pub fn finish_anns_titration() {
  expect send("ann", "PUBLISH titre 2 24.00") == ok_repeat
  expect send("ann", "CORRECT titre 2 24.05 misread") == "OK"
  expect outcome_of("ann", "COMPARE titre") == "not_open"
  expect send("ann", "PUBLISH titre 3 24.10") == """
    OK
    {first_titres}
    CORRECTION titre ann 2 24.05 mL independent original=24.00
    RESULT titre ann 3 24.10 mL independent
    SUMMARY titre class n=7 median=24.20 spread=0.80 mL
    SUMMARY titre independent n=7 median=24.20 spread=0.80 mL
    """

  expect send("ann", "PUBLISH titre 4 24.20") == """
    OK
    RESULT titre ann 4 24.20 mL after=titre
    SUMMARY titre class n=8 median=24.20 spread=0.75 mL
    SUMMARY titre independent n=7 median=24.20 spread=0.80 mL
    """
}

pub const first_titres = """
  RESULT titre bo 1 24.80 mL independent
  RESULT titre bo 2 24.10 mL independent
  RESULT titre bo 3 24.20 mL independent
  RESULT titre ann 1 24.90 mL independent
  RESULT titre ann 2 24.00 mL independent
  RESULT titre cy 1 25.00 mL independent
  """

// The end of a reply to COMPARE, if its two OVERALL lines agree.
pub fn both_overall(experiment: Str, fields: Str) -> Text {
  "OVERALL {experiment} class {fields}\nOVERALL {experiment} independent {fields}\nOK"
}

// ## A mistaken link

// Starts a class in which "LINK conc mass" was a mistake. Ann has seen results in mass alone, the
// teacher follows titre, and cy follows everything but has published nothing.
pub fn with_mistaken_link(scenario: fn()) {
  with_broker(() => {
    for group in class_groups { _ = enroll(group) }
    for (name, unit) in [("titre", "mL"), ("conc", "mM"), ("mass", "g"), ("yield", "%")] {
      expect send("teacher", "EXPERIMENT {name} 0.05 {unit}") == "OK"
      expect send("cy", "SUBSCRIBE {name}") == "OK"
    }

    for pair in ["titre conc", "mass yield", "conc mass"] {
      expect send("teacher", "LINK {pair}") == "OK"
    }

    expect send("bo", "PUBLISH mass 1 2.50") == "OK"
    expect send("ann", "PUBLISH mass 1 2.60") == "OK"
    expect send("ann", "SUBSCRIBE mass") == "OK\n{mass_results}"
    expect send("bo", "PUBLISH titre 1 24.10") == "OK"
    expect send("ann", "PUBLISH titre 1 24.90") == "OK"
    expect send("teacher", "SUBSCRIBE titre") == "OK\n{titre_after_mass}"

    scenario()
    expect receive("cy") == ""
  })
}

pub const mass_results = """
  RESULT mass bo 1 2.50 g independent
  RESULT mass ann 1 2.60 g independent
  SUMMARY mass class n=2 median=2.55 spread=0.10 g
  SUMMARY mass independent n=2 median=2.55 spread=0.10 g
  """

pub const titre_after_mass = """
  RESULT titre bo 1 24.10 mL independent
  RESULT titre ann 1 24.90 mL after=mass
  SUMMARY titre class n=2 median=24.50 spread=0.80 mL
  SUMMARY titre independent n=1 median=24.10 spread=none mL
  """

pub const independent_titre = """
  RESULT titre bo 1 24.10 mL independent
  RESULT titre ann 1 24.90 mL independent
  SUMMARY titre class n=2 median=24.50 spread=0.80 mL
  SUMMARY titre independent n=2 median=24.50 spread=0.80 mL
  """

pub const mistaken_links = "LINK conc mass\nLINK conc titre\nLINK mass yield\nOK"
