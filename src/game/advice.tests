test "choices and hints are worded for the player" {
  expect reply_to("1 AB; choices 2") == "Bobbin 2 could have: A B"
  expect reply_to("floor 2; 1 A; choices 2").starts_with("Nothing fits bobbin 2.")
  expect reply_to("floor 2; 1 A; hint").ends_with("That's a start. Tie bobbin 1 to AB.")
  expect reply_to("floor 2; 1 AB; 5 AB; hint").ends_with("Untie bobbin 5.")
  expect reply_to("floor 2; hint") == "The overseer nods. Tie bobbin 2 to A."
}

test "a hint doesn't call a right cord wrong when its bobbin only lacks another" {
  start = "The overseer nods. That's a start."
  expect reply_to("floor 5; hint") == "The overseer nods. Tie bobbin 1 to AB."
  expect reply_to("floor 5; 1 A; hint") == "{start} Tie bobbin 1 to AB."
  expect reply_to("floor 5; 1 A; hint; 1 AB; hint") == "The overseer nods. Tie bobbin 7 to EF."
  expect reply_to("floor 8; 3 A; hint") == "{start} Tie bobbin 3 to ABCE."
}

test "a hint adds to the first bobbin that can't stay as it is along with those before it" {
  start = "The overseer nods. That's a start."
  expect reply_to("floor 5; 7 E; 1 A; hint") == "{start} Tie bobbin 1 to AB."
  expect reply_to("floor 5; 7 E; 1 A; hint; 1 AB; hint") == "{start} Tie bobbin 7 to EF."
  expect reply_to("1 A; 2 A; hint") == "{start} Tie bobbin 2 to AB."
  expect reply_to("floor 2; 1 A; 2 A; hint") == "{start} Tie bobbin 1 to AB."
}

test "a hint unties the first bobbin whose cords can't be kept along with those before it" {
  frown = "The overseer frowns. These ties can't all stay as they are."
  expect reply_to("floor 5; 1 A; 2 AB; hint") == "{frown} Untie bobbin 2."
  expect reply_to("3 ABC; hint") == "{frown} Untie bobbin 3."
}
