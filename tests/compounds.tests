// Examples of verbs that end with another verb, as "hotplug" and "gatekeep" do.

import verbphrase { Features }
import ./helpers { clause }

test "a compound, or a long verb that's stressed at its end, doubles its consonant" {
  expect clause("rappel down", :she, Features { tense: :past }) == "she rappelled down"
  expect clause("foxtrot", :we, Features { aspect: :progressive }) == "we are foxtrotting"
  expect clause("hotplug", :it, Features { voice: :passive }) == "it is hotplugged"
}

test "a compound is irregular if its verb is, and not if it's made from a noun" {
  expect clause("gatekeep", :he, Features { tense: :past }) == "he gatekept"
  expect clause("housebreak", :it, Features { voice: :passive }) == "it is housebroken"
  expect clause("no-show", :they, Features { aspect: :perfect }) == "they have no-showed"
}
