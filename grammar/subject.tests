expect agreement(Subject.i) == :first_singular
expect agreement(each(Subject.he, Subject.she, Subject.it)) == :third_singular
expect agreement(each(Subject.you, Subject.we, Subject.they)) == :other
expect agreement(Subject.singular("the parcel")) == :third_singular
expect agreement(Subject.plural("Ann and I")) == :other

test "a pronoun that's given as text agrees as itself" {
  expect agreement(Subject.singular(each("You", "they", " we "))) == :other
  expect agreement(Subject.singular("I")) == :first_singular
}
