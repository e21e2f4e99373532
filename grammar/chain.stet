// Builds the chain of verbs in a phrase, such as "will have been sent", and inflects each link.

import ../words/verb { Verb }
import ./features { Features }
import ./rules
import ./subject { Agreement }

pub type Form = present | past | base | present_participle | past_participle

// Each helper decides the form of the verb that follows it. The "to" of "were to go" is no verb,
// but it has a helper's place in the chain.
pub table Helper | next_form: Form {
  will           | :base
  would          | :base
  should         | :base
  were           | :base
  to             | :base
  do             | :base
  have           | :past_participle
  progressive_be | :present_participle
  passive_be     | :past_participle
}

pub type Role = helper(Helper) | main
pub data Link { role: Role, form: Form }

// Returns the verbs of a phrase as they're written, such as "has", "been" and "sent".
pub fn spell(verb: Verb, agreement: Agreement, features: Features) -> List<Text> {
  claim result.size >= 1
  claim result[result.size - 1] == rules.main_verb(verb.forms, agreement, features)
  claim rules.uses_do_rightly(result[..result.size - 1], verb.forms, features)
  claim every word in result[..result.size - 1] {
    rules.is_helper(word) and not rules.is_negation(word)
  }

  // Nobody says "she goes not" or "goes she".
  claim if features.is_negative
      or (features.is_question and features.mood is :indicative | :conditional) {
    rules.can_take_not(result[0]) and (result.size > 1 or verb.forms.base == "be")
  }

  // An adverb goes before a bare "be" or "have", and nothing else can help a verb that has no
  // tense.
  claim if rules.has_no_tense(features) and not features.is_negative and not features.is_question {
    result.size == 1 or result[0] is "be" | "have"
  }

  // The subjunctive is the same for every subject: "if I were", "if she were".
  shown: Agreement = if features.mood == :subjunctive { :other } else { agreement }
  links(verb, features).map(link => copy link.spell(verb, shown))
}

// Returns the helping verbs and then the main verb, each with the form that it takes.
pub fn links(verb: Verb, features: Features) -> List<Link> {
  claim result.size >= 1 and result[result.size - 1].role == :main
  claim every at in 0..result.size - 1 { result[at].role != :main }
  claim every at in 1..result.size { not result[at].form.shows_tense() }

  // The first link has the tense, and each later one has the form that its helper calls for.
  spec wanted = helpers(verb, features)

  claim result.size == wanted.size + 1 and result[0].form == first_form(features)
  claim every at, helper in wanted {
    result[at].role == :helper(helper) and result[at + 1].form == helper.next_form
  }

  // "Do" appears exactly when a question or a negative has no other helper or form of "be", or in a
  // negative command.
  spec has_do = result.any(link => link.role == :helper(:do))
  spec has_other =
    verb.is_be() or result.any(link => link.role is :helper(helper) and helper != :do)

  claim has_do
    == if features.mood == :imperative {
      features.is_negative
    } else {
      (features.is_negative or features.is_question) and not has_other
    }

  var chain = List<Link>(), form = first_form(features)
  helping = helpers(verb, features)
  for at, helper in helping {
    invariant chain.size == at
      and every done in 0..at { chain[done].role == :helper(helping[done]) }

    chain.push(Link { role: :helper(helper), form })
    form = helper.next_form
  }

  chain.push(Link { role: :main, form })
  chain
}

pub spec fn Form.shows_tense(self) -> Bool { self is :present | :past }

fn helpers(verb: Verb, features: Features) -> List<Helper> {
  var found = mood_helpers(features)

  // "Would" has no past of its own, so it borrows the perfect's "have".
  is_past_conditional = features.mood == :conditional and features.tense == :past
  if features.aspect.is_perfect or is_past_conditional { found.push(:have) }
  if features.aspect.is_progressive { found.push(:progressive_be) }
  if features.voice == :passive { found.push(:passive_be) }

  // Only a helper or "be" can take a "not" or come before its subject.
  needs_support = features.mood != :imperative and (features.is_negative or features.is_question)
  if needs_support and found.is_empty() and not verb.is_be() { found.push(:do) }
  found
}

// The helpers that show the mood or the future, which come before any others.
fn mood_helpers(features: Features) -> List<Helper> {
  match (features.mood, features.tense) {
    (:indicative, :future) => [:will]
    (:conditional, _) => [:would]
    (:subjunctive, :future) => [:were, :to]

    // "Not" can't follow a bare subjunctive or command, even "be". See the rules in NOTES.md.
    (:subjunctive, :present) if features.is_negative => [:should]
    (:imperative, _) if features.is_negative => [:do]
    else => []
  }
}

fn first_form(features: Features) -> Form {
  match (features.mood, features.tense) {
    (:imperative, _) | (:subjunctive, :present) => :base
    (_, :past) => :past
    else => :present
  }
}

// Returns the link as it's written, when `verb` is the main verb.
fn Link.spell(self, verb: Verb, agreement: Agreement) -> Str {
  match @role {
    :helper(:will) => "will"
    :helper(:would) => "would"
    :helper(:should) => "should"
    :helper(:were) => "were"
    :helper(:to) => "to"
    :helper(:do) => spell_do(@form, agreement)
    :helper(:have) => spell_have(@form, agreement)
    :helper(:progressive_be | :passive_be) => spell_be(@form, agreement)
    :main if verb.is_be() => spell_be(@form, agreement)
    :main => spell_main(verb, @form, agreement)
  }
}

table spell_be(form: Form, agreement: Agreement) -> Str {
  :present            | :first_singular => "am"
  :present            | :third_singular => "is"
  :present            | :other          => "are"
  :past               | :other          => "were"
  :past               | _               => "was"
  :base               | _               => "be"
  :present_participle | _               => "being"
  :past_participle    | _               => "been"
}

table spell_have(form: Form, agreement: Agreement) -> Str {
  :present                  | :third_singular => "has"
  :present or :base         | _               => "have"
  :past or :past_participle | _               => "had"
  :present_participle       | _               => "having"
}

table spell_do(form: Form, agreement: Agreement) -> Str {
  :present            | :third_singular => "does"
  :present or :base   | _               => "do"
  :past               | _               => "did"
  :present_participle | _               => "doing"
  :past_participle    | _               => "done"
}

fn spell_main(verb: Verb, form: Form, agreement: Agreement) -> Str {
  match form {
    :present if agreement == :third_singular => verb.forms.third_singular
    :present | :base => verb.forms.base
    :past => verb.forms.past
    :present_participle => verb.forms.present_participle
    :past_participle => verb.forms.past_participle
  }
}
