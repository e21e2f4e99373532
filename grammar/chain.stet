// Builds the chain of verbs in a phrase, such as "will have been sent", and inflects each link.

import ../words/verb { Verb }
import ./features { Features }
import ./subject { Agreement }

pub type Form = present | past | base | present_participle | past_participle

// Each helper decides the form of the verb that follows it.
pub table Helper | next_form: Form {
  will           | :base
  have           | :past_participle
  progressive_be | :present_participle
  passive_be     | :past_participle
}

pub type Role = helper(Helper) | main
pub data Link { role: Role, form: Form }

// Returns the helping verbs and then the main verb, each with the form that it takes.
pub fn links(features: Features) -> List<Link> {
  claim result.size >= 1 and result[result.size - 1].role == :main
  claim every at in 0..result.size - 1 { result[at].role != :main }
  claim every at in 1..result.size { not result[at].form.shows_tense() }

  var chain = List<Link>(), form = first_form(features)
  for helper in helpers(features) {
    chain.push(Link { role: :helper(helper), form })
    form = helper.next_form
  }

  chain.push(Link { role: :main, form })
  chain
}

pub spec fn Form.shows_tense(self) -> Bool { self is :present | :past }

fn helpers(features: Features) -> List<Helper> {
  var found = List<Helper>()
  if features.tense == :future { found.push(:will) }
  if features.aspect.is_perfect { found.push(:have) }
  if features.aspect.is_progressive { found.push(:progressive_be) }
  if features.voice == :passive { found.push(:passive_be) }
  found
}

fn first_form(features: Features) -> Form {
  if features.tense == :past { :past } else { :present }
}

// Returns the link as it's written, when `verb` is the main verb.
pub fn Link.spell(self, verb: Verb, agreement: Agreement) -> Str {
  match @role {
    :helper(:will) => "will"
    :helper(:have) => spell_have(@form, agreement)
    :helper(:progressive_be | :passive_be) => spell_be(@form, agreement)
    :main if verb.is_be() => spell_be(@form, agreement)
    :main => spell_main(verb, @form, agreement)
  }
}

table spell_be(form: Form, agreement: Agreement) -> Str {
  :present            | :first_singular => "am"
  :present            | :third_singular => "is"
  :present            | :other          => "are"
  :past               | :other          => "were"
  :past               | _               => "was"
  :base               | _               => "be"
  :present_participle | _               => "being"
  :past_participle    | _               => "been"
}

table spell_have(form: Form, agreement: Agreement) -> Str {
  :present                  | :third_singular => "has"
  :present or :base         | _               => "have"
  :past or :past_participle | _               => "had"
  :present_participle       | _               => "having"
}

fn spell_main(verb: Verb, form: Form, agreement: Agreement) -> Str {
  match form {
    :present if agreement == :third_singular => verb.forms.third_singular
    :present | :base => verb.forms.base
    :past => verb.forms.past
    :present_participle => verb.forms.present_participle
    :past_participle => verb.forms.past_participle
  }
}
