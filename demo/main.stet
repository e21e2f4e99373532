// A program that uses the package. It prints an activity feed, tells one event in both voices and
// another with an adverb, and then tells a story in two tenses.

import verbphrase { Features, Subject }

fn print_feed() {
  done = Features { aspect: :perfect, voice: :passive }
  events: List<(Subject, Text)> = [
    (:singular("Your order"), "send out"),
    (:plural("Two photos"), "tag"),
    (:singular("Your password"), "reset"),
  ]

  for (subject, verb) in events {
    Console.print("{verbphrase.build(verb, subject, done).clause()}.")
  }
}

fn print_event() {
  event = verbphrase.build_with_target("pick up", :singular("Ann"), :singular("You"), Features {
    tense: :past,
  })

  Console.print("{event.clause()}.")
  Console.print("{event.turn(:passive).clause()}.")
}

fn print_news() {
  joined = verbphrase.build("join", :singular("Ann"), Features { tense: :past }).with_adverb("just")
  Console.print("{joined.clause()}.")
}

fn print_story() {
  casual = Features { contractions: :everywhere }
  story = [
    verbphrase.build("stop", :singular("The train"), Features { ..casual, is_negative: true }),
    verbphrase.build("run away", :she, Features { ..casual, aspect: :progressive }),
    verbphrase.build("lie to him", :she, Features { ..casual, aspect: :perfect }),
  ]

  for tense in [verbphrase.Tense.present, verbphrase.Tense.past] {
    Console.print("{story.map(phrase => phrase.recast(tense).clause()).join(", and ")}.")
  }
}

fn main() {
  print_feed()
  print_event()
  print_news()
  print_story()
}
